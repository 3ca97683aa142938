// A close look at the station that's selected.
import ../desk
import ../rules/level { Level }
import ../rules/situation { Situation }
import ./hydrograph { Hydrograph }
import ./reasons { reason }
import ./words

// `children` are the controls above the chart.
pub view StationPanel(now: Situation, id: Int, children: view(), real_water: List<Int> = []) {
  live station = now.river.stations[id]

  <section class="panel station">
    <header>
      <h2>"{@station.name} " <small>{words.reading(now, id)}</small></h2>
      children()
    </header>
    <Hydrograph now={now} id={id} real_water={real_water}/>
    <p class="advice">
      if now.advice.get(id) is some(advice) {
        <span class="level-tag" data-level={advice.level.name}>
          "Adviser: {advice.level.label}"
        </span>
        " {reason(advice, now.safe_run)}"
      } else if @station.is_town() {
        "You're working alone. The adviser's calls are kept for the debrief."
      } else if now.river.downstream(id) is some(next) {
        "Nobody lives at this hill gauge. Its water reaches {now.river.stations[next].name} next."
      }
    </p>
  </section>
}

pub view LevelButtons(now: Situation, id: Int, level: Level) {
  live station = now.river.stations[id]

  if @station.is_town() {
    <div class="segmented" role="group" aria-label="Level for {@station.name}">
      for choice in Level.all {
        <button
          data-level={choice.name}
          aria-pressed={choice == level}
          on.click={desk.move(id, choice)}
        >
          {choice.label}
        </button>
      }
    </div>
  }
}
