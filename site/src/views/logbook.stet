// The duty log, which says in words what has happened so far.
import ../rules/news { duty_log }
import ../rules/situation { Situation }
import ./words

pub view Logbook(now: Situation, on.select: Int) {
  live entries = duty_log(now)

  <section class="panel logbook">
    <h2>"Duty log"</h2>
    <div role="log" aria-label="Duty log" tabindex="0">
      for entry in @entries key (entry.hour, entry.station) {
        <p class.fresh={entry.hour == now.hour} data-event={entry.event.name}>
          <time>{words.day_and_time(entry.hour)}</time>
          <span>
            <button class="link" on.click={on.select(entry.station)}>
              {now.river.stations[entry.station].name}
            </button>
            " {entry.event.phrase}."
          </span>
        </p>
      }
      <p class.fresh={@entries.is_empty()}>
        <time>{words.day_and_time(0)}</time>
        <span>
          "Your shift begins. Press Next hour for new readings, and watch the hills. "
          "When you expect a town to flood, drag it to Warning."
        </span>
      </p>
    </div>
  </section>
}
