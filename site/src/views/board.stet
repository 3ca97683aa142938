// The four columns that towns are dragged between.
import extra/sortable
import ../desk
import ../rules/columns { column }
import ../rules/level { Level }
import ../rules/shift { Shift }
import ../rules/situation { Situation }
import ./words

data Card { town: Int, name: Text }

pub view Board(now: Situation, shift: Shift, edit selected: Int, on.hold: Bool) {
  // The readings set a column's order, so only the column that a town is dropped in matters.
  live columns = Level.all.map(level => column(now, shift, level)
    .map(town => Card { town, name: now.river.stations[town].name }))

  live board = sortable.board(@columns, card => card.town, card => card.name, on.move: drop(value))
  live is_held = @board.is_pressed or @board.holding is not none

  task report_hold {
    restart on @is_held

    on.hold(@is_held)
  }

  fn drop(move: sortable.Move<Int>) {
    desk.move(move.id, Level.all[move.to.list])
    @selected = move.id
  }

  <Lanes now={now} shift={shift}>
    for at, level in Level.all key level {
      <Lane level={level}>
        <sortable.Column board={@board} index={at} label={level.label}>
          view row(card) {
            <TownCard
              now={now}
              town={card.town}
              level={level}
              is_selected={card.town == @selected}
              on.select={@selected = card.town}
            />
          }
        </sortable.Column>
      </Lane>
    }
  </Lanes>
}

// The same columns for a replay, where a town can be selected but not moved.
pub view FixedBoard(now: Situation, shift: Shift, edit selected: Int) {
  <Lanes now={now} shift={shift}>
    for level in Level.all {
      <Lane level={level}>
        <ul class="fixed" aria-label={level.label}>
          for town in column(now, shift, level) {
            <li>
              <TownCard
                now={now}
                town={town}
                level={level}
                is_selected={town == @selected}
                on.select={@selected = town}
              />
            </li>
          }
        </ul>
      </Lane>
    }
  </Lanes>
}

view Lanes(now: Situation, shift: Shift, children: view()) {
  live levels = now.river.towns().map(town => shift.level(town))

  // A card keeps the focus within its column, but one that changes column is drawn anew. This
  // starts before that draw, while the old card still has the focus.
  task keep_focus {
    restart on @levels

    (label, _) = Window.find(".board :focus", "aria-label").first() else return
    await next_draw()
    if Window.find(".board :focus", "").is_empty() {
      Window.focus_match(".board [aria-label='{label}']", 0)
    }
  }

  <div class="board">children()</div>
}

view Lane(level: Level, children: view()) {
  <section class="lane" data-level={level.name}>
    <header><h2>{level.label}</h2><small>{level.meaning}</small></header>
    children()
  </section>
}

view TownCard(now: Situation, town: Int, level: Level, is_selected: Bool, on.select) {
  live name = now.river.stations[town].name

  // A drag can't begin on a button, so the button is only the name, and its click bubbles up.
  <div
    class="town-card"
    role="presentation"
    data-town={@name}
    class.selected={is_selected}
    class.flooded={now.reads_flood(town)}
    class.silent={now.reading(town) is none}
    on.click={on.select()}
  >
    <button class="plain" aria-label="Show {@name}" aria-pressed={is_selected}>{@name}</button>
    if now.advice.get(town) is some(advice) and advice.level != level {
      <span class="level-tag" data-level={advice.level.name}>"Adviser: {advice.level.label}"</span>
    }
    <span class="standing">{words.standing(now, town)}</span>
    if now.rise(town) is some(rise) { <span class="trend">{words.trend(rise)}</span> }
    <span class="fill" style.width="{min(now.percent_full(town) else 100, 100)}%"></span>
  </div>
}
