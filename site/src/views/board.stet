// The four columns that towns are dragged between.
import icons { Icon }
import ../desk
import ../rules/columns { column }
import ../rules/level { Level }
import ../rules/shift { Shift }
import ../rules/situation { Situation }
import ./carrying { carrying }
import ./words

pub view Board(now: Situation, shift: Shift, edit selected: Int, on.hold: Bool) {
  live hand = carrying(now.river, shift, on.drop: drop(value.0, value.1))

  task report_hold {
    restart on @hand.is_busy

    on.hold(@hand.is_busy)
  }

  fn drop(town: Int, level: Level) {
    desk.move(town, level)
    @selected = town
  }

  <FocusKeeper now={now} shift={shift}>
    for level in Level.all {
      <Column level={level}>
        <div
          class="cards"
          role="presentation"
          on.click={@hand.click_column(level)}
          on.touchmove={if @hand.is_dragging { event.prevent_default() }}
        >
          <ul aria-label={level.label}>
            arriving = if @hand.landing_level == level { @hand.held_town } else { none }
            for town in column_with(now, shift, level, arriving) {
              if shift.level(town) == level {
                <Slot hand={@hand} town={town} name={now.river.stations[town].name} level={level}>
                  <TownCard
                    now={now}
                    town={town}
                    level={level}
                    is_selected={town == @selected}
                    on.select={@selected = town}
                  />
                </Slot>
              } else {
                <li id="landing" class="gap" aria-hidden="true">{now.river.stations[town].name}</li>
              }
            }
          </ul>
        </div>
      </Column>
    }
    <p class="sr-only" aria-live="assertive" aria-atomic="true">{@hand.announcement}</p>
  </FocusKeeper>
}

// A column's towns, with any that's about to land here in the place that it would take.
fn column_with(now: Situation, shift: Shift, level: Level, arriving: Int?) -> List<Int> {
  var after = copy shift
  if arriving is some(town) { after.move(town, level) }
  column(now, after, level)
}

// A card's slot keeps its size while the card is away, so that no column shifts under a drag.
view Slot(hand: carrying, town: Int, name: Str, level: Level, children: view()) {
  live is_held = hand.held_town == town

  <li
    id={if @is_held and hand.landing_level == level { "landing" } else { none }}
    class.vacant={@is_held and hand.is_dragging}
    style.--x="{hand.card_box.x}px"
    style.--y="{hand.card_box.y}px"
    style.--width="{hand.card_box.width}px"
    style.--height="{hand.card_box.height}px"
  >
    <div class="movable" class.held={@is_held} on.pointerdown={hand.press_card(town, event)}>
      <button
        id="handle-{town}"
        class="plain handle"
        aria-label="Move {name}"
        aria-pressed={@is_held}
        on.click={hand.click_handle(town, event)}
        on.keydown={hand.press_key(event)}
      >
        <Icon name={icons.grip_vertical}/>
      </button>
      children()
    </div>
  </li>
}

// The same columns for a replay, where a town can be selected but not moved.
pub view FixedBoard(now: Situation, shift: Shift, edit selected: Int) {
  <FocusKeeper now={now} shift={shift}>
    for level in Level.all {
      <Column level={level}>
        <ul class="fixed" aria-label={level.label}>
          for town in column(now, shift, level) {
            <li>
              <TownCard
                now={now}
                town={town}
                level={level}
                is_selected={town == @selected}
                on.select={@selected = town}
              />
            </li>
          }
        </ul>
      </Column>
    }
  </FocusKeeper>
}

// Goes around the columns, and keeps the keyboard's focus on a town that moves between them.
view FocusKeeper(now: Situation, shift: Shift, children: view()) {
  live levels = now.river.towns().map(town => shift.level(town))

  // A card keeps the focus within its column, but one that changes column is drawn anew. This
  // starts before that draw, while the old card still has the focus.
  task keep_focus {
    restart on @levels

    (label, _) = Window.find(".board :focus", "aria-label").first() else return
    await next_draw()
    if Window.find(".board :focus", "").is_empty() {
      Window.focus_match(".board [aria-label='{label}']", 0)
    }
  }

  <div class="board">children()</div>
}

view Column(level: Level, children: view()) {
  <section class="column" data-level={level.name}>
    <header><h2>{level.label}</h2><small>{level.meaning}</small></header>
    children()
  </section>
}

view TownCard(now: Situation, town: Int, level: Level, is_selected: Bool, on.select) {
  live name = now.river.stations[town].name

  // A click anywhere on the card selects it, including one that bubbles up from the name's button.
  <div
    class="town-card"
    role="presentation"
    data-town={@name}
    class.selected={is_selected}
    class.flooded={now.reads_flood(town)}
    class.silent={now.reading(town) is none}
    on.click={on.select()}
  >
    <button class="plain" aria-label="Show {@name}" aria-pressed={is_selected}>{@name}</button>
    if now.advice.get(town) is some(advice) and advice.level != level {
      <span class="level-tag" data-level={advice.level.name}>"Adviser: {advice.level.label}"</span>
    }
    <span class="standing">{words.standing(now, town)}</span>
    if now.rise(town) is some(rise) { <span class="trend">{words.trend(rise)}</span> }
    <span class="fill" style.width="{min(now.percent_full(town) else 100, 100)}%"></span>
  </div>
}
