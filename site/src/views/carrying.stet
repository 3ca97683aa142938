// Picks up a town's card, carries it and lets it go, by a drag, by the keys or by two taps.
import browser
import page { Rect }
import extra/sortable/dragging
import ../rules/level { Level }
import ../rules/river { River }
import ../rules/shift { Shift }

// How far a card has got. It's carried to a column and never to a place in one, since the readings
// set those. Once it has been let go, it's only kept for the sake of its announcement.
type Stage = picked_up | over(Level) | off_board | dropped(Level) | put_back(Level)

data Card { town: Int, stage: Stage }

fn Card.is_held(self) -> Bool { @stage is :picked_up | :over(_) | :off_board }

// The level that letting go would give its town, or gave it. The board, the announcements and the
// drop itself all go by this.
fn Card.level(self, shift: Shift) -> Level {
  match @stage {
    :picked_up | :off_board => shift.level(@town)
    :over(level) | :dropped(level) | :put_back(level) => level
  }
}

// What was said of a card stops being true once its town is moved in some other way.
fn Card.is_out_of_date(self, shift: Shift) -> Bool {
  not @is_held() and @level(shift) != shift.level(@town)
}

fn announce(card: Card, river: River, shift: Shift) -> Text {
  name = river.stations[card.town].name
  label = card.level(shift).label
  match card.stage {
    :picked_up =>
      "Picked up {name} in {label}. Left and Right move it, Space drops it, and Escape cancels."
    :over(_) => "{name} is over {label}."
    :off_board => "{name} is off the board, and would go back to {label}."
    :dropped(_) => "Dropped {name} in {label}."
    :put_back(_) => "Canceled. {name} is back in {label}."
  }
}

fn is_inside(event: Event?, selector: Str) -> Bool {
  event?.target?.as<Element>()?.closest(selector) is not none
}

// A column has the strip to its right and the one below it, but not what the top bar covers.
fn column_at(point: dragging.Point) -> Level? {
  if document.element_from_point(point.x, point.y)?.closest(".board") is none { return none }
  Level.all.last_where(level => {
    box = page.rect(".column[data-level={level.name}]") else panic("every level has a column")
    box.x <= point.x and box.y <= point.y
  })
}

// `on.drop` is given the town and its new level.
pub helper carrying(river: River, shift: Shift, on.drop: (Int, Level)) {
  // The last card to be picked up.
  var card: Card? = none

  // The pressed card's size, and where in it the pointer is.
  var grip = Rect { x: 0.0, y: 0.0, width: 0.0, height: 0.0 }

  live drag = dragging.drag<Int>(
    on.lift: pick_up(value),
    on.follow: follow(),
    on.drop: end_drag(),
    on.cancel: put_back(),
  )

  live held: Card? = if @card is some(card) and card.is_held() { card } else { none }

  pub live held_town = @held?.town
  pub live landing_level = @held.map(held => held.level(shift))
  pub live is_dragging = @drag.is_lifted
  pub live is_busy = @drag.is_pressed or @held is not none

  // Where in the window a dragged card is drawn.
  pub live card_box = Rect { ..@grip, x: @drag.pointer.x - @grip.x, y: @drag.pointer.y - @grip.y }

  pub live announcement = if @card is some(card) { announce(card, river, shift) } else { "" }

  // The page may scroll under a pointer that's at rest, so it's followed at every frame.
  task follow_pointer {
    run while @drag.is_lifted

    board = document.query_selector(".board")?.as<HTMLElement>() else panic("a card is on it")
    @drag.capture_in(board)
    var last_frame = await Window.next_frame()
    loop {
      frame = await Window.next_frame()
      @drag.scroll_near_edges(board, frame - last_frame)
      last_frame = frame
      follow()
    }
  }

  task forget_card {
    run while @card?.is_out_of_date(shift) == true

    @card = none
  }

  task call_off {
    run while @held is not none

    document.on_keydown(event => if event.key is "Escape" | "Tab" { put_back() })
    document.on_click(event => if not is_inside(event, ".board .cards") { put_back() })
    await until false
  }

  fn pick_up(town: Int) { @card = Card { town, stage: :picked_up } }

  fn carry_to(stage: Stage) {
    Card { town, stage: was } = @held else return

    // A drag begins over the card's own column. To announce that would cut off "Picked up", with
    // its instructions, so a card stays picked up until it has left that column.
    if was == :picked_up and stage == :over(shift.level(town)) { return }
    @card = Card { town, stage }
  }

  fn follow() {
    carry_to(if column_at(@drag.pointer) is some(level) { :over(level) } else { :off_board })
  }

  fn end_drag() {
    follow()
    if @held?.stage == :off_board { put_back() } else { drop() }
  }

  fn let_go(town: Int, stage: Stage) {
    @card = Card { town, stage }
    @drag.stop()
  }

  fn drop() {
    (some(town), some(level)) = (@held_town, @landing_level) else return
    let_go(town, :dropped(level))
    on.drop((town, level))
  }

  fn put_back() {
    town = @held_town else return
    let_go(town, :put_back(shift.level(town)))
  }

  // While one card is held, a press on another is a tap on that one's column.
  pub fn press_card(town: Int, event: PointerEvent) {
    if @held is some(held) and held.town != town { return }
    if @drag.begin(town, event.handle, on_handle: is_inside(event_of(event.handle), ".handle")) {
      @grip = Rect { x: event.x, y: event.y, width: event.width, height: event.height }
    }
  }

  pub fn click_handle(town: Int, event: PointerEvent) {
    if @held is some(held) and held.town != town { return }
    event.stop_propagation()
    if @held is none { pick_up(town) } else { drop() }
    Window.focus("handle-{town}")
  }

  pub fn click_column(level: Level) {
    town = @held_town else return
    carry_to(:over(level))
    drop()
    Window.focus("handle-{town}")
  }

  pub fn press_key(event: KeyEvent) {
    from = @landing_level else return
    step = match event.key {
      "ArrowLeft" => -1
      "ArrowRight" => 1
      // A card can't be moved within its column, but these mustn't scroll the page away from it.
      "ArrowUp" | "ArrowDown" | "Home" | "End" => 0
      else => return
    }

    event.prevent_default()
    if not @drag.is_lifted and Level.all.get(Int(from) + step) is some(level) {
      carry_to(:over(level))
      Window.scroll_into_view("landing")
    }
  }
}
