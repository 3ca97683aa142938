// Picks up a town's card, carries it and lets it go, by a drag, by the keys or by two taps.
import browser
import page { Rect }
import extra/sortable/dragging
import ../rules/level { Level }
import ../rules/river { River }
import ../rules/shift { Shift }

pub data Landing { town: Int, level: Level }

// Where a card has been carried. It's never a place in a column, since the readings set those.
type Aim = unmoved | over(Level) | away

data Hold { town: Int, aim: Aim }

data Release { landing: Landing, is_dropped: Bool }

fn is_inside(event: Event?, selector: Str) -> Bool {
  event?.target?.as<Element>()?.closest(selector) is not none
}

// A column has the strip to its right and the one below it, but not what the top bar covers.
fn column_at(point: dragging.Point) -> Level? {
  if document.element_from_point(point.x, point.y)?.closest(".board") is none { return none }
  Level.all.last_where(level => {
    box = page.rect(".lane[data-level={level.name}]") else panic("every level has a column")
    box.x <= point.x and box.y <= point.y
  })
}

pub helper carrying(river: River, shift: Shift, on.drop: Landing) {
  var hold: Hold? = none
  var release: Release? = none

  // The pressed card's size, and where in it the pointer is.
  var grip = Rect { x: 0.0, y: 0.0, width: 0.0, height: 0.0 }

  live drag = dragging.drag<Int>(
    on.lift: pick_up(value),
    on.follow: follow(),
    on.drop: end_drag(),
    on.cancel: put_back(),
  )

  pub live is_dragging = @drag.is_lifted
  pub live is_busy = @drag.is_pressed or @hold is not none

  // What letting go would do. The board, the announcements and the drop itself all go by this.
  pub live landing: Landing? = @hold.map(hold => Landing {
    town: hold.town,
    level: if hold.aim is :over(level) { level } else { shift.level(hold.town) },
  })

  // Where in the window a dragged card is drawn.
  pub live card_box = Rect { ..@grip, x: @drag.pointer.x - @grip.x, y: @drag.pointer.y - @grip.y }

  pub live announcement = announce()

  fn announce() -> Text {
    Landing { town, level } = (@landing else @release?.landing) else return ""
    name = river.stations[town].name
    match @hold?.aim {
      some(:unmoved) => "Picked up {name} in {level.label}. Left and Right move it, Space drops it, and Escape cancels."
      some(:over(_)) => "{name} is over {level.label}."
      some(:away) => "{name} is off the board, and would go back to {level.label}."
      none if @release?.is_dropped == true => "Dropped {name} in {level.label}."
      none => "Canceled. {name} is back in {level.label}."
    }
  }

  // The page may scroll under a pointer that's at rest, so the aim is taken at every frame.
  task follow_pointer {
    run while @drag.is_lifted

    board = document.query_selector(".board")?.as<HTMLElement>() else panic("a card is on it")
    @drag.capture_in(board)
    var last_frame = await Window.next_frame()
    loop {
      frame = await Window.next_frame()
      @drag.scroll_near_edges(board, frame - last_frame)
      last_frame = frame
      follow()
    }
  }

  // What was said of a card stops being true once its town is moved in some other way.
  task forget_release {
    run while @release?.landing is some(landed) and shift.level(landed.town) != landed.level

    @release = none
  }

  task call_off {
    run while @hold is not none

    document.on_keydown(event => if event.key is "Escape" | "Tab" { put_back() })
    document.on_click(event => if not is_inside(event, ".board .cards") { put_back() })
    await until false
  }

  fn pick_up(town: Int) { @hold = Hold { town, aim: :unmoved } }

  fn carry_to(aim: Aim) {
    Hold { town, aim: was } = @hold else return
    if was == :unmoved and aim == :over(shift.level(town)) { return }
    @hold = Hold { town, aim }
  }

  fn follow() {
    carry_to(if column_at(@drag.pointer) is some(level) { :over(level) } else { :away })
  }

  fn end_drag() {
    follow()
    if @hold?.aim == :away { put_back() } else { drop() }
  }

  fn let_go(landed: Landing, is_dropped: Bool) {
    @release = Release { landing: landed, is_dropped }
    @hold = none
    @drag.stop()
  }

  fn drop() {
    landed = @landing else return
    let_go(landed, true)
    on.drop(landed)
  }

  fn put_back() {
    town = @hold?.town else return
    let_go(Landing { town, level: shift.level(town) }, false)
  }

  // While one card is held, a press on another is a tap on that one's column.
  pub fn press_card(town: Int, event: PointerEvent) {
    if @hold is some(hold) and hold.town != town { return }
    if @drag.begin(town, event.handle, on_handle: is_inside(event_of(event.handle), ".handle")) {
      @grip = Rect { x: event.x, y: event.y, width: event.width, height: event.height }
    }
  }

  pub fn click_handle(town: Int, event: PointerEvent) {
    if @hold is some(hold) and hold.town != town { return }
    event.stop_propagation()
    if @hold is none { pick_up(town) } else { drop() }
    Window.focus("handle-{town}")
  }

  pub fn click_column(level: Level) {
    town = @hold?.town else return
    carry_to(:over(level))
    drop()
    Window.focus("handle-{town}")
  }

  pub fn press_key(event: KeyEvent) {
    from = @landing?.level else return
    step = match event.key {
      "ArrowLeft" => -1
      "ArrowRight" => 1
      "ArrowUp" | "ArrowDown" | "Home" | "End" => 0
      else => return
    }

    event.prevent_default()
    if not @drag.is_lifted and Level.all.get(Int(from) + step) is some(level) {
      carry_to(:over(level))
      Window.scroll_into_view("landing")
    }
  }
}
