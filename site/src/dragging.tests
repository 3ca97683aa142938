// Where a dragged card lands.
import random
import test_tabs { BoundingBox, BrowserTab, becomes_true, css, open_blank_tab, wait }
import ./helpers {
  Hand, card, carry, lane, let_go, level_of, lift, move, river_2_towns, rows, selected, start_shift,
  told, towns_at, work,
}
import ./rules/level { Level }

with test_tabs

// Starts river 2 in one storm, in a window of this size.
fn start_in_window(hand: Hand, width: Int, height: Int) -> BrowserTab {
  tab = open_blank_tab()
  if hand == :finger { tab.add_touch_screen() }
  tab.resize(width, height)
  tab.set_frame_rate(20)
  tab.visit("/")
  start_shift(2, :single, in_tab: tab)
}

// A column's whole colored box.
fn box(level: Str) -> Text { css(".lane[data-level={level}]") }

fn heading(level: Str) -> Text { css(".lane[data-level={level}] h2") }

fn scroll_to_board(tab: BrowserTab) {
  tab.scroll_by(css(".top-bar"), 0.0, tab.bounding_box(css(".board")).y - 150.0)
  wait(300ms)
}

fn carry_to_middle(tab: BrowserTab, hand: Hand, target: Str) {
  size = tab.bounding_box(target)
  carry(tab, hand, target, size.width / 2.0, size.height / 2.0)
}

// The columns that are showing a place for the held card.
fn offered(tab: BrowserTab) -> List<Text> { tab.texts(css(".lane:has(#landing) h2")) }

fn lift_quarley_from(tab: BrowserTab, hand: Hand, level: Str) {
  move(tab, "Quarley", level)
  scroll_to_board(tab)
  lift(tab, hand, "Quarley")
}

test "on a phone, a town that's dropped on the word Warning is warned" {
  set_time_limit(2m)
  tab = start_in_window(:finger, 390, 844)
  work(tab, until: 6)
  lift_quarley_from(tab, :finger, "Watch")
  carry_to_middle(tab, :finger, heading("warning"))
  let_go(tab, :finger)
  expect towns_at(tab, "warning") == ["Quarley"]
  work(tab, from: 6)
  tab.resize(1280, 800)
  expect rows(tab, "floods").map(row => "{row[0]} {row[4]}")
    == ["Quarley 1 h", "Rushden Missed", "Fenwick Missed"]
}

test "a column's heading, its top and its foot all belong to it" {
  set_time_limit(2m)
  (hand, width) =
    each((Hand.finger, 360), (Hand.finger, 430), (Hand.mouse, 500), (Hand.mouse, 1366))
  tab = start_in_window(hand, width, 844)
  work(tab, until: 6)
  lift_quarley_from(tab, hand, "Watch")
  carry_to_middle(tab, hand, heading("receding"))
  let_go(tab, hand)
  expect towns_at(tab, "receding") == ["Quarley"]

  lift_quarley_from(tab, hand, "Normal")
  carry(tab, hand, box("warning"), 60.0, 3.0)
  let_go(tab, hand)
  expect towns_at(tab, "warning") == ["Quarley"]

  lift_quarley_from(tab, hand, "Watch")
  carry(tab, hand, box("normal"), 60.0, tab.bounding_box(box("normal")).height - 3.0)
  let_go(tab, hand)
  expect towns_at(tab, "normal").size == 6
}

test "a card that's let go away from the board goes back, though it can still be brought in" {
  set_time_limit(2m)
  tab = start_in_window(:mouse, 1366, 768)
  move(tab, "Cotter", "Warning")
  for away in [".map-frame", ".clock", ".station", ".logbook"] {
    lift(tab, :mouse, "Cotter")
    carry_to_middle(tab, :mouse, box("receding"))
    expect offered(tab) == ["Receding"] and told(tab) == "Cotter is over Receding."
    carry_to_middle(tab, :mouse, css(away))
    expect offered(tab) == ["Warning"]
    expect told(tab) == "Cotter is off the board, and would go back to Warning."
    let_go(tab, :mouse)
    expect towns_at(tab, "warning") == ["Cotter"] and offered(tab) == []
    expect told(tab) == "Canceled. Cotter is back in Warning."
  }

  lift(tab, :mouse, "Cotter")
  carry_to_middle(tab, :mouse, css(".map-frame"))
  carry_to_middle(tab, :mouse, box("watch"))
  let_go(tab, :mouse)
  expect towns_at(tab, "watch") == ["Cotter"] and told(tab) == "Dropped Cotter in Watch."
}

test "a phone's page scrolls under a held card, down to the last column and back" {
  set_time_limit(2m)
  tab = start_in_window(:finger, 390, 500)
  scroll_to_board(tab)
  lift(tab, :finger, "Fenwick")
  expect tab.bounding_box(box("receding")).y > 490.0
  carry(tab, :finger, css(".top-bar"), 280.0, 495.0)
  expect becomes_true(5s, () => tab.bounding_box(box("receding")).y < 300.0)
  carry_to_middle(tab, :finger, box("receding"))
  let_go(tab, :finger)
  expect towns_at(tab, "receding") == ["Fenwick"] and tab.bounding_box(box("watch")).y < 0.0
  lift(tab, :finger, "Fenwick")
  carry(tab, :finger, css(".top-bar"), 280.0, 5.0)
  expect becomes_true(5s, () => tab.bounding_box(box("watch")).y > 100.0)
}

test "a finger that doesn't rest on a card scrolls the page, unless it's on the handle" {
  tab = start_in_window(:finger, 390, 844)
  top = tab.bounding_box(css(".board")).y
  tab.finger_down(card("Fenwick"), 40.0, 28.0)
  carry(tab, :finger, card("Fenwick"), 40.0, -200.0)
  let_go(tab, :finger)
  expect tab.bounding_box(css(".board")).y < top and told(tab) == ""
  tab.finger_down("Move Fenwick", 16.0, 16.0)
  carry_to_middle(tab, :finger, heading("watch"))
  let_go(tab, :finger)
  expect towns_at(tab, "watch") == ["Fenwick"]
}

test "a drag that's interrupted, or called off by Escape, leaves no card in hand" {
  tab = start_in_window(:finger, 1366, 768)
  lift(tab, :finger, "Fenwick")
  carry_to_middle(tab, :finger, box("watch"))
  tab.cancel_touch()
  expect told(tab) == "Canceled. Fenwick is back in Normal."

  // The button comes up over the handle that it went down on, which mustn't count as a click.
  tab.point_at("Move Cotter", 16.0, 16.0)
  tab.pointer_down()
  carry_to_middle(tab, :mouse, box("watch"))
  tab.press("escape")
  carry_to_middle(tab, :mouse, "Move Cotter")
  let_go(tab, :mouse)
  expect told(tab) == "Canceled. Cotter is back in Normal."
  expect towns_at(tab, "normal").size == 6 and offered(tab) == []
}

test "the help says how to call off a drag" {
  tab = start_in_window(:mouse, 1366, 768)
  tab.click("Help")
  expect tab.has_text(css(".help p"), "To call off a drag, let go outside the four columns")
}

fn tap(tab: BrowserTab, hand: Hand, target: Str) {
  if hand == :finger { tab.tap(target) } else { tab.click(target) }
}

test "a town is moved by tapping its handle and then a column, and a tap elsewhere puts it back" {
  (hand, width) = each((Hand.finger, 390), (Hand.mouse, 1366))
  tab = start_in_window(hand, width, 844)
  for target in ["Move Cotter", lane("warning")] { tap(tab, hand, target) }
  expect towns_at(tab, "warning") == ["Cotter"] and tab.is_focused("Move Cotter")
  for (town, target) in [("Quarley", card("Cotter")), ("Marlby", "Move Cotter")] {
    tap(tab, hand, "Move {town}")
    tap(tab, hand, target)
    expect told(tab) == "Dropped {town} in Warning." and level_of(tab, town) == :warning
    expect selected(tab) == town
  }

  for target in [heading("watch"), css(".clock")] {
    tap(tab, hand, "Move Cotter")
    tap(tab, hand, target)
    expect told(tab) == "Canceled. Cotter is back in Warning." and towns_at(tab, "watch") == []
  }
}

fn covers(area: BoundingBox, x: F64, y: F64) -> Bool {
  area.x <= x < area.x + area.width and area.y <= y < area.y + area.height
}

// The column that's seen at this point of the window. The top bar hides what scrolls under it, and
// a strip between columns, which is under 11 pixels wide, belongs to the one before it.
fn column_seen_at(tab: BrowserTab, x: F64, y: F64) -> Level? {
  if covers(tab.bounding_box(css(".top-bar")), x, y) { return none }
  if not covers(tab.bounding_box(css(".board")), x, y) { return none }
  areas = tab.bounding_boxes(css(".lane"))
    .map(area => BoundingBox { ..area, width: area.width + 11.0, height: area.height + 11.0 })
  Level.all[try areas.find_last_where(area => covers(area, x, y))]
}

// A point that's just inside or just outside one of this box's edges.
fn near_an_edge(edit rng: random.Rng, area: BoundingBox) -> (F64, F64) {
  inset = if rng.chance(0.7) { 2.0 } else { -3.0 }
  x = area.x + 12.0 + rng.float() * (area.width - 24.0)
  y = area.y + 12.0 + rng.float() * (area.height - 24.0)
  match rng.below(4) {
    0 => (x, area.y + inset)
    1 => (x, area.y + area.height - inset)
    2 => (area.x + inset, y)
    else => (area.x + area.width - inset, y)
  }
}

test "wherever a card is let go, it goes to the column that's there, or keeps its level" {
  set_time_limit(3m)
  (hand, width, height) = each(
    (Hand.finger, 320, 640),
    (Hand.finger, 390, 844),
    (Hand.finger, 844, 390),
    (Hand.mouse, 500, 700),
    (Hand.mouse, 900, 900),
    (Hand.mouse, 1366, 768),
  )
  tab = start_in_window(hand, width, height)
  work(tab, until: 6)
  bar = tab.bounding_box(css(".top-bar"))
  var rng = random.new(width)
  for _ in 0..16 {
    town = river_2_towns[rng.below(6)]
    before = level_of(tab, town)
    tab.scroll_by(css(".top-bar"), 0.0, tab.bounding_box(card(town)).y - F64(height) / 2.0)
    wait(300ms)
    columns = tab.bounding_boxes(css(".lane")).map(area => area.height)
    lift(tab, hand, town)
    (near_x, near_y) = near_an_edge(edit rng, tab.bounding_boxes(css(".lane"))[rng.below(4)])
    (x, y) = if 0.0 < near_y < F64(height) and rng.chance(0.75) {
      (near_x, near_y)
    } else {
      (rng.float() * F64(width), rng.float() * F64(height))
    }

    carry(tab, hand, css(".top-bar"), x - bar.x, y - bar.y)
    aim = column_seen_at(tab, x, y) else before
    expect offered(tab) == [aim.label] and told(tab).contains(aim.label)
    expect tab.bounding_boxes(css(".lane")).map(area => area.height) == columns
    let_go(tab, hand)
    expect level_of(tab, town) == aim and told(tab).ends_with("in {aim.label}.")
  }
}
