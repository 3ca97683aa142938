// Moving a card by a drag, by two taps or by the keys, and what a screen reader is told of it. The
// place that it then takes in its column is in order.tests.
import random
import test_tabs { BoundingBox, BrowserTab, becomes_true, css, open_blank_tab, open_tab, wait }
import ./helpers {
  Hand, card, card_list, carry, clock, let_go, level_of, lift, move, river_2_towns, rows, selected,
  start_shift, told, towns_at, work,
}
import ./rules/columns { column }
import ./rules/level { Level }
import ./rules/shift { Settings, Shift }
import ./rules/situation { situation_at }
import ./rules/weather { invent_scenario }

with test_tabs

// Starts river 2 in one storm, in a window of this size.
fn start_in_window(hand: Hand, width: Int, height: Int) -> BrowserTab {
  tab = open_blank_tab()
  if hand == :finger { tab.add_touch_screen() }
  tab.resize(width, height)
  tab.set_frame_rate(20)
  tab.visit("/")
  start_shift(2, :single, in_tab: tab)
}

// A column's whole colored box.
fn box(level: Str) -> Text { css(".column[data-level={level}]") }

fn heading(level: Str) -> Text { css(".column[data-level={level}] h2") }

fn scroll_to_board(tab: BrowserTab) {
  tab.scroll_by(css(".top-bar"), 0.0, tab.bounding_box(css(".board")).y - 150.0)
  wait(300ms)
}

fn carry_to_middle(tab: BrowserTab, hand: Hand, target: Str) {
  size = tab.bounding_box(target)
  carry(tab, hand, target, size.width / 2.0, size.height / 2.0)
}

// The columns that are showing a place for the held card.
fn offered(tab: BrowserTab) -> List<Text> { tab.texts(css(".column:has(#landing) h2")) }

fn lift_quarley_from(tab: BrowserTab, hand: Hand, level: Str) {
  move(tab, "Quarley", level)
  scroll_to_board(tab)
  lift(tab, hand, "Quarley")
}

// By a drag.

test "a town is dragged to another level, and stays there as the hours pass" {
  tab = start_shift(1, :single)
  tab.drag(card("Penny"), card_list("warning"))
  work(tab, until: 2)
  expect towns_at(tab, "warning") == ["Penny"]
  expect towns_at(tab, "normal").size == 5
  expect tab.is_visible("Mon 08:00")
}

test "a drag that's called off moves nothing" {
  tab = start_shift(1, :single)
  lift(tab, :mouse, "Penny")
  carry(tab, :mouse, box("warning"), 50.0, 80.0)
  tab.press("escape")
  let_go(tab, :mouse)
  expect towns_at(tab, "normal").size == 6
}

test "on a phone, a town that's dropped on the word Warning is warned" {
  set_time_limit(2m)
  tab = start_in_window(:finger, 390, 844)
  work(tab, until: 6)
  lift_quarley_from(tab, :finger, "Watch")
  carry_to_middle(tab, :finger, heading("warning"))
  let_go(tab, :finger)
  expect towns_at(tab, "warning") == ["Quarley"]
  work(tab, from: 6)
  tab.resize(1280, 800)
  expect rows(tab, "floods").map(row => "{row[0]} {row[4]}")
    == ["Quarley 1 h", "Rushden Missed", "Fenwick Missed"]
}

test "a column's heading, its top and its foot all belong to it" {
  set_time_limit(2m)
  (hand, width) =
    each((Hand.finger, 360), (Hand.finger, 430), (Hand.mouse, 500), (Hand.mouse, 1366))
  tab = start_in_window(hand, width, 844)
  work(tab, until: 6)
  lift_quarley_from(tab, hand, "Watch")
  carry_to_middle(tab, hand, heading("receding"))
  let_go(tab, hand)
  expect towns_at(tab, "receding") == ["Quarley"]

  lift_quarley_from(tab, hand, "Normal")
  carry(tab, hand, box("warning"), 60.0, 3.0)
  let_go(tab, hand)
  expect towns_at(tab, "warning") == ["Quarley"]

  lift_quarley_from(tab, hand, "Watch")
  carry(tab, hand, box("normal"), 60.0, tab.bounding_box(box("normal")).height - 3.0)
  let_go(tab, hand)
  expect towns_at(tab, "normal").size == 6
}

test "a card that's let go away from the board goes back, though it can still be brought in" {
  set_time_limit(2m)
  tab = start_in_window(:mouse, 1366, 768)
  move(tab, "Cotter", "Warning")
  for away in [".map-frame", ".clock", ".station", ".logbook"] {
    lift(tab, :mouse, "Cotter")
    carry_to_middle(tab, :mouse, box("receding"))
    expect offered(tab) == ["Receding"] and told(tab) == "Cotter is over Receding."
    carry_to_middle(tab, :mouse, css(away))
    expect offered(tab) == ["Warning"]
    expect told(tab) == "Cotter is off the board, and would go back to Warning."
    let_go(tab, :mouse)
    expect towns_at(tab, "warning") == ["Cotter"] and offered(tab) == []
    expect told(tab) == "Canceled. Cotter is back in Warning."
  }

  lift(tab, :mouse, "Cotter")
  carry_to_middle(tab, :mouse, css(".map-frame"))
  carry_to_middle(tab, :mouse, box("watch"))
  let_go(tab, :mouse)
  expect towns_at(tab, "watch") == ["Cotter"] and told(tab) == "Dropped Cotter in Watch."
}

test "a phone's page scrolls under a held card, down to the last column and back" {
  set_time_limit(2m)
  tab = start_in_window(:finger, 390, 500)
  scroll_to_board(tab)
  lift(tab, :finger, "Fenwick")
  expect tab.bounding_box(box("receding")).y > 490.0
  carry(tab, :finger, css(".top-bar"), 280.0, 495.0)
  expect becomes_true(5s, () => tab.bounding_box(box("receding")).y < 300.0)
  carry_to_middle(tab, :finger, box("receding"))
  let_go(tab, :finger)
  expect towns_at(tab, "receding") == ["Fenwick"] and tab.bounding_box(box("watch")).y < 0.0
  lift(tab, :finger, "Fenwick")
  carry(tab, :finger, css(".top-bar"), 280.0, 5.0)
  expect becomes_true(5s, () => tab.bounding_box(box("watch")).y > 100.0)
}

test "a finger that doesn't rest on a card scrolls the page, unless it's on the handle" {
  tab = start_in_window(:finger, 390, 844)
  top = tab.bounding_box(css(".board")).y
  tab.finger_down(card("Fenwick"), 40.0, 28.0)
  carry(tab, :finger, card("Fenwick"), 40.0, -200.0)
  let_go(tab, :finger)
  expect tab.bounding_box(css(".board")).y < top and told(tab) == ""
  tab.finger_down("Move Fenwick", 16.0, 16.0)
  carry_to_middle(tab, :finger, heading("watch"))
  let_go(tab, :finger)
  expect towns_at(tab, "watch") == ["Fenwick"]
}

test "a drag that's interrupted, or called off by Escape, leaves no card in hand" {
  tab = start_in_window(:finger, 1366, 768)
  lift(tab, :finger, "Fenwick")
  carry_to_middle(tab, :finger, box("watch"))
  tab.cancel_touch()
  expect told(tab) == "Canceled. Fenwick is back in Normal."

  // The button comes up over the handle that it went down on, which mustn't count as a click.
  tab.point_at("Move Cotter", 16.0, 16.0)
  tab.pointer_down()
  carry_to_middle(tab, :mouse, box("watch"))
  tab.press("escape")
  carry_to_middle(tab, :mouse, "Move Cotter")
  let_go(tab, :mouse)
  expect told(tab) == "Canceled. Cotter is back in Normal."
  expect towns_at(tab, "normal").size == 6 and offered(tab) == []
}

fn covers(area: BoundingBox, x: F64, y: F64) -> Bool {
  area.x <= x < area.x + area.width and area.y <= y < area.y + area.height
}

// The column that's seen at this point of the window. The top bar hides what scrolls under it, and
// a strip between columns, which is under 11 pixels wide, belongs to the one before it.
fn column_seen_at(tab: BrowserTab, x: F64, y: F64) -> Level? {
  if covers(tab.bounding_box(css(".top-bar")), x, y) { return none }
  if not covers(tab.bounding_box(css(".board")), x, y) { return none }
  areas = tab.bounding_boxes(css(".column"))
    .map(area => BoundingBox { ..area, width: area.width + 11.0, height: area.height + 11.0 })
  Level.all[try areas.find_last_where(area => covers(area, x, y))]
}

// A point that's just inside or just outside one of this box's edges.
fn near_an_edge(edit rng: random.Rng, area: BoundingBox) -> (F64, F64) {
  inset = if rng.chance(0.7) { 2.0 } else { -3.0 }
  x = area.x + 12.0 + rng.float() * (area.width - 24.0)
  y = area.y + 12.0 + rng.float() * (area.height - 24.0)
  match rng.below(4) {
    0 => (x, area.y + inset)
    1 => (x, area.y + area.height - inset)
    2 => (area.x + inset, y)
    else => (area.x + area.width - inset, y)
  }
}

test "wherever a card is let go, it goes to the column that's there, or keeps its level" {
  set_time_limit(3m)
  (hand, width, height) = each(
    (Hand.finger, 320, 640),
    (Hand.finger, 390, 844),
    (Hand.finger, 844, 390),
    (Hand.mouse, 500, 700),
    (Hand.mouse, 900, 900),
    (Hand.mouse, 1366, 768),
  )
  tab = start_in_window(hand, width, height)
  work(tab, until: 6)
  bar = tab.bounding_box(css(".top-bar"))
  var rng = random.new(width)
  for _ in 0..16 {
    town = river_2_towns[rng.below(6)]
    before = level_of(tab, town)
    tab.scroll_by(css(".top-bar"), 0.0, tab.bounding_box(card(town)).y - F64(height) / 2.0)
    wait(300ms)
    columns = tab.bounding_boxes(css(".column")).map(area => area.height)
    lift(tab, hand, town)
    (near_x, near_y) = near_an_edge(edit rng, tab.bounding_boxes(css(".column"))[rng.below(4)])
    (x, y) = if 0.0 < near_y < F64(height) and rng.chance(0.75) {
      (near_x, near_y)
    } else {
      (rng.float() * F64(width), rng.float() * F64(height))
    }

    carry(tab, hand, css(".top-bar"), x - bar.x, y - bar.y)
    aim = column_seen_at(tab, x, y) else before
    expect offered(tab) == [aim.label] and told(tab).contains(aim.label)
    expect tab.bounding_boxes(css(".column")).map(area => area.height) == columns
    let_go(tab, hand)
    expect level_of(tab, town) == aim and told(tab).ends_with("in {aim.label}.")
  }
}

// By two taps.

fn tap(tab: BrowserTab, hand: Hand, target: Str) {
  if hand == :finger { tab.tap(target) } else { tab.click(target) }
}

test "a town is moved by tapping its handle and then a column, and a tap elsewhere puts it back" {
  (hand, width) = each((Hand.finger, 390), (Hand.mouse, 1366))
  tab = start_in_window(hand, width, 844)
  for target in ["Move Cotter", card_list("warning")] { tap(tab, hand, target) }
  expect towns_at(tab, "warning") == ["Cotter"] and tab.is_focused("Move Cotter")
  for (town, target) in [("Quarley", card("Cotter")), ("Marlby", "Move Cotter")] {
    tap(tab, hand, "Move {town}")
    tap(tab, hand, target)
    expect told(tab) == "Dropped {town} in Warning." and level_of(tab, town) == :warning
    expect selected(tab) == town
  }

  for target in [heading("watch"), css(".clock")] {
    tap(tab, hand, "Move Cotter")
    tap(tab, hand, target)
    expect told(tab) == "Canceled. Cotter is back in Warning." and towns_at(tab, "watch") == []
  }
}

// By the keys.

test "a town is moved by the keys, and Escape puts it back" {
  tab = start_shift(1, :single)
  tab.press_in("Move Penny", "space")
  tab.press("right")
  tab.press("space")
  expect towns_at(tab, "watch") == ["Penny"]
  tab.press_in("Move Selwyn", "space")
  tab.press("right")
  tab.press("escape")
  expect towns_at(tab, "watch") == ["Penny"]
}

test "a card stays in hand when the hour ends, and is moved in the hour that it's dropped" {
  set_time_limit(2m)
  tab = start_shift(2, :single)
  work(tab, until: 6)
  tab.focus("Move Quarley")
  for key in ["space", "right", "right", "n"] { tab.press(key) }
  expect clock(tab) == "Mon 13:00" and level_of(tab, "Quarley") == :normal
  expect told(tab) == "Quarley is over Warning."
  tab.press("space")
  expect towns_at(tab, "warning") == ["Quarley"]
  work(tab, from: 7)
  expect rows(tab, "floods").filter(row => row[0] == "Quarley").map(row => row[4]) == ["Missed"]
  expect tab.texts(css(":is([data-measure=unwarned], [data-measure=idle]) [data-who=You] b"))
    == ["5", "21"]
}

test "each level has its key" {
  tab = start_shift(1, :single)
  for (key, level) in [("4", "receding"), ("3", "warning"), ("2", "watch"), ("1", "normal")] {
    tab.press(key)
    expect towns_at(tab, level).find("Selwyn") == if level == "normal" { 1 } else { 0 }
  }
}

test "the keys go on working after the focused town has moved" {
  tab = start_shift(1, :single)
  tab.click("Show Quarley")
  for key in ["2", "3", "n"] { tab.press(key) }
  expect towns_at(tab, "warning") == ["Quarley"] and tab.is_visible("Hour 2 of 30")
}

test "the focus follows a town into another column, and no other move takes it" {
  control = each("Show Cotter", "Move Cotter")
  tab = start_shift(2, :single)
  tab.focus(control)
  tab.press("3")
  expect towns_at(tab, "warning") == ["Cotter"] and tab.is_focused(control)
  for key in ["j", "3"] { tab.press(key) }
  expect towns_at(tab, "warning") == ["Cotter", "Quarley"] and tab.is_focused(control)
  tab.click("Watch")
  expect towns_at(tab, "watch") == ["Quarley"] and tab.is_focused("Watch")
}

// What a screen reader is told.

const settings = Settings { river: 2, weather: :single, safe_run: 3, shows_advice: false }
const scenario = invent_scenario(settings.river, settings.weather)

// No place in the column is given, unless it's this one, which counts from 1.
fn expect_told(tab: BrowserTab, town: Str, label: Str, place: Int) {
  said = told(tab)
  expect said.contains(town) and said.contains(label)
  expect not said.bytes.any(c => c.is_digit()) or said.contains("{place} of ")
}

test "a town that's moved by the keys isn't announced at a place that it doesn't take" {
  tab = start_shift(2, :single)
  work(tab, until: 9)
  move(tab, "Rushden", "Warning")
  tab.focus("Move Quarley")
  for key in ["space", "right"] { tab.press(key) }
  for key in ["right", "down", "space"] {
    tab.press(key)
    expect_told(tab, "Quarley", "Warning", 1)
  }

  expect towns_at(tab, "warning") == ["Quarley", "Rushden"] and tab.is_focused("Move Quarley")
}

test "a dragged card is only said to be over its own column once it has left it" {
  tab = start_in_window(:mouse, 1366, 768)
  lift(tab, :mouse, "Cotter")
  carry_to_middle(tab, :mouse, heading("normal"))
  expect told(tab).starts_with("Picked up Cotter in Normal.")
  carry_to_middle(tab, :mouse, box("watch"))
  expect told(tab) == "Cotter is over Watch."
  carry_to_middle(tab, :mouse, heading("normal"))
  expect told(tab) == "Cotter is over Normal."
  let_go(tab, :mouse)
  expect told(tab) == "Dropped Cotter in Normal." and towns_at(tab, "normal").size == 6
}

test "no move within a column is announced, and a town that's put back is" {
  tab = start_shift(2, :single)
  tab.focus("Move Fenwick")
  for key in ["space", "down", "down", "space"] {
    tab.press(key)
    expect_told(tab, "Fenwick", "Normal", 1)
  }

  expect towns_at(tab, "normal")[0] == "Fenwick"
  for key in ["space", "right", "escape"] { tab.press(key) }
  expect_told(tab, "Fenwick", "Normal", 1)
  expect towns_at(tab, "normal")[0] == "Fenwick"
}

test "nothing untrue is left to be read when another tab moves the town" {
  tab = start_shift(2, :single)
  other = open_tab("/")
  tab.press_in("Move Cotter", "space")
  other.press("3")
  wait(1s)
  expect told(tab).starts_with("Picked up Cotter in Warning.")
  tab.press("space")
  expect told(tab) == "Dropped Cotter in Warning." and towns_at(tab, "warning") == ["Cotter"]
  for key in ["2", "3"] {
    other.press(key)
    wait(1s)
    expect told(tab) == ""
  }
}

// The place that a town has in this column, or would take there.
fn place_in(tab: BrowserTab, town: Str, hour: Int, level: Level) -> Int {
  now = situation_at(scenario, settings, hour)
  others = towns_at(tab, level.name)
  column(now, Shift(settings), :normal)
      .map(id => now.river.stations[id].name)
      .filter(name => name == town or others.has(name))
      .find(town)
      .map(at => at + 1)
    else panic("it's a town")
}

test "whichever keys carry a card, all that's announced is where it would land, and then does" {
  set_time_limit(3m)
  tab = start_shift(2, :single)
  var rng = random.new(each(1, 2))
  for hour in 1..=12 {
    tab.press("n")
    town = river_2_towns[rng.below(6)]
    from = level_of(tab, town)
    tab.press_in("Move {town}", if rng.chance(0.5) { "space" } else { "enter" })
    expect_told(tab, town, from.label, place_in(tab, town, hour, from))
    var at = Int(from)
    for _ in 0..rng.below(5) {
      key = ["left", "right", "right", "up", "down", "home", "end"][rng.below(7)]
      tab.press(key)
      if key == "left" and at > 0 { at -= 1 }
      if key == "right" and at < 3 { at += 1 }
      expect_told(tab, town, Level.all[at].label, place_in(tab, town, hour, Level.all[at]))
    }

    last_key = ["space", "enter", "escape", "tab"][rng.below(4)]
    tab.press(last_key)
    to = if last_key is "space" | "enter" { Level.all[at] } else { from }
    expect level_of(tab, town) == to
    expect_told(tab, town, to.label, place_in(tab, town, hour, to))
  }
}
