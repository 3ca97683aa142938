// What a screen reader is told of a card that's being moved.
import random
import test_tabs { BrowserTab, open_tab, wait }
import ./helpers { level_of, move, river_2_towns, start_shift, told, towns_at, work }
import ./rules/columns { column }
import ./rules/level { Level }
import ./rules/shift { Settings, Shift }
import ./rules/situation { situation_at }
import ./rules/weather { invent_scenario }

with test_tabs

const settings = Settings { river: 2, weather: :single, safe_run: 3, shows_advice: false }
const scenario = invent_scenario(settings.river, settings.weather)

// No place in the column is given, unless it's this one, which counts from 1.
fn expect_told(tab: BrowserTab, town: Str, label: Str, place: Int) {
  said = told(tab)
  expect said.contains(town) and said.contains(label)
  expect not said.bytes.any(c => c.is_digit()) or said.contains("{place} of ")
}

test "a town that's moved by the keys isn't announced at a place that it doesn't take" {
  tab = start_shift(2, :single)
  work(tab, until: 9)
  move(tab, "Rushden", "Warning")
  tab.focus("Move Quarley")
  for key in ["space", "right"] { tab.press(key) }
  for key in ["right", "down", "space"] {
    tab.press(key)
    expect_told(tab, "Quarley", "Warning", 1)
  }

  expect towns_at(tab, "warning") == ["Quarley", "Rushden"] and tab.is_focused("Move Quarley")
}

test "no move within a column is announced, and a town that's put back is" {
  tab = start_shift(2, :single)
  tab.focus("Move Fenwick")
  for key in ["space", "down", "down", "space"] {
    tab.press(key)
    expect_told(tab, "Fenwick", "Normal", 1)
  }

  expect towns_at(tab, "normal")[0] == "Fenwick"
  for key in ["space", "right", "escape"] { tab.press(key) }
  expect_told(tab, "Fenwick", "Normal", 1)
  expect towns_at(tab, "normal")[0] == "Fenwick"
}

test "nothing untrue is left to be read when another tab moves the town" {
  tab = start_shift(2, :single)
  other = open_tab("/")
  tab.press_in("Move Cotter", "space")
  other.press("3")
  wait(1s)
  expect told(tab).starts_with("Picked up Cotter in Warning.")
  tab.press("space")
  expect told(tab) == "Dropped Cotter in Warning." and towns_at(tab, "warning") == ["Cotter"]
  for key in ["2", "3"] {
    other.press(key)
    wait(1s)
    expect told(tab) == ""
  }
}

// The place that a town has in this column, or would take there.
fn place_in(tab: BrowserTab, town: Str, hour: Int, level: Level) -> Int {
  now = situation_at(scenario, settings, hour)
  others = towns_at(tab, level.name)
  column(now, Shift(settings), :normal)
      .map(id => now.river.stations[id].name)
      .filter(name => name == town or others.has(name))
      .find(town)
      .map(at => at + 1)
    else panic("it's a town")
}

test "whichever keys carry a card, all that's announced is where it would land, and then does" {
  set_time_limit(3m)
  tab = start_shift(2, :single)
  var rng = random.new(each(1, 2))
  for hour in 1..=12 {
    tab.press("n")
    town = river_2_towns[rng.below(6)]
    from = level_of(tab, town)
    tab.press_in("Move {town}", if rng.chance(0.5) { "space" } else { "enter" })
    expect_told(tab, town, from.label, place_in(tab, town, hour, from))
    var at = Int(from)
    for _ in 0..rng.below(5) {
      key = ["left", "right", "right", "up", "down", "home", "end"][rng.below(7)]
      tab.press(key)
      if key == "left" and at > 0 { at -= 1 }
      if key == "right" and at < 3 { at += 1 }
      expect_told(tab, town, Level.all[at].label, place_in(tab, town, hour, Level.all[at]))
    }

    last_key = ["space", "enter", "escape", "tab"][rng.below(4)]
    tab.press(last_key)
    to = if last_key is "space" | "enter" { Level.all[at] } else { from }
    expect level_of(tab, town) == to
    expect_told(tab, town, to.label, place_in(tab, town, hour, to))
  }
}
