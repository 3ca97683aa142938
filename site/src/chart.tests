// What the chart draws, read off against its own axes. River 1's real levels are in helpers.tests.
import test_tabs { BrowserTab, css }
import ./helpers { charted, corners, marker, number_in, read_off, start_shift, work }
import ./rules/scenario { Scenario, lead_in }
import ./rules/weather { invent_scenario }

with test_tabs

// All of one gauge's readings that can be seen on the chart. A line through one point can't be.
fn inked(tab: BrowserTab, gauge: Str) -> List<(Int, Int)> {
  var places = List<(F64, F64)>()
  for nth in 1..=tab.count(css("figure svg {gauge}")) {
    shape = "figure svg :nth-child({nth} of {gauge})"
    if tab.attribute(css(shape), "cx") is some(x) {
      places.push((number_in(x), number_in(tab.attribute(css(shape), "cy"))))
    } else {
      line = corners(tab, shape)
      if line.size > 1 { places.extend(line) }
    }
  }

  read_off(tab, places)
}

test "the chart has a town's readings up to now, the rises upstream and the estimate" {
  tab = start_shift(1, :single)
  work(tab, until: 6)
  expect charted(tab, "path.heard").last_items(3) == [(-2, 132), (-1, 187), (0, 245)]

  // Selwyn is usually 30 cm higher than Raven Gill, and 60 cm higher than Hart Moss.
  expect charted(tab, "path[data-inflow='0']").last() == (0, 275)
  expect charted(tab, "path[data-inflow='1']").last() == (-2, 120)
  estimate = charted(tab, "path.estimate")
  expect estimate.size == 9 and estimate[0] == (0, 245) and estimate[1].1 > 245
  expect tab.is_visible("Flood line, 2.80 m")
  expect charted(tab, ".flood-line path").map(point => point.1) == [280, 280]
}

test "the chart of a silent gauge stops at its last reading" {
  tab = start_shift(1, :single)
  work(tab, until: 7)
  tab.click(marker("Hart Moss"))
  expect charted(tab, "path.heard").last() == (-3, 60)
  expect tab.count(css("rect.silence")) == 1 and tab.count(css("circle.latest")) == 0
  expect tab.is_visible("Nobody lives at this hill gauge. Its water reaches Selwyn next.")
  tab.click("Next hour")
  expect tab.count(css("path.heard")) == 2
}

test "a gauge upstream is on the chart in the hour that it comes back" {
  tab = start_shift(1, :single)
  work(tab, until: 8)

  // Hart Moss was last heard at 60 cm, and is back at 263. Selwyn is usually 60 cm higher.
  expect inked(tab, "[data-inflow='1']").last_items(2) == [(-4, 120), (0, 323)]
}

// What a gauge has reported in the hours on a town's chart, moved to the town's usual level.
fn heard_lately(scenario: Scenario, hour: Int, gauge: Int, town: Int) -> List<(Int, Int)> {
  offset = scenario.river.stations[town].usual_level - scenario.river.stations[gauge].usual_level
  var heard = List<(Int, Int)>()
  for ago in reverse 0..=16 {
    sample = scenario.samples[lead_in + hour - ago][gauge]
    if not sample.is_silent { heard.push((-ago, sample.level + offset)) }
  }

  heard
}

// Each of the three gauges has a silence, which comes in at the right of the chart and moves left.
test "in every hour, the chart shows each reading that was heard, and no other" {
  set_time_limit(2m)
  scenario = invent_scenario(212, :wild)
  town = scenario.river.stations.find_where(it => it.name == "Dunmere") else panic("it's on 212")
  tab = start_shift(212, :wild)
  tab.click("Show Dunmere")
  for hour in 0..48 {
    expect Set.of(inked(tab, ":is(.heard, .latest)"))
      == Set.of(heard_lately(scenario, hour, town, town))
    for at, inflow in scenario.river.stations[town].inflows {
      expect inked(tab, "[data-inflow='{at}']") == heard_lately(scenario, hour, inflow, town)
    }

    tab.press("n")
  }
}

// The replay's real water.

const wexley_at_three = ".hour[aria-label='Replay Wexley at Mon 15:00']"

// Replays river 53's storm train in the hour that Wexley's gauge goes silent.
fn replay_wexley() -> BrowserTab {
  tab = start_shift(53, :wild)
  work(tab, until: 48)
  tab.click(css(wexley_at_three))
  tab
}

test "the real water goes through a silence and 8 hours on, and changes nothing else" {
  set_time_limit(2m)
  tab = replay_wexley()
  others = css(".map text, .town-card, .advice, .station h2, [role=log] p")
  (words, readings) = (tab.texts(others), inked(tab, ".heard"))
  estimate = charted(tab, "path.estimate")
  expect readings.last() == (-1, 159) and tab.count(css(".real")) == 0

  tab.click("Show the real water")
  water = charted(tab, "path.real")
  expect water[15..17] == [(-1, 159), (0, 240)] and water.last() == (8, 140)
  expect water.max_by(point => point.1) == (2, 360)
  expect corners(tab, "path.real").all(((x, y)) => 0.0 <= x <= 460.0 and 0.0 <= y <= 180.0)
  expect tab.texts(css(".town-card.selected .standing")) == ["Gauge silent"]
  expect tab.texts(others) == words and inked(tab, ".heard") == readings
  expect charted(tab, "path.estimate") == estimate

  // The shift's last hour is 47.
  tab.type("Hour", "44")
  expect charted(tab, "path.real").last()?.0 == 3
}

test "the real water leaves no trace once it's off, as it is whenever the replay opens" {
  set_time_limit(2m)
  tab = replay_wexley()
  line = corners(tab, ".station .flood-line path")
  tab.click("Show the real water")
  expect corners(tab, ".station .flood-line path") != line
  tab.click("Back to the debrief")
  tab.click(css(wexley_at_three))
  expect not tab.is_checked("Show the real water") and tab.count(css(".real")) == 0
  expect corners(tab, ".station .flood-line path") == line
}
