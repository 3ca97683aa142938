// These read back what the board shows of river 1 in one storm, whose real levels are below. A ? is
// a silent gauge.
//
//   Hour   Grey Scar  Raven Gill  Hart Moss  Lark Moor  Selwyn  Penny  Quarley  Lynmoor  Yarnton  Bramwell
//   line      260        250         210        250      280     300     310      300      320      370
//   10:00      95        237          60        130      132     126     128      116      164      166
//   11:00     117        263         110?       193      187     134     144      118      167      167
//   12:00     138        245         186?       240      245     138     173      120      175      176
//   13:00     153        205         244?       255      277     143     224      133      188      195
//   14:00     159        165         263        244      291     154     273      166      208      215
import test_tabs { BrowserTab, css }
import ./helpers { card, corners, lane, marker, move, number_in, start_shift, towns_at, work }
import ./rules/columns { column }
import ./rules/level { Level }
import ./rules/scenario { Scenario, lead_in }
import ./rules/shift { Settings, Shift }
import ./rules/situation { Situation, situation_at }
import ./rules/weather { invent_scenario }

with test_tabs

test "the map gives each reading, and never the level behind a silent gauge" {
  tab = start_shift(1, :single)
  work(tab, until: 6)
  expect tab.texts(css(".marker .reading")) == [
    "1.38 m ▲", "2.45 m ▼", "silent", "2.40 m ▲", "2.45 m ▲", "1.38 m ▲", "1.73 m ▲", "1.20 m",
    "1.75 m ▲", "1.76 m ▲",
  ]
  expect tab.count(css(".reach.silent")) == 1
  expect tab.count(css(".marker[data-station='Hart Moss'] .depth")) == 0
  expect tab.count(css(".cloud")) == 2

  // The silent reach is drawn as wide as a full one, and Selwyn has come 135 cm of its 170.
  expect tab.attribute(css(".reach.silent .water"), "style") == "stroke-width: 11.8333px;"
  expect tab.attribute(css("[data-station=Selwyn] .depth"), "d")
    == "M -9.0 -6.4 A 11 11 0 1 0 9.0 -6.4 Z"
}

test "a card says how far its town is from the flood line" {
  tab = start_shift(1, :single)
  work(tab, until: 8)
  expect towns_at(tab, "normal") == ["Selwyn", "Quarley", "Yarnton", "Lynmoor", "Penny", "Bramwell"]
  expect tab.texts(css(".town-card .standing")) == [
    "Flooded by 11 cm",
    "37 cm below the line",
    "112 cm below the line",
    "134 cm below the line",
    "146 cm below the line",
    "155 cm below the line",
  ]
  expect tab.texts(css(".town-card .trend"))
    == ["▲ 14 cm", "▲ 49 cm", "▲ 20 cm", "▲ 33 cm", "▲ 11 cm", "▲ 20 cm"]
  expect tab.count(css(".ripple")) == 1 and tab.count(css("[data-station=Selwyn] .ripple")) == 1
}

test "a town on the map takes the color of its level" {
  tab = start_shift(1, :single)
  tab.drag(card("Quarley"), lane("watch"))
  expect tab.attribute(marker("Quarley"), "data-level") == "watch"
  expect tab.attribute(marker("Penny"), "data-level") == "normal"
}

// Reads places on the chart against its own axis, as hours from now and centimeters.
fn read_off(tab: BrowserTab, places: [(F64, F64)]) -> List<(Int, Int)> {
  lowest = tab.texts(css(".meters"))[0].cut(' ').0.to_int() else panic("the axis has no numbers")
  mark = number_in(tab.attribute(css("[data-meters='{lowest}']"), "y")) - 4.0
  meter = number_in(tab.attribute(css("[data-meters='{lowest + 1}']"), "y")) - 4.0 - mark
  now = number_in(tab.attribute(css("rect.future"), "x"))
  hour_width = number_in(tab.attribute(css("rect.future"), "width")) / 8.0
  places.map(((x, y)) => {
    hours = (x - now) / hour_width
    meters = F64(lowest) + (y - mark) / meter
    (hours.round().to_int_clamped(), (100.0 * meters).round().to_int_clamped())
  })
}

fn charted(tab: BrowserTab, line: Str) -> List<(Int, Int)> { read_off(tab, corners(tab, line)) }

// All of one gauge's readings that can be seen on the chart. A line through one point can't be.
fn inked(tab: BrowserTab, gauge: Str) -> List<(Int, Int)> {
  var places = List<(F64, F64)>()
  for nth in 1..=tab.count(css("figure svg {gauge}")) {
    shape = "figure svg :nth-child({nth} of {gauge})"
    if tab.attribute(css(shape), "cx") is some(x) {
      places.push((number_in(x), number_in(tab.attribute(css(shape), "cy"))))
    } else {
      line = corners(tab, shape)
      if line.size > 1 { places.extend(line) }
    }
  }

  read_off(tab, places)
}

test "the chart has a town's readings up to now, the rises upstream and the estimate" {
  tab = start_shift(1, :single)
  work(tab, until: 6)
  expect charted(tab, "path.heard").last_items(3) == [(-2, 132), (-1, 187), (0, 245)]

  // Selwyn is usually 30 cm higher than Raven Gill, and 60 cm higher than Hart Moss.
  expect charted(tab, "path[data-inflow='0']").last() == (0, 275)
  expect charted(tab, "path[data-inflow='1']").last() == (-2, 120)
  estimate = charted(tab, "path.estimate")
  expect estimate.size == 9 and estimate[0] == (0, 245) and estimate[1].1 > 245
  expect tab.is_visible("Flood line, 2.80 m")
  expect charted(tab, ".flood-line path").map(point => point.1) == [280, 280]
}

test "the chart of a silent gauge stops at its last reading" {
  tab = start_shift(1, :single)
  work(tab, until: 7)
  tab.click(marker("Hart Moss"))
  expect charted(tab, "path.heard").last() == (-3, 60)
  expect tab.count(css("rect.silence")) == 1 and tab.count(css("circle.latest")) == 0
  expect tab.is_visible("Nobody lives at this hill gauge. Its water reaches Selwyn next.")
  tab.click("Next hour")
  expect tab.count(css("path.heard")) == 2
}

test "a gauge upstream is on the chart in the hour that it comes back" {
  tab = start_shift(1, :single)
  work(tab, until: 8)

  // Hart Moss was last heard at 60 cm, and is back at 263. Selwyn is usually 60 cm higher.
  expect inked(tab, "[data-inflow='1']").last_items(2) == [(-4, 120), (0, 323)]
}

const wexley_at_three = ".hour[aria-label='Replay Wexley at Mon 15:00']"

// Replays river 53's storm train in the hour that Wexley's gauge goes silent.
fn replay_wexley() -> BrowserTab {
  tab = start_shift(53, :wild)
  work(tab, until: 48)
  tab.click(css(wexley_at_three))
  tab
}

test "the real water goes through a silence and 8 hours on, and changes nothing else" {
  set_time_limit(2m)
  tab = replay_wexley()
  others = css(".map text, .town-card, .advice, .station h2, [role=log] p")
  (words, readings) = (tab.texts(others), inked(tab, ".heard"))
  estimate = charted(tab, "path.estimate")
  expect readings.last() == (-1, 159) and tab.count(css(".real")) == 0

  tab.click("Show the real water")
  water = charted(tab, "path.real")
  expect water[15..17] == [(-1, 159), (0, 240)] and water.last() == (8, 140)
  expect water.max_by(point => point.1) == (2, 360)
  expect corners(tab, "path.real").all(((x, y)) => 0.0 <= x <= 460.0 and 0.0 <= y <= 180.0)
  expect tab.texts(css(".town-card.selected .standing")) == ["Gauge silent"]
  expect tab.texts(others) == words and inked(tab, ".heard") == readings
  expect charted(tab, "path.estimate") == estimate

  // The shift's last hour is 47.
  tab.type("Hour", "44")
  expect charted(tab, "path.real").last()?.0 == 3
}

test "the real water leaves no trace once it's off, as it is whenever the replay opens" {
  set_time_limit(2m)
  tab = replay_wexley()
  line = corners(tab, ".station .flood-line path")
  tab.click("Show the real water")
  expect corners(tab, ".station .flood-line path") != line
  tab.click("Back to the debrief")
  tab.click(css(wexley_at_three))
  expect not tab.is_checked("Show the real water") and tab.count(css(".real")) == 0
  expect corners(tab, ".station .flood-line path") == line
}

test "the adviser counts safe readings, and stands down on the third" {
  tab = start_shift(1, :single)

  // Selwyn is at its line at 17:00, and below it from 18:00.
  work(tab, until: 11)
  expect tab.texts(css(".advice"))
    == ["Adviser: Warning The town is flooded, and the water should rise no further."]
  work(tab, from: 11, until: 13)
  expect tab.texts(css(".advice"))
    == ["Adviser: Warning Safe readings in a row: 2 of the 3 that I need to stand down."]
  tab.click("Next hour")
  expect tab.texts(css(".advice .level-tag")) == ["Adviser: Receding"]
}

test "a town whose card shows a rise is put on watch, and isn't called receding" {
  tab = start_shift(193, :single)
  tab.click("Show Holt")
  work(tab, until: 7)
  expect tab.texts(css(".advice .level-tag")) == ["Adviser: Warning"]
  tab.click("Next hour")
  expect tab.texts(css(".station h2")) == ["Holt 2.39 m ▲"]
  expect tab.texts(css("[data-town=Holt] :is(.level-tag, .trend)")) == ["Adviser: Watch", "▲ 59 cm"]
  expect tab.texts(css(".advice"))[0].starts_with("Adviser: Watch The water is still rising.")

  // The trainee may disagree.
  tab.click("Receding")
  expect towns_at(tab, "receding") == ["Holt"]
  tab.click("Next hour")
  expect tab.texts(css(".advice .level-tag")) == ["Adviser: Warning"]
}

test "a town on watch stays there while its card shows a rise, and the reason says why" {
  tab = start_shift(2, :single)
  tab.click("Show Rushden")
  work(tab, until: 7)
  expect tab.texts(css("[data-town=Rushden] :is(.level-tag, .trend)"))
    == ["Adviser: Watch", "▲ 16 cm"]
  expect tab.texts(css(".advice"))[0].starts_with("Adviser: Watch The water is still rising.")
}

test "a town that's falling is put on watch if its estimate climbs" {
  tab = start_shift(1, :twin)
  work(tab, until: 16)
  expect tab.texts(css(".station h2")) == ["Selwyn 1.82 m ▼"]
  expect tab.texts(css("[data-town=Selwyn] .trend")) == ["▼ 30 cm"]
  expect charted(tab, "path.estimate").map(point => point.1).max() == 196
  expect tab.texts(css(".advice"))[0].starts_with("Adviser: Watch The water is expected to rise.")
}

test "a flood that's seen to rise isn't said to rise no further" {
  tab = start_shift(287, :twin)
  tab.click("Show Lynmoor")
  work(tab, until: 13)
  expect tab.texts(css("[data-town=Lynmoor] .trend")) == ["▲ 12 cm"]
  expect tab.texts(css(".advice")) == [
    "Adviser: Warning The town is flooded, and the water is still rising, but should be near its crest.",
  ]
  tab.click("Next hour")
  expect tab.texts(css("[data-town=Lynmoor] .trend"))[0].starts_with("▼")
  expect tab.texts(css(".advice"))
    == ["Adviser: Warning The town is flooded, and the water should rise no further."]
}

test "a card shows the advice only while the town is at another level" {
  tab = start_shift(1, :single)
  work(tab, until: 9)
  tab.click("Show Quarley")
  expect tab.texts(css("[data-town=Quarley] .level-tag")) == ["Adviser: Warning"]
  tab.click("Warning")
  expect towns_at(tab, "warning") == ["Quarley"]
  expect tab.texts(css(".station [aria-pressed=true]")) == ["Warning"]
  expect tab.texts(css("[data-town=Quarley] .level-tag")) == []
}

test "the duty log tells Tuesday's times from Monday's" {
  set_time_limit(2m)
  tab = start_shift(1, :single)
  work(tab, until: 21)
  times = tab.texts(css("[role=log] time"))
  expect times.first() == "Tue 03:00" and times.last() == "Mon 06:00"
}

test "the duty log has what has happened so far, latest first" {
  tab = start_shift(1, :single)
  work(tab, until: 8)
  expect tab.texts(css("[data-event] time"))
    == ["Mon 14:00", "Mon 14:00", "Mon 11:00", "Mon 10:00", "Mon 10:00", "Mon 10:00", "Mon 08:00"]
  expect tab.texts(css("[data-event] span")) == [
    "Hart Moss is reporting again.",
    "Selwyn has flooded.",
    "Hart Moss has gone silent.",
    "Grey Scar is rising fast.",
    "Hart Moss is rising fast.",
    "Lark Moor is rising fast.",
    "Raven Gill is rising fast.",
  ]
  tab.click(css("[data-event=silenced] button"))
  expect tab.texts(css(".station h2")) == ["Hart Moss 2.63 m"]
}

test "the map has the travel times that the adviser has learned" {
  tab = start_shift(1, :single)
  work(tab, until: 16)

  // Grey Scar crests at 14:00 and Penny at 18:00, Lark Moor at 13:00 and Lynmoor at 17:00.
  expect tab.texts(css("[data-from='Grey Scar']")) == ["≈4 h"]
  expect tab.texts(css("[data-from='Lark Moor']")) == ["≈4 h"]

  // Two streams meet at Yarnton, which the weather gives these delays.
  expect tab.texts(css("[data-from=Quarley]")) == ["≈2 h"]
  expect tab.texts(css("[data-from=Lynmoor]")) == ["≈4 h"]
}

test "a card's bar fills from the usual level to the flood line" {
  tab = start_shift(1, :single)
  work(tab, until: 11)

  // Penny is at 191, on the way from 110 to 300.
  expect tab.attribute(css("[data-town=Penny] .fill"), "style") == "width: 42%;"
  expect tab.texts(css("[data-town=Selwyn] .standing")) == ["At the flood line"]

  // That counts as a flood, and Quarley is over its line too.
  expect tab.texts(css(".town-card.flooded button")) == ["Quarley", "Selwyn"]
}

test "a silent town is never shown as a low one" {
  tab = start_shift(212, :wild)
  work(tab, until: 11)
  tab.click("Show Dunmere")
  expect tab.texts(css("[data-town=Dunmere] :is(.standing, .trend)")) == ["Gauge silent"]
  expect tab.count(css(".town-card.silent[data-town=Dunmere]")) == 1
  expect tab.attribute(css("[data-town=Dunmere] .fill"), "style") == "width: 100%;"
  expect tab.texts(css(".advice"))
    == ["Adviser: Warning The gauge is silent, and I have to assume that the town is flooded."]

  // The estimate carries on from the last reading, three hours ago.
  expect charted(tab, "path.estimate")[0] == charted(tab, "path.heard").last()
  expect charted(tab, "path.estimate")[0].0 == -3
}

test "a town that goes silent on a rise is warned, though its chart stays under the line" {
  tab = start_shift(53, :wild)
  tab.click("Show Wexley")
  work(tab, until: 9)
  expect tab.texts(css(".advice"))[0]
    .starts_with("Adviser: Warning The gauge went silent on a rising river.")
  expect charted(tab, "path.estimate").all(point => point.1 < 280)
}

test "the adviser says when it's only waiting for a gauge further upstream" {
  tab = start_shift(2, :single)
  tab.click("Show Fenwick")
  work(tab, until: 18)
  expect tab.texts(css(".advice"))
    == ["Adviser: Warning Safe readings in a row: 2 of the 3 that I need to stand down."]
  for _ in 0..3 {
    tab.click("Next hour")
    expect tab.texts(css(".advice"))
      == ["Adviser: Warning A gauge further upstream is silent, so I can't lift the warning yet."]
  }
}

fn learned_travel_times(now: Situation) -> List<Text> {
  routings = now.river.towns().map(town => now.forecasts[town].routing)
  routings.filter(it => it.is_learned).flat_map(it => it.delays).map(hours => "≈{hours} h")
}

// The proofs stop at the situation, and this follows it onto the screen.
test "in every hour, the cards, the chart and the map show what the adviser worked out" {
  set_time_limit(2m)
  settings = Settings { river: 212, weather: :wild, safe_run: 2, shows_advice: true }
  scenario = invent_scenario(settings.river, settings.weather)
  towns = scenario.river.towns()
  tab = start_shift(settings.river, settings.weather, safe_run: settings.safe_run)

  // Every town is held at one level. The last to be moved is the one on the chart.
  held = each(Level.normal, Level.warning)
  for town in towns { move(tab, scenario.river.stations[town].name, held.label) }
  for hour in 0..settings.weather.hours {
    now = situation_at(scenario, settings, hour)
    in_order = column(now, Shift(settings), :normal)
    expect towns_at(tab, held.name) == in_order.map(town => scenario.river.stations[town].name)

    advised = in_order.map(town => now.advice[town].level).filter(level => level != held)
    expect tab.texts(css(".town-card .level-tag")) == advised.map(it => "Adviser: {it.label}")
    expect tab.count(css(".town-card.silent")) == towns.count(town => now.reading(town) is none)
    expect tab.texts(css(".travel")) == learned_travel_times(now)

    ahead = now.forecasts[towns[5]].levels.last_items(9)
    expect charted(tab, "path.estimate").last_items(9) == List.filled_by(9, at => (at, ahead[at]))
    expect tab.texts(css(".marker .reading")).map(text => text.ends_with("▲"))
      == now.river.ids().map(id => now.rise(id) is some(rise) and rise > 3)
    tab.press("n")
  }
}

// What a gauge has reported in the hours on a town's chart, moved to the town's usual level.
fn heard_lately(scenario: Scenario, hour: Int, gauge: Int, town: Int) -> List<(Int, Int)> {
  offset = scenario.river.stations[town].usual_level - scenario.river.stations[gauge].usual_level
  var heard = List<(Int, Int)>()
  for ago in reverse 0..=16 {
    sample = scenario.samples[lead_in + hour - ago][gauge]
    if not sample.is_silent { heard.push((-ago, sample.level + offset)) }
  }

  heard
}

// Each of the three gauges has a silence, which comes in at the right of the chart and moves left.
test "in every hour, the chart shows each reading that was heard, and no other" {
  set_time_limit(2m)
  scenario = invent_scenario(212, :wild)
  town = scenario.river.stations.find_where(it => it.name == "Dunmere") else panic("it's on 212")
  tab = start_shift(212, :wild)
  tab.click("Show Dunmere")
  for hour in 0..48 {
    expect Set.of(inked(tab, ":is(.heard, .latest)"))
      == Set.of(heard_lately(scenario, hour, town, town))
    for at, inflow in scenario.river.stations[town].inflows {
      expect inked(tab, "[data-inflow='{at}']") == heard_lately(scenario, hour, inflow, town)
    }

    tab.press("n")
  }
}
