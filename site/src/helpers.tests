// Steps that the page tests share.
//
// Most tests use one of three exercises, whose hours count from 0 at Mon 06:00.
// - River 1 has Selwyn, Penny, Quarley, Lynmoor, Yarnton and Bramwell, from the hills down. In one
//   storm, Selwyn floods in hours 8 to 11, Quarley in 10 and 11, and Yarnton in 13 to 16.
// - On river 2, one storm floods Quarley in hours 7 and 8, Rushden in 10 to 12, and Fenwick in 15
//   and 16.
// - In river 212's storm train, Dunmere's gauge fails just before it floods.
//
// These are river 1's real levels in one storm. A ? is a silent gauge.
//
//   Hour   Grey Scar  Raven Gill  Hart Moss  Lark Moor  Selwyn  Penny  Quarley  Lynmoor  Yarnton  Bramwell
//   line      260        250         210        250      280     300     310      300      320      370
//   10:00      95        237          60        130      132     126     128      116      164      166
//   11:00     117        263         110?       193      187     134     144      118      167      167
//   12:00     138        245         186?       240      245     138     173      120      175      176
//   13:00     153        205         244?       255      277     143     224      133      188      195
//   14:00     159        165         263        244      291     154     273      166      208      215
import test_tabs { BrowserTab, css, open_tab, wait }
import ./rules/level { Level }
import ./rules/weather { Weather }

// From the hills down.
pub const river_2_towns: List<Text> = [
  "Cotter", "Quarley", "Rushden", "Lynmoor", "Marlby", "Fenwick",
]

// Targets.

// The part of a column that's below its heading.
pub fn card_list(level: Str) -> Text { css(".column[data-level={level}] ul") }

pub fn card(town: Str) -> Text { css(".town-card[data-town={town}]") }

pub fn marker(station: Str) -> Text { css(".marker[data-station='{station}']") }

// Reading the page.

pub fn clock(tab: BrowserTab) -> Text { tab.texts(css(".clock strong")).join(", ") }

pub fn towns_at(tab: BrowserTab, level: Str) -> List<Text> {
  tab.texts(css(".column[data-level={level}] .town-card button"))
}

pub fn level_of(tab: BrowserTab, town: Str) -> Level {
  name = tab.attribute(css(".column:has([data-town={town}])"), "data-level") else ""
  Level.from_name(name) else panic("every column has a level")
}

pub fn selected(tab: BrowserTab) -> Text { tab.texts(css(".town-card.selected button")).join(", ") }

// What a screen reader was last told of a card.
pub fn told(tab: BrowserTab) -> Text { tab.texts(css("[aria-live]")).join("") }

// The trainee's figure on each scorecard.
pub fn totals(tab: BrowserTab) -> Text { tab.texts(css("[data-who=You] b")).join(" ") }

pub fn listed_attempts(tab: BrowserTab) -> List<Text> { tab.texts(css("#attempts .row-link")) }

// The cells in each row of the debrief's table that has this id.
pub fn rows(tab: BrowserTab, id: Str) -> List<List<Text>> {
  tab.texts(css("#{id} td")).chunks(tab.count(css("#{id} th"))).list().map(row => row.list())
}

pub fn number_in(text: Str?) -> F64 { text?.to_float() else panic("that isn't a number") }

// The points of a path, from the top left of its drawing.
pub fn corners(tab: BrowserTab, line: Str) -> List<(F64, F64)> {
  path = tab.attribute(css(line), "d") else panic("the line isn't drawn")
  path.words().list().chunks(3).list().map(step => (number_in(step[1]), number_in(step[2])))
}

// Reads places on the chart against its own axis, as hours from now and centimeters.
pub fn read_off(tab: BrowserTab, places: [(F64, F64)]) -> List<(Int, Int)> {
  lowest = tab.texts(css(".meters"))[0].cut(' ').0.to_int() else panic("the axis has no numbers")
  mark = number_in(tab.attribute(css("[data-meters='{lowest}']"), "y")) - 4.0
  meter = number_in(tab.attribute(css("[data-meters='{lowest + 1}']"), "y")) - 4.0 - mark
  now = number_in(tab.attribute(css("rect.future"), "x"))
  hour_width = number_in(tab.attribute(css("rect.future"), "width")) / 8.0
  places.map(((x, y)) => {
    hours = (x - now) / hour_width
    meters = F64(lowest) + (y - mark) / meter
    (hours.round().to_int_clamped(), (100.0 * meters).round().to_int_clamped())
  })
}

// The hours and levels of a line on the chart.
pub fn charted(tab: BrowserTab, line: Str) -> List<(Int, Int)> { read_off(tab, corners(tab, line)) }

// Steps.

// Fills in the briefing and starts the shift, in a new tab unless one is given.
pub fn start_shift(
  river: Int,
  weather: Weather,
  safe_run: Int = 3,
  shows_advice: Bool = true,
  in_tab: BrowserTab? = none,
) -> BrowserTab {
  tab = in_tab else open_tab("/")
  tab.type("River number", "{river}")
  tab.click(weather.label)
  tab.type(css("[type=range]"), "{safe_run}")
  if not shows_advice { tab.click("Show the adviser during the shift") }
  tab.click("Start the shift")
  tab
}

// Moves a town with the buttons above its chart.
pub fn move(tab: BrowserTab, town: Str, level: Str) {
  tab.click("Show {town}")
  tab.click(level)
}

// An hour, and a town to move to a level in it.
pub type Call = (Int, Text, Text)

// Presses N from one hour until another, making these moves on the way. One storm ends at 30.
pub fn work(tab: BrowserTab, from: Int = 0, until: Int = 30, calls: List<Call> = []) {
  expect tab.has_text(css(".clock span"), "Hour {from + 1} of")
  for hour in from..until {
    for (at, town, level) in calls {
      if at == hour { move(tab, town, level) }
    }

    tab.press("n")
  }
}

pub type Hand = mouse | finger

pub fn lift(tab: BrowserTab, hand: Hand, town: Str) {
  if hand == :finger {
    tab.finger_down(card(town), 40.0, 28.0)
    wait(600ms)
  } else {
    tab.point_at(card(town), 40.0, 28.0)
    tab.pointer_down()
    tab.point_at(card(town), 50.0, 28.0)
  }
}

// Carries a lifted card to this many pixels from the target's top left corner.
pub fn carry(tab: BrowserTab, hand: Hand, target: Str, x: F64, y: F64) {
  if hand == :finger { tab.finger_move(target, x, y) } else { tab.point_at(target, x, y) }
  wait(50ms)
}

pub fn let_go(tab: BrowserTab, hand: Hand) {
  if hand == :finger { tab.finger_up() } else { tab.pointer_up() }
}

pub fn leave(tab: BrowserTab) {
  tab.click("Leave the shift")
  tab.click("Leave")
}

pub fn replay_hour(tab: BrowserTab, hour: Int) {
  tab.click("Replay the shift")
  tab.type("Hour", "{hour}")
}

pub fn work_again(tab: BrowserTab, hour: Int) {
  replay_hour(tab, hour)
  tab.click("Work again from here")
}

// Opens a shift in one storm, as it was saved before there were attempts. An order has an hour, a
// town's id and a level.
pub fn open_old_save(
  river: Int,
  shows_advice: Bool,
  hour: Int,
  orders: List<(Int, Int, Text)>,
) -> BrowserTab {
  settings =
    "\{\"river\":{river},\"weather\":\"single\",\"safe_run\":3,\"shows_advice\":{shows_advice}}"
  given =
    orders.map(((at, town, level)) => "\{\"hour\":{at},\"town\":{town},\"level\":\"{level}\"}")
  shift = "\{\"settings\":{settings},\"hour\":{hour},\"orders\":[{given.join(",")}]}"
  tab = open_tab("/")
  tab.store(:local, "shift", "\{\"shift\":{shift},\"last_settings\":{settings}}")
  tab.reload()
  tab
}

// One attempt that many tests begin with.

// Works river 2 in one storm, alone. Rushden's flood is missed, and Lynmoor's warning is a false
// alarm and a reversal.
pub fn finish_first_attempt() -> BrowserTab {
  tab = start_shift(2, :single, shows_advice: false)
  work(tab, calls: [
    (4, "Quarley", "Warning"),
    (6, "Lynmoor", "Warning"),
    (8, "Lynmoor", "Normal"),
    (9, "Quarley", "Normal"),
    (12, "Fenwick", "Warning"),
    (17, "Fenwick", "Normal"),
  ])
  tab
}

// Opens the same attempt at this hour from an old save, which is quicker than working it.
pub fn open_first_attempt(hour: Int) -> BrowserTab {
  orders: List<(Int, Int, Text)> = [
    (4, 5, "warning"), (6, 7, "warning"), (8, 7, "normal"), (9, 5, "normal"), (12, 9, "warning"),
    (17, 9, "normal"),
  ]
  open_old_save(2, false, hour, orders.filter(order => order.0 <= hour))
}
