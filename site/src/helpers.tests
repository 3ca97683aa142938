// Steps that the page tests share.
//
// Most tests use one of three exercises, whose hours count from 0 at Mon 06:00.
// - River 1 has Selwyn, Penny, Quarley, Lynmoor, Yarnton and Bramwell, from the hills down. In one
//   storm, Selwyn floods in hours 8 to 11, Quarley in 10 and 11, and Yarnton in 13 to 16.
// - On river 2, one storm floods Quarley in hours 7 and 8, Rushden in 10 to 12, and Fenwick in 15
//   and 16.
// - In river 212's storm train, Dunmere's gauge fails just before it floods.
import test_tabs { BrowserTab, css, open_tab }
import ./rules/level { Level }
import ./rules/weather { Weather }

// From the hills down.
pub const river_2_towns: List<Text> = [
  "Cotter", "Quarley", "Rushden", "Lynmoor", "Marlby", "Fenwick",
]

// Fills in the briefing and starts the shift, in a new tab unless one is given.
pub fn start_shift(
  river: Int,
  weather: Weather,
  safe_run: Int = 3,
  shows_advice: Bool = true,
  in_tab: BrowserTab? = none,
) -> BrowserTab {
  tab = in_tab else open_tab("/")
  tab.type("River number", "{river}")
  tab.click(weather.label)
  tab.type(css("[type=range]"), "{safe_run}")
  if not shows_advice { tab.click("Show the adviser during the shift") }
  tab.click("Start the shift")
  tab
}

pub fn towns_at(tab: BrowserTab, level: Str) -> List<Text> {
  tab.texts(css(".lane[data-level={level}] .town-card button"))
}

pub fn level_of(tab: BrowserTab, town: Str) -> Level {
  name = tab.attribute(css(".lane:has([data-town={town}])"), "data-level") else ""
  Level.from_name(name) else panic("every column has a level")
}

pub fn lane(level: Str) -> Text { css(".lane[data-level={level}] ul") }

pub fn card(town: Str) -> Text { css(".town-card[data-town={town}]") }

pub fn marker(station: Str) -> Text { css(".marker[data-station='{station}']") }

// What a screen reader was last told of a card.
pub fn told(tab: BrowserTab) -> Text { tab.texts(css("[aria-live]")).join("") }

// Moves a town with the buttons above its chart.
pub fn move(tab: BrowserTab, town: Str, level: Str) {
  tab.click("Show {town}")
  tab.click(level)
}

// An hour, and a town to move to a level in it.
pub type Call = (Int, Text, Text)

// Presses N from one hour until another, making these moves on the way. One storm ends at 30.
pub fn work(tab: BrowserTab, from: Int = 0, until: Int = 30, calls: List<Call> = []) {
  expect tab.has_text(css(".clock span"), "Hour {from + 1} of")
  for hour in from..until {
    for (at, town, level) in calls {
      if at == hour { move(tab, town, level) }
    }

    tab.press("n")
  }
}

// Works river 2 in one storm, alone. Rushden's flood is missed, and Lynmoor's warning is a false
// alarm and a reversal.
pub fn finish_first_attempt() -> BrowserTab {
  tab = start_shift(2, :single, shows_advice: false)
  work(tab, calls: [
    (4, "Quarley", "Warning"),
    (6, "Lynmoor", "Warning"),
    (8, "Lynmoor", "Normal"),
    (9, "Quarley", "Normal"),
    (12, "Fenwick", "Warning"),
    (17, "Fenwick", "Normal"),
  ])
  tab
}

pub fn clock(tab: BrowserTab) -> Text { tab.texts(css(".clock strong")).join(", ") }

pub fn replay_hour(tab: BrowserTab, hour: Int) {
  tab.click("Replay the shift")
  tab.type("Hour", "{hour}")
}
