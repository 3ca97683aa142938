// Steps that the page tests share.
import test_tabs { BrowserTab, css, open_tab }
import ./rules/shift { Settings }

// Opens river 1 in one storm. From the hills down, its towns are Selwyn, Penny, Quarley, Lynmoor,
// Yarnton and Bramwell.
pub fn start_shift() -> BrowserTab {
  tab = open_tab("/")
  tab.type("River number", "1")
  tab.click("Start the shift")
  tab
}

pub fn start_on(river: Int, weather: Str) -> BrowserTab {
  tab = open_tab("/")
  tab.type("River number", "{river}")
  tab.click(weather)
  tab.click("Start the shift")
  tab
}

// Opens river 212, where Dunmere's gauge fails just before it floods.
pub fn start_storm_train() -> BrowserTab { start_on(212, "Storm train") }

pub fn start_with(settings: Settings) -> BrowserTab {
  tab = open_tab("/")
  tab.type("River number", "{settings.river}")
  tab.click(settings.weather.label)
  tab.type(css("[type=range]"), "{settings.safe_run}")
  if not settings.shows_advice { tab.click("Show the adviser during the shift") }
  tab.click("Start the shift")
  tab
}

pub fn pass_hours(tab: BrowserTab, hours: Int) {
  for _ in 0..hours { tab.click("Next hour") }
}

pub fn towns_at(tab: BrowserTab, level: Str) -> List<Text> {
  tab.texts(css(".lane[data-level={level}] .town-card button"))
}

pub fn lane(level: Str) -> Text { css(".lane[data-level={level}] ul") }

pub fn card(town: Str) -> Text { css(".town-card[data-town={town}]") }

pub fn marker(station: Str) -> Text { css(".marker[data-station='{station}']") }

// Moves a town with the buttons above its chart.
pub fn move(tab: BrowserTab, town: Str, level: Str) {
  tab.click("Show {town}")
  tab.click(level)
}
