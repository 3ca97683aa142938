// What a town's card says. River 1's real levels are in helpers.tests.
import test_tabs { BrowserTab, css }
import ./helpers { start_shift, towns_at, work }

with test_tabs

test "a card says how far its town is from the flood line" {
  tab = start_shift(1, :single)
  work(tab, until: 8)
  expect towns_at(tab, "normal") == ["Selwyn", "Quarley", "Yarnton", "Lynmoor", "Penny", "Bramwell"]
  expect tab.texts(css(".town-card .standing")) == [
    "Flooded by 11 cm",
    "37 cm below the line",
    "112 cm below the line",
    "134 cm below the line",
    "146 cm below the line",
    "155 cm below the line",
  ]
  expect tab.texts(css(".town-card .trend"))
    == ["▲ 14 cm", "▲ 49 cm", "▲ 20 cm", "▲ 33 cm", "▲ 11 cm", "▲ 20 cm"]
  expect tab.count(css(".ripple")) == 1 and tab.count(css("[data-station=Selwyn] .ripple")) == 1
}

// What a town's card and the map each say of its water.
fn trend_and_reading(tab: BrowserTab, town: Str) -> List<Text> {
  tab.texts(css("[data-town={town}] .trend")) + tab.texts(css("[data-station={town}] .reading"))
}

test "a change of 4 cm earns an arrow on the card and on the map, and one of 3 cm on neither" {
  tab = start_shift(1, :single)
  tab.resize(1366, 768)
  work(tab, until: 2)
  expect trend_and_reading(tab, "Bramwell") == ["▼ 4 cm", "1.72 m ▼"]
  tab.click("Next hour")
  expect trend_and_reading(tab, "Penny") == ["▲ 4 cm", "1.16 m ▲"]

  // Selwyn is up 3 cm, and Bramwell is down 3.
  expect trend_and_reading(tab, "Selwyn") == ["steady", "1.14 m"]
  expect trend_and_reading(tab, "Bramwell") == ["steady", "1.69 m"]
}

test "a card's bar fills from the usual level to the flood line" {
  tab = start_shift(1, :single)
  work(tab, until: 11)

  // Penny is at 191, on the way from 110 to 300.
  expect tab.attribute(css("[data-town=Penny] .fill"), "style") == "width: 42%;"
  expect tab.texts(css("[data-town=Selwyn] .standing")) == ["At the flood line"]

  // That counts as a flood, and Quarley is over its line too.
  expect tab.texts(css(".town-card.flooded button")) == ["Quarley", "Selwyn"]
}

test "a card shows the advice only while the town is at another level" {
  tab = start_shift(1, :single)
  work(tab, until: 9)
  tab.click("Show Quarley")
  expect tab.texts(css("[data-town=Quarley] .level-tag")) == ["Adviser: Warning"]
  tab.click("Warning")
  expect towns_at(tab, "warning") == ["Quarley"]
  expect tab.texts(css(".station [aria-pressed=true]")) == ["Warning"]
  expect tab.texts(css("[data-town=Quarley] .level-tag")) == []
}
