// What a town's card says. River 1's real levels are in helpers.tests.
import test_tabs { css }
import ./helpers { start_shift, towns_at, work }

with test_tabs

test "a card says how far its town is from the flood line" {
  tab = start_shift(1, :single)
  work(tab, until: 8)
  expect towns_at(tab, "normal") == ["Selwyn", "Quarley", "Yarnton", "Lynmoor", "Penny", "Bramwell"]
  expect tab.texts(css(".town-card .standing")) == [
    "Flooded by 11 cm",
    "37 cm below the line",
    "112 cm below the line",
    "134 cm below the line",
    "146 cm below the line",
    "155 cm below the line",
  ]
  expect tab.texts(css(".town-card .trend"))
    == ["▲ 14 cm", "▲ 49 cm", "▲ 20 cm", "▲ 33 cm", "▲ 11 cm", "▲ 20 cm"]
  expect tab.count(css(".ripple")) == 1 and tab.count(css("[data-station=Selwyn] .ripple")) == 1
}

test "a card's bar fills from the usual level to the flood line" {
  tab = start_shift(1, :single)
  work(tab, until: 11)

  // Penny is at 191, on the way from 110 to 300.
  expect tab.attribute(css("[data-town=Penny] .fill"), "style") == "width: 42%;"
  expect tab.texts(css("[data-town=Selwyn] .standing")) == ["At the flood line"]

  // That counts as a flood, and Quarley is over its line too.
  expect tab.texts(css(".town-card.flooded button")) == ["Quarley", "Selwyn"]
}

test "a card shows the advice only while the town is at another level" {
  tab = start_shift(1, :single)
  work(tab, until: 9)
  tab.click("Show Quarley")
  expect tab.texts(css("[data-town=Quarley] .level-tag")) == ["Adviser: Warning"]
  tab.click("Warning")
  expect towns_at(tab, "warning") == ["Quarley"]
  expect tab.texts(css(".station [aria-pressed=true]")) == ["Warning"]
  expect tab.texts(css("[data-town=Quarley] .level-tag")) == []
}
