// What the map shows. River 1's real levels are in helpers.tests.
import test_tabs { css }
import ./helpers { card, card_list, marker, start_shift, work }

with test_tabs

test "the map gives each reading, and never the level behind a silent gauge" {
  tab = start_shift(1, :single)
  work(tab, until: 6)
  expect tab.texts(css(".marker .reading")) == [
    "1.38 m ▲", "2.45 m ▼", "silent", "2.40 m ▲", "2.45 m ▲", "1.38 m ▲", "1.73 m ▲", "1.20 m",
    "1.75 m ▲", "1.76 m ▲",
  ]
  expect tab.count(css(".reach.silent")) == 1
  expect tab.count(css(".marker[data-station='Hart Moss'] .depth")) == 0
  expect tab.count(css(".cloud")) == 2

  // The silent reach is drawn as wide as a full one, and Selwyn has come 135 cm of its 170.
  expect tab.attribute(css(".reach.silent .water"), "style") == "stroke-width: 11.8333px;"
  expect tab.attribute(css("[data-station=Selwyn] .depth"), "d")
    == "M -9.0 -6.4 A 11 11 0 1 0 9.0 -6.4 Z"
}

test "a town on the map takes the color of its level" {
  tab = start_shift(1, :single)
  tab.drag(card("Quarley"), card_list("watch"))
  expect tab.attribute(marker("Quarley"), "data-level") == "watch"
  expect tab.attribute(marker("Penny"), "data-level") == "normal"
}

test "the map has the travel times that the adviser has learned" {
  tab = start_shift(1, :single)
  work(tab, until: 16)

  // Grey Scar crests at 14:00 and Penny at 18:00, Lark Moor at 13:00 and Lynmoor at 17:00.
  expect tab.texts(css("[data-from='Grey Scar']")) == ["≈4 h"]
  expect tab.texts(css("[data-from='Lark Moor']")) == ["≈4 h"]

  // Two streams meet at Yarnton, which the weather gives these delays.
  expect tab.texts(css("[data-from=Quarley]")) == ["≈2 h"]
  expect tab.texts(css("[data-from=Lynmoor]")) == ["≈4 h"]
}
