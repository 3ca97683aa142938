// That the screens fit their windows, and that nothing overlaps or jumps.
import test_tabs { css, open_tab, wait }
import ./helpers { card, start_shift, towns_at, work }

with test_tabs

test "every screen fits a phone, and begins at its top" {
  tab = open_tab("/")
  tab.resize(360, 640)
  expect not tab.overflows_horizontally(css("html"))
  tab.click("Start the shift")
  wait(1s)
  expect tab.bounding_box(css("main")).y == 0.0
  work(tab, until: 29)
  expect not tab.overflows_horizontally(css("html"))
  tab.focus(css("[role=log]"))
  tab.press("n")
  wait(1s)
  expect tab.is_visible("Every flood") and tab.bounding_box(css("main")).y == 0.0
  expect not tab.overflows_horizontally(css("html"))
}

test "the map, the chart and all six towns fit a laptop's window" {
  tab = start_shift(1, :single)
  tab.resize(1280, 800)
  work(tab, until: 8)
  expect tab.bounding_box(css("main")).height <= 800.0
}

test "a reversal's mark covers no level on a timeline" {
  set_time_limit(2m)
  tab = start_shift(212, :wild)
  for key in ["2", "n", "1", "n", "3", "n", "1"] { tab.press(key) }
  work(tab, from: 3, until: 48)
  marks = tab.bounding_boxes(css(".reversal circle"))
  levels = tab.bounding_boxes(css(".ribbon rect"))
  expect marks.size >= 3
  expect marks.all(mark => not levels.any(level => level.overlaps(mark)))
}

test "a phone's page doesn't scroll after a card that changes place" {
  tab = start_shift(2, :single)
  tab.resize(390, 500)
  work(tab, until: 9)

  // Quarley's card is at the top of the window, and is about to be passed by two others.
  tab.scroll_by(css("html"), 0.0, tab.bounding_box(card("Quarley")).y)
  wait(1s)
  top = tab.bounding_box(css(".board")).y
  tab.press("n")
  wait(1s)
  expect top < 0.0 and towns_at(tab, "normal")[2] == "Quarley"
  expect (tab.bounding_box(css(".board")).y - top).abs() < 1.0
}
