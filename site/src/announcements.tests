// What a screen reader is told of a card that's being moved.
import test_tabs { BrowserTab, css }
import ./helpers { move, pass_hours, start_on, told, towns_at }

with test_tabs

// No place in the column is given, unless it's this one, which counts from 1.
fn expect_told(tab: BrowserTab, town: Str, column: Str, place: Int) {
  said = told(tab)
  expect said.contains(town) and said.contains(column)
  expect not said.bytes.any(c => c.is_digit()) or said.contains("{place} of ")
}

test "a town that's moved by the keys isn't announced at a place that it doesn't take" {
  tab = start_on(2, "One storm")
  pass_hours(tab, 9)
  move(tab, "Rushden", "Warning")
  tab.focus("Move Quarley")
  for key in ["space", "right"] { tab.press(key) }
  for key in ["right", "down", "space"] {
    tab.press(key)
    expect_told(tab, "Quarley", "Warning", 1)
  }

  expect towns_at(tab, "warning") == ["Quarley", "Rushden"] and tab.is_focused("Move Quarley")
}

test "no move within a column is announced, and a town that's put back is" {
  tab = start_on(2, "One storm")
  tab.focus("Move Fenwick")
  for key in ["space", "down", "down", "space"] {
    tab.press(key)
    expect_told(tab, "Fenwick", "Normal", 1)
  }

  expect towns_at(tab, "normal")[0] == "Fenwick"
  for key in ["space", "right", "escape"] { tab.press(key) }
  expect_told(tab, "Fenwick", "Normal", 1)
  expect towns_at(tab, "normal")[0] == "Fenwick"
}
