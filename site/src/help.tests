// The Help dialog.
import test_tabs { css }
import ./helpers { clock, start_shift, towns_at }

with test_tabs

test "the ? key opens the help, which defines what's scored and keeps the keys from the shift" {
  tab = start_shift(2, :single)
  tab.press("?")
  expect tab.texts(css(".help p b")) == [
    "Hours of notice.",
    "Missed floods.",
    "Needless reversals.",
    "False alarms.",
    "Unwarned flood hours.",
    "Idle warning hours.",
    "Abandoned floods.",
  ]
  for key in ["n", "3", "escape"] { tab.press(key) }
  expect tab.count(css(".help")) == 0
  expect clock(tab) == "Mon 06:00" and towns_at(tab, "normal").size == 6
}

test "the help says how to call off a drag" {
  tab = start_shift(2, :single)
  tab.click("Help")
  expect tab.has_text(css(".help p"), "To call off a drag, let go outside the four columns")
}

test "the help says how the cards are ordered" {
  tab = start_shift(2, :single)
  tab.click("Help")
  expect tab.has_text(css(".help p"), "Each column has the town nearest to flooding at the top")
}

test "the help says what an abandoned flood is" {
  tab = start_shift(1, :single)
  tab.click("Help")
  expect tab.has_text(css(".help p"), "Abandoned floods. Floods that had notice, but then an hour")
}
