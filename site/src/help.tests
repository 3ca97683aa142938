// The Help dialog.
import test_tabs { css }
import ./helpers { start_shift }

with test_tabs

test "the help says how to call off a drag" {
  tab = start_shift(2, :single)
  tab.click("Help")
  expect tab.has_text(css(".help p"), "To call off a drag, let go outside the four columns")
}

test "the help says how the cards are ordered" {
  tab = start_shift(2, :single)
  tab.click("Help")
  expect tab.has_text(css(".help p"), "Each column has the town nearest to flooding at the top")
}

test "the help says what an abandoned flood is" {
  tab = start_shift(1, :single)
  tab.click("Help")
  expect tab.has_text(css(".help p"), "Abandoned floods. Floods that had notice, but then an hour")
}
