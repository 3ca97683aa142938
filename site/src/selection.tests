// Selecting a station, on the map or by J and K.
import test_tabs { css }
import ./helpers { marker, selected, start_shift, towns_at, work }

with test_tabs

test "a shift can be worked by its keys" {
  tab = start_shift(1, :single)
  for key in ["j", "3", "k", "k", "2", "n"] { tab.press(key) }
  expect towns_at(tab, "warning") == ["Penny"] and towns_at(tab, "watch") == ["Bramwell"]
  expect tab.is_visible("Hour 2 of 30")

  // A hill gauge has no level to change.
  tab.click(marker("Lark Moor"))
  saved = tab.stored(:local, "shift")
  tab.press("3")
  expect tab.stored(:local, "shift") == saved
}

test "a hill gauge has no levels, and K goes from it to the first town, in a replay too" {
  set_time_limit(2m)
  tab = start_shift(2, :single)
  level_buttons = css(".station .segmented button")
  expect tab.count(level_buttons) == 4
  if each(false, true) {
    work(tab)
    tab.click("Replay the shift")
  }

  tab.click(marker("Grey Scar"))
  expect tab.is_visible("Top of the bank, 2.00 m") and tab.count(level_buttons) == 0
  for town in ["Cotter", "Fenwick"] {
    tab.press("k")
    expect selected(tab) == town
  }
}

test "holding J still steps through the towns" {
  tab = start_shift(1, :single)
  tab.key_down("j")
  tab.key_repeat("j")
  tab.key_up("j")
  expect selected(tab) == "Quarley"
}

test "the map marks the selected town with a square, and a flooded one with a disc" {
  tab = start_shift(1, :single)
  work(tab, until: 8)
  tab.click("Show Penny")
  expect tab.attribute(css(".marker[aria-pressed=true]:has(rect.halo)"), "data-station") == "Penny"
  expect tab.attribute(css(".marker:has(circle.ripple)"), "data-station") == "Selwyn"
}
