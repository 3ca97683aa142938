// Ending an hour, by hand or by Play.
import test_tabs { css, wait }
import ./helpers { clock, start_shift }

with test_tabs

test "Play moves the clock on until it's paused" {
  tab = start_shift(1, :single)
  tab.click("Play")
  wait(5100ms)
  expect tab.is_visible("Hour 3 of 30")
  tab.click("Pause")
  wait(10s)
  expect tab.is_visible("Hour 3 of 30")
}

test "P turns Play into Pause, and back" {
  tab = start_shift(2, :single)
  for label in ["Pause", "Play"] {
    tab.press("p")
    expect tab.texts(css(".play")) == [label]
  }
}

test "the clock waits while a town is held, and while the help is open" {
  tab = start_shift(1, :single)
  tab.click("Play")
  tab.press_in("Move Penny", "space")
  wait(6s)
  tab.press("escape")
  tab.click("Help")
  wait(6s)
  tab.click("Back to the river")
  expect tab.is_visible("Hour 1 of 30")
  wait(3s)
  expect tab.is_visible("Hour 2 of 30")
}

test "the clock stops when the tab is hidden" {
  tab = start_shift(1, :single)
  tab.click("Play")
  tab.hide()
  wait(1m)
  tab.show()
  expect tab.is_visible("Hour 1 of 30") and tab.is_visible("Play")
}

test "holding N ends one hour, and pressing it again ends another" {
  tab = start_shift(287, :twin)
  tab.key_down("n")
  for _ in 0..5 { tab.key_repeat("n") }
  tab.key_up("n")
  expect clock(tab) == "Mon 07:00"
  tab.press("n")
  expect clock(tab) == "Mon 08:00"
}

test "every key that ends an hour ends just one, however long it's held" {
  keys: List<Text> = each(["n"], ["enter"], ["shift", "enter"], ["space"])
  tab = start_shift(1, :single)
  tab.focus("Next hour")
  for key in keys { tab.key_down(key) }
  for _ in 0..5 { tab.key_repeat(keys[keys.size - 1]) }
  for key in keys.reversed() { tab.key_up(key) }
  expect tab.texts(css(".clock span")) == ["Hour 2 of 30"]
}

// Both clocks start over at each new hour, so they fall due within milliseconds of each other.
test "two windows that are both playing skip no hour" {
  tab = start_shift(1, :single)
  tab.click("Play")

  // The other window ends the hour, and the news is still on its way when this one's clock is due.
  second_hour = tab.stored(:local, "shift")?.replace(`"hour":0`, `"hour":1`)
  tab.store(:local, "shift", second_hour, is_heard: false)
  wait(2600ms)
  expect tab.texts(css(".clock span")) == ["Hour 2 of 30"]
  wait(2500ms)
  expect tab.texts(css(".clock span")) == ["Hour 3 of 30"]
}
