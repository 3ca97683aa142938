import test_tabs { css, open_tab, wait }
import ./helpers { clock, leave, marker, move, selected, start_shift, towns_at, work }

with test_tabs

test "Play moves the clock on until it's paused" {
  tab = start_shift(1, :single)
  tab.click("Play")
  wait(5100ms)
  expect tab.is_visible("Hour 3 of 30")
  tab.click("Pause")
  wait(10s)
  expect tab.is_visible("Hour 3 of 30")
}

test "the clock waits while a town is held, and while the help is open" {
  tab = start_shift(1, :single)
  tab.click("Play")
  tab.press_in("Move Penny", "space")
  wait(6s)
  tab.press("escape")
  tab.click("Help")
  wait(6s)
  tab.click("Back to the river")
  expect tab.is_visible("Hour 1 of 30")
  wait(3s)
  expect tab.is_visible("Hour 2 of 30")
}

test "the clock stops when the tab is hidden" {
  tab = start_shift(1, :single)
  tab.click("Play")
  tab.hide()
  wait(1m)
  tab.show()
  expect tab.is_visible("Hour 1 of 30") and tab.is_visible("Play")
}

test "a shift can be worked by its keys" {
  tab = start_shift(1, :single)
  for key in ["j", "3", "k", "k", "2", "n"] { tab.press(key) }
  expect towns_at(tab, "warning") == ["Penny"] and towns_at(tab, "watch") == ["Bramwell"]
  expect tab.is_visible("Hour 2 of 30")

  // A hill gauge has no level to change.
  tab.click(marker("Lark Moor"))
  saved = tab.stored(:local, "shift")
  tab.press("3")
  expect tab.stored(:local, "shift") == saved
}

test "holding N ends one hour, and pressing it again ends another" {
  tab = start_shift(287, :twin)
  tab.key_down("n")
  for _ in 0..5 { tab.key_repeat("n") }
  tab.key_up("n")
  expect clock(tab) == "Mon 07:00"
  tab.press("n")
  expect clock(tab) == "Mon 08:00"
}

test "every key that ends an hour ends just one, however long it's held" {
  keys: List<Text> = each(["n"], ["enter"], ["shift", "enter"], ["space"])
  tab = start_shift(1, :single)
  tab.focus("Next hour")
  for key in keys { tab.key_down(key) }
  for _ in 0..5 { tab.key_repeat(keys[keys.size - 1]) }
  for key in keys.reversed() { tab.key_up(key) }
  expect tab.texts(css(".clock span")) == ["Hour 2 of 30"]
}

test "holding J still steps through the towns" {
  tab = start_shift(1, :single)
  tab.key_down("j")
  tab.key_repeat("j")
  tab.key_up("j")
  expect selected(tab) == "Quarley"
}

test "leaving asks first, and the briefing remembers the last choices" {
  tab = open_tab("/")
  tab.click("Storm train")
  tab.click("Start the shift")
  tab.click("Next hour")
  tab.click("Leave the shift")
  tab.press("n")
  tab.click("Stay")
  expect tab.is_visible("Hour 2 of 48")
  leave(tab)
  expect tab.is_checked("Storm train")
}

// The debrief comes up where the buttons above the chart were.
test "a click that was meant for the last hour doesn't throw the finished shift away" {
  set_time_limit(2m)
  tab = start_shift(1, :single)
  move(tab, "Selwyn", "Warning")
  work(tab, until: 29)
  tab.click("Play")
  tab.point_at(each("Watch", "Receding"), 30.0, 24.0)
  wait(2600ms)
  tab.pointer_down()
  tab.pointer_up()
  tab.reload()
  expect tab.texts(css(".summary"))
    == ["You warned of 1 of 3 floods, gave 8 hours of notice in all, and raised 0 false alarms."]
}

test "the debrief stays if the trainee thinks better of leaving it" {
  set_time_limit(2m)
  tab = start_shift(1, :single)
  work(tab)
  debrief = tab.screen()
  tab.click("New river")
  expect tab.is_focused("Stay")
  tab.click("Stay")
  expect tab.screen() == debrief and tab.is_focused("New river")
}

test "a briefing joins a shift that it hasn't yet heard of, and doesn't replace it" {
  tab = start_shift(1, :single)
  move(tab, "Penny", "Watch")
  begun = tab.stored(:local, "shift")
  leave(tab)
  tab.store(:local, "shift", begun, is_heard: false)
  tab.click("Start the shift")
  expect towns_at(tab, "watch") == ["Penny"]
}

test "two tabs that work one shift keep each other's moves" {
  tab = start_shift(1, :single)
  other = open_tab("/")
  move(tab, "Penny", "Watch")
  move(other, "Yarnton", "Warning")
  wait(1s)
  for each_tab in [tab, other] {
    expect towns_at(each_tab, "watch") == ["Penny"] and towns_at(each_tab, "warning") == ["Yarnton"]
  }
}

// Both clocks start over at each new hour, so they fall due within milliseconds of each other.
test "two windows that are both playing skip no hour" {
  tab = start_shift(1, :single)
  tab.click("Play")

  // The other window ends the hour, and the news is still on its way when this one's clock is due.
  second_hour = tab.stored(:local, "shift")?.replace(`"hour":0`, `"hour":1`)
  tab.store(:local, "shift", second_hour, is_heard: false)
  wait(2600ms)
  expect tab.texts(css(".clock span")) == ["Hour 2 of 30"]
  wait(2500ms)
  expect tab.texts(css(".clock span")) == ["Hour 3 of 30"]
}

test "a shift goes on when it can't be saved, and can still be left" {
  tab = start_shift(1, :single)
  tab.set_storage_full(true)
  move(tab, "Penny", "Watch")
  work(tab, until: 2)
  expect towns_at(tab, "watch") == ["Penny"] and tab.is_visible("Hour 3 of 30")
  leave(tab)
  expect tab.is_visible("Start the shift")
}

test "random use breaks nothing" {
  set_time_limit(2m)
  start_shift(1, :single).run_random_steps(120)
}
