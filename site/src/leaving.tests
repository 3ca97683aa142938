// Leaving a shift or a river, which asks first and drops only what it asked about.
import test_tabs { css, open_tab, wait }
import ./helpers {
  clock, finish_first_attempt, leave, move, open_first_attempt, start_shift, totals, towns_at, work,
}

with test_tabs

test "leaving asks first, and the briefing remembers the last choices" {
  tab = open_tab("/")
  tab.click("Storm train")
  tab.click("Start the shift")
  tab.click("Next hour")
  tab.click("Leave the shift")
  tab.press("n")
  tab.click("Stay")
  expect tab.is_visible("Hour 2 of 48")
  leave(tab)
  expect tab.is_checked("Storm train")
}

// The debrief comes up where the buttons above the chart were.
test "a click that was meant for the last hour doesn't throw the finished shift away" {
  set_time_limit(2m)
  tab = start_shift(1, :single)
  move(tab, "Selwyn", "Warning")
  work(tab, until: 29)
  tab.click("Play")
  tab.point_at(each("Watch", "Receding"), 30.0, 24.0)
  wait(2600ms)
  tab.pointer_down()
  tab.pointer_up()
  tab.reload()
  expect tab.texts(css(".summary"))
    == ["You warned of 1 of 3 floods, gave 8 hours of notice in all, and raised 0 false alarms."]
}

test "the debrief stays if the trainee thinks better of leaving it" {
  set_time_limit(2m)
  tab = start_shift(1, :single)
  work(tab)
  debrief = tab.screen()
  tab.click("New river")
  expect tab.is_focused("Stay")
  tab.click("Stay")
  expect tab.screen() == debrief and tab.is_focused("New river")
}

test "a question about leaving goes when another tab changes the screen behind it" {
  set_time_limit(2m)
  tab = open_first_attempt(29)
  other = open_tab("/")
  for (ask, change) in [("Leave the shift", "End the shift"), ("New river", "Try it again")] {
    other.click(ask)
    expect other.is_visible("Stay")
    tab.click(change)
    wait(1s)
    expect other.screen() == tab.screen() and not other.is_visible("Stay")
  }
}

test "a question about leaving goes when another tab makes a move or ends an hour" {
  tab = start_shift(2, :single)
  other = open_tab("/")
  tab.click("Leave the shift")
  expect tab.is_visible("Leave this shift?")
  (key, time, warned) = each(("3", "Mon 06:00", "Cotter"), ("n", "Mon 07:00", ""))
  other.press(key)
  wait(1s)
  expect not tab.is_visible("Leave this shift?")
  for each_tab in [tab, other] {
    expect clock(each_tab) == time and towns_at(each_tab, "warning").join("") == warned
  }
}

test "a yes to leaving drops nothing if the tab hasn't heard of a move or an hour" {
  tab = start_shift(2, :single)
  empty = tab.stored(:local, "shift")
  tab.press(each("3", "n"))
  worked = tab.stored(:local, "shift")
  board = tab.screen()
  tab.store(:local, "shift", empty)
  tab.click("Leave the shift")
  tab.store(:local, "shift", worked, is_heard: false)
  tab.click("Leave")
  expect tab.stored(:local, "shift") == worked and tab.screen() == board
  leave(tab)
  expect tab.is_visible("Start the shift")
}

test "a yes to leaving keeps an attempt that another tab has just finished" {
  set_time_limit(2m)
  tab = finish_first_attempt()
  tab.click("Try it again")
  begun = tab.stored(:local, "shift")
  work(tab)
  ended = tab.stored(:local, "shift")
  tab.store(:local, "shift", begun)
  tab.click("Leave the shift")
  tab.store(:local, "shift", ended, is_heard: false)
  tab.click("Leave")
  expect tab.stored(:local, "shift") == ended and totals(tab) == "0 3 0 0 7 0"
}

test "a tab that comes back with its question open doesn't drop the attempt that it missed" {
  set_time_limit(2m)
  tab = open_first_attempt(30)
  tab.click("Try it again")
  empty = tab.stored(:local, "shift")
  leave(tab)
  tab.click("Try it again")
  move(tab, "Cotter", "Warning")
  work(tab, until: 20)
  worked = tab.stored(:local, "shift")

  // That's now another tab's work, which is done while this one is away.
  tab.store(:local, "shift", empty)
  tab.click("Leave the shift")
  is_heard = each(true, false)
  tab.store(:local, "shift", worked, is_heard: is_heard)
  if not is_heard { tab.click("Leave") }
  expect not tab.is_visible("Leave this shift?")
  other = open_tab("/")
  for each_tab in [tab, other] {
    expect clock(each_tab) == "Tue 02:00" and towns_at(each_tab, "warning") == ["Cotter"]
  }

  other.reload()
  expect clock(other) == "Tue 02:00" and towns_at(other, "warning") == ["Cotter"]
  leave(tab)
  expect totals(tab) == "6 1 1 1 3 2" and not tab.is_visible("With hindsight")
}
