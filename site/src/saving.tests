// What's saved, and how a reload, another tab and an older page's save bear on it.
import test_tabs { open_tab, wait }
import ./helpers {
  card, card_list, clock, finish_first_attempt, leave, listed_attempts, move, open_first_attempt,
  open_old_save, start_shift, totals, towns_at, work, work_again,
}

with test_tabs

test "a shift outlasts a reload, and a second tab follows it" {
  tab = start_shift(1, :single)
  tab.drag(card("Penny"), card_list("watch"))
  tab.click("Next hour")
  tab.reload()
  other = open_tab("/")
  other.click("Next hour")
  wait(1s)
  expect towns_at(tab, "watch") == ["Penny"] and tab.is_visible("Hour 3 of 30")
}

test "two tabs that work one shift keep each other's moves" {
  tab = start_shift(1, :single)
  other = open_tab("/")
  move(tab, "Penny", "Watch")
  move(other, "Yarnton", "Warning")
  wait(1s)
  for each_tab in [tab, other] {
    expect towns_at(each_tab, "watch") == ["Penny"] and towns_at(each_tab, "warning") == ["Yarnton"]
  }
}

test "a briefing joins a shift that it hasn't yet heard of, and doesn't replace it" {
  tab = start_shift(1, :single)
  move(tab, "Penny", "Watch")
  begun = tab.stored(:local, "shift")
  leave(tab)
  tab.store(:local, "shift", begun, is_heard: false)
  tab.click("Start the shift")
  expect towns_at(tab, "watch") == ["Penny"]
}

test "a debrief that hasn't heard of an unfinished attempt neither replaces nor drops it" {
  set_time_limit(2m)
  tab = finish_first_attempt()
  tab.click("Try it again")
  work(tab, until: 2)
  begun = tab.stored(:local, "shift")
  leave(tab)
  tab.store(:local, "shift", begun, is_heard: false)
  clicks: List<Text> = each(["Try it again"], ["New river", "Leave"])
  for button in clicks { tab.click(button) }
  expect clock(tab) == "Mon 08:00" and tab.stored(:local, "shift") == begun
}

test "a shift goes on when it can't be saved, and can still be left" {
  tab = start_shift(1, :single)
  tab.set_storage_full(true)
  move(tab, "Penny", "Watch")
  work(tab, until: 2)
  expect towns_at(tab, "watch") == ["Penny"] and tab.is_visible("Hour 3 of 30")
  leave(tab)
  expect tab.is_visible("Start the shift")
}

test "a saved shift that can't be read gives way to a fresh start" {
  tab = start_shift(1, :single)
  tab.store(:local, "shift", `{"shift":{"hour":-4}}`)
  tab.reload()
  expect tab.is_visible("Start the shift")
}

test "a shift that an earlier version saved still opens" {
  tab = open_old_save(1, true, 1, [(1, 5, "watch")])
  expect towns_at(tab, "watch") == ["Penny"] and tab.is_visible("Hour 2 of 30")
}

test "an unfinished shift from before there were attempts goes on, and is left for the briefing" {
  tab = open_first_attempt(7)
  tab.click("Next hour")
  tab.reload()
  expect clock(tab) == "Mon 14:00" and towns_at(tab, "warning") == ["Quarley", "Lynmoor"]
  leave(tab)
  expect tab.is_visible("Start the shift")
  expect not tab.is_checked("Show the adviser during the shift")
}

test "a finished shift from before there were attempts is attempt 1, and can be worked again" {
  set_time_limit(2m)
  tab = open_first_attempt(30)
  expect totals(tab) == "6 1 1 1 3 2"
  expect not tab.is_visible("Your attempts") and not tab.is_visible("With hindsight")
  work_again(tab, 29)
  tab.click("End the shift")
  expect tab.is_visible("Your attempts") and tab.is_visible("With hindsight")
  expect listed_attempts(tab) == ["Attempt 1", "Attempt 2"] and totals(tab) == "6 1 1 1 3 2"
}
