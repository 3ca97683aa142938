// Working a shift again, the debrief's list of attempts, and making room for a seventh.
import test_tabs { BrowserTab, css, open_tab, wait }
import ./helpers {
  clock, finish_first_attempt, leave, listed_attempts, open_first_attempt, replay_hour, rows,
  totals, towns_at, work, work_again,
}

with test_tabs

// Works again from Mon 13:00, and catches Rushden's flood but not Fenwick's.
fn finish_second_attempt(tab: BrowserTab) {
  work_again(tab, 7)
  work(tab, from: 7, calls: [
    (7, "Lynmoor", "Normal"),
    (7, "Rushden", "Warning"),
    (9, "Quarley", "Normal"),
    (13, "Rushden", "Normal"),
  ])
}

test "working again begins with the replay's levels, and hides the adviser as before" {
  set_time_limit(2m)
  tab = finish_first_attempt()
  work_again(tab, 7)
  expect clock(tab) == "Mon 13:00" and towns_at(tab, "warning") == ["Quarley", "Lynmoor"]
  expect tab.count(css("dialog, .level-tag, .travel, .real")) == 0

  // Attempt 1 had both back at normal by 15:00.
  work(tab, from: 7, until: 9)
  expect towns_at(tab, "warning") == ["Quarley", "Lynmoor"]
}

test "an attempt is scored on the hours before the join as well as those after it" {
  set_time_limit(2m)
  tab = finish_first_attempt()
  expect totals(tab) == "6 1 1 1 3 2"
  finish_second_attempt(tab)
  expect totals(tab) == "6 1 1 1 2 1"
  expect rows(tab, "floods").map(row => "{row[0]} {row[4]}")
    == ["Quarley 3 h", "Rushden 3 h", "Fenwick Missed"]
  expect tab.texts(css("#reversals td")) == ["Lynmoor", "You", "Mon 13:00", "Warning to Normal"]
  expect tab.texts(css("#alarms td"))[..4] == ["Lynmoor", "You", "Mon 12:00", "1 h"]
}

test "a double click on Work again doesn't end the hour that it goes back to" {
  tab = open_first_attempt(30)
  (width, x) = each((1280, 140.0), (900, 140.0), (360, 100.0))
  tab.resize(width, 800)
  replay_hour(tab, 7)
  tab.point_at("Work again from here", x, 16.0)
  for _ in 0..2 {
    tab.pointer_down()
    tab.pointer_up()
  }

  expect clock(tab) == "Mon 13:00" and tab.is_visible("Leave the shift")
}

test "trying again asks nothing, ends a replay in another tab, and can be left at no cost" {
  set_time_limit(2m)
  tab = finish_first_attempt()
  debrief = tab.screen()
  other = open_tab("/")
  replay_hour(other, 9)
  tab.click("Try it again")
  wait(1s)
  for each_tab in [tab, other] {
    expect clock(each_tab) == "Mon 06:00" and towns_at(each_tab, "normal").size == 6
    expect each_tab.count(css("dialog, .debrief")) == 0
  }

  work(tab, until: 3)
  tab.reload()
  expect clock(tab) == "Mon 09:00"
  tab.click("Leave the shift")
  expect tab.has_text(css("dialog"), "Your finished attempts will be kept.")
  tab.click("Leave")
  wait(1s)
  expect tab.screen() == debrief and other.screen() == debrief
}

fn lines(tab: BrowserTab) -> List<Text> { rows(tab, "attempts").map(row => row.join(" | ")) }

fn shown(tab: BrowserTab) -> List<Text> { tab.texts(css("#attempts [aria-current]")) }

test "the debrief lists the attempts, and any of them can be chosen and worked again" {
  set_time_limit(2m)
  tab = finish_first_attempt()
  finish_second_attempt(tab)
  expect shown(tab) == ["Attempt 2"] and tab.texts(css(".headline .badge")) == ["With hindsight"]
  tab.click("Attempt 1")
  expect totals(tab) == "6 1 1 1 3 2" and tab.count(css(".headline .badge")) == 0
  work_again(tab, 6)
  work(tab, from: 6, calls: [
    (6, "Lynmoor", "Normal"),
    (6, "Rushden", "Warning"),
    (9, "Quarley", "Normal"),
    (12, "Fenwick", "Warning"),
    (13, "Rushden", "Normal"),
    (17, "Fenwick", "Normal"),
  ])
  expect tab.texts(css(".headline > *")) == ["You outdid the adviser.", "With hindsight"]
  safer = "You troubled the towns less, but the adviser kept them safer."
  three = [
    "Attempt 1 | From the start | {safer} | 6 | 1 | 1 | 1 | 3 | 2 | 0",
    "Attempt 2 With hindsight | From attempt 1, Mon 13:00 | {safer} | 6 | 1 | 1 | 1 | 2 | 1 | 0",
    "Attempt 3 With hindsight | From attempt 1, Mon 12:00 | You outdid the adviser. | 10 | 0 | 0 | 0 | 0 | 0 | 0",
  ]
  expect lines(tab) == three

  // The latest shows after a reload, and when an attempt is left.
  tab.click("Attempt 2")
  tab.reload()
  expect shown(tab) == ["Attempt 3"]
  tab.click("Attempt 1")
  tab.click("Try it again")
  work(tab, until: 3)
  leave(tab)
  expect shown(tab) == ["Attempt 3"] and lines(tab) == three

  // This one has a different figure in each column.
  tab.click("Try it again")
  work(tab, calls: [
    (0, "Cotter", "Warning"),
    (1, "Cotter", "Normal"),
    (2, "Cotter", "Warning"),
    (2, "Quarley", "Warning"),
    (3, "Cotter", "Normal"),
    (4, "Cotter", "Warning"),
    (8, "Quarley", "Normal"),
  ])
  expect lines(tab)[3]
    == "Attempt 4 With hindsight | From the start | The adviser had the better shift. | 5 | 2 | 4 | 3 | 6 | 28 | 1"
}

// The attempts after the second are only worked for their last hour.
fn finish_six() -> BrowserTab {
  tab = open_first_attempt(30)
  finish_second_attempt(tab)
  for _ in 3..=6 {
    work_again(tab, 29)
    tab.click("End the shift")
  }

  tab
}

test "a seventh attempt asks to drop the second, even when that's the one it's worked from" {
  set_time_limit(2m)
  tab = finish_six()
  six = lines(tab)
  tab.click("Attempt 2")
  work_again(tab, 10)
  expect tab.is_visible("Drop attempt 2?") and tab.is_focused("Keep it")
  tab.click("Keep it")
  expect clock(tab) == "Mon 16:00"
  tab.click("Back to the debrief")
  expect lines(tab) == six and six.size == 6

  work_again(tab, 10)
  tab.click("Drop it and begin")
  expect clock(tab) == "Mon 16:00" and towns_at(tab, "warning") == ["Rushden"]
  work(tab, from: 10)
  expect listed_attempts(tab) == [1, 3, 4, 5, 6, 7].map(number => "Attempt {number}")
  expect lines(tab)[..5] == six[..1] + six[2..]
  expect lines(tab)[5].contains("| From attempt 2, Mon 16:00 |")

  tab.click("New river")
  tab.click("Leave")
  tab.click("One storm")
  tab.click("Start the shift")
  work(tab)
  expect listed_attempts(tab) == [] and not tab.is_visible("With hindsight")
  tab.click("Replay the shift")
  expect tab.has_text(css("dialog hgroup"), "Attempt 1")
}

test "when two tabs both ask to make room, one yes takes the other's question away" {
  set_time_limit(2m)
  tab = finish_six()
  other = open_tab("/")
  for each_tab in [tab, other] { each_tab.click("Try it again") }
  expect other.is_visible("Drop attempt 2?")
  tab.click("Drop it and begin")
  wait(1s)
  expect clock(other) == "Mon 06:00" and other.count(css("dialog")) == 0

  // It was dropped at once, so leaving doesn't bring it back, and there's now room.
  leave(other)
  wait(1s)
  expect listed_attempts(tab) == [1, 3, 4, 5, 6].map(number => "Attempt {number}")
  tab.click("Try it again")
  expect clock(tab) == "Mon 06:00"
}

test "the replay and six attempts fit a phone and a laptop" {
  set_time_limit(2m)
  tab = finish_six()
  for (width, height) in [(1280, 800), (360, 640)] {
    tab.resize(width, height)
    expect not tab.overflows_horizontally(css("html")) and listed_attempts(tab).size == 6
    expect not tab.overflows_horizontally(css("#attempts"))
    tab.click("Replay the shift")
    expect not tab.overflows_horizontally(css(".replay"))
    if width == 1280 { expect tab.bounding_box(css(".sheet")).height <= 800.0 }

    // A click on something that takes no focus leaves the replay open, and its keys working.
    tab.click(css(".replay h1"))
    tab.press("right")
    expect clock(tab) == "Mon 07:00"
    tab.press("escape")
  }
}
