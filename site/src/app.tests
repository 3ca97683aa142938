// The page as a whole. Each subject has a file of tests beside this one, and helpers.tests has the
// steps that they share.
import test_tabs
import ./helpers { open_first_attempt, replay_hour, start_shift, towns_at, work_again }

with test_tabs

test "a shift begins with every town at normal" {
  tab = start_shift(1, :single)
  expect towns_at(tab, "normal") == ["Yarnton", "Selwyn", "Quarley", "Lynmoor", "Penny", "Bramwell"]
  expect tab.is_visible("Mon 06:00") and tab.is_visible("Hour 1 of 30")
}

test "random use breaks nothing" {
  set_time_limit(2m)
  start_shift(1, :single).run_random_steps(120)
}

test "random use of a debrief and its replay breaks nothing" {
  set_time_limit(2m)
  tab = open_first_attempt(30)
  work_again(tab, 29)
  tab.click("End the shift")
  if each(true, false) { replay_hour(tab, 28) }
  tab.run_random_steps(40)
}
