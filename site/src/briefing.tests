// The briefing, and what each of its choices does.
import test_tabs { css, open_tab }
import ./helpers { start_shift, work }

with test_tabs

test "a briefing that's left as it is starts one storm, with 3 safe readings and the adviser" {
  tab = open_tab("/")
  tab.type("River number", "1")
  expect tab.is_checked("One storm") and tab.value(css("[type=range]")) == "3"
  tab.click("Start the shift")
  chosen = start_shift(1, :single, in_tab: open_tab("/", browser: "other"))
  expect tab.stored(:local, "shift") == chosen.stored(:local, "shift")
  expect tab.is_visible("Adviser: Normal")
}

test "the briefing shows the river that the shift will be on" {
  tab = open_tab("/")
  tab.type("River number", "1")
  expect tab.texts(css(".preview h2")) == ["River Orre"]
  tab.click("Another river")
  number = tab.value("River number")
  names = tab.texts(css(".marker .name"))
  tab.click("Twin storms")
  tab.click("Start the shift")
  expect number != "1" and tab.is_visible("River {number} · Twin storms")
  expect tab.texts(css(".marker .name")) == names
  expect tab.is_visible("Hour 1 of 42")
}

test "a river that doesn't exist can't be started" {
  tab = open_tab("/")
  tab.type("River number", each("", "0", "1000", "Orre"))
  tab.press_in("River number", "enter")
  expect tab.is_visible("Choose a river from 1 to 999.") and tab.is_disabled("Start the shift")
}

test "the adviser waits for the run of safe readings that was chosen" {
  tab = start_shift(1, :single, safe_run: 5)

  // Selwyn's first reading below the line is 12 hours in.
  work(tab, until: 15)
  expect tab.texts(css(".advice"))
    == ["Adviser: Warning Safe readings in a row: 4 of the 5 that I need to stand down."]
  tab.click("Next hour")
  expect tab.texts(css(".advice .level-tag")) == ["Adviser: Receding"]
}

test "working alone hides the advice, the estimate and the travel times" {
  is_alone = each(true, false)
  tab = start_shift(1, :single, shows_advice: not is_alone)
  work(tab, until: 9)
  for hint in [".level-tag", ".travel", "figcaption .estimate", "path.estimate[d^=M]"] {
    expect (tab.count(css(hint)) == 0) == is_alone
  }
}

test "the choices hold through the debrief, a second try and the next briefing" {
  set_time_limit(2m)
  tab = start_shift(1, :single, safe_run: 5, shows_advice: false)
  at_start = tab.screen()
  work(tab)

  // With 3 the adviser has 12 idle hours, and each of its four warnings now stands 2 hours longer.
  // Yarnton's then waits 4 more for Raven Gill, which is silent in hours 21 to 24.
  expect tab.texts(css("[data-measure=idle] [data-who=Adviser] b")) == ["24"]

  // Selwyn isn't back at normal until hour 17, which makes its watch in hour 21 a reversal.
  expect tab.texts(css("#runs b")) == ["Your choice: 5", "16", "0", "1", "1", "24"]
  tab.click("Try it again")
  expect tab.screen() == at_start
  work(tab)
  expect tab.texts(css("#runs b")) == ["Your choice: 5", "16", "0", "1", "1", "24"]
  tab.click("New river")
  tab.click("Leave")
  expect tab.value(css("[type=range]")) == "5"
  expect not tab.is_checked("Show the adviser during the shift")
}
