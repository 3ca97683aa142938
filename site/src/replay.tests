import test_tabs { BrowserTab, css }
import ./helpers {
  card, clock, finish_first_attempt, lane, marker, move, replay_hour, start_shift, towns_at,
}
import ./rules/level { Level }

with test_tabs

fn latest_entry(tab: BrowserTab) -> Text {
  "{tab.texts(css("[role=log] time"))[0]} {tab.texts(css("[role=log] span"))[0]}"
}

test "buttons, keys and a slider step through a replay, and stop at its ends" {
  set_time_limit(2m)
  tab = finish_first_attempt()
  debrief = tab.screen()
  tab.click("Replay the shift")
  expect tab.is_visible(css("h1", text: "Replay")) and not tab.is_visible("Every flood")
  tab.press("left")
  expect clock(tab) == "Mon 06:00" and tab.is_disabled("Previous hour")

  // The slider has arrow keys of its own, which mustn't make a second step.
  tab.press_in("Hour", "right")
  expect clock(tab) == "Mon 07:00"
  tab.type("Hour", "28")
  tab.click("Next hour")
  tab.press("enter")
  tab.press("right")
  expect clock(tab) == "Tue 11:00" and tab.is_disabled("Next hour")
  tab.press("left")
  tab.click("Previous hour")
  expect clock(tab) == "Tue 09:00" and tab.value("Hour") == "27"
  tab.click("Back to the debrief")
  expect tab.screen() == debrief and tab.is_visible("Every flood")
  expect tab.is_focused("Replay the shift")
}

test "any station can be selected in a replay, but nothing can be moved" {
  set_time_limit(2m)
  tab = finish_first_attempt()
  saved = tab.stored(:local, "shift")
  replay_hour(tab, 9)
  tab.click("Show Rushden")
  tab.press("3")
  tab.drag(card("Rushden"), lane("warning"))
  expect towns_at(tab, "normal").size == 6 and tab.stored(:local, "shift") == saved
  tab.press("j")
  expect tab.texts(css(".town-card.selected button")) == ["Lynmoor"]
  tab.click(marker("Wolf Edge"))
  expect tab.has_text(css(".station h2"), "Wolf Edge")
  tab.press("left")
  tab.press("left")
  expect clock(tab) == "Mon 13:00" and towns_at(tab, "warning") == ["Quarley", "Lynmoor"]
  expect latest_entry(tab) == "Mon 13:00 Quarley has flooded."
}

test "the arrow keys go on working when the focused town changes column" {
  set_time_limit(2m)
  tab = finish_first_attempt()
  replay_hour(tab, 3)
  tab.click("Show Quarley")
  for _ in 0..2 { tab.press("right") }
  expect clock(tab) == "Mon 11:00" and towns_at(tab, "warning") == ["Quarley"]
}

// All that the map, the chart, the cards and the log say, and the lines on the chart.
fn workspace(tab: BrowserTab) -> List<Text> {
  lines = ["path.estimate", ".flood-line path"].filter_map(line => tab.attribute(css(line), "d"))
  tab.texts(css(".map text, .station :is(h2, text, .advice), .town-card, [role=log] p"))
    + Level.all.map(level => towns_at(tab, level.name).join(" "))
    + lines
}

test "every hour of a replay looks as it did in the shift" {
  set_time_limit(2m)
  tab = start_shift()
  var seen = List<List<Text>>()
  for hour in 0..30 {
    if hour % 4 == 0 { move(tab, "Selwyn", Level.all[(1 + hour / 4) % 4].label) }
    seen.push(workspace(tab))
    tab.press("n")
  }

  tab.click("Replay the shift")
  for then in seen {
    expect workspace(tab) == then
    tab.press("right")
  }
}
