// Opening a replay and stepping through it. Its real water is in chart.tests.
import test_tabs { BrowserTab, css }
import ./helpers {
  card, card_list, clock, finish_first_attempt, marker, move, replay_hour, rows, selected,
  start_shift, towns_at, work,
}
import ./rules/level { Level }

with test_tabs

fn latest_entry(tab: BrowserTab) -> Text {
  "{tab.texts(css("[role=log] time"))[0]} {tab.texts(css("[role=log] span"))[0]}"
}

test "buttons, keys and a slider step through a replay, and stop at its ends" {
  set_time_limit(2m)
  tab = finish_first_attempt()
  debrief = tab.screen()
  tab.click("Replay the shift")
  expect tab.is_visible(css("h1", text: "Replay")) and not tab.is_visible("Every flood")
  tab.press("left")
  expect clock(tab) == "Mon 06:00" and tab.is_disabled("Previous hour")

  // The slider has arrow keys of its own, which mustn't make a second step.
  tab.press_in("Hour", "right")
  expect clock(tab) == "Mon 07:00"
  tab.type("Hour", "28")
  tab.click("Next hour")
  tab.press("enter")
  tab.press("right")
  expect clock(tab) == "Tue 11:00" and tab.is_disabled("Next hour")
  tab.press("left")
  tab.click("Previous hour")
  expect clock(tab) == "Tue 09:00" and tab.value("Hour") == "27"
  tab.click("Back to the debrief")
  expect tab.screen() == debrief and tab.is_visible("Every flood")
  expect tab.is_focused("Replay the shift")
}

test "any station can be selected in a replay, but nothing can be moved" {
  set_time_limit(2m)
  tab = finish_first_attempt()
  saved = tab.stored(:local, "shift")
  replay_hour(tab, 9)
  tab.click("Show Rushden")
  tab.press("3")
  tab.drag(card("Rushden"), card_list("warning"))
  expect towns_at(tab, "normal").size == 6 and tab.stored(:local, "shift") == saved
  tab.press("j")
  expect selected(tab) == "Lynmoor"
  tab.click(marker("Wolf Edge"))
  expect tab.has_text(css(".station h2"), "Wolf Edge")
  tab.press("left")
  tab.press("left")
  expect clock(tab) == "Mon 13:00" and towns_at(tab, "warning") == ["Quarley", "Lynmoor"]
  expect latest_entry(tab) == "Mon 13:00 Quarley has flooded."
}

test "the arrow keys go on working when the focused town changes column" {
  set_time_limit(2m)
  tab = finish_first_attempt()
  replay_hour(tab, 3)
  tab.click("Show Quarley")
  for _ in 0..2 { tab.press("right") }
  expect clock(tab) == "Mon 11:00" and towns_at(tab, "warning") == ["Quarley"]
}

// All that the map, the chart, the cards and the log say, and the lines on the chart.
fn workspace(tab: BrowserTab) -> List<Text> {
  lines = ["path.estimate", ".flood-line path"].filter_map(line => tab.attribute(css(line), "d"))
  tab.texts(css(".map text, .station :is(h2, text, .advice), .town-card, [role=log] p"))
    + Level.all.map(level => towns_at(tab, level.name).join(" "))
    + lines
}

test "every hour of a replay looks as it did in the shift" {
  set_time_limit(2m)
  tab = start_shift(1, :single)
  var seen = List<List<Text>>()
  for hour in 0..30 {
    if hour % 4 == 0 { move(tab, "Selwyn", Level.all[(1 + hour / 4) % 4].label) }
    seen.push(workspace(tab))
    tab.press("n")
  }

  tab.click("Replay the shift")
  for then in seen {
    expect workspace(tab) == then
    tab.press("right")
  }
}

test "a missed flood's row opens the hour before it, with the advice that was hidden then" {
  set_time_limit(2m)
  tab = finish_first_attempt()
  tab.click(css("#floods button", text: "Rushden"))
  expect clock(tab) == "Mon 15:00" and tab.texts(css(".station h2")) == ["Rushden 2.46 m ▲"]
  expect tab.texts(css(".town-card.selected :is(.standing, .trend)"))
    == ["44 cm below the line", "▲ 45 cm"]
  expect tab.texts(css(".advice"))
    == ["Adviser: Watch The water should rise to within 1 cm of the flood line."]
  expect tab.is_visible("Estimate")
  expect latest_entry(tab) == "Mon 15:00 Quarley is back below its flood line."
}

test "a reversal, a false alarm and an hour on a timeline each open their own hour and town" {
  set_time_limit(2m)
  tab = finish_first_attempt()
  debrief = tab.screen()
  expect tab.texts(css("#reversals td")) == ["Lynmoor", "You", "Mon 14:00", "Warning to Normal"]
  for (way_in, hour, town) in [
    (css("#reversals button", text: "Lynmoor"), "Mon 14:00", "Lynmoor"),
    (css("#alarms button", text: "Lynmoor"), "Mon 12:00", "Lynmoor"),
    ("Replay Cotter at Tue 11:00", "Tue 11:00", "Cotter"),
    ("Replay Fenwick at Tue 01:00", "Tue 01:00", "Fenwick"),
  ] {
    tab.click(way_in)
    expect clock(tab) == hour and selected(tab) == town
    if town == "Fenwick" {
      expect tab.texts(css(".advice"))
        == ["Adviser: Warning A gauge further upstream is silent, so I can't lift the warning yet."]
    }

    tab.click("Back to the debrief")
    expect tab.screen() == debrief
  }
}

test "the adviser's reversals are listed too, and open their hours" {
  set_time_limit(2m)
  tab = start_shift(37, :single)
  work(tab)
  reversals = rows(tab, "reversals").map(row => row.join(", "))
  expect reversals.size == 3 and reversals.has("Bramwell, Adviser, Mon 21:00, Watch to Warning")
  tab.click(css("#reversals [aria-label='Replay Bramwell at Mon 21:00']"))
  expect tab.texts(css(".advice .level-tag")) == ["Adviser: Warning"]
}

test "a timeline's hours can be reached and opened by the keys" {
  set_time_limit(2m)
  tab = finish_first_attempt()
  tab.focus("Replay Quarley at Mon 06:00")
  for key in ["left", "right", "right", "enter"] { tab.press(key) }
  expect clock(tab) == "Mon 08:00"
  tab.press("escape")
  expect tab.is_focused("Replay Quarley at Mon 08:00")
  tab.press("tab")
  expect tab.is_focused("Replay Rushden at Mon 06:00")
}

test "a click anywhere in a row opens the replay, and the debrief keeps its place and order" {
  set_time_limit(2m)
  tab = finish_first_attempt()
  tab.resize(1280, 800)
  tab.click("Over the line")
  tab.point_at(css("#floods tr", showing: "Mon 21:00"), 900.0, 10.0)
  (order, place) = (tab.texts(css("#floods td")), tab.bounding_box(css("#floods")))
  tab.pointer_down()
  tab.pointer_up()
  expect clock(tab) == "Mon 20:00"
  tab.click("Back to the debrief")
  expect tab.texts(css("#floods td")) == order and order[0] == "Fenwick"
  expect tab.bounding_box(css("#floods")) == place
}
