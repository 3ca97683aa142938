// The order of the cards in a column.
import test_tabs { BrowserTab, css, wait }
import ./helpers {
  card_list, carry, clock, let_go, lift, move, replay_hour, selected, start_shift, towns_at, work,
}

with test_tabs

// Each card's town and standing, where a figure alone is centimeters below the line.
fn cards_at(tab: BrowserTab, level: Str) -> Text {
  standings = tab.texts(css(".column[data-level={level}] .standing"))
  var cards = List<Text>()
  for at, town in towns_at(tab, level) {
    cards.push("{town} {standings[at].replace(" cm below the line", "")}")
  }

  cards.join(", ")
}

test "a shift opens with the least room at the top, but J and K go from the hills down" {
  tab = start_shift(2, :single)
  expect cards_at(tab, "normal")
    == "Fenwick 130, Lynmoor 148, Rushden 150, Marlby 165, Cotter 199, Quarley 199"
  expect selected(tab) == "Cotter"
  for (key, town) in [("j", "Quarley"), ("j", "Rushden"), ("k", "Quarley")] {
    tab.press(key)
    expect selected(tab) == town
  }
}

const river_2_at_two =
  "Quarley Flooded by 25 cm, Lynmoor 25, Cotter 52, Rushden 89, Fenwick 110, Marlby 154"

test "the order is worked out afresh each hour, by centimeters and not by the bars" {
  tab = start_shift(2, :single)
  work(tab, until: 8)
  expect cards_at(tab, "normal") == river_2_at_two
  work(tab, from: 8, until: 10)
  expect cards_at(tab, "normal")
    == "Rushden Flooded by 2 cm, Lynmoor 26, Quarley 40, Fenwick 93, Cotter 96, Marlby 106"
  work(tab, from: 10, until: 15)
  expect clock(tab) == "Mon 21:00" and towns_at(tab, "normal")[0] == "Fenwick"
}

test "the deepest flood is at the top, and equal floods keep the river's order" {
  tab = start_shift(18, :single)
  work(tab, until: 12)
  expect cards_at(tab, "normal")
    == "Otterby Flooded by 8 cm, Thorpe Flooded by 1 cm, Marlby Flooded by 1 cm, "
      + "Garsby 4, Ivybank 51, Dunmere 123"
}

test "a town at its line follows the flooded ones, whether or not the adviser is shown" {
  shows_advice = each(false, true)
  tab = start_shift(1, :single, shows_advice: shows_advice)
  work(tab, until: 11)
  expect cards_at(tab, "normal")
    == "Quarley Flooded by 2 cm, Selwyn At the flood line, "
      + "Yarnton 27, Lynmoor 37, Bramwell 101, Penny 109"
}

test "a silent town stays above every dry one, though it last read further from its line" {
  tab = start_shift(212, :wild)
  work(tab, until: 8)
  expect cards_at(tab, "normal").starts_with("Dunmere 64, ")
  work(tab, from: 8, until: 12)
  expect cards_at(tab, "normal")
    == "Dunmere Gauge silent, Cotter 12, Thorpe 103, Kelby 103, Selwyn 112, Fenwick 165"
}

// Works river 2 with no moves until Mon 15:00, and then warns three towns, each in its own way.
fn warn_three() -> BrowserTab {
  tab = start_shift(2, :single)
  tab.resize(1280, 800)
  work(tab, until: 9)
  move(tab, "Rushden", "Warning")
  wait(500ms)
  lift(tab, :mouse, "Quarley")
  carry(
    tab,
    :mouse,
    card_list("warning"),
    60.0,
    tab.bounding_box(card_list("warning")).height - 10.0,
  )
  let_go(tab, :mouse)
  tab.click("Show Lynmoor")
  tab.press("3")
  wait(500ms)
  tab
}

fn expect_order_at_three(tab: BrowserTab) {
  expect clock(tab) == "Mon 15:00"
  expect cards_at(tab, "warning") == "Quarley 1, Lynmoor 17, Rushden 44"
  expect towns_at(tab, "normal") == ["Cotter", "Fenwick", "Marlby"]
}

fn expect_order_at_four(tab: BrowserTab) {
  expect clock(tab) == "Mon 16:00"
  expect towns_at(tab, "warning") == ["Rushden", "Lynmoor", "Quarley"]
  expect towns_at(tab, "normal") == ["Fenwick", "Cotter", "Marlby"]
}

test "a moved town takes its place wherever it's dropped, and can't be arranged by hand" {
  set_time_limit(2m)
  tab = warn_three()
  expect_order_at_three(tab)
  saved = tab.stored(:local, "shift")
  lift(tab, :mouse, "Rushden")
  carry(tab, :mouse, card_list("warning"), 60.0, 5.0)
  let_go(tab, :mouse)
  wait(500ms)
  expect_order_at_three(tab)

  // The drop was heard, since it selected the town.
  expect selected(tab) == "Rushden" and tab.stored(:local, "shift") == saved
}

test "the selection and the focus stay with a town as it's passed, and a reload keeps the order" {
  set_time_limit(2m)
  town = each("Quarley", "Lynmoor", "Rushden")
  tab = warn_three()
  tab.click("Show {town}")
  tab.press("n")
  expect_order_at_four(tab)
  expect selected(tab) == town and tab.is_focused("Show {town}")
  tab.reload()
  expect_order_at_four(tab)
}

test "a replay has each hour's order, and so does working again from it" {
  set_time_limit(2m)
  tab = warn_three()
  work(tab, from: 9)
  replay_hour(tab, 8)
  expect cards_at(tab, "normal") == river_2_at_two
  tab.click("Show Quarley")
  tab.press("right")
  expect_order_at_three(tab)
  expect tab.is_focused("Show Quarley")
  tab.press("right")
  expect_order_at_four(tab)
  expect selected(tab) == "Quarley" and tab.is_focused("Show Quarley")
  tab.click("Work again from here")
  expect tab.is_visible("Leave the shift")
  expect_order_at_four(tab)
}
