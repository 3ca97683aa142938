import test_tabs { open_tab, wait }
import ./helpers { card, lane, open_old_save, start_shift, towns_at }

with test_tabs

test "a shift begins with every town at normal" {
  tab = start_shift(1, :single)
  expect towns_at(tab, "normal") == ["Yarnton", "Selwyn", "Quarley", "Lynmoor", "Penny", "Bramwell"]
  expect tab.is_visible("Mon 06:00") and tab.is_visible("Hour 1 of 30")
}

test "a shift outlasts a reload, and a second tab follows it" {
  tab = start_shift(1, :single)
  tab.drag(card("Penny"), lane("watch"))
  tab.click("Next hour")
  tab.reload()
  other = open_tab("/")
  other.click("Next hour")
  wait(1s)
  expect towns_at(tab, "watch") == ["Penny"] and tab.is_visible("Hour 3 of 30")
}

test "a shift that an earlier version saved still opens" {
  tab = open_old_save(1, true, 1, [(1, 5, "watch")])
  expect towns_at(tab, "watch") == ["Penny"] and tab.is_visible("Hour 2 of 30")
}

test "a saved shift that can't be read gives way to a fresh start" {
  tab = start_shift(1, :single)
  tab.store(:local, "shift", `{"shift":{"hour":-4}}`)
  tab.reload()
  expect tab.is_visible("Start the shift")
}
