// What the duty log says.
import test_tabs { css }
import ./helpers { start_shift, work }

with test_tabs

test "the duty log has what has happened so far, latest first" {
  tab = start_shift(1, :single)
  work(tab, until: 8)
  expect tab.texts(css("[data-event] time"))
    == ["Mon 14:00", "Mon 14:00", "Mon 11:00", "Mon 10:00", "Mon 10:00", "Mon 10:00", "Mon 08:00"]
  expect tab.texts(css("[data-event] span")) == [
    "Hart Moss is reporting again.",
    "Selwyn has flooded.",
    "Hart Moss has gone silent.",
    "Grey Scar is rising fast.",
    "Hart Moss is rising fast.",
    "Lark Moor is rising fast.",
    "Raven Gill is rising fast.",
  ]
  tab.click(css("[data-event=silenced] button"))
  expect tab.texts(css(".station h2")) == ["Hart Moss 2.63 m"]
}

test "the duty log tells Tuesday's times from Monday's" {
  set_time_limit(2m)
  tab = start_shift(1, :single)
  work(tab, until: 21)
  times = tab.texts(css("[role=log] time"))
  expect times.first() == "Tue 03:00" and times.last() == "Mon 06:00"
}
