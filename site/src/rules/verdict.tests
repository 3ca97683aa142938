const rival = Totals {
  notice: 12,
  covered_floods: 3,
  abandoned_floods: 0,
  missed_floods: 0,
  false_alarms: 1,
  reversals: 2,
  unwarned_hours: 0,
  idle_hours: 10,
}

expect headline(rival, rival) == "You matched the adviser."
expect headline(Totals { ..rival, notice: 13 }, rival) == "You outdid the adviser."
expect headline(Totals { ..rival, reversals: 1 }, rival) == "You outdid the adviser."
expect headline(Totals { ..rival, unwarned_hours: 1 }, rival) == "The adviser had the better shift."

expect headline(Totals { ..rival, idle_hours: 11 }, rival)
  == "You kept the towns as safe, but cried wolf more."

expect headline(Totals { ..rival, notice: 24, false_alarms: 3 }, rival)
  == "You kept the towns safer, but cried wolf more."

test "no amount of notice or restraint makes up for a missed flood" {
  expect headline(Totals { ..rival, notice: 99, missed_floods: 1, reversals: 0 }, rival)
    == "You troubled the towns less, but the adviser kept them safer."
}

test "an abandoned flood weighs just as much as a missed one" {
  abandoned = Totals { ..rival, covered_floods: 2, abandoned_floods: 1 }
  missed = Totals { ..rival, covered_floods: 2, missed_floods: 1 }
  expect headline(Totals { ..abandoned, notice: 99 }, rival) == "The adviser had the better shift."
  expect headline(abandoned, missed) == "You matched the adviser."
}
