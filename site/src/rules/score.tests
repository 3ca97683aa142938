// Scores two lines with a letter for each hour. In `water`, ~ is a flood. In `levels`, w is a
// watch, W a warning and r receding.
fn scored(water: Str, levels: Str) -> TownScore {
  score_town(numbers(0, water.size).map(at => Hour {
    is_flooded: water[at] == '~',
    level: match levels[at] {
      'w' => :watch
      'W' => :warning
      'r' => :receding
      else => :normal
    },
  }))
}

fn notices(water: Str, levels: Str) -> List<Int> {
  scored(water, levels).floods.map(it => it.notice)
}

test "notice is the unbroken warning just before the flood" {
  expect notices(".....~~.", "wwWWWWWr") == [3]
  expect notices(".....~~.", "WWWwWWWr") == [1]
  expect notices("..........~", "WWWWWWWWWWW") == [8]
}

test "a flood is missed after a watch, a late warning or one that was lifted" {
  expect notices("...~~", "wwwww") == [0]
  expect notices("...~~", "...WW") == [0]
  expect notices("...~~", "WW...") == [0]
  expect notices("~~", "WW") == [0]
}

test "two floods under one warning are each scored once, and share no notice" {
  expect notices("...~~..~", "WWWWWWWW") == [3, 2]
}

fn outcomes(water: Str, levels: Str) -> List<Outcome> {
  scored(water, levels).floods.map(it => it.outcome())
}

test "a flood with notice is abandoned in its first hour without a warning" {
  expect outcomes(".~~~.", "W....") == [:abandoned(1)]
  expect outcomes(".~~~~", "WWwWr") == [:abandoned(2)]
  expect outcomes(".~~~.", "WWWrr") == [:abandoned(3)]
  expect notices("..~~~", "WWW..") == [2]
}

test "a warning may be lifted in the first dry hour, and a missed flood isn't also abandoned" {
  expect outcomes(".~~.", "WWW.") == [:covered]
  expect outcomes(".~~~", ".W..") == [:missed]
  expect outcomes(".~~.~~.~", "WW.WWW.W") == [:abandoned(2), :covered, :missed]
}

test "a false alarm is a warning that no flood bore out" {
  expect scored("......~~", "WW..WWWW").false_alarms == [Span { start: 0, end: 2 }]
  expect scored("....", "..WW").false_alarms == [Span { start: 2, end: 4 }]
  expect scored("..~.", "WW..").false_alarms == []
  expect scored(".~~.", "..W.").false_alarms == []
  expect scored("~...", ".WW.").false_alarms == [Span { start: 1, end: 3 }]
  expect scored("....", "wwww").false_alarms == []
}

test "a reversal turns back a move of the last four hours" {
  expect scored("......", "wwww..").reversals == [4]
  expect scored("......", "wwwww.").reversals == []
  expect scored(".....", "W.W.W").reversals == [1, 2, 3, 4]
  expect scored(".........", "wWWWWWWr.").reversals == []
}

test "standing down after a short flood is fine, but not if the warning has to come back" {
  expect scored(".~...", "WWr..").reversals == []
  expect scored(".~..~", "WWrWW").reversals == [3]
}

test "totals add up every town" {
  towns = [scored("..~~~....", "WWWrrrrr."), scored("....~~...", "WW...WWWW")]
  expect add_up(towns) == Totals {
    notice: 2,
    covered_floods: 0,
    abandoned_floods: 1,
    missed_floods: 1,
    false_alarms: 1,
    reversals: 2,
    unwarned_hours: 3,
    idle_hours: 5,
  }
}

test "scores match a count that's kept hour by hour" (hours: List<Hour>) {
  var expected = List<Int>(), warned_for = 0, was_flooded = false
  for hour in hours {
    if hour.is_flooded and not was_flooded { expected.push(min(warned_for, 8)) }
    warned_for = if hour.level == :warning and not hour.is_flooded { warned_for + 1 } else { 0 }
    was_flooded = hour.is_flooded
  }

  expect score_town(hours).floods.map(flood => flood.notice) == expected
  expect score_town(hours).idle_hours >= 0
}
