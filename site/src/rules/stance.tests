// A letter stands for each hour's evidence: ~ a flood, ! one that's 6 hours off, 7 one that's 7
// off, ^ water that's close and rising, v close and falling, ? a silence here, and u one upstream.
// Far below the line, + has risen and e is expected to rise. * is close, and has only risen. 8 is a
// flood that's 8 hours off and only 2 cm away, and d a distant silence.
fn evidence_of(letter: u8) -> Evidence {
  calm = Evidence {
    reading: 100,
    has_risen: false,
    could_flood_unseen: false,
    flood_line: 200,
    is_silent_just_upstream: false,
    is_silent_anywhere_upstream: false,
    floods_in: none,
    crest: 159,
    is_expected_to_rise: false,
  }

  match letter {
    '~' => Evidence { ..calm, reading: 200, floods_in: 0, crest: 200 }
    '!' => Evidence { ..calm, floods_in: 6, crest: 220, is_expected_to_rise: true }
    '7' => Evidence { ..calm, floods_in: 7, crest: 220, is_expected_to_rise: true }
    '8' => Evidence { ..calm, reading: 198, floods_in: 8, crest: 200 }
    '^' => Evidence { ..calm, crest: 160, is_expected_to_rise: true }
    'v' => Evidence { ..calm, reading: 190, crest: 190 }
    '+' => Evidence { ..calm, has_risen: true }
    'e' => Evidence { ..calm, is_expected_to_rise: true }
    '*' => Evidence { ..calm, reading: 190, has_risen: true, crest: 190 }
    '?' => Evidence { ..calm, reading: none }
    'u' => Evidence { ..calm, is_silent_just_upstream: true, is_silent_anywhere_upstream: true }
    'd' => Evidence { ..calm, is_silent_anywhere_upstream: true }
    else => calm
  }
}

table letter_of(level: Level) -> Text {
  :normal   => "."
  :watch    => "w"
  :warning  => "W"
  :receding => "r"
}

fn levels(hours: Str, safe_run: SafeRun) -> Text {
  advise(hours.bytes.map(evidence_of), safe_run).map(advice => letter_of(advice.level)).join("")
}

test "a flood takes a town through every level" { expect levels(".^7!~~vvvv.", 3) == ".wwWWWWWrr." }

test "a warning is lowered on the last reading of the chosen run" {
  expect levels("~vvvvvv", 1) == "Wrrrrrr"
  expect levels("~vvvvvv", 2) == "WWrrrrr"
  expect levels("~vvvvvv", 6) == "WWWWWWr"
}

test "safe readings from before a warning don't count toward lowering it" {
  expect levels("....!...", 3) == "....WWWr"
}

test "a silence, here or upstream, starts the run again" {
  expect levels("~vv?vvv", 3) == "WWWWWWr"
  expect levels("~vvuvvv", 3) == "WWWWWWr"
  expect levels("~????????", 1) == "WWWWWWWWW"
}

test "a silence puts a quiet town on watch" { expect levels(".?..u..", 2) == ".ww.ww." }

test "a distant silence keeps a warning up, but its hours still count as safe" {
  expect levels("~vdd..", 2) == "WWWWr."
  expect levels("~dd.", 3) == "WWWr"
}

test "a distant silence raises no level, and holds no watch or receding" {
  expect levels(".dd", 2) == "..."
  expect levels("?dd", 2) == "ww."
  expect levels("~vvd", 2) == "WWr."
}

test "water that's still rising isn't called receding" {
  expect levels("!^^", 2) == "WWw"
  expect levels("~vv^", 2) == "WWrw"
  expect levels("!.+.", 2) == "WWw."
  expect levels("!.e.", 2) == "WWw."
  expect levels("~vv*v.", 2) == "WWrww."
}

test "a flood that's in sight is watched, however little the water has to rise" {
  expect levels("v8", 2) == ".w"
  expect levels("~v8", 2) == "WWw"
  expect levels("~vv8", 2) == "WWrw"
}

test "a rise far below the line doesn't raise a town from normal" {
  expect levels(".+e", 2) == "..."
}

test "a town that has risen isn't lowered to normal, but one that's only expected to rise is" {
  expect levels("~vv+.", 2) == "WWrw."
  expect levels("!+++.", 2) == "WWww."
  expect levels("^++e", 1) == "www."
  expect levels("~vve", 2) == "WWr."
}

test "only an hour in which a watch replaces receding or normal is marked as held" {
  expect advise("?+++.+".bytes.map(evidence_of), 2).map(it => it.is_held_by_rise)
    == [false, false, true, true, false, false]
  advice = advise("~v**v".bytes.map(evidence_of), 2)
  expect advice.map(it => it.is_held_by_rise) == [false, false, true, false, false]

  // Water that's close and expected to rise calls for a watch anyway.
  expect not advise("!^^".bytes.map(evidence_of), 2).any(it => it.is_held_by_rise)
}
