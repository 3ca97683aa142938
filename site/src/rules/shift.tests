fn new_shift() -> Shift {
  Shift(Settings { river: 1, weather: :single, safe_run: 3, shows_advice: true })
}

test "a level holds until it's changed, and only an hour's last move is issued" {
  var shift = new_shift()
  shift.advance(shift.hour)
  shift.move(4, :warning)
  shift.move(4, :watch)
  shift.advance(shift.hour)
  shift.advance(shift.hour)
  shift.move(4, :warning)
  expect List.filled_by(4, hour => shift.level_at(4, hour)) == [:normal, :watch, :watch, :warning]
  expect shift.level(5) == :normal
}

test "nothing changes once the shift is over" {
  var shift = new_shift()
  for _ in 0..30 { shift.advance(shift.hour) }
  finished = shift
  shift.advance(shift.hour)
  shift.move(4, :warning)
  expect shift.is_over() and shift == finished
}

test "a saved shift reads back, unless it has been edited past its end" {
  var shift = new_shift()
  shift.move(4, :watch)
  shift.advance(shift.hour)
  saved = json.encode(shift)
  expect json.try_decode<Shift>(saved) == shift
  expect json.try_decode<Shift>(saved.replace(`"hour":1`, `"hour":31`)) is none
}

test "a shift that's rewound keeps that hour's levels, and no later move" {
  var shift = new_shift()
  for level in [Level.watch, :warning, :receding, :normal] {
    shift.move(4, level)
    shift.advance(shift.hour)
  }

  var again = shift.rewound_to(1)
  expect again.hour == 1 and again.level(4) == :warning
  for _ in 0..3 { again.advance(again.hour) }
  expect List.filled_by(4, hour => again.level_at(4, hour))
    == [:watch, :warning, :warning, :warning]
}
