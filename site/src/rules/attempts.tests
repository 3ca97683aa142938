import ./review { review_shift }
import ./shift { Settings }
import ./weather { invent_scenario }

const settings = Settings { river: 2, weather: :single, safe_run: 3, shows_advice: false }
const scenario = invent_scenario(settings.river, settings.weather)

fn finish(edit attempts: Attempts) {
  for hour in 0..30 { attempts.advance(hour) }
}

// Begins an attempt from the debrief as it stands, with a yes if one is needed.
fn begin_anyway(edit attempts: Attempts, origin: Origin?) {
  seen = copy attempts.finished
  attempts.begin(seen, origin)
  attempts.make_room_and_begin(seen, origin)
}

fn finished(count: Int) -> Attempts {
  var attempts = Attempts.of(Shift(settings))
  finish(edit attempts)
  for _ in 1..count {
    begin_anyway(edit attempts, none)
    finish(edit attempts)
  }

  attempts
}

fn kept(attempts: Attempts) -> List<Int> { attempts.finished.map(attempt => attempt.number) }

expect kept(finished(6)) == [1, 2, 3, 4, 5, 6]
expect kept(finished(9)) == [1, 5, 6, 7, 8, 9]

test "an attempt that's left gives up its number, but one that was dropped for it stays gone" {
  var attempts = finished(6)
  begin_anyway(edit attempts, none)
  attempts.leave(attempts.unfinished else panic("it has begun"))
  expect kept(attempts) == [1, 3, 4, 5, 6] and next_to_go(attempts.finished) is none
  begin_anyway(edit attempts, none)
  finish(edit attempts)
  expect kept(attempts) == [1, 3, 4, 5, 6, 7]
}

test "nothing that's asked for by a tab that has fallen behind drops an attempt" {
  var attempts = finished(each(5, 6))
  seen = copy attempts.finished
  begin_anyway(edit attempts, none)
  asked = attempts.unfinished else panic("it has begun")
  if each(true, false) {
    finish(edit attempts)
    if each(true, false) { begin_anyway(edit attempts, none) }
    before = copy attempts
    attempts.leave(asked)
    expect attempts == before
  }

  now = copy attempts
  attempts.begin(seen, none)
  attempts.make_room_and_begin(seen, none)
  attempts.drop_all(seen)
  expect attempts == now
}

type Town = Int where 4 <= it <= 9
type Hour = Int where 0 <= it < 30
data Call { hour: Hour, town: Town, level: Level }

test "an attempt that's worked again scores as its levels would if worked straight through" (
  first: List<Call>,
  second: List<Call>,
  join: Hour,
) {
  set_time_limit(2m)
  var attempts = Attempts.of(Shift(settings)), straight = Shift(settings)
  for hour in 0..30 {
    for call in first.filter(it => it.hour == hour) { attempts.move(call.town, call.level) }
    attempts.advance(hour)
  }

  source = copy attempts.finished[0]
  both = first.filter(it => it.hour <= join) + second.filter(it => it.hour >= join)
  begin_anyway(edit attempts, Origin { attempt: 1, hour: join })
  for hour in 0..30 {
    calls = both.filter(it => it.hour == hour)
    for call in calls { straight.move(call.town, call.level) }
    straight.advance(hour)
    if hour < join { continue }
    for call in second.filter(it => it.hour == hour) { attempts.move(call.town, call.level) }
    attempts.advance(hour)
  }

  expect attempts.finished[0] == source
  expect review_shift(scenario, attempts.finished[1].shift) == review_shift(scenario, straight)
  expect json.try_decode<Attempts>(json.encode(attempts)) == attempts
}
