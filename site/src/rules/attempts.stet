// The trainee's attempts at one exercise: those that are finished, and the one that's being worked.
import json { Json }
import ./level { Level }
import ./shift { Shift, keeps_the_past }

pub const most_kept = 6

// The hour of an earlier attempt that another was worked again from.
pub data Origin { attempt: Int, hour: Int }

// `origin` is none for an attempt from the start.
pub data Attempt { number: Int, origin: Origin?, shift: Shift }

pub fn Attempt.has_hindsight(self) -> Bool { @number != 1 }

pub type Attempts { pub readonly finished: List<Attempt>, pub readonly unfinished: Attempt? }
  claim every attempt in @finished { attempt.shift.is_over() }
  claim if @unfinished is some(attempt) { not attempt.shift.is_over() }
  claim @finished.size + (if @unfinished is none { 0 } else { 1 }) <= 6

  // Attempt 1 is always kept, and the rest are numbered as they finished, with its settings.
  claim if @finished.first() is some(first) { first.number == 1 }
  claim every at in 1..@finished.size { @finished[at - 1].number < @finished[at].number }
  claim every attempt in @finished { attempt.shift.settings == @finished[0].shift.settings }
  claim if @unfinished is some(attempt) {
    match @finished.last() {
      some(last) =>
        attempt.number - 1 == last.number and attempt.shift.settings == last.shift.settings
      none => attempt.number == 1
    }
  }

  // No other method can change or drop a finished attempt, even one that's added later.
  claim every method except [make_room_and_begin, drop_all] {
    @finished.size >= old @finished.size
      and every at, attempt in old @finished { @finished[at] == attempt }
  }

  // Until it's finished or left, an attempt isn't replaced, and its earlier hours keep their
  // levels.
  claim every method except [leave] {
    if old @unfinished is some(was) {
      @latest() is some(now)
        and now.number == was.number
        and now.origin == was.origin
        and keeps_the_past(was.shift, now.shift)
    }
  }

pub Attempts is Json

pub fn Attempts.new() -> Attempts { Attempts { finished: [], unfinished: none } }

// Takes a shift as attempt 1, however far it has got.
pub fn Attempts.of(shift: Shift) -> Attempts {
  claim result.latest() == Attempt { number: 1, origin: none, shift }
  claim result.finished.size == if shift.is_over() { 1 } else { 0 }

  first = Attempt { number: 1, origin: none, shift }
  if shift.is_over() {
    Attempts { finished: [first], unfinished: none }
  } else {
    Attempts { finished: [], unfinished: first }
  }
}

pub fn Attempts.latest(self) -> Attempt? {
  if @unfinished is some(attempt) { attempt } else { try @finished.last() }
}

pub fn Attempts.move(edit self, town: Int, level: Level) {
  claim @finished == old @finished
  claim if @unfinished is some(attempt) { attempt.shift.level(town) == level }

  if edit @unfinished is some(attempt) { attempt.shift.move(town, level) }
}

pub fn Attempts.advance(edit self, shown_hour: Int) {
  // Only the hour that's shown is ended, and the attempt joins the list once, after its last.
  claim if old @unfinished is some(was) {
    @latest() is some(now)
      and now.shift.hour == was.shift.hour + if shown_hour == was.shift.hour { 1 } else { 0 }
  }

  claim @finished.size
    == old @finished.size + if old @unfinished is not none and @unfinished is none { 1 } else { 0 }

  var attempt = @unfinished.take() else return
  attempt.shift.advance(shown_hour)
  if attempt.shift.is_over() { @finished.push(attempt) } else { @unfinished = attempt }
}

// Drops the unfinished attempt, if it's just as it was when the trainee was asked about it.
pub fn Attempts.leave(edit self, asked: Attempt) {
  claim @finished == old @finished
  claim if old @unfinished == asked { @unfinished is none } else { identical(self, old self) }

  // No hour is lost that was ended since the question, and no level that was set since.
  claim if old @unfinished is some(lost) and @unfinished != lost {
    lost.shift.hour == asked.shift.hour and every town: Int {
      every hour: Int {
        lost.shift.level_at(town, hour) == asked.shift.level_at(town, hour)
      }
    }
  }

  if @unfinished == asked { @unfinished = none }
}

// Whether a debrief of these attempts is up to date. Another tab may have moved on since.
fn Attempts.are_as(self, seen: [Attempt]) -> Bool { @unfinished is none and @finished == seen }

// The number of the attempt that has to go before another can begin, if one does.
pub fn next_to_go(finished: [Attempt]) -> Int? {
  if finished.size < most_kept { none } else { finished[1].number }
}

// Whether an attempt begins just as its origin says, and follows these finished ones.
spec fn is_begun_from(attempt: Attempt, origin: Origin?, finished: [Attempt]) -> Bool {
  shift = attempt.shift
  attempt.origin == origin and match origin {
    none => shift.hour == 0 and every town: Int { shift.level(town) == :normal }
    some(from) => shift.hour == from.hour and any source in finished {
      source.number == from.attempt and every town: Int {
        every hour: Int {
          shift.level_at(town, hour) == source.shift.level_at(town, min(hour, from.hour))
        }
      }
    }
  }
}

fn Attempts.next_from(self, origin: Origin?) -> Attempt {
  last = @finished.last() else panic("a debrief has an attempt")
  shift = if origin is some(from) {
    source =
      @finished.first_where(it => it.number == from.attempt) else panic("it's in the debrief")
    source.shift.rewound_to(from.hour)
  } else {
    Shift(last.shift.settings)
  }

  Attempt { number: last.number + 1, origin, shift }
}

// Begins another attempt, if there's room. `seen` has the attempts of the debrief that asked.
pub fn Attempts.begin(edit self, seen: [Attempt], origin: Origin?) {
  claim if old @unfinished is none and old @finished == seen and seen.size < 6 {
    @finished == seen and @unfinished is some(attempt) and is_begun_from(attempt, origin, seen)
  } else {
    identical(self, old self)
  }

  if @are_as(seen) and next_to_go(seen) is none { @unfinished = @next_from(origin) }
}

// Begins another attempt in place of the next to go, which may be the one that it's worked from.
pub fn Attempts.make_room_and_begin(edit self, seen: [Attempt], origin: Origin?) {
  claim if old @unfinished is none and old @finished == seen and seen.size == 6 {
    @finished == seen[..1] + seen[2..]
      and next_to_go(seen) == seen[1].number
      and @unfinished is some(attempt)
      and is_begun_from(attempt, origin, seen)
  } else {
    identical(self, old self)
  }

  if not @are_as(seen) or next_to_go(seen) is none { return }
  next = @next_from(origin)
  _ = @finished.remove(1)
  @unfinished = next
}

pub fn Attempts.drop_all(edit self, seen: [Attempt]) {
  // A yes never drops an attempt that another tab has made since the question was drawn.
  claim if old @unfinished is none and old @finished == seen {
    @latest() is none
  } else {
    identical(self, old self)
  }

  if @are_as(seen) { @finished.clear() }
}
