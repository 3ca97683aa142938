// Floods, warnings and silences are all unbroken runs of hours, and this file finds them.

// The hours from `start` up to `end`, which is left out.
pub data Span { start: Int, end: Int }

pub fn Span.covers(self, hour: Int) -> Bool { @start <= hour < @end }

pub fn Span.hours(self) -> Int { @end - @start }

// Whether the span is a run of true flags that couldn't be made longer at either end.
pub spec fn is_whole_run(span: Span, flags: [Bool]) -> Bool {
  0 <= span.start < span.end <= flags.size
    and (every hour in span.start..span.end { flags[hour] })
    and (span.start == 0 or not flags[span.start - 1])
    and (span.end == flags.size or not flags[span.end])
}

pub spec fn are_in_order(spans: [Span]) -> Bool {
  every later in 0..spans.size {
    every earlier in 0..later { spans[earlier].end <= spans[later].start }
  }
}

// Returns each run of true flags once, in order.
pub fn runs(flags: [Bool]) -> List<Span> {
  claim every span in result { is_whole_run(span, flags) }
  claim every span: Span {
    if is_whole_run(span, flags) { result.has(span) }
  }

  claim are_in_order(result)
  claim every hour in 0..flags.size {
    result.count(span => span.covers(hour)) == if flags[hour] { 1 } else { 0 }
  }

  // Every run before `start` has been found, and the flags from there on have all been true.
  var found = List<Span>(), start = 0
  for at, is_set in flags {
    invariant 0 <= start <= at and every hour in start..at { flags[hour] }
    invariant start == at or (at < flags.size and flags[at])
    invariant every hour in 0..flags.size {
      found.count(span => span.covers(hour)) == if hour < start and flags[hour] { 1 } else { 0 }
    }

    if not is_set {
      start = at + 1
    } else if at + 1 == flags.size or not flags[at + 1] {
      found.push(Span { start, end: at + 1 })
      start = at + 1
    }
  }

  found
}

// Counts the true flags at the end of the list.
pub fn final_run(flags: [Bool]) -> Int {
  claim 0 <= result <= flags.size
  claim every hour in flags.size - result..flags.size { flags[hour] }
  claim result == flags.size or not flags[flags.size - result - 1]

  last_unset = flags.find_last(false) else return flags.size
  flags.size - last_unset - 1
}

// The numbers from `start` up to `end`, which is left out.
pub fn numbers(start: Int, end: Int) -> List<Int> {
  List.filled_by(max(end - start, 0), step => start + step)
}
