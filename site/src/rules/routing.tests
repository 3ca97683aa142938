// A crest that begins to rise in the given hour, at a gauge that's otherwise flat.
fn crest(start: Int, scale: Int) -> List<Int> {
  shape = [0, 2, 7, 10, 8, 5, 2, 1]
  List.filled_by(24, hour => scale * (shape.get(hour - start) else 0))
}

fn heard(levels: [Int]) -> List<Rise> { rises_of(levels.map(level => some(100 + level))) }

expect rises_of([10, 14, none, 30, 27]) == [none, some(4), none, none, some(-3)]

test "it finds the delay and the share of a single stream" {
  delay = each(2..=6)
  learned = learn_routing(heard(crest(3 + delay, 8)), [heard(crest(3, 10))])
  expect learned == Routing { delays: [delay], percent: 80, is_learned: true }
}

test "it tells apart the delays of two streams that meet" {
  town = List.filled_by(24, hour => crest(7, 5)[hour] + crest(10, 3)[hour])
  learned = learn_routing(heard(town), [heard(crest(5, 10)), heard(crest(5, 6))])
  expect learned == Routing { delays: [2, 5], percent: 50, is_learned: true }
}

test "it guesses until a rise has reached the town" {
  flat = heard(crest(0, 0))
  expect learn_routing(flat, [heard(crest(20, 10))])
    == Routing { delays: [3], percent: 100, is_learned: false }
  expect learn_routing(flat, [flat, flat])
    == Routing { delays: [3, 3], percent: 50, is_learned: false }
  expect not learn_routing([], [[]]).is_learned
}

test "a silence at the crest doesn't shrink what it learns" {
  var town = crest(7, 8).map(level => some(100 + level))
  town[10] = none
  expect learn_routing(rises_of(town), [heard(crest(3, 10))])
    == Routing { delays: [4], percent: 80, is_learned: true }
}

test "a silence upstream isn't taken for a flat river" {
  var hill = crest(3, 10).map(level => some(100 + level))
  hill[5] = none

  // Half of each stream's crest arrives, and both in the same hours.
  expect learn_routing(heard(crest(7, 10)), [rises_of(hill), heard(crest(5, 10))])
    == Routing { delays: [4, 2], percent: 50, is_learned: true }
}

test "a ripple of 9 cm is too small to learn from, and one of 10 isn't" {
  height = each(9, 10)
  learned = learn_routing(heard([0, 0, 0, 0, 0, height, 0]), [heard([0, height, 0, 0, 0, 0, 0])])
  expect learned.is_learned == (height == 10)
}
