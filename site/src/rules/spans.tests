expect runs([]) == []
expect runs([false, false]) == []
expect runs([true, true, false, true]) == [Span { start: 0, end: 2 }, Span { start: 3, end: 4 }]

expect final_run([]) == 0
expect final_run([true, false]) == 0
expect final_run([true, false, true, true]) == 2

test "runs come in order, with a gap between each and the next" (flags: List<Bool>) {
  found = runs(flags)
  expect found.sum(span => span.hours()) == flags.count(flag => flag)
  for at in 1..found.size { expect found[at - 1].end < found[at].start }
}

expect numbers(2, 5) == [2, 3, 4]
expect numbers(5, 2) == []
