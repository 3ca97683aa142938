import ./helpers { brook, hill, log_of, town }

// The estimates from the log's last hour on.
fn ahead(id: Int, at_hill: Str, at_town: Str) -> List<Int> {
  forecast(brook(), log_of(at_hill, at_town), id).levels.last_items(horizon + 1).list()
}

test "a hill gauge's rise is expected to fade" {
  expect ahead(hill, "100 127", "100 100") == [127, 145, 157, 165, 170, 173, 175, 176, 176]
}

test "until it has seen a rise pass, it expects all of one in three hours" {
  expect ahead(town, "100 140 140", "100 100 100") == [100, 100, 140, 140, 140, 140, 140, 140, 140]
}

test "once half of a rise has arrived in two hours, it expects the same of the next" {
  expect ahead(town, "100 140 100 100 100 100 180 180", "100 100 100 120 100 100 100 100")
    == [100, 140, 140, 140, 140, 140, 140, 140, 140]
}

test "a gauge that goes silent while rising is taken to go on rising" {
  expect ahead(hill, "100 127 ? ?", "100 100 100 100")[0] == 157
  expect ahead(town, "100 160 160 160 160", "100 100 100 ? ?")[0] == 160
}

test "a gauge that goes silent while falling is held where it was last heard" {
  expect ahead(hill, "250 220 ? ?", "100 100 100 100") == List.filled(9, 220)
  expect ahead(town, "250 100 100 100 100", "250 250 250 ? ?") == List.filled(9, 250)
}

test "a gauge that comes back low doesn't drain the town below" {
  expect ahead(town, "250 250 ? 100", "180 180 180 180") == List.filled(9, 180)
}

test "a gauge that has never reported is taken to be at its flood line" {
  expect ahead(town, "100 100", "? ?") == List.filled(9, 200)
}

test "a hill gauge that goes silent before a storm is taken to rise with its neighbors" {
  var hills = brook()
  hills.stations[town].inflows = []
  log = log_of("100 100 ? ?", "100 100 130 190")
  expect forecast(hills, log, hill).levels[..4] == [100, 100, 130, 190]
}

test "a rise that was hidden by a silence isn't sent downstream all at once" {
  // The hill rose by 90 over three hours, and the first third of that has already reached the town.
  expect ahead(town, "100 100 ? ? 190 190", "100 100 100 100 100 130")[..3] == [130, 160, 190]
}

test "where two streams meet, a silent one adds nothing to the other's fall" {
  var fork = brook()
  fork.stations.insert(0, brook().stations[hill])
  fork.stations[2].inflows = [0, 1]

  // Half of the first stream's 40 cm arrives, three hours after it left.
  log: List<Readings> = [[250, 250, 180], [210, none, 180], [210, none, 180]]
  expect forecast(fork, log, 2).levels[2..] == [180, 180, 160, 160, 160, 160, 160, 160, 160]
}

test "a gauge that's first heard below its flood line doesn't drain the town below" {
  expect ahead(town, "? ? 100", "180 180 180") == List.filled(9, 180)
}
