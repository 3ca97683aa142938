import ./helpers { brook, hill, town }

fn event_at(id: Int, readings: [Reading]) -> Event? { latest_event(brook().stations[id], readings) }

expect event_at(hill, [100, 109, 119]) == :rising
expect event_at(hill, [100, 110, 220]) is none
expect event_at(town, [100, 100, 199]) is none
expect event_at(town, [190, 199, 200]) == :flooded
expect event_at(town, [210, 200, 199]) == :cleared

test "a silence doesn't end a flood, and a flood that begins in one is still reported" {
  expect event_at(town, [210, 220, none]) == :silenced
  expect event_at(town, [220, none, none]) is none
  expect event_at(town, [220, none, 210]) == :restored
  expect event_at(town, [190, none, 210]) == :flooded
}
