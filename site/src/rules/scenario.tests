import ./river { Spot, Station }

fn three_hours() -> Scenario {
  town = Station {
    name: "Holt",
    spot: Spot { x: 0, y: 0 },
    inflows: [],
    usual_level: 50,
    flood_line: 200,
  }

  Scenario {
    river: River { name: "River Test", stations: [town] },
    samples: List.filled(lead_in, [Sample { level: 50, is_silent: false }]) + [
      [Sample { level: 199, is_silent: false }],
      [Sample { level: 200, is_silent: true }],
      [Sample { level: 230, is_silent: false }],
    ],
  }
}

test "neither a later hour nor a silent gauge's level is revealed" {
  expect three_hours().revealed(1)[lead_in..].map(readings => readings[0]) == [some(199), none]
}

test "a town floods at its line, even behind a silent gauge" {
  expect three_hours().flooded(0) == [false, true, true]
}
