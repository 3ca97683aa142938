const plot = Plot { first_hour: -2, last_hour: 2, low: 100, high: 300, width: 40.0, height: 20.0 }

expect plot.line(-1, [100, 200, 300]) == "M 10.0 20.0 L 20.0 10.0 L 30.0 0.0"
expect plot.area(0, [200, 300]) == "M 20.0 10.0 L 30.0 0.0 V 20 H 20 Z"

expect stretches(-2, [5, none, none, 7, 8])
  == [Stretch { start: -2, levels: [5] }, Stretch { start: 1, levels: [7, 8] }]
