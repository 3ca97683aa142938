import ../rules/basin { invent_river }

test "each reach runs from its station to the next one down" {
  river = invent_river(each(1..=5))
  for id, station in river.stations {
    for inflow in station.inflows {
      course = reach(river, inflow)
      expect course[0].text() == place(river.stations[inflow].spot).text()
      expect course[course.size - 1].text() == place(station.spot).text()
    }
  }
}

expect water_in_gauge(10.0, 20) == "M -8.0 6.0 A 10 10 0 0 0 8.0 6.0 Z"
expect water_in_gauge(10.0, 80) == "M -8.0 -6.0 A 10 10 0 1 0 8.0 -6.0 Z"
