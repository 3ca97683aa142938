expect day_and_time(0) == "Mon 06:00"
expect day_and_time(-16) == "Sun 14:00"
expect day_and_time(42) == "Wed 00:00"
expect meters(205) == "2.05 m"
expect [trend(4), trend(3), trend(-3), trend(-14)] == ["▲ 4 cm", "steady", "steady", "▼ 14 cm"]
