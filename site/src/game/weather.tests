fn total_demand(day: Size, hour: Size) -> Int {
  districts(day * ticks_per_day + hour * ticks_per_hour).sum(district => Int(district.demand))
}

expect clock_text(0) == "Day 1, 00:00"
expect clock_text(ticks_per_day + 1550) == "Day 2, 15:30"

test "every town has its districts" {
  for place in Place.all {
    expect districts(0).count(district => district.site == place.site()) == place.districts
  }
}

test "demand peaks in the evening, and grows for six days" {
  expect total_demand(0, 3) < total_demand(0, 12) < total_demand(0, 18)
  expect total_demand(0, 18) < total_demand(5, 18) < total_demand(6, 18)
  expect total_demand(9000, 18) == total_demand(6, 18)
}

test "the wind never dies, and never gives more than the turbines can" (time: u32) {
  expect 32 <= available(:wind, time) <= 130
}
