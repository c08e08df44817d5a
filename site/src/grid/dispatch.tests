// Sites 0 and 1 are one island, and site 2 is another.
const two_islands = [Route { root: 0 }, Route { root: 0 }, Route { root: 2 }]

fn outcome(stations: [Station], demands: [(Size, u16)]) -> (List<Bool>, List<u16>) {
  wanted = demands.map(((site, demand)) => District { site, demand })
  districts = light(wanted, stations, two_islands)
  outputs = generate(stations, districts, two_islands).map(station => station.output)
  (districts.map(district => district.is_lit), outputs)
}

const dam = Station { site: 0, available: 100 }
const gas = Station { site: 1, available: 50, target: 30 }

test "the first station takes up the slack, and the others keep their targets" {
  expect outcome([dam, gas], [(0, 40), (1, 35)]) == ([true, true], [45, 30])
}

test "a target gives way before a district is shed, or when there's no use for the power" {
  expect outcome([dam, gas], [(0, 100), (1, 50)]) == ([true, true], [100, 50])
  expect outcome([dam, gas], [(0, 12)]) == ([true], [0, 12])
  expect outcome([dam, gas], []) == ([], [0, 0])
}

test "a district that doesn't fit is shed, and a smaller one after it is still lit" {
  expect outcome([dam, gas], [(0, 100), (1, 51), (1, 7)]) == ([true, false, true], [77, 30])
}

test "an island can't draw on another's stations" {
  expect outcome([dam, gas], [(2, 1), (0, 60)]) == ([false, true], [30, 30])
}
