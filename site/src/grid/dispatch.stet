// Matches generation to use in each island: first which districts can be lit, and then how much
// each station has to generate for them. All power is in whole megawatts.
import ./islands { Route }

// `target` is what the player asked for, which gives way when the island needs something else.
pub data Station { site: Size, available: u16, target: u16 = 0, output: u16 = 0 }

pub data District { site: Size, demand: u16, is_lit: Bool = false }

pub spec fn stand_at_sites(stations: [Station], districts: [District], site_count: Int) -> Bool {
  (every station in stations { station.site < site_count })
    and (every district in districts { district.site < site_count })
}

// The stations are the same, apart from what each gives.
pub spec fn same_offers(before: [Station], after: [Station]) -> Bool {
  after.size == before.size
    and (every i, station in after { station == Station { ..before[i], output: station.output } })
}

// The districts are the same, apart from which are lit.
pub spec fn same_demands(before: [District], after: [District]) -> Bool {
  after.size == before.size
    and (every i, district in after {
      district == District { ..before[i], is_lit: district.is_lit }
    })
}

pub spec fn supply(island: Int, routes: [Route], stations: [Station]) -> Int {
  stations.sum(station => if routes[station.site].root == island {
    Int(station.available)
  } else {
    0
  })
}

pub spec fn generated(island: Int, routes: [Route], stations: [Station]) -> Int {
  stations.sum(station => if routes[station.site].root == island { Int(station.output) } else { 0 })
}

pub spec fn used(island: Int, routes: [Route], districts: [District]) -> Int {
  districts.sum(district => if district.is_lit and routes[district.site].root == island {
    Int(district.demand)
  } else {
    0
  })
}

pub fn District.use(self) -> Int {
  if @is_lit { @demand } else { 0 }
}

// A district is dark only if its island couldn't supply it along with those that are lit.
pub spec fn sheds_only_for_lack(
  routes: [Route],
  stations: [Station],
  districts: [District],
) -> Bool {
  every district in districts {
    island = routes[district.site].root
    district.is_lit
      or used(island, routes, districts) + district.demand > supply(island, routes, stations)
  }
}

// Lights each district that its island can still supply, so those that come last are shed first.
pub fn light(districts: [District], stations: [Station], routes: [Route]) -> List<District> {
  proved require stand_at_sites(stations, districts, routes.size)
  proved require every route in routes { route.root < routes.size }
  claim same_demands(districts, result)
  claim every island in 0..routes.size {
    0 <= used(island, routes, result) <= supply(island, routes, stations)
  }

  claim sheds_only_for_lack(routes, stations, result)

  var spare = List.filled(routes.size, 0)
  for station in stations { spare[routes[station.site].root] += station.available }

  var decided = List<District>()
  for district in districts {
    // What's spare only falls, so a district that didn't fit never will.
    invariant every done in decided { done.is_lit or done.demand > spare[routes[done.site].root] }
    invariant every island in 0..routes.size {
      0 <= used(island, routes, decided)
        and 0 <= spare[island] == supply(island, routes, stations) - used(island, routes, decided)
    }

    root = routes[district.site].root
    next = District { ..district, is_lit: district.demand <= spare[root] }
    spare[root] -= next.use()
    decided.push(next)
  }

  decided
}

// A station only leaves its target once those before it in its island have done all that they can.
pub spec fn keep_to_targets(routes: [Route], stations: [Station]) -> Bool {
  every at, station in stations {
    (island, target) = (routes[station.site].root, min(station.target, station.available))
    every before in 0..at {
      earlier = stations[before]
      if routes[earlier.site].root == island {
        (station.output <= target or earlier.output == earlier.available)
          and (station.output >= target or earlier.output == 0)
      }
    }
  }
}

// Each station starts at its target. Then they make up their island's shortfall or surplus in turn.
pub fn generate(stations: [Station], districts: [District], routes: [Route]) -> List<Station> {
  proved require stand_at_sites(stations, districts, routes.size)
  proved require every route in routes { route.root < routes.size }
  proved require every island in 0..routes.size {
    0 <= used(island, routes, districts) <= supply(island, routes, stations)
  }

  claim same_offers(stations, result)
  claim every station in result { station.output <= station.available }
  claim keep_to_targets(routes, result)
  claim every island in 0..routes.size {
    generated(island, routes, result) == used(island, routes, districts)
      and supply(island, routes, result) == supply(island, routes, stations)
  }

  var shortfall = shortfalls(stations, districts, routes), decided = List<Station>()
  for at, station in stations {
    invariant decided.size == at
    invariant every i, done in decided {
      done == Station { ..stations[i], output: done.output } and done.output <= done.available
    }

    invariant keep_to_targets(routes, decided)
    invariant every done in decided {
      lack = shortfall[routes[done.site].root]
      (lack <= 0 or done.output == done.available) and (lack >= 0 or done.output == 0)
    }

    invariant every island in 0..routes.size {
      so_far = generated(island, routes, decided)
      to_come = planned(island, routes, stations) - planned(island, routes, stations[..at])
      supply(island, routes, decided) == supply(island, routes, stations[..at])
        and shortfall[island] == used(island, routes, districts) - so_far - to_come
        and (shortfall[island] <= 0 or so_far == supply(island, routes, decided))
        and (shortfall[island] >= 0 or so_far == 0)
    }

    root = routes[station.site].root
    output = (station.plan() + shortfall[root]).clamp(0, station.available)
    shortfall[root] -= output - station.plan()
    decided.push(Station { ..station, output: u16(output) })
  }

  decided
}

fn Station.plan(self) -> Int { min(@target, @available) }

spec fn planned(island: Int, routes: [Route], stations: [Station]) -> Int {
  stations.sum(station => if routes[station.site].root == island { station.plan() } else { 0 })
}

// How much each island would lack if every station kept to its target.
fn shortfalls(stations: [Station], districts: [District], routes: [Route]) -> List<Int> {
  proved require stand_at_sites(stations, districts, routes.size)
  claim result.size == routes.size
  claim every island in 0..routes.size {
    result[island] == used(island, routes, districts) - planned(island, routes, stations)
  }

  var shortfall = List.filled(routes.size, 0)
  for district in districts { shortfall[routes[district.site].root] += district.use() }

  for at, station in stations {
    invariant every island in 0..routes.size {
      shortfall[island] == used(island, routes, districts) - planned(island, routes, stations[..at])
    }

    shortfall[routes[station.site].root] -= station.plan()
  }

  shortfall
}
