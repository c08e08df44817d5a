// The whole grid at one moment. Only `Grid.new` can make one, and nothing can edit one, so the
// rules below hold of every grid in the game, and of every forecast.
import ./dispatch { District, Station, generated, same_demands, same_offers, stand_at_sites, used }
import ./flows { add_at, find_flows, island_total, only_closed_lines_carry, outflow }
import ./islands { Route, are_islands, end_at_sites, find_islands }
import ./line { Line, obeys_relay }

pub type Grid {
  pub readonly lines: List<Line>,
  pub readonly stations: List<Station>,
  pub readonly districts: List<District>,
  pub readonly routes: List<Route>,
  pub readonly flows: List<Int>,
}
  claim are_islands(@routes, @lines) and stand_at_sites(@stations, @districts, @routes.size)
  // In every island, the megawatts that are generated equal those that are used.
  claim every island in 0..@routes.size {
    generated(island, @routes, @stations) == used(island, @routes, @districts)
  }
  // An open line carries nothing.
  claim only_closed_lines_carry(@lines, @flows)
  // Districts are shed only when their island lacks the supply.
  claim dispatch.sheds_only_for_lack(@routes, @stations, @districts)
  // A lever only gives way when it has to.
  claim dispatch.keep_to_targets(@routes, @stations)
  // Power never comes from nowhere: no station gives more than it has, and whatever a site uses
  // was generated there or arrived by a line.
  claim every station in @stations { station.output <= station.available }
  claim every site in 0..@routes.size {
    outflow(site, @lines, @flows) == generated_at(site, @stations) - used_at(site, @districts)
  }

spec fn generated_at(site: Int, stations: [Station]) -> Int {
  stations.sum(station => if station.site == site { Int(station.output) } else { 0 })
}

spec fn used_at(site: Int, districts: [District]) -> Int {
  districts.sum(district => if district.site == site and district.is_lit {
    Int(district.demand)
  } else {
    0
  })
}

// Works out the islands, which districts are lit, each station's output and each line's flow.
pub fn Grid.new(
  site_count: Size,
  take lines: List<Line>,
  offers: [Station],
  demands: [District],
) -> Grid {
  require lines.all(line => line.from < site_count and line.to < site_count)
  require offers.all(station => station.site < site_count)
  require demands.all(district => district.site < site_count)
  claim result.lines == lines and result.routes.size == site_count

  // The rules aren't kept by forgetting a district, or by understating what a station can give.
  claim same_offers(offers, result.stations) and same_demands(demands, result.districts)

  routes = find_islands(site_count, lines)
  districts = dispatch.light(demands, offers, routes)
  stations = dispatch.generate(offers, districts, routes)
  carried = find_flows(lines, routes, injections(stations, districts, routes))
  Grid { lines, stations, districts, routes, flows: carried }
}

fn injections(stations: [Station], districts: [District], routes: [Route]) -> List<Int> {
  proved require stand_at_sites(stations, districts, routes.size)
  claim are_injections(result, stations, districts, routes)

  var amounts = List.filled(routes.size, 0)
  for at, station in stations {
    invariant are_injections(amounts, stations[..at], districts[..0], routes)

    add_at(station.site, station.output, edit amounts, routes)
  }

  for at, district in districts {
    invariant are_injections(amounts, stations, districts[..at], routes)

    add_at(district.site, -district.use(), edit amounts, routes)
  }

  amounts
}

spec fn are_injections(
  amounts: [Int],
  stations: [Station],
  districts: [District],
  routes: [Route],
) -> Bool {
  amounts.size == routes.size
    and (every site, amount in amounts {
      amount == generated_at(site, stations) - used_at(site, districts)
    })
    and (every island in 0..routes.size {
      island_total(island, routes, amounts)
        == generated(island, routes, stations) - used(island, routes, districts)
    })
}

pub fn Grid.with_lines(self, take lines: List<Line>) -> Grid {
  claim result.lines == lines and result.routes.size == @routes.size
  claim same_offers(@stations, result.stations) and same_demands(@districts, result.districts)

  Grid(@routes.size, lines, @stations, @districts)
}

pub fn Grid.with_target(self, station: Size, target: u16) -> Grid {
  var stations = copy @stations
  stations[station].target = target
  Grid(@routes.size, copy @lines, stations, @districts)
}

// The lines as they are after carrying their flows for one tick.
pub fn Grid.lines_after_tick(self) -> List<Line> {
  claim result.size == @lines.size
  claim every id, line in @lines { obeys_relay(line, @flows[id], result[id]) }

  List.filled_by(@lines.size, id => @lines[id].after_carrying(@flows[id]))
}

pub spec fn all_holds(grid: Grid) -> Bool {
  (every district in grid.districts { district.is_lit }) and lines_hold(grid, grid.lines.size)
}

// None of the first `count` lines is overloaded. A rating of 0, which the fjord never has, counts
// as 1.
pub spec fn lines_hold(grid: Grid, count: Int) -> Bool {
  every id in 0..count { grid.flows[id].abs() <= max(grid.lines[id].rating, 1) }
}

pub fn Grid.is_well(self) -> Bool {
  claim result == all_holds(self)

  @dark_count() == 0 and @worst_overload() is none
}

pub fn Grid.worst_overload(self) -> Size? {
  claim (result is none) == lines_hold(self, @lines.size)
  claim if result is some(id) { id < @lines.size and @flows[id].abs() > @lines[id].rating }

  var worst: Size? = none, highest = 100
  for id in 0..@lines.size {
    invariant (worst is none) == lines_hold(self, id) and (worst is not none or highest == 100)

    if @load_percent(id) > highest { (worst, highest) = (id, @load_percent(id)) }
  }

  worst
}

pub fn Grid.load_percent(self, id: Size) -> Int { @lines[id].load_percent(@flows[id]) }

pub fn Grid.dark_count(self) -> Int { @districts.count(district => not district.is_lit) }

pub fn Grid.island_count(self) -> Int { Set.of(@routes.map(route => route.root)).size }
