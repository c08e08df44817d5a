// A grid's islands, each with what it generates and uses, as the desk lists them.
import ./dispatch
import ./grid { Grid }
import ./islands

pub data Island { root: Size, site_count: Size, generated: Int, used: Int }

pub fn list_islands(grid: Grid) -> List<Island> {
  // Each site's island is listed, none is listed twice, and the figures are the grid's own.
  claim every route in grid.routes {
    any island in result { island.root == route.root }
  }

  claim every row in 1..result.size { result[row - 1].root < result[row].root }
  claim every island in result { is_true_of(grid, island) }

  prove every site, route in grid.routes {
    route.root <= site and grid.routes[route.root].root == route.root
  } by {
    islands.root_is_its_own_root(site, grid.routes, grid.lines)
  }

  var listed = List<Island>()
  for site, route in grid.routes {
    if route.root == site { listed.push(island_at(site, grid)) }
  }

  listed
}

spec fn is_true_of(grid: Grid, island: Island) -> Bool {
  island.site_count == grid.routes.count(route => route.root == island.root)
    and island.site_count > 0
    and island.generated == dispatch.generated(island.root, grid.routes, grid.stations)
    and island.used == dispatch.used(island.root, grid.routes, grid.districts)
}

fn island_at(root: Size, grid: Grid) -> Island {
  var generated = 0, used = 0
  for station in grid.stations {
    if grid.routes[station.site].root == root { generated += station.output }
  }

  for district in grid.districts {
    if grid.routes[district.site].root == root { used += district.use() }
  }

  Island { root, site_count: grid.routes.count(route => route.root == root), generated, used }
}
