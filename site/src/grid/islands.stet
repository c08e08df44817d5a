// Which sites are still joined to each other by closed lines.
import ./line { Line }

// Each island is named after one of its sites, its root. A site's `link` is the first line of a
// route to that root, and its `depth` is how many lines the route has.
pub data Route { root: Size, link: Size = 0, depth: Size = 0 }

pub spec fn end_at_sites(lines: [Line], site_count: Int) -> Bool {
  every line in lines { line.from < site_count and line.to < site_count }
}

// Two sites have the same root exactly when closed lines join them, since no closed line leaves an
// island, and every site can follow closed lines to its root.
pub spec fn are_islands(routes: [Route], lines: [Line]) -> Bool {
  end_at_sites(lines, routes.size)
    and (every line in lines {
      line.breaker != :on or routes[line.from].root == routes[line.to].root
    })
    and (every site in 0..routes.size { leads_to_root(site, routes, lines) })
}

// During the search, the next site along may already have heard of a lower root.
pub spec fn leads_to_root(site: Int, routes: [Route], lines: [Line]) -> Bool {
  route = routes[site]
  if route.root == site { return true }
  if route.root > site or route.link >= lines.size { return false }
  line = lines[route.link]
  next = routes[if line.from == site { line.to } else { line.from }]
  line.breaker == :on
    and (line.from == site or line.to == site)
    and (next.root < route.root or (next.root == route.root and next.depth < route.depth))
}

pub proof fn root_is_its_own_root(site: Int, routes: [Route], lines: [Line]) {
  require are_islands(routes, lines) and 0 <= site < routes.size
  claim routes[site].root <= site and routes[routes[site].root].root == routes[site].root
  decreases routes[site].depth

  if routes[site].root != site {
    root_is_its_own_root(lines[routes[site].link].far_end(site), routes, lines)
  }
}

fn is_bridge(line: Line, routes: [Route]) -> Bool {
  line.is_closed() and routes[line.from].root != routes[line.to].root
}

// Every site starts as an island of its own, and the lower root spreads along each closed line.
pub fn find_islands(site_count: Size, lines: [Line]) -> List<Route> {
  proved require end_at_sites(lines, site_count)
  claim result.size == site_count and are_islands(result, lines)
  claim terminates

  var routes = List.filled_by(site_count, site => Route { root: site })
  loop {
    invariant every site in 0..site_count { leads_to_root(site, routes, lines) }
    decreases routes.sum(route => route.root)

    link = lines.find_where(line => is_bridge(line, routes)) else return routes
    (from, to) = (lines[link].from, lines[link].to)
    (near, far) = if routes[from].root < routes[to].root { (from, to) } else { (to, from) }
    routes[far] = Route { root: routes[near].root, link, depth: routes[near].depth + 1 }
  }
}
