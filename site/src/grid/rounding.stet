// Where a megawatt that rounding has left over at one site can go, without putting any line a whole
// megawatt off its share.
import ./flows { is_balanced, island_total }
import ./islands { Route, are_islands }
import ./line { Line }

// The search came to a site by the line `link`, and took `depth` lines in all to get there.
pub data Step { link: Size = 0, depth: Size = 0 }

// `end` is a site that's short of power. `steps` has none for a site that wasn't reached.
pub data Way { end: Size, steps: List<Step?> }

pub spec fn lead_back_to(start: Int, steps: [Step?], lines: [Line]) -> Bool {
  every site in 0..steps.size {
    if site != start and steps[site] is some(step) {
      step.link < lines.size
        and lines[step.link].is_closed()
        and (lines[step.link].from == site or lines[step.link].to == site)
        and steps[lines[step.link].far_end(site)] is some(before)
        and before.depth < step.depth
    }
  }
}

// `remainders` has each line's share less its flow. The search spreads from `start` until it comes
// to a site that's short. Till then the sites that it has reached have power left over, so some
// line out of them carries less than its share, and can take a megawatt more.
pub fn find_way(
  start: Size,
  leftovers: [Int],
  remainders: [F64],
  lines: [Line],
  routes: [Route],
) -> Way {
  proved require are_islands(routes, lines) and is_balanced(routes, leftovers)
  proved require start < routes.size and leftovers[start] > 0 and remainders.size == lines.size
  claim result.end < routes.size == result.steps.size and lead_back_to(start, result.steps, lines)
  claim result.steps[result.end] is not none and leftovers[result.end] < 0
  claim never panics
  claim terminates

  var steps = List<Step?>.filled(routes.size, none)
  steps[start] = Step {}
  loop {
    // The search stops at the first site that's short.
    invariant every site in 0..routes.size { steps[site] is none or leftovers[site] >= 0 }

    // A depth can't overflow.
    invariant every reached in steps {
      if reached is some(step) { step.depth < steps.count(it => it is not none) }
    }

    decreases steps.count(step => step is none)

    link = best_way_out(steps, remainders, lines) else {
      proof some_line_leads_out(start, steps, leftovers, lines, routes)
      panic("an island in balance has a site that's short")
    }

    near = if steps[lines[link].from] is none { lines[link].to } else { lines[link].from }
    far = lines[link].far_end(near)
    before = steps[near] else panic("a way out starts at a site that has been reached")
    steps[far] = Step { link, depth: before.depth + 1 }
    if leftovers[far] < 0 { return Way { end: far, steps } }
  }
}

fn leads_out(line: Line, steps: [Step?]) -> Bool {
  line.is_closed() and (steps[line.from] is none) != (steps[line.to] is none)
}

// Of the lines out of the sites that have been reached, the one that's furthest below its share.
fn best_way_out(steps: [Step?], remainders: [F64], lines: [Line]) -> Size? {
  proved require islands.end_at_sites(lines, steps.size) and remainders.size == lines.size
  claim if result is some(id) {
    id < lines.size and leads_out(lines[id], steps)
  } else {
    every line in lines { not leads_out(line, steps) }
  }

  var best: Size? = none, most = 0.0
  for id, line in lines {
    if not leads_out(line, steps) { continue }
    outward = if steps[line.to] is none { remainders[id] } else { -remainders[id] }
    if best is none or outward > most { (best, most) = (id, outward) }
  }

  best
}

// Otherwise the search would have covered its island, whose leftovers would add up to too much.
proof fn some_line_leads_out(
  start: Size,
  steps: [Step?],
  leftovers: [Int],
  lines: [Line],
  routes: [Route],
) {
  require are_islands(routes, lines) and is_balanced(routes, leftovers)
  require start < routes.size == steps.size and leftovers[start] > 0 and steps[start] is not none
  require every site in 0..routes.size { steps[site] is none or leftovers[site] >= 0 }
  claim any line in lines { leads_out(line, steps) }

  if every line in lines { not leads_out(line, steps) } {
    prove every site, route in routes { (steps[site] is none) == (steps[route.root] is none) } by {
      reached_with_its_root(site, steps, lines, routes)
    }

    flows.nothing_to_cancel(start, 1, routes, leftovers)
  }
}

proof fn reached_with_its_root(site: Int, steps: [Step?], lines: [Line], routes: [Route]) {
  require are_islands(routes, lines) and 0 <= site < routes.size == steps.size
  require every line in lines { not leads_out(line, steps) }
  claim (steps[site] is none) == (steps[routes[site].root] is none)
  decreases routes[site].depth

  if routes[site].root != site {
    reached_with_its_root(lines[routes[site].link].far_end(site), steps, lines, routes)
  }
}
