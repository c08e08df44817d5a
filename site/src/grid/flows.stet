// What each line carries, in whole megawatts. The physics is worked out in floats and rounded,
// which can leave a site a megawatt or two out. This module passes those leftovers on to the sites
// that are short, so the books balance exactly whatever the floats did.
import ./islands { Route, are_islands }
import ./line { Line }
import ./potentials
import ./rounding { Way, find_way, lead_back_to }

// What the lines take away from a site, less what they bring to it.
pub spec fn outflow(site: Int, lines: [Line], flows: [Int]) -> Int {
  range_list(0, lines.size).sum(id => taken_from(site, lines[id], flows[id]))
}

pub spec fn taken_from(site: Int, line: Line, flow: Int) -> Int {
  (if line.from == site { flow } else { 0 }) - (if line.to == site { flow } else { 0 })
}

pub spec fn island_total(island: Int, routes: [Route], amounts: [Int]) -> Int {
  range_list(0, routes.size)
    .sum(site => if routes[site].root == island { amounts[site] } else { 0 })
}

pub spec fn is_balanced(routes: [Route], amounts: [Int]) -> Bool {
  amounts.size == routes.size
    and (every island in 0..routes.size { island_total(island, routes, amounts) == 0 })
}

pub spec fn only_closed_lines_carry(lines: [Line], flows: [Int]) -> Bool {
  flows.size == lines.size and (every id, line in lines { line.breaker == :on or flows[id] == 0 })
}

// `leftovers` has the power at each site that no line has carried away yet.
data Ledger { flows: List<Int>, leftovers: List<Int> }

spec fn accounts_for(ledger: Ledger, injections: [Int], lines: [Line], routes: [Route]) -> Bool {
  only_closed_lines_carry(lines, ledger.flows)
    and is_balanced(routes, ledger.leftovers)
    and injections.size == routes.size
    and (every site in 0..routes.size {
      ledger.leftovers[site] + outflow(site, lines, ledger.flows) == injections[site]
    })
}

// An injection is what a site generates, less what it uses.
pub fn find_flows(lines: [Line], routes: [Route], injections: [Int]) -> List<Int> {
  proved require are_islands(routes, lines) and is_balanced(routes, injections)
  claim only_closed_lines_carry(lines, result)
  claim every site in 0..routes.size { outflow(site, lines, result) == injections[site] }
  claim terminates

  shares = potentials.shares(lines, routes, injections)
  var ledger = Ledger { flows: List.filled(lines.size, 0), leftovers: injections }
  for id, share in shares {
    flow = share.round().to_int() else panic("a flow isn't a finite number")
    if lines[id].is_closed() { ledger.send(flow, id, lines, routes) }
  }

  for site in 0..routes.size {
    invariant accounts_for(ledger, injections, lines, routes)
    invariant every done in 0..site { ledger.leftovers[done] <= 0 }

    while ledger.leftovers[site] > 0 {
      decreases ledger.leftovers[site]

      remainders = List.filled_by(lines.size, id => shares[id] - F64(ledger.flows[id]))
      way = find_way(site, ledger.leftovers, remainders, lines, routes)
      ledger.pass_on(site, way, lines, routes)
    }
  }

  // No site has power left over, and each island's leftovers add up to nothing, so none is short.
  prove every site in 0..routes.size { ledger.leftovers[site] == 0 } by {
    nothing_to_cancel(site, -1, routes, ledger.leftovers)
  }

  ledger.flows
}

fn Ledger.send(edit self, amount: Int, id: Size, lines: [Line], routes: [Route]) {
  proved require are_islands(routes, lines) and id < lines.size and lines[id].is_closed()
  proved require only_closed_lines_carry(lines, @flows) and is_balanced(routes, @leftovers)
  claim only_closed_lines_carry(lines, @flows) and is_balanced(routes, @leftovers)
  claim every site in 0..routes.size {
    taken = taken_from(site, lines[id], amount)
    @leftovers[site] == (old @leftovers)[site] - taken
      and outflow(site, lines, @flows) == outflow(site, lines, old @flows) + taken
  }

  @flows[id] += amount
  prove every site in 0..routes.size {
    outflow(site, lines, @flows)
      == outflow(site, lines, old @flows) + taken_from(site, lines[id], amount)
  } by {
    one_flow_differs(site, lines, id, old @flows, @flows)
  }

  add_at(lines[id].from, -amount, edit @leftovers, routes)
  add_at(lines[id].to, amount, edit @leftovers, routes)
}

// Adds to one site's amount, and so to the total of its island.
pub fn add_at(site: Size, amount: Int, edit amounts: List<Int>, routes: [Route]) {
  proved require site < routes.size == amounts.size
  claim amounts.size == routes.size
  claim every at, before in old amounts {
    amounts[at] == before + (if at == site { amount } else { 0 })
  }

  claim every island in 0..routes.size {
    added = if routes[site].root == island { amount } else { 0 }
    island_total(island, routes, amounts) == island_total(island, routes, old amounts) + added
  }

  amounts[site] += amount
}

// Sends one megawatt from `start` to the end of the way.
fn Ledger.pass_on(edit self, start: Size, way: Way, lines: [Line], routes: [Route]) {
  proved require are_islands(routes, lines) and lead_back_to(start, way.steps, lines)
  proved require way.end < routes.size == way.steps.size and way.steps[way.end] is not none
  proved require only_closed_lines_carry(lines, @flows) and is_balanced(routes, @leftovers)
  claim only_closed_lines_carry(lines, @flows) and is_balanced(routes, @leftovers)
  claim every site in 0..routes.size {
    @leftovers[site] + outflow(site, lines, @flows)
      == (old @leftovers)[site] + outflow(site, lines, old @flows)
  }

  claim has_moved_one(start, way.end, old @leftovers, @leftovers)

  var here = way.end
  while here != start {
    invariant has_moved_one(here, way.end, old @leftovers, @leftovers)
    decreases way.steps[here]?.depth else 0

    link = way.steps[here]?.link else panic("a way leads back to its start")
    @send(if lines[link].from == here { -1 } else { 1 }, link, lines, routes)
    here = lines[link].far_end(here)
  }
}

spec fn has_moved_one(from: Int, to: Int, before: [Int], after: [Int]) -> Bool {
  after.size == before.size
    and (every site in 0..before.size {
      after[site]
        == before[site] - (if site == from { 1 } else { 0 }) + (if site == to { 1 } else { 0 })
    })
}

// If an island's amounts all have the same sign, they can only add up to nothing by being nothing.
pub proof fn nothing_to_cancel(site: Int, sign: Int, routes: [Route], amounts: [Int]) {
  require 0 <= site < routes.size and routes[site].root < routes.size
  require is_balanced(routes, amounts) and (sign == 1 or sign == -1)
  require every other, route in routes {
    route.root != routes[site].root or amounts[other] * sign >= 0
  }

  claim amounts[site] == 0

  island = routes[site].root
  prove island_total(island, routes, amounts) == 0
  sum_without(range_list(0, routes.size), site, at => if routes[at].root == island {
    amounts[at]
  } else {
    0
  })
}

proof fn one_flow_differs(site: Int, lines: [Line], id: Int, before: [Int], after: [Int]) {
  require 0 <= id < lines.size and lines.size == before.size == after.size
  require every other in 0..lines.size { other == id or before[other] == after[other] }
  claim outflow(site, lines, after) - taken_from(site, lines[id], after[id])
    == outflow(site, lines, before) - taken_from(site, lines[id], before[id])

  sum_differs_at(
    range_list(0, lines.size),
    id,
    at => taken_from(site, lines[at], after[at]),
    at => taken_from(site, lines[at], before[at]),
  )
}
