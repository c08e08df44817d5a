// What each line carries, in whole megawatts. The physics is worked out in floats and rounded,
// which can leave a site a megawatt or two out. This module carries those leftovers along closed
// lines until they cancel, so the books balance exactly whatever the floats did.
import ./islands { Route, are_islands }
import ./line { Line }
import ./potentials

// What the lines take away from a site, less what they bring to it.
pub spec fn outflow(site: Int, lines: [Line], flows: [Int]) -> Int {
  range_list(0, lines.size).sum(id => taken_from(site, lines[id], flows[id]))
}

pub spec fn taken_from(site: Int, line: Line, flow: Int) -> Int {
  (if line.from == site { flow } else { 0 }) - (if line.to == site { flow } else { 0 })
}

pub spec fn island_total(island: Int, routes: [Route], amounts: [Int]) -> Int {
  range_list(0, routes.size)
    .sum(site => if routes[site].root == island { amounts[site] } else { 0 })
}

pub spec fn is_balanced(routes: [Route], amounts: [Int]) -> Bool {
  amounts.size == routes.size
    and (every island in 0..routes.size { island_total(island, routes, amounts) == 0 })
}

pub spec fn only_closed_lines_carry(lines: [Line], flows: [Int]) -> Bool {
  flows.size == lines.size and (every id, line in lines { line.breaker == :on or flows[id] == 0 })
}

// `leftovers` has the power at each site that no line has carried away yet.
data Ledger { flows: List<Int>, leftovers: List<Int> }

spec fn accounts_for(ledger: Ledger, injections: [Int], lines: [Line], routes: [Route]) -> Bool {
  only_closed_lines_carry(lines, ledger.flows)
    and is_balanced(routes, ledger.leftovers)
    and injections.size == routes.size
    and (every site in 0..routes.size {
      ledger.leftovers[site] + outflow(site, lines, ledger.flows) == injections[site]
    })
}

// An injection is what a site generates, less what it uses.
pub fn find_flows(lines: [Line], routes: [Route], injections: [Int]) -> List<Int> {
  proved require are_islands(routes, lines) and is_balanced(routes, injections)
  claim only_closed_lines_carry(lines, result)
  claim every site in 0..routes.size { outflow(site, lines, result) == injections[site] }

  var ledger = Ledger { flows: List.filled(lines.size, 0), leftovers: injections }
  for id, flow in potentials.rounded_flows(lines, routes, injections) {
    if lines[id].is_closed() { ledger.send(flow, id, lines, routes) }
  }

  for site in 0..routes.size {
    invariant accounts_for(ledger, injections, lines, routes)

    // A site that has been cleared stays clear, since later leftovers only pass through it.
    invariant every done in 0..site { routes[done].root == done or ledger.leftovers[done] == 0 }

    ledger.carry_to_root(site, lines, routes)
  }

  // Only the roots can have anything left, and each island's leftovers add up to nothing.
  prove every site in 0..routes.size { ledger.leftovers[site] == 0 } by {
    root_has_the_total(site, routes, ledger.leftovers)
  }

  ledger.flows
}

fn Ledger.send(edit self, amount: Int, id: Size, lines: [Line], routes: [Route]) {
  proved require are_islands(routes, lines) and id < lines.size and lines[id].is_closed()
  proved require only_closed_lines_carry(lines, @flows) and is_balanced(routes, @leftovers)
  claim only_closed_lines_carry(lines, @flows) and is_balanced(routes, @leftovers)
  claim every site in 0..routes.size {
    taken = taken_from(site, lines[id], amount)
    @leftovers[site] == (old @leftovers)[site] - taken
      and outflow(site, lines, @flows) == outflow(site, lines, old @flows) + taken
  }

  @flows[id] += amount
  prove every site in 0..routes.size {
    outflow(site, lines, @flows)
      == outflow(site, lines, old @flows) + taken_from(site, lines[id], amount)
  } by {
    one_flow_differs(site, lines, id, old @flows, @flows)
  }

  add_at(lines[id].from, -amount, edit @leftovers, routes)
  add_at(lines[id].to, amount, edit @leftovers, routes)
}

// Adds to one site's amount, and so to the total of its island.
pub fn add_at(site: Size, amount: Int, edit amounts: List<Int>, routes: [Route]) {
  proved require site < routes.size == amounts.size
  claim amounts.size == routes.size
  claim every at, before in old amounts {
    amounts[at] == before + (if at == site { amount } else { 0 })
  }

  claim every island in 0..routes.size {
    added = if routes[site].root == island { amount } else { 0 }
    island_total(island, routes, amounts) == island_total(island, routes, old amounts) + added
  }

  amounts[site] += amount
}

fn Ledger.carry_to_root(edit self, start: Size, lines: [Line], routes: [Route]) {
  proved require are_islands(routes, lines) and start < routes.size
  proved require only_closed_lines_carry(lines, @flows) and is_balanced(routes, @leftovers)
  claim only_closed_lines_carry(lines, @flows) and is_balanced(routes, @leftovers)
  claim every site in 0..routes.size {
    @leftovers[site] + outflow(site, lines, @flows)
      == (old @leftovers)[site] + outflow(site, lines, old @flows)
  }

  claim every site in 0..routes.size {
    routes[site].root == site
      or @leftovers[site] == (if site == start { 0 } else { (old @leftovers)[site] })
  }

  amount = @leftovers[start]
  var here = start
  while routes[here].root != here {
    invariant every site in 0..routes.size {
      @leftovers[site]
        == (if site == start { 0 } else { (old @leftovers)[site] })
          + (if site == here { amount } else { 0 })
    }

    decreases routes[here].depth

    link = routes[here].link
    @send(if lines[link].from == here { amount } else { -amount }, link, lines, routes)
    here = lines[link].far_end(here)
  }
}

proof fn root_has_the_total(root: Int, routes: [Route], amounts: [Int]) {
  require 0 <= root < routes.size == amounts.size
  require every site in 0..routes.size { routes[site].root == site or amounts[site] == 0 }
  claim if routes[root].root == root { island_total(root, routes, amounts) == amounts[root] }
}

proof fn one_flow_differs(site: Int, lines: [Line], id: Int, before: [Int], after: [Int]) {
  require 0 <= id < lines.size and lines.size == before.size == after.size
  require every other in 0..lines.size { other == id or before[other] == after[other] }
  claim outflow(site, lines, after) - taken_from(site, lines[id], after[id])
    == outflow(site, lines, before) - taken_from(site, lines[id], before[id])

  sum_differs_at(
    range_list(0, lines.size),
    id,
    at => taken_from(site, lines[at], after[at]),
    at => taken_from(site, lines[at], before[at]),
  )
}
