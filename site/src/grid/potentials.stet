// The physics of the grid, in the form that engineers call a DC power flow. Each site has a
// potential, and a line carries its conductance times the drop in potential along it. Nobody
// chooses the flows: only one set of them leaves every site in balance.
import ./islands { Route }
import ./line { Line }

// What each line carries if it's closed, when each site puts in `injections[site]`.
pub fn shares(lines: [Line], routes: [Route], injections: [Int]) -> List<F64> {
  claim result.size == lines.size

  potentials = solve(balance_equations(lines, routes), injections.map(amount => F64(amount)))
  lines.map(line => (potentials[line.from] - potentials[line.to]) * F64(line.conductance))
}

// A site's row says how the flow out of it depends on each site's potential.
fn balance_equations(lines: [Line], routes: [Route]) -> List<List<F64>> {
  var rows = List.filled(routes.size, List.filled(routes.size, 0.0))
  for line in lines {
    if not line.is_closed() { continue }
    for (here, there) in [(line.from, line.to), (line.to, line.from)] {
      rows[here][here] += F64(line.conductance)
      rows[here][there] -= F64(line.conductance)
    }
  }

  // Only differences in potential matter, so each island is earthed at its root. The island is in
  // balance, so nothing flows to earth.
  for site, route in routes {
    if route.root == site { rows[site][site] += 1.0 }
  }

  rows
}

// Gauss-Jordan elimination. These equations are positive definite, so no pivot is ever zero.
fn solve(take rows: List<List<F64>>, take sums: List<F64>) -> List<F64> {
  for pivot in 0..rows.size {
    for row in 0..rows.size {
      if row == pivot { continue }
      share = rows[row][pivot] / rows[pivot][pivot]
      for column in pivot..rows.size { rows[row][column] -= share * rows[pivot][column] }
      sums[row] -= share * sums[pivot]
    }
  }

  List.filled_by(rows.size, row => sums[row] / rows[row][row])
}
