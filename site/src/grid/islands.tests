import ./line { Breaker }

fn between(from: Size, to: Size, breaker: Breaker = :on) -> Line {
  Line { from, to, conductance: 1, rating: 1, breaker }
}

fn roots(site_count: Size, lines: [Line]) -> List<Size> {
  find_islands(site_count, lines).map(route => route.root)
}

test "with no lines, each site is an island" {
  expect roots(0, []) == []
  expect roots(3, []) == [0, 1, 2]
}

test "a chain is one island, in whatever order its lines come" {
  expect roots(4, [between(3, 2), between(1, 2), between(3, 0)]) == [0, 0, 0, 0]
}

test "a ring survives one open line, and breaks in two at the second" {
  var ring: List<Line> = [between(0, 1), between(1, 2, :off), between(2, 3), between(3, 0)]
  expect roots(4, ring) == [0, 0, 0, 0]
  ring[3].breaker = :tripped
  expect roots(4, ring) == [0, 0, 2, 2]
}
