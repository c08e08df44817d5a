import ./islands { find_islands }
import ./line { Breaker, Conductance }

fn between(from: Size, to: Size, conductance: Conductance = 1, breaker: Breaker = :on) -> Line {
  Line { from, to, conductance, rating: 100, breaker }
}

fn flows_of(lines: [Line], injections: [Int]) -> List<Int> {
  find_flows(lines, find_islands(injections.size, lines), injections)
}

test "parallel lines share the power by how easily each conducts" {
  expect flows_of([between(0, 1, 3), between(1, 0, 1)], [100, -100]) == [75, -25]
}

test "a third of the power takes the long way round a triangle" {
  expect flows_of([between(0, 1), between(0, 2), between(2, 1)], [90, -90, 0]) == [60, 30, 30]
}

test "all of it takes the long way when the short one is open" {
  open = between(0, 1, breaker: each(Breaker.off, Breaker.tripped))
  expect flows_of([open, between(0, 2), between(2, 1)], [90, -90, 0]) == [0, 90, 90]
}

test "a megawatt that can't be divided still arrives" {
  expect flows_of([between(0, 1), between(0, 1), between(0, 1)], [100, -100]) == [34, 33, 33]
}

test "each island has its own flows" {
  lines = [between(0, 1), between(1, 2, breaker: :off), between(2, 3)]
  expect flows_of(lines, [10, -10, -7, 7, 0]) == [10, 0, -7]
}
