const cold = Line { from: 0, to: 1, conductance: 10, rating: 100 }

fn after_ticks(start: Line, flow: Int, ticks: Int) -> Line {
  var line = start
  for _ in 0..ticks { line = line.after_carrying(flow) }
  line
}

test "a line carries its full rating for ever" { expect after_ticks(cold, 100, 5000) == cold }

test "even a huge overload takes three seconds to trip a line, in either direction" {
  flow = each(90_000, -90_000)
  expect after_ticks(cold, flow, 29).breaker == :on
  expect after_ticks(cold, flow, 30).breaker == :tripped
}

test "a slight overload takes much longer" {
  expect after_ticks(cold, 101, 166).breaker == :on
  expect after_ticks(cold, 101, 167).breaker == :tripped
}

test "a moment's relief restarts the count, though the line stays hot" {
  relieved = after_ticks(cold, 90_000, 29).after_carrying(100)
  expect after_ticks(relieved, 101, 29).breaker == :on
  expect after_ticks(relieved, 101, 30).breaker == :tripped
}

test "a tripped line closes again once it's cold, and one that's off never does" {
  tripped = after_ticks(cold, 90_000, 30)
  expect after_ticks(tripped, 0, 124).breaker == :tripped
  expect after_ticks(tripped, 0, 125).breaker == :on
  expect after_ticks(Line { ..tripped, breaker: :off }, 0, 5000).breaker == :off
}
