import ../game/game { Game }
import ../game/line_numbers { first_bypass, highfell_to_elk_ford }

test "each line's pulses are as dense as its flow" {
  grid = Game().grid
  var pulses = Pulses(grid), seen = List.filled(grid.lines.size, 0)
  for _ in 0..1000 {
    pulses.step(grid, 0.1)
    for pulse in pulses.running { seen[pulse.line] += 1 }
  }

  for id, wire in cable.cables(grid.lines) {
    per_second = F32(seen[id]) / 1000 / wire.length() * kilometers_per_second
    expect (per_second * megawatt_seconds_per_pulse - F32(grid.flows[id].abs())).abs() < 1
  }
}

test "the pulses on a line go at once when it's switched off or reeled in" {
  var game = Game()
  game.obey(:string_bypass(:highfell, :havnby, :on))
  var pulses = Pulses(game.grid)
  line = each(highfell_to_elk_ford, first_bypass)
  expect pulses.running.any(pulse => pulse.line == line)

  game.obey(if map.is_bypass(line) { :reel_in(line) } else { :switch_off(line) })
  pulses.step(game.grid, 0)
  expect not pulses.running.any(pulse => pulse.line == line)
}
