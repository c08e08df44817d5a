import ./game { Game }
import ./line_numbers { highfell_to_elk_ford, highfell_to_ostdal, norwick_to_ensom }
import ./weather { ticks_per_day, ticks_per_hour }

test "in good repair, the grid lights every town and overloads nothing for the first two days" {
  for time in 0..2 * ticks_per_day by 10 {
    grid = Game(time: time).grid
    expect (grid.island_count(), grid.dark_count()) == (1, 0)
    for id in 0..lines.size { expect grid.load_percent(id) <= 100 }
  }
}

expect distance(:highfell, :elk_ford) == 32
expect name_of(lines[0]) == "Highfell–Raven Pass"

test "a line conducts less the longer it is, and a trunk twice as much" {
  // These are a trunk of 32 km, and ordinary lines of 37 km and 23 km.
  expect [highfell_to_elk_ford, highfell_to_ostdal, norwick_to_ensom].map(
    id => lines[id].conductance
  ) == [187, 81, 130]
  expect bypass(:highfell, :elk_ford).conductance == 93
}
