import ./game { Game }
import ./weather { ticks_per_day, ticks_per_hour }

test "in good repair, the grid lights every town and overloads nothing for the first two days" {
  for time in 0..2 * ticks_per_day by 10 {
    grid = Game(time: time).grid
    expect (grid.island_count(), grid.dark_count()) == (1, 0)
    for id in 0..lines.size { expect grid.load_percent(id) <= 100 }
  }
}

expect distance(:highfell, :elk_ford) == 32
expect name_of(lines[0]) == "Highfell–Raven Pass"
