import ../grid/dispatch { Station }
import ../grid/grid { Grid }
import ./weather { ticks_per_day, ticks_per_hour }

fn usual_grid(time: Size) -> Grid {
  stations = Plant.all.map(plant => Station {
    site: plant.place.site(),
    available: weather.available(plant, time),
    target: plant.usual_target,
  })

  Grid(Place.all.size, lines, stations, weather.districts(time))
}

test "in good repair, the grid lights every town and overloads nothing for the first two days" {
  for time in 0..2 * ticks_per_day by 10 {
    grid = usual_grid(time)
    expect (grid.island_count(), grid.dark_count()) == (1, 0)
    for id in 0..lines.size { expect grid.load_percent(id) <= 100 }
  }
}

expect distance(:highfell, :elk_ford) == 32
expect name_of(lines[0]) == "Highfell–Raven Pass"
