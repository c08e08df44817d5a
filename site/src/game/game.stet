// A shift in the control room: the grid as time passes, and all that the player can do to it.
import ../grid/dispatch { Station }
import ../grid/grid { Grid }
import ../grid/line { Line, obeys_relay }
import ./map { Place, Plant }
import ./orders { Order }
import ./weather { ticks_per_hour }

const opening_time = 16 * ticks_per_hour

// Something that happened to a line during a tick.
pub type Happening = tripped | reclosed
pub data News { line: Line, what: Happening }

pub type Game { pub readonly grid: Grid, pub readonly time: Size }

pub fn Game.new(time: Size = opening_time) -> Game {
  stations = Plant.all.map(plant => Station {
    site: plant.place.site(),
    available: 0,
    target: plant.usual_target,
  })

  Game { grid: grid_at(time, map.lines, stations), time }
}

fn grid_at(time: Size, take lines: List<Line>, take stations: List<Station>) -> Grid {
  claim result.lines == lines

  for id, plant in Plant.all { stations[id].available = weather.available(plant, time) }
  Grid(Place.all.size, lines, stations, weather.districts(time))
}

pub fn Game.tick(edit self) -> List<News> {
  // A line trips only after a sustained overload.
  claim @grid.lines.size == old @grid.lines.size
  claim every id, line in old @grid.lines {
    obeys_relay(line, (old @grid.flows)[id], @grid.lines[id])
  }

  @time += 1
  lines = @grid.lines_after_tick()
  news = breaker_news(@grid.lines, lines)
  @grid = grid_at(@time, lines, @grid.stations)
  news
}

fn breaker_news(before: [Line], after: [Line]) -> List<News> {
  var news = List<News>()
  for id, line in after {
    if line.breaker == before[id].breaker { continue }
    news.push(News { line, what: if line.is_closed() { :reclosed } else { :tripped } })
  }

  news
}

// Fails with an `orders.Refusal` if the order can't be carried out.
pub fn Game.obey(edit self, order: Order) {
  claim orders.trips_nothing(old @grid.lines, @grid.lines)
  claim if fails { identical(self, old self) }

  @grid = order.carried_out(@grid)
}
