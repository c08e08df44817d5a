// A game in the control room: the grid as time passes, and all that the player can do to it.
import ../grid/dispatch { Station, same_demands }
import ../grid/grid { Grid }
import ../grid/line { Line, obeys_relay, ticks_per_second }
import ./crew { Crew }
import ./history { was_off_for }
import ./layout
import ./line_key { LineKey }
import ./map { Place, Plant }
import ./orders { Limits, Order }
import ./score { Score }
import ./settings { settings_of }
import ./shifts { Shift }
import ./wear { Wear, still_waits }
import ./weather { ticks_per_hour }

const opening_time = 16 * ticks_per_hour

// Something that happened to a line during a tick.
pub type Happening = tripped | reclosed | worn | mended(fee: Int)
pub data News { line: LineKey, what: Happening }

pub type Game {
  pub readonly grid: Grid,
  pub readonly time: Size,
  pub readonly wear: Wear,
  pub readonly crew: Crew,
  pub readonly score: Score,
  pub readonly limits: Limits,
  // The grid as it stood during each tick so far. The running game doesn't store this.
  past: ProofOnly<List<Grid>> = proof_only([]),
}
  // The crew never have their hands on a line that's live, or that could close by itself.
  claim crew.is_safe(@crew, @grid.lines)
  claim if @crew.duty is :mending(id, _) { @wear.is_worn(id) }
  // The crew's count of ticks and each relay's are borne out by what happened.
  claim if @crew.duty is :mending(id, ticks) { was_off_for(ticks, id, @past) }
  claim history.counts_are_true(@grid.lines, @past)
  // No district is shed because the grid was told of too little supply, or of too much demand.
  claim follows_weather(@grid, @time)
  // No permanent line is ever lost, the reel is never overdrawn, and the helicopter has its air.
  claim layout.are_fjord_lines(@grid.lines, @limits.cable, @limits.keeps_air_clear)

spec fn follows_weather(grid: Grid, time: Size) -> Bool {
  grid.routes.size == Place.all.size
    and are_plants(grid.stations)
    and (every id, plant in Plant.all {
      grid.stations[id].available == weather.available(plant, time)
    })
    and same_demands(weather.districts(time), grid.districts)
}

spec fn are_plants(stations: [Station]) -> Bool {
  stations.size == Plant.all.size
    and (every id, plant in Plant.all { stations[id].site == plant.place.site() })
}

pub fn Game.new(seed: Int = 0, time: Size = opening_time) -> Game {
  claim result.limits == Limits { cable: 100, keeps_air_clear: false }

  begin(time, Wear(seed), orders.free_play)
}

pub fn Game.of_shift(shift: Shift) -> Game {
  claim result.limits == Limits { cable: shift.cable, keeps_air_clear: true }
  claim result.time == shift.start() and not result.wear.is_endless

  begin(shift.start(), Wear.of_only(shift.worn), shift.limits())
}

fn begin(time: Size, take wear: Wear, limits: Limits) -> Game {
  stations = Plant.all.map(plant => Station {
    site: plant.place.site(),
    available: 0,
    target: plant.usual_target,
  })

  Game {
    grid: grid_at(time, map.lines, stations),
    time,
    wear,
    crew: Crew(),
    score: Score(),
    limits,
  }
}

fn grid_at(time: Size, take lines: List<Line>, take stations: List<Station>) -> Grid {
  proved require are_plants(stations)
  claim result.lines == lines and follows_weather(result, time)
  claim every id, station in stations { result.stations[id].target == station.target }

  for id, plant in Plant.all { stations[id].available = weather.available(plant, time) }
  Grid(Place.all.size, lines, stations, weather.districts(time))
}

pub fn Game.tick(edit self) -> List<News> {
  claim @time == old @time + 1 and @past == old @past + [old @grid] and @limits == old @limits

  // A line trips only after a sustained overload.
  claim history.trips_are_deserved(old @grid.lines, @grid.lines, @past)
  claim @grid.lines.size == old @grid.lines.size
  claim every id, line in old @grid.lines {
    obeys_relay(line, (old @grid.flows)[id], @grid.lines[id])
  }

  // Only wear lowers a rating.
  claim every id, line in old @grid.lines {
    @grid.lines[id].rating == (if map.is_bypass(id) { line.rating } else { (old @wear).rating(id) })
  }

  // The levers and the switches stay where the player put them.
  claim settings_of(@grid) == settings_of(old @grid)

  // A job only goes if the crew were mending that very line, and it's off. The rest get older.
  claim every job in old @wear.jobs {
    still_waits(job, @wear.jobs)
      or (old @crew.duty is :mending(id, _) and id == job.line and @grid.lines[id].breaker == :off)
  }

  // No line is mended unless it has been off at every tick of the last twelve seconds.
  claim every job in old @wear.jobs {
    still_waits(job, @wear.jobs) or was_off_for(12 * ticks_per_second, job.line, @past)
  }

  // In a shift, no other line wears out.
  claim @wear.is_endless == old @wear.is_endless
  claim every job in @wear.jobs { @wear.is_endless or (old @wear).is_worn(job.line) }

  // A repair is counted exactly when a job goes.
  claim if every job in old @wear.jobs { still_waits(job, @wear.jobs) } {
    @score.mended == old @score.mended
  } else {
    @score.mended == old @score.mended + 1
  }

  @time += 1
  var lines = @grid.lines_after_tick(), news = breaker_news(@grid.lines, lines)
  for id in 0..map.lines.size { lines[id].rating = @wear.rating(id) }
  proof layout.only_the_wires_matter(@grid.lines, lines, @limits)
  proof history.ticks_keep_counts_true(@grid, lines, @past)
  @past = proof_only(@past + [@grid])
  @grid = grid_at(@time, lines, @grid.stations)

  if @crew.tick(@wear.jobs, @grid.lines) is some(id) {
    @wear.mend(id)
    news.push(News { line: LineKey.of(id, @grid.lines), what: :mended(@score.add_repair()) })
  }

  if @wear.tick(@grid.flows) is some(id) {
    news.push(News { line: LineKey.of(id, @grid.lines), what: :worn })
  }

  // Even if a line wore out again as it was mended, that would be a new job.
  prove if @score.mended != old @score.mended {
    old @crew.duty is :mending(id, _)
      and (old @wear).is_worn(id)
      and (every job in @wear.jobs { job.line != id or job.age == 0 })
  }

  @score.tick(@grid)
  news
}

fn breaker_news(before: [Line], after: [Line]) -> List<News> {
  var news = List<News>()
  for id, line in after {
    if line.breaker == before[id].breaker { continue }
    what: Happening = if line.is_closed() { :reclosed } else { :tripped }
    news.push(News { line: LineKey.of(id, after), what })
  }

  news
}

// Fails with an `orders.Refusal` if the order can't be carried out.
pub fn Game.obey(edit self, order: Order) {
  claim fails == (orders.objection(order, old @grid.lines, old @limits) is not none)
  claim if fails { identical(self, old self) } else { orders.is_obeyed(order, old @grid, @grid) }
  claim orders.trips_nothing(old @grid.lines, @grid.lines)

  // No order closes a hot line or takes one away.
  claim history.hot_lines_stay(old @grid.lines, @grid.lines)

  // The grid is just as it was forecast, down to each flow.
  claim @grid == orders.outcome(old @grid, [order], @limits)

  // No order mends a line, earns anything or takes any time.
  claim identical(@wear, old @wear) and @score == old @score
  claim @time == old @time and @past == old @past and @limits == old @limits

  // The crew carry on, unless it's their line that's switched on.
  claim if succeeds and old @crew.duty is :mending(id, _) and order == :switch_on(id) {
    @crew.duty == :waiting(id)
  } else {
    @crew.duty == old @crew.duty
  }

  @grid = order.carried_out(@grid, @limits)
  proof layout.orders_keep_the_fjord(order, old @grid.lines, @grid.lines, @limits)

  // A relay's count follows its own line, even if a bypass is renumbered.
  proof history.orders_keep_counts_true(order, old @grid.lines, @grid.lines, @past)
  @crew.stand_clear(@grid.lines)
}

// From now on, every order is refused.
pub fn Game.end(edit self) {
  claim identical(self, Game { ..old self, limits: Limits { ..old @limits, is_over: true } })

  @limits.is_over = true
}
