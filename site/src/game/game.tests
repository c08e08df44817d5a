import ./drawn_play { drawn_games }
import ./game_play { run_seconds, run_ticks }
import ./line_numbers {
  elk_ford_to_birkelund, elk_ford_to_havnby, first_bypass, highfell_to_elk_ford, lines_from_the_dam,
  norwick_to_ensom, raven_pass_to_havnby,
}
import ./orders { Refusal, cable_left }

// They're the first three lines to wear out in free play.
const lessons = [elk_ford_to_birkelund, raven_pass_to_havnby, norwick_to_ensom]

fn names(news: [News], what: Happening) -> List<Text> {
  news.filter(item => item.what == what).map(item => item.line.name())
}

test "switching off the dam's trunk in the evening starts a cascade that blacks out districts" {
  var game = Game(time: 18 * ticks_per_hour)
  game.obey(:switch_off(highfell_to_elk_ford))
  expect names(run_seconds(edit game, 2), :tripped) == []
  expect game.grid.dark_count() == 0

  tripped = names(run_seconds(edit game, 12), :tripped)
  expect tripped.first() == "Raven Pass–Havnby" and tripped.size >= 3
  expect game.grid.island_count() > 1 and game.grid.dark_count() > 0
}

test "a bypass keeps a town lit while its only line is off, until it's reeled in" {
  var game = Game()
  game.obey(:string_bypass(:raven_pass, :ensom, :on))
  game.obey(:switch_off(norwick_to_ensom))
  expect (game.grid.dark_count(), cable_left(game.grid.lines, game.limits)) == (0, 72)

  game.obey(:reel_in(first_bypass))
  expect (game.grid.dark_count(), cable_left(game.grid.lines, game.limits)) == (2, 100)
}

test "a bypass that's strung switched off carries nothing, but takes its cable and its place" {
  var game = Game()
  flows = copy game.grid.flows
  game.obey(:string_bypass(:raven_pass, :ensom, :off))
  expect game.grid.lines[first_bypass].breaker == :off and game.grid.flows == flows + [0]
  expect cable_left(game.grid.lines, game.limits) == 72
  expect game.obey(:string_bypass(:ensom, :raven_pass, :off)) fails Refusal.already_strung
  expect game.obey(:string_bypass(:highfell, :skarvik, :off)) fails Refusal.not_enough_cable
}

test "the chosen bypass is the one that's reeled in, and the others keep their order" {
  var game = Game()
  for place in [Place.raven_pass, :havnby, :skarvik] {
    game.obey(:string_bypass(place, :ensom, :on))
  }

  (chosen, left) = each((0, "Havnby Skarvik"), (1, "Raven Pass Skarvik"), (2, "Raven Pass Havnby"))
  game.obey(:reel_in(first_bypass + chosen))
  expect game.grid.lines[first_bypass..].map(line => map.place_at(line.from).title).join(" ")
    == left
}

test "switching on a hot line that's already on is obeyed, and doesn't put off its trip" {
  var left_alone = Game(time: 18 * ticks_per_hour)
  left_alone.obey(:switch_off(highfell_to_elk_ford))
  var pressed = copy left_alone
  for _ in 0..39 {
    pressed.obey(:switch_on(raven_pass_to_havnby))
    expect pressed.tick() == left_alone.tick() and pressed.grid == left_alone.grid
  }

  expect pressed.grid.lines[raven_pass_to_havnby].breaker == :tripped
}

test "an overloaded line's switch can't be flicked, from its first tick until it trips" {
  var game = Game(time: 18 * ticks_per_hour)
  game.obey(:switch_off(highfell_to_elk_ford))
  _ = run_ticks(edit game, each(1..=39))
  game.obey(:switch_off(raven_pass_to_havnby))
  expect game.obey(:switch_on(raven_pass_to_havnby)) fails Refusal.too_hot_to_switch_on(
    raven_pass_to_havnby
  )
}

test "an overloaded bypass trips after exactly three seconds, though it's renumbered meanwhile" {
  var game = Game()
  game.obey(:string_bypass(:raven_pass, :ensom, :on))
  game.obey(:string_bypass(:highfell, :elk_ford, :on))
  for id in lines_from_the_dam { game.obey(:switch_off(id)) }
  _ = run_ticks(edit game, 29)

  // A new bypass takes the hot one's number, and mustn't take its count.
  game.obey(:reel_in(first_bypass))
  game.obey(:string_bypass(:highfell, :raven_pass, :on))
  expect game.grid.lines[first_bypass..].map(line => line.breaker) == [:on, :on]
  _ = game.tick()
  expect game.grid.lines[first_bypass..].map(line => (line.breaker, line.overloaded_ticks))
    == [(:tripped, 30), (:on, 1)]
}

test "raising one station lowers the dam by as much" {
  var game = Game()
  before = game.grid.stations[0].output
  game.obey(:set_target(:gas, Plant.gas.usual_target + 70))
  expect game.grid.stations[0].output == before - 70
}

test "orders that make no sense are refused" {
  var game = Game()
  game.obey(:string_bypass(:raven_pass, :ensom, :on))
  expect game.obey(:string_bypass(:ensom, :raven_pass, :on)) fails Refusal.already_strung
  expect game.obey(:string_bypass(:ensom, :ensom, :on)) fails Refusal.same_place
  expect game.obey(:string_bypass(:highfell, :skarvik, :on)) fails Refusal.not_enough_cable
  expect game.obey(:reel_in(norwick_to_ensom)) fails Refusal.permanent_line
  expect game.obey(:switch_off(first_bypass + 1)) fails Refusal.no_such_line
}

test "the crew wait at a worn line for as long as it's live, while its rating falls" {
  var game = Game()
  _ = run_seconds(edit game, 60)
  expect game.crew.duty == :waiting(elk_ford_to_birkelund)
  expect (game.grid.lines[elk_ford_to_birkelund].rating, game.score.mended) == (36, 0)
}

test "a line that's off is mended in twelve seconds, and then the next one wears out" {
  var game = Game()
  _ = run_seconds(edit game, 10)
  game.obey(:switch_off(elk_ford_to_birkelund))
  expect run_seconds(edit game, 11) == []
  expect names(run_seconds(edit game, 1), :mended(500)) == ["Elk Ford–Birkelund"]
  expect names(run_seconds(edit game, 4), :worn) == ["Raven Pass–Havnby"]
  expect (game.grid.lines[elk_ford_to_birkelund].rating, game.score.streak) == (45, 1)
}

test "a job that's taken out of order is the one that's mended, and the live ones stay worn" {
  var game = Game()
  _ = run_seconds(edit game, 150)
  expect game.wear.jobs.map(job => job.line) == lessons

  game.obey(:switch_off(norwick_to_ensom))
  expect names(run_seconds(edit game, 20), :mended(500)) == ["Norwick–Ensom"]
  expect game.wear.jobs.map(job => job.line) == [elk_ford_to_birkelund, raven_pass_to_havnby]
  expect lessons.map(id => game.grid.lines[id].rating) == [24, 48, 40]
}

test "switching a line on in the middle of a repair loses the work" {
  var game = Game()
  game.obey(:switch_off(elk_ford_to_birkelund))
  _ = run_seconds(edit game, 10)
  game.obey(:switch_on(elk_ford_to_birkelund))
  expect game.crew.duty == :waiting(elk_ford_to_birkelund)
  game.obey(:switch_off(elk_ford_to_birkelund))
  _ = run_seconds(edit game, 1)
  expect game.crew.duty == :mending(elk_ford_to_birkelund, 10)
}

test "the crew carry on if their line is too hot to be switched on" {
  var game = Game()
  _ = run_seconds(edit game, 5)
  game.obey(:switch_off(elk_ford_to_havnby))
  _ = run_seconds(edit game, 2)
  game.obey(:switch_off(elk_ford_to_birkelund))
  _ = run_seconds(edit game, 1)
  expect game.obey(:switch_on(elk_ford_to_birkelund)) fails Refusal.too_hot_to_switch_on(
    elk_ford_to_birkelund
  )
  expect game.crew.duty == :mending(elk_ford_to_birkelund, 10)
}

test "a blackout ends the streak, but the repairs still count" {
  var game = Game()
  game.obey(:switch_off(elk_ford_to_birkelund))
  _ = run_seconds(edit game, 15)
  game.obey(:switch_off(norwick_to_ensom))
  _ = game.tick()
  expect (game.score.mended, game.score.streak) == (1, 0)
}

test "each repair in a streak pays more, up to the fifth" {
  var tally = Score()
  for fee in [500, 1000, 1500, 2000, 2500, 2500] { expect tally.add_repair() == fee }
  expect tally.crowns() == 10_000
}

test "an hour earns what's sold, less the fuel and the fines" {
  var game = Game(), tally = Score()
  game.obey(:switch_off(norwick_to_ensom))
  for _ in 0..ticks_per_hour { tally.tick(game.grid) }
  sold = game.grid.districts.sum(district => district.use())
  unserved = game.grid.districts.sum(district => Int(district.demand)) - sold
  expect unserved > 0 and tally.crowns() == sold - 60 * 3 - 40 * 2 - unserved * 4
}

// Small numbers make it likely that an order names a line that exists.
type LineNumber = Int where 0 <= it < 22

type Move =
  | off(LineNumber)
  | on(LineNumber)
  | reel(LineNumber)
  | string(Place, Place)
  | target(Plant, u8)

test "no run of orders overdraws the reel or loses a permanent line" (moves: [Move; 12]) {
  var game = Game()
  for move in moves {
    order: Order = match move {
      :off(id) => :switch_off(id)
      :on(id) => :switch_on(id)
      :reel(id) => :reel_in(id)
      :string(from, to) => :string_bypass(from, to, :on)
      :target(plant, megawatts) => :set_target(plant, megawatts)
    }

    game.obey(order) catch Refusal(_) { continue }
    _ = run_seconds(edit game, 1)
    expect 0 <= cable_left(game.grid.lines, game.limits) <= 100
    for id, line in map.lines { expect game.grid.lines[id].joins(line.from, line.to) }
  }
}

test "a grid that nobody mends has three worn lines at most, and trips within three days" {
  var game = Game()
  news = run_seconds(edit game, 720)
  expect game.wear.jobs.map(job => job.line) == lessons
  expect names(news, :tripped).size > 0 and names(news, :reclosed).size > 0
}

// The claims would allow a crew who never finish.
test "once the worn lines are off, they're all mended within a minute" (seed: u32) {
  set_time_limit(120s)
  var game = copy drawn_games(seed, 150)[Int(seed) % 150]
  (jobs, mended) = (copy game.wear.jobs, game.score.mended)
  for job in jobs { game.obey(:switch_off(job.line)) }
  _ = run_seconds(edit game, 60)
  expect game.score.mended >= mended + jobs.size and game.wear.jobs.all(job => job.age < 600)
}

test "the news tells of each change to a line, and of nothing else" (seed: u32) {
  var game = copy drawn_games(seed, 20)[19]
  for _ in 0..400 {
    before = copy game
    news = game.tick()
    for id, line in game.grid.lines {
      var expected = List<Happening>()
      match (before.grid.lines[id].breaker, line.breaker) {
        (:on, :tripped) => expected.push(:tripped)
        (:tripped, :on) => expected.push(:reclosed)
        else => {}
      }

      match (before.wear.is_worn(id), game.wear.is_worn(id)) {
        (true, false) => expected.push(:mended(500 * min(before.score.streak + 1, 5)))
        (false, true) => expected.push(:worn)
        else => {}
      }

      told = news.filter(
        item => line.joins(item.line.from.site(), item.line.to.site())
          and item.line.is_bypass == (id >= first_bypass)
      )
      expect told.map(item => item.what) == expected
    }
  }
}
