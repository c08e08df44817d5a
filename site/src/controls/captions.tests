import random
import ../game/drawn_play { drawn_games, drawn_order }
import ../game/game_play { run_ticks, with_hot_bypass, with_hot_line }
import ../game/line_numbers {
  elk_ford_to_birkelund, first_bypass, gannet_head_to_skarvik, havnby_to_sundby,
  highfell_to_elk_ford, raven_pass_to_havnby, raven_pass_to_norwick,
}
import ../game/weather { ticks_per_hour }
import ../grid/balances { list_islands }

test "a forecast names the line that would be worst off, until enough is done for it" {
  var game = Game(time: 18 * ticks_per_hour)
  expect prediction([:switch_off(highfell_to_elk_ford)], game.grid, game.limits) == Caption {
    text: "If you switch off Highfell–Elk Ford, Raven Pass–Havnby will be at 183%.",
    tone: :bad,
  }

  game.obey(:set_target(:gas, 80))
  game.obey(:set_target(:wood, 60))
  expect prediction([:switch_off(highfell_to_elk_ford)], game.grid, game.limits).tone == :bad
  game.obey(:string_bypass(:highfell, :elk_ford, :on))
  expect prediction([:switch_off(highfell_to_elk_ford)], game.grid, game.limits).tone == :good
}

test "a forecast says if the cable won't reach" {
  expect prediction(
    [:string_bypass(:gannet_head, :timberly, :on)],
    Game().grid,
    orders.free_play,
  ).text == explain(:not_enough_cable, Game().grid)
}

// How a true forecast ends, given the grid that really came of the orders.
fn ending_for(grid: Grid) -> Caption {
  dark = grid.districts.count(district => not district.is_lit)
  if dark == 1 {
    return Caption { text: ", 1 district will be dark.", tone: :bad }
  }

  if dark > 1 {
    return Caption { text: ", {dark} districts will be dark.", tone: :bad }
  }

  loads = List.filled_by(
    grid.lines.size,
    id => (grid.flows[id].abs() * 100).ceil_div(grid.lines[id].rating),
  )
  for id, load in loads {
    if load > 100 and load == loads.max() {
      return Caption { text: ", {line_name(id, grid)} will be at {load}%.", tone: :bad }
    }
  }

  Caption { text: ", every line will hold.", tone: :good }
}

// The warning that's due for a line that has just been switched off, found by waiting for it.
fn warning_for(id: Size, take game: Game) -> Text {
  var ticks = 0
  loop {
    game.obey(:switch_on(id)) catch Refusal(_) {
      _ = game.tick()
      ticks += 1
      continue
    }

    break
  }

  if ticks == 0 { return "" }
  wait = ticks.ceil_div(10).with_noun("second", "seconds")
  " {line_name(id, game.grid)} is hot, so it must then stay off for {wait}."
}

test "a forecast and its caption are what then happens" (seed: u32) {
  var dice = random.new(seed)
  for start in drawn_games(seed, 20) {
    // As on the page, a switch comes last.
    first = drawn_order(edit dice, start)
    last = orders.flip(dice.below(start.grid.lines.size), start.grid)
    intentions: List<Order> = if dice.below(2) == 0 { [first] } else { [first, last] }

    var game = copy start, refusals = List<Text>(), warnings = ""
    for order in intentions {
      game.obey(order) catch refusal { refusals.push(explain(refusal, game.grid)) }
      if refusals.is_empty() and order is :switch_off(id) { warnings += warning_for(id, game) }
    }

    expect orders.forecast(start.grid, intentions, start.limits) == game.grid

    told = prediction(intentions, start.grid, start.limits)
    expected = match refusals.first() {
      some(text) => Caption { text, tone: :bad }
      none => {
        ending = ending_for(game.grid)
        Caption { text: ending.text + warnings, tone: ending.tone }
      }
    }

    expect told.text.ends_with(expected.text) and told.tone == expected.tone
  }
}

test "the caption doesn't call every line sound as one wears out" {
  var game = Game()
  game.obey(:switch_off(elk_ford_to_birkelund))
  while game.wear.is_worn(elk_ford_to_birkelund) { _ = game.tick() }
  game.obey(:switch_on(elk_ford_to_birkelund))
  expect situation(game).text == "Every line is sound."

  while game.wear.jobs.is_empty() { _ = game.tick() }
  expect situation(game).text == "The crew are flying to Raven Pass–Havnby."
}

test "the caption stops asking for a line to be switched off once it is, even in a pause" {
  var game = Game()
  _ = run_ticks(edit game, 50)
  expect situation(game).text
    == "The crew are waiting. Choose Elk Ford–Birkelund to see if it can be switched off."

  game.obey(:switch_off(elk_ford_to_birkelund))
  expect situation(game).text.ends_with("Keep it off until they're done.")
}

test "the caption only says that a line can be switched back on if the grid would bear that" {
  var game = Game()
  game.obey(:switch_off(havnby_to_sundby))
  expect situation(game)
    == Caption { text: "Havnby–Sundby is sound, and can be switched back on.", tone: :good }

  game.obey(:set_target(:wood, 100))
  expect game.grid.is_well()
    and prediction([:switch_on(havnby_to_sundby)], game.grid, game.limits).tone == :bad
  expect situation(game)
    == Caption { text: "Havnby–Sundby is sound, but it isn't safe to switch it back on yet." }
}

test "each island is listed with its own balance" {
  var game = Game(time: 18 * ticks_per_hour)
  for id in [raven_pass_to_norwick, gannet_head_to_skarvik] { game.obey(:switch_off(id)) }
  expect list_islands(game.grid).map(row => (island_name(row), row.generated, row.used))
    == [("Highfell and 9 more", 408, 408), ("Gannet Head and 2 more", 65, 65)]
}

// The forecast and the refusal both have these words, and nothing changes.
fn expect_refused(edit game: Game, order: Order, words: Str) {
  before = copy game.grid
  expect prediction([order], before, game.limits) == Caption { text: words, tone: :bad }

  var told = ""
  game.obey(order) catch refusal { told = explain(refusal, game.grid) }
  expect told == words and game.grid == before
}

test "a tripped line that's switched off can't be switched on until it's cold" {
  var game = Game()
  game.obey(:switch_off(highfell_to_elk_ford))
  _ = run_ticks(edit game, 42)
  expect game.grid.lines[raven_pass_to_havnby].breaker == :on
  _ = game.tick()
  expect game.grid.lines[raven_pass_to_havnby].breaker == :tripped

  close = Order.switch_on(raven_pass_to_havnby)
  too_hot = "Raven Pass–Havnby is too hot to switch on."
  expect_refused(edit game, close, "{too_hot} It will be cold in 13 seconds.")
  game.obey(:switch_off(raven_pass_to_havnby))
  expect_refused(edit game, close, "{too_hot} It will be cold in 13 seconds.")
  _ = run_ticks(edit game, 124)
  expect_refused(edit game, close, "{too_hot} It will be cold in 1 second.")
  _ = game.tick()
  game.obey(close)
  expect game.grid.lines[raven_pass_to_havnby].breaker == :on
}

test "a bypass that's on can't be reeled in until it's cold" {
  var game = with_hot_bypass()
  words = "Highfell–Elk Ford bypass is too hot to reel in. It has to cool first."
  expect_refused(edit game, :reel_in(first_bypass), words)
  expect orders.cable_left(game.grid.lines, game.limits) == 68

  game.obey(:switch_on(highfell_to_elk_ford))
  _ = run_ticks(edit game, 33)
  expect_refused(edit game, :reel_in(first_bypass), words)
  _ = game.tick()
  game.obey(:reel_in(first_bypass))
  expect orders.cable_left(game.grid.lines, game.limits) == 100
}

test "a hot bypass that's tripped or off can't be reeled in either, and the wait is given" {
  var game = with_hot_bypass()
  while game.grid.lines[first_bypass].is_closed() { _ = game.tick() }
  words = "Highfell–Elk Ford bypass is too hot to reel in. It will be cold in 13 seconds."
  expect_refused(edit game, :reel_in(first_bypass), words)
  game.obey(:switch_off(first_bypass))
  expect_refused(edit game, :reel_in(first_bypass), words)
}

test "switching off a hot line comes with a warning, and the caption waits until it's cold" {
  var game = with_hot_line()
  expect prediction([:switch_off(raven_pass_to_havnby)], game.grid, game.limits).text
    == "If you switch off Raven Pass–Havnby, every line will hold. "
      + "Raven Pass–Havnby is hot, so it must then stay off for 6 seconds."

  game.obey(:switch_off(raven_pass_to_havnby))
  expect situation(game)
    == Caption { text: "Raven Pass–Havnby is too hot to switch on. It will be cold in 6 seconds." }

  // The evening's demand soon overloads another line, which is more pressing.
  for _ in 0..57 {
    news = if game.grid.is_well() {
      "Raven Pass–Havnby is too hot"
    } else {
      "Elk Ford–Havnby is overloaded"
    }

    expect situation(game).text.starts_with(news)
    expect game.obey(:switch_on(raven_pass_to_havnby)) fails Refusal.too_hot_to_switch_on(_)
    _ = game.tick()
  }

  game.obey(:switch_on(raven_pass_to_havnby))
}

test "the helicopter's air comes before the cable, and the end of a shift before both" {
  (grid, limits) = (Game().grid, Limits { cable: 0, keeps_air_clear: true })
  line = map.lines[each(0..map.lines.size)]
  (a, b) = (map.place_at(line.from), map.place_at(line.to))
  beside: Order = if each(true, false) {
    :string_bypass(a, b, :on)
  } else {
    :string_bypass(b, a, :on)
  }

  expect prediction([beside], grid, limits) == Caption {
    text: "A bypass can't run beside a permanent line. The helicopter needs that air.",
    tone: :bad,
  }

  expect prediction([:string_bypass(:raven_pass, :ensom, :on)], grid, limits).text
    == "There isn't enough cable left on the reel for that."
  expect prediction([beside], grid, Limits { ..limits, is_over: true }).text
    == "The shift is over, so no more orders can be given."
}

test "a chosen line's forecast only gives way to the cable while the grid is well" {
  var game = Game()
  chosen = [Order.switch_off(elk_ford_to_birkelund)]
  expect caption(game, chosen, :ensom).text
    == "Take the cable from Ensom to another town or station."
  game.obey(:switch_off(highfell_to_elk_ford))
  expect caption(game, chosen, :ensom).text.starts_with("If you switch off Elk Ford–Birkelund")
}
