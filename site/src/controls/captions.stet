// The sentences that tell the player what's happening, and what would happen.
import ../game/game { Game }
import ../game/line_key { LineKey }
import ../game/map { Place }
import ../game/orders { Limits, Order, Refusal, outcome }
import ../grid/balances { Island }
import ../grid/grid { Grid, all_holds }
import ../grid/line { Line }

pub type Tone = calm | good | bad
pub data Caption { text: Text, tone: Tone = :calm }

// `loose_from` is the place that's been picked for a bypass, while its other end is at no place.
pub fn caption(game: Game, intentions: [Order], loose_from: Place?) -> Caption {
  match topic(game, intentions, loose_from) {
    :other_end(start) => Caption {
      text: "Take the cable from {start.title} to another town or station.",
    }
    :prediction => prediction(intentions, game.grid, game.limits)
    :situation => situation(game)
  }
}

type Topic = other_end(start: Place) | prediction | situation

fn topic(game: Game, intentions: [Order], loose_from: Place?) -> Topic {
  // With nothing to forecast, nothing keeps the player from hearing of an overload or a blackout.
  claim if intentions.is_empty() and not all_holds(game.grid) { result == :situation }

  // They're never asked for cable in a shift that has none.
  claim if game.limits.cable == 0 { result is not :other_end(_) }

  if loose_from is some(start) and game.limits.cable > 0 and game.grid.is_well() {
    return :other_end(start)
  }

  if intentions.is_empty() { :situation } else { :prediction }
}

pub fn explain(refusal: Refusal, grid: Grid) -> Text {
  match refusal {
    :shift_is_over => "The shift is over, so no more orders can be given."
    :same_place => "A bypass has to join two different places."
    :helicopter_needs_air =>
      "A bypass can't run beside a permanent line. The helicopter needs that air."
    :already_strung => "There's already a bypass between those places."
    :not_enough_cable => "There isn't enough cable left on the reel for that."
    :permanent_line => "Only a bypass can be reeled in."
    :no_such_line => "That line has gone."
    :too_hot_to_switch_on(id) => too_hot_to("switch on", id, grid)
    :too_hot_to_reel_in(id) => too_hot_to("reel in", id, grid)
  }
}

// There's no telling when a line that's on will be cold, since it may go on heating.
fn too_hot_to(verb: Str, id: Size, grid: Grid) -> Text {
  line = grid.lines[id]
  wait = if line.is_closed() { "has to cool first" } else { "will be cold in {cooling_time(line)}" }
  "{line_name(id, grid)} is too hot to {verb}. It {wait}."
}

fn cooling_time(line: Line) -> Text { line.seconds_to_cool().with_noun("second", "seconds") }

pub fn describe(order: Order, grid: Grid) -> Text {
  match order {
    :switch_off(id) => "switch off {line_name(id, grid)}"
    :switch_on(id) => "switch on {line_name(id, grid)}"
    :reel_in(id) => "reel in {line_name(id, grid)}"
    :string_bypass(from, to, breaker) => {
      words = "string {map.distance(from, to)} km from {from.title} to {to.title}"
      if breaker == :off { "{words}, switched off" } else { words }
    }
    :set_target(plant, megawatts) => "set {plant.name} to {megawatts} MW"
  }
}

// `order` is the one that the undo would give.
pub fn undo_tip(order: Order, game: Game) -> Text {
  tip = "Undo: {describe(order, game.grid)}"
  _ = order.carried_out(game.grid, game.limits) catch refusal {
    return "{tip}. {explain(refusal, game.grid)}"
  }

  tip
}

pub fn line_name(id: Size, grid: Grid) -> Text { LineKey.of(id, grid.lines).name() }

// What a line's label says.
pub fn reading(id: Size, grid: Grid) -> Text {
  if grid.lines[id].is_closed() { "{grid.load_percent(id)}%" } else { grid.lines[id].breaker.name }
}

pub fn prediction(intentions: [Order], grid: Grid, limits: Limits) -> Caption {
  // The player is never told that all will hold, and then finds an overload or a dark district.
  claim if result.tone == :good { all_holds(outcome(grid, intentions, limits)) }

  var after = copy grid, warning = ""
  for at, order in intentions {
    invariant after == outcome(grid, intentions[..at], limits)

    after = order.carried_out(after, limits) catch refusal {
      return Caption { text: explain(refusal, after), tone: :bad }
    }

    if order is :switch_off(id) and after.lines[id].is_hot() {
      wait = cooling_time(after.lines[id])
      warning += " {line_name(id, after)} is hot, so it must then stay off for {wait}."
    }
  }

  condition = "If you {intentions.map(order => describe(order, grid)).join(" and ")}"
  ending = verdict(after)
  Caption { text: "{condition}, {ending.text}.{warning}", tone: ending.tone }
}

fn verdict(after: Grid) -> Caption {
  if after.dark_count() > 0 {
    Caption { text: "{districts(after.dark_count())} will be dark", tone: :bad }
  } else if after.worst_overload() is some(id) {
    Caption { text: "{line_name(id, after)} will be at {after.load_percent(id)}%", tone: :bad }
  } else {
    Caption { text: "every line will hold", tone: :good }
  }
}

// What the caption can say about the game as it stands.
type Situation =
  | overloaded(line: Size)
  | dark(count: Int)
  | over
  | cooling(line: Size)
  | safe_to_close(line: Size)
  | unsafe_to_close(line: Size)
  | all_sound
  | flying(line: Size)
  | waiting(line: Size)
  | mending(line: Size)

spec fn is_so(told: Situation, game: Game) -> Bool {
  (grid, wear, duty) = (game.grid, game.wear, game.crew.duty)
  match told {
    :overloaded(id) => id < grid.lines.size and grid.flows[id].abs() > grid.lines[id].rating
    :dark(count) => 0 < count == grid.districts.count(district => not district.is_lit)
    :over => game.limits.is_over
    :cooling(id) => is_off(id, grid) and not wear.is_worn(id) and grid.lines[id].heat > 0
    :safe_to_close(id) | :unsafe_to_close(id) => is_off(id, grid)
      and not game.limits.is_over
      and not wear.is_worn(id)
      and grid.lines[id].heat == 0
      and all_holds(outcome(grid, [:switch_on(id)], game.limits)) == (told is :safe_to_close(_))
    :all_sound => wear.jobs.is_empty()
    :flying(id) => wear.is_worn(id) and duty != :waiting(id) and duty is not :mending(_, _)
    :waiting(id) => wear.is_worn(id) and not is_off(id, grid) and duty == :waiting(id)
    :mending(id) => wear.is_worn(id)
      and is_off(id, grid)
      and (duty == :waiting(id) or (duty is :mending(line, _) and line == id))
  }
}

spec fn is_off(id: Size, grid: Grid) -> Bool { grid.lines.get(id)?.breaker == :off }

fn most_pressing(game: Game) -> Situation {
  claim is_so(result, game)
  claim result is :overloaded(_) | :dark(_) or all_holds(game.grid)

  grid = game.grid
  if grid.worst_overload() is some(id) { return :overloaded(id) }
  if grid.dark_count() > 0 { return :dark(grid.dark_count()) }
  if game.limits.is_over { return :over }
  for id in 0..map.lines.size {
    if grid.lines[id].breaker != :off or game.wear.is_worn(id) { continue }
    if grid.lines[id].is_hot() { return :cooling(id) }
    is_safe = orders.forecast(copy grid, [:switch_on(id)], game.limits).is_well()
    return if is_safe { :safe_to_close(id) } else { :unsafe_to_close(id) }
  }

  // The crew's duty only catches up with a new job or a switch at the next tick.
  id = game.crew.next_job(game.wear.jobs, grid.lines) else return :all_sound
  has_arrived = game.crew.duty == :waiting(id) or game.crew.duty is :mending(_, _)
  if not has_arrived { return :flying(id) }
  if grid.lines[id].breaker == :off { :mending(id) } else { :waiting(id) }
}

pub fn situation(game: Game) -> Caption {
  grid = game.grid
  match most_pressing(game) {
    :overloaded(id) => Caption {
      text: "{line_name(id, grid)} is overloaded, and heating up.",
      tone: :bad,
    }
    :dark(count) => Caption { text: "There's no supply for {districts(count)}.", tone: :bad }
    :over => Caption { text: "The shift is over." }
    :cooling(id) => Caption { text: too_hot_to("switch on", id, grid) }
    :safe_to_close(id) => Caption {
      text: "{line_name(id, grid)} is sound, and can be switched back on.",
      tone: :good,
    }
    :unsafe_to_close(id) => Caption {
      text: "{line_name(id, grid)} is sound, but it isn't safe to switch it back on yet.",
    }
    :all_sound => Caption { text: "Every line is sound." }
    :flying(id) => Caption { text: "The crew are flying to {line_name(id, grid)}." }
    :waiting(id) => Caption {
      text: "The crew are waiting. Choose {line_name(id, grid)} to see if it can be switched off.",
    }
    :mending(id) => Caption {
      text: "The crew are mending {line_name(id, grid)}. Keep it off until they're done.",
    }
  }
}

fn districts(count: Int) -> Text { count.with_noun("district", "districts") }

// An island is named after its first place.
pub fn island_name(island: Island) -> Text {
  others = island.site_count - 1
  map.place_at(island.root).title + (if others > 0 { " and {others} more" } else { "" })
}
