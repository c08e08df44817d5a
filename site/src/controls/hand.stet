// What the player has in hand, which is a chosen line or the loose end of a bypass, and the
// forecast of what they're about to do with it.
import shading { Vec2, vec2 }
import ../game/line_key { LineKey }
import ../game/map { Place }
import ../game/orders { Order, Refusal }
import ../grid/grid { Grid }
import ../scene/cable { pylon_height }
import ../session
import ./picking { line_near, place_near }

pub var choice: LineKey? = none
pub live chosen_line: Size? = @choice?.number_in(session.game.grid.lines)

// The engineer may reel in the chosen bypass, and a later one may have the same ends.
task forget_lost_choice {
  run while @choice is not none and @chosen_line is none

  @choice = none
}

// Whether the pointer or the focus is on the chosen bypass's "Reel in".
var is_at_reel = false

pub var bypass_start: Place? = none

// The keyboard moves this too, by giving the focus to a place's name.
pub var pointer: Vec2? = none

// `picked_up` is true of the press that picked up the cable, so lifting it doesn't put that down.
data Press { pointer_id: Int, picked_up: Bool }

// The press that's under way on the map. Only its own lift does anything.
var held: Press? = none

pub live bypass_end: Place? = if @bypass_start is some(start) and @pointer is some(point) {
  if place_near(point) == start { none } else { place_near(point) }
} else {
  none
}

// The cable hangs from the pointer, until that comes near enough to a place to snap to it.
pub live loose_end: Vec2? = if @bypass_end is some(end) {
  end.at()
} else {
  @pointer.map(point => point + vec2(0, pylon_height))
}

// The orders that the player is considering. The forecast is of all of them together.
pub live intentions: List<Order> =
  intended(session.game.grid, @chosen_line, @is_at_reel, @bypass_start, @bypass_end)

pub live forecast: Grid = orders.forecast(session.game.grid, @intentions, session.game.limits)

fn intended(grid: Grid, line: Size?, would_reel: Bool, start: Place?, end: Place?) -> List<Order> {
  var all = List<Order>()
  if start is some(from) and end is some(to) { all.push(:string_bypass(from, to, :on)) }
  if line is some(id) {
    // Reeling in only gets a forecast of its own when it would be refused.
    is_too_hot = would_reel and grid.lines[id].is_hot()
    all.push(if is_too_hot { :reel_in(id) } else { orders.flip(id, grid) })
  }

  all
}

pub fn choose(line: Size?) {
  lines = session.game.grid.lines
  @choice = if line is some(id) and id < lines.size and line != @chosen_line {
    LineKey.of(id, lines)
  } else {
    none
  }

  (@bypass_start, @is_at_reel) = (none, false)
}

pub fn reach_for_reel(is_there: Bool) { @is_at_reel = is_there }

pub fn let_go() {
  @held = none
  choose(none)
}

// Carries out an order about a line, which is then no longer in hand.
pub fn finish(order: Order) {
  let_go()
  session.give(order)
}

// The first place that's picked starts a bypass, and the second ends it.
pub fn pick(place: Place) {
  start = @bypass_start else {
    @bypass_start = place
    return
  }

  @bypass_start = none
  if place != start { session.give(:string_bypass(start, place, :on)) }
}

pub fn move_to(point: Vec2?) { @pointer = point }

// A bypass can be strung by a drag from one place to another, or by a tap on each.
pub fn press(pointer_id: Int, point: Vec2) {
  // A second finger makes it a pinch.
  if @held is some(first) and first.pointer_id != pointer_id { return cancel_press() }

  @pointer = point
  @held = Press { pointer_id, picked_up: @bypass_start is none }
  if @bypass_start is none { @bypass_start = place_near(point) }
}

pub fn lift(pointer_id: Int, point: Vec2) {
  ended = @held else return
  if ended.pointer_id != pointer_id { return }
  @held = none

  start = @bypass_start else return choose(line_near(point, session.game.grid.lines))
  match place_near(point) {
    some(place) => if place != start or not ended.picked_up { pick(place) }
    none => @bypass_start = none
  }
}

// The press has turned out to be part of a scroll or a pinch.
pub fn cancel_press() {
  if @held?.picked_up == true { @bypass_start = none }
  (@held, @pointer) = (none, none)
}
