// What the player has in hand, which is a chosen line or the loose end of a bypass, and the
// forecast of what they're about to do with it.
import shading { Vec2, vec2 }
import ../game/map { Place }
import ../game/orders { Order, Refusal }
import ../grid/grid { Grid }
import ../grid/line { Line }
import ../scene/cable { pylon_height }
import ../session
import ./picking { line_near, place_near }

// A line's number changes when an earlier bypass is reeled in, so the choice is kept by its ends.
data Choice { from: Size, to: Size, is_bypass: Bool }

fn choices(lines: [Line]) -> List<Choice> {
  List.filled_by(lines.size, id => Choice {
    from: lines[id].from,
    to: lines[id].to,
    is_bypass: map.is_bypass(id),
  })
}

var choice: Choice? = none
pub live chosen_line: Size? = choices(session.game.grid.lines).find_where(line => line == @choice)

pub var bypass_start: Place? = none

// The keyboard moves this too, by giving the focus to a place's name.
pub var pointer: Vec2? = none

// True during the press that picked up the cable, so that lifting it doesn't put the cable down.
var has_just_started = false

pub live bypass_end: Place? = if @bypass_start is some(start) and @pointer is some(point) {
  if place_near(point) == start { none } else { place_near(point) }
} else {
  none
}

// The cable hangs from the pointer, until that comes near enough to a place to snap to it.
pub live loose_end: Vec2? = if @bypass_end is some(end) {
  end.at()
} else {
  @pointer.map(point => point + vec2(0, pylon_height))
}

// The orders that the player is considering. The forecast is of all of them together.
pub live intentions: List<Order> =
  intended(session.game.grid, @chosen_line, @bypass_start, @bypass_end)

pub live forecast: Grid = orders.forecast(session.game.grid, @intentions)

fn intended(grid: Grid, line: Size?, start: Place?, end: Place?) -> List<Order> {
  var all = List<Order>()
  if start is some(from) and end is some(to) { all.push(:string_bypass(from, to)) }
  if line is some(id) { all.push(orders.flip(id, grid)) }
  all
}

pub fn choose(line: Size?) {
  @choice = if line is some(id) and line != @chosen_line {
    choices(session.game.grid.lines).get(id)
  } else {
    none
  }

  @bypass_start = none
}

pub fn let_go() { choose(none) }

// Carries out an order about a line, which is then no longer in hand.
pub fn finish(order: Order) {
  let_go()
  session.give(order)
}

// The first place that's picked starts a bypass, and the second ends it.
pub fn pick(place: Place) {
  start = @bypass_start else {
    @bypass_start = place
    return
  }

  @bypass_start = none
  if place != start { session.give(:string_bypass(start, place)) }
}

pub fn move_to(point: Vec2?) { @pointer = point }

// A bypass can be strung by a drag from one place to another, or by a tap on each.
pub fn press(point: Vec2) {
  @pointer = point
  @has_just_started = @bypass_start is none
  if @has_just_started { @bypass_start = place_near(point) }
}

pub fn lift(point: Vec2) {
  start = @bypass_start else return choose(line_near(point, session.game.grid.lines))
  match place_near(point) {
    some(place) => if place != start or not @has_just_started { pick(place) }
    none => @bypass_start = none
  }
}

// The browser has taken the press over, to scroll the map.
pub fn cancel_press() {
  if @has_just_started { @bypass_start = none }
  @pointer = none
}
