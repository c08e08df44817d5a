// Taking back the last order. An undo is itself an order, so every rule about orders holds of it.
import ../grid/grid { Grid }
import ../grid/line { Line, is_same_wire }
import ./layout
import ./map { place_at }
import ./orders { Limits, Order, objection }
import ./settings { Settings, are_alike, fits, set_by, settings_of }

// The order that takes back `order`, which was obeyed on the grid `before`. `earlier` is the one
// that would have taken back the order before it.
pub fn reversal(order: Order, before: Grid, earlier: Order?) -> Order {
  lines = before.lines
  match order {
    // This goes by how the switch stood, since an order may have left it where it was.
    :switch_off(id) | :switch_on(id) if lines[id].breaker == :off => :switch_off(id)
    :switch_off(id) | :switch_on(id) => :switch_on(id)
    :string_bypass(_, _, _) => :reel_in(lines.size)
    :reel_in(id) => {
      (from, to) = (place_at(lines[id].from), place_at(lines[id].to))
      :string_bypass(from, to, if lines[id].breaker == :off { :off } else { :on })
    }
    :set_target(plant, _) => match earlier {
      // A drag is many moves of one lever, and they count as one.
      some(:set_target(moved, first)) if moved == plant => :set_target(plant, first)
      else => :set_target(plant, before.stations[Int(plant)].target)
    }
  }
}

// The rest is only for proofs.

// An order that was obeyed, and the grid just before it, or before the whole drag that it ended.
pub data Obeyed { order: Order, before: Grid }

pub spec fn move_one_lever(a: Order, b: Order) -> Bool {
  a is :set_target(first, _) and b is :set_target(second, _) and first == second
}

pub spec fn latest(order: Order, before: Grid, last: Obeyed?) -> Obeyed {
  if last is some(earlier) and move_one_lever(earlier.order, order) {
    Obeyed { order, before: earlier.before }
  } else {
    Obeyed { order, before }
  }
}

// Giving `undoing` would set everything as it was before the last order. It moves a lever just if
// that order did.
pub spec fn takes_back(undoing: Order, last: Obeyed, now: Settings) -> Bool {
  fits(undoing, now)
    and are_alike(set_by(undoing, now), settings_of(last.before))
    and (move_one_lever(undoing, last.order)
      or (undoing is not :set_target(_, _) and last.order is not :set_target(_, _)))
}

// No undo lacks the cable, say, or names a line that has gone.
pub spec fn can_only_be_too_hot_or_late(undoing: Order, lines: [Line], limits: Limits) -> Bool {
  objection(undoing, lines, limits) is none
    | some(:too_hot_to_switch_on(_) | :too_hot_to_reel_in(_) | :shift_is_over)
}

pub proof fn reversals_take_back(
  order: Order,
  before: Grid,
  after: Grid,
  earlier: Order?,
  last: Obeyed?,
) {
  require orders.is_obeyed(order, before, after) and before.stations.size == map.Plant.all.size
  require before.routes.size == map.Place.all.size and before.lines.size >= map.lines.size
  require (earlier is none) == (last is none)
  require if earlier is some(undoing) and last is some(obeyed) {
    takes_back(undoing, obeyed, settings_of(before))
  }

  claim takes_back(
    reversal(order, before, earlier),
    latest(order, before, last),
    settings_of(after),
  )

  settings.orders_set_what_they_say(order, before, after)

  // Only a bypass that comes back is renumbered, and only a drag goes back further.
  prove if order is not (:reel_in(_) | :set_target(_, _)) {
    set_by(reversal(order, before, earlier), settings_of(after)) == settings_of(before)
  }
}

pub proof fn reversals_are_allowed(
  order: Order,
  before: Grid,
  after: [Line],
  earlier: Order?,
  limits: Limits,
) {
  require layout.are_fjord_lines(before.lines, limits.cable, limits.keeps_air_clear)
  require orders.lines_obey(order, before.lines, after) and not limits.is_over
  require before.stations.size == map.Plant.all.size
  claim can_only_be_too_hot_or_late(reversal(order, before, earlier), after, limits)

  if order is :reel_in(id) {
    layout.a_bypass_can_come_back(id, before.lines, after, limits)
  }
}

pub proof fn ticks_keep_it_allowed(undoing: Order, before: [Line], after: [Line], limits: Limits) {
  require layout.are_fjord_lines(before, limits.cable, limits.keeps_air_clear)
  require after.size == before.size and can_only_be_too_hot_or_late(undoing, before, limits)
  require every id, line in before { is_same_wire(line, after[id]) }
  claim can_only_be_too_hot_or_late(undoing, after, limits)

  layout.only_the_wires_matter(before, after, limits)
}
