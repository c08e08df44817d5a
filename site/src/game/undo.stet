// Taking back the last order. An undo is itself an order, so every rule about orders holds of it.
import ../grid/grid { Grid }
import ./map { place_at }
import ./orders { Order }

// The order that takes back `order`, which was obeyed on the grid `before`. `earlier` is the one
// that would have taken back the order before it.
pub fn reversal(order: Order, before: Grid, earlier: Order?) -> Order {
  lines = before.lines
  match order {
    // This goes by how the switch stood, since an order may have left it where it was.
    :switch_off(id) | :switch_on(id) if lines[id].breaker == :off => :switch_off(id)
    :switch_off(id) | :switch_on(id) => :switch_on(id)
    :string_bypass(_, _) | :string_switched_off(_, _) => :reel_in(lines.size)
    :reel_in(id) => {
      (from, to) = (place_at(lines[id].from), place_at(lines[id].to))
      if lines[id].breaker == :off {
        :string_switched_off(from, to)
      } else {
        :string_bypass(from, to)
      }
    }
    :set_target(plant, _) => match earlier {
      // A drag is many moves of one lever, and they count as one.
      some(:set_target(moved, first)) if moved == plant => :set_target(plant, first)
      else => :set_target(plant, before.stations[Int(plant)].target)
    }
  }
}
