// How the switches, bypasses and levers are set, which is all that an order can change. Only proofs
// use this.
import ../grid/grid { Grid }
import ../grid/line { Line }
import ./map
import ./orders { Order, is_obeyed }

// A line that has tripped is still switched on.
pub spec data Switch { from: Int, to: Int, is_off: Bool }

pub spec data Settings { switches: [Switch], levers: [u16] }

pub spec fn switch_of(line: Line) -> Switch {
  Switch { from: line.from, to: line.to, is_off: line.breaker == :off }
}

pub spec fn settings_of(grid: Grid) -> Settings {
  Settings {
    switches: grid.lines.map(switch_of),
    levers: grid.stations.map(station => station.target),
  }
}

// All is set alike, though the bypasses may be numbered differently.
pub spec fn are_alike(a: Settings, b: Settings) -> Bool {
  a.levers == b.levers
    and map.lines.size <= a.switches.size == b.switches.size
    and a.switches[..map.lines.size] == b.switches[..map.lines.size]
    and is_permutation(a.switches, b.switches)
}

// The line or the lever that the order names is there.
pub spec fn fits(order: Order, settings: Settings) -> Bool {
  match order {
    :switch_off(id) | :switch_on(id) | :reel_in(id) => id < settings.switches.size
    :set_target(plant, _) => Int(plant) < settings.levers.size
    else => true
  }
}

pub spec fn set_by(order: Order, before: Settings) -> Settings {
  require fits(order, before)

  all = before.switches
  switches = match order {
    :switch_off(id) => all.with_item_at(id, Switch { ..all[id], is_off: true })
    :switch_on(id) => all.with_item_at(id, Switch { ..all[id], is_off: false })
    :string_bypass(from, to, breaker) =>
      all + [Switch { from: from.site(), to: to.site(), is_off: breaker == :off }]
    :reel_in(id) => all.without(id)
    :set_target(plant, megawatts) => {
      return Settings { ..before, levers: before.levers.with_item_at(Int(plant), megawatts) }
    }
  }

  Settings { ..before, switches }
}

pub proof fn orders_set_what_they_say(order: Order, before: Grid, after: Grid) {
  require is_obeyed(order, before, after) and before.stations.size == map.Plant.all.size
  claim fits(order, settings_of(before))
  claim settings_of(after) == set_by(order, settings_of(before))
}
