// A power line, and the relay that trips it when it has carried too much for too long.

pub const ticks_per_second = 10

// However heavy an overload is, a line bears it for this many ticks in a row.
pub const sustained_ticks = 3 * ticks_per_second

pub const tripping_heat = 1000
const cooling_per_tick = 8

pub type Heat = Int where 0 <= it <= tripping_heat
pub type Conductance = Int where it >= 1

// A line that's off stays off. One that has tripped closes again by itself once it's cold.
pub type Breaker = on | off | tripped

// `from` and `to` are the numbers of two sites, and a flow from the first to the second is
// positive. `rating` is the most megawatts that the line can carry without heating up.
pub data Line {
  from: Size,
  to: Size,
  conductance: Conductance,
  rating: u16,
  breaker: Breaker = :on,
  heat: Heat = 0,
  overloaded_ticks: Size = 0,
}

pub fn Line.is_closed(self) -> Bool { @breaker == :on }

pub fn Line.is_hot(self) -> Bool { @heat > 0 }

// How long it takes to go cold if it isn't overloaded meanwhile, rounded up.
pub fn Line.seconds_to_cool(self) -> Int { @heat.ceil_div(cooling_per_tick * ticks_per_second) }

pub fn Line.joins(self, a: Int, b: Int) -> Bool {
  (@from == a and @to == b) or (@from == b and @to == a)
}

pub fn Line.far_end(self, site: Int) -> Size {
  if site == @from { @to } else { @from }
}

// The percentage is rounded up, so it's over 100 exactly when the line is overloaded.
pub fn Line.load_percent(self, flow: Int) -> Int {
  claim if @rating > 0 { (result > 100) == (flow.abs() > @rating) }

  (flow.abs() * 100).ceil_div(max(@rating, 1))
}

pub spec fn is_over(line: Line, flow: Int) -> Bool { flow > line.rating or -flow > line.rating }

pub spec fn is_same_wire(a: Line, b: Line) -> Bool {
  a.from == b.from and a.to == b.to and a.conductance == b.conductance
}

// What one tick of carrying `flow` may do to a line.
pub spec fn obeys_relay(before: Line, flow: Int, after: Line) -> Bool {
  is_overloaded = before.breaker == :on and is_over(before, flow)
  has_tripped = before.breaker != :tripped and after.breaker == :tripped
  after.overloaded_ticks == (if is_overloaded { before.overloaded_ticks + 1 } else { 0 })
    and has_tripped == (after.overloaded_ticks >= sustained_ticks and after.heat == tripping_heat)
    and (after.breaker == :off) == (before.breaker == :off)
    and (before.breaker != :tripped or (after.breaker == :on) == (after.heat == 0))
    and (if is_overloaded {
      warms(before.heat, after.heat)
    } else {
      cools(before.heat, after.heat)
    })
    and is_same_wire(before, after)
}

spec fn warms(before: Heat, after: Heat) -> Bool { after > before or after == tripping_heat }

spec fn cools(before: Heat, after: Heat) -> Bool {
  (after < before or after == 0) and after == max(before - cooling_per_tick, 0)
}

// Returns the line as it is after carrying `flow` for one tick.
pub fn Line.after_carrying(self, flow: Int) -> Line {
  claim obeys_relay(self, flow, result)

  // A line that's within its rating is never lost, however hot it has been.
  claim if @is_closed() and flow.abs() <= @rating { result.is_closed() }

  if @is_closed() and flow.abs() > @rating { @heated(flow) } else { @cooled() }
}

// From cold, a slight overload takes about fifteen seconds to trip a line, and a double load three.
fn Line.heated(self, flow: Int) -> Line {
  warming = 6 + max(@load_percent(flow) - 100, 0) / 4
  heat = min(@heat + warming, tripping_heat)
  overloaded_ticks = @overloaded_ticks + 1
  trips = heat == tripping_heat and overloaded_ticks >= sustained_ticks
  Line { ..self, heat, overloaded_ticks, breaker: if trips { :tripped } else { :on } }
}

fn Line.cooled(self) -> Line {
  heat = max(@heat - cooling_per_tick, 0)
  recloses = @breaker == :tripped and heat == 0
  Line { ..self, heat, overloaded_ticks: 0, breaker: if recloses { :on } else { @breaker } }
}
