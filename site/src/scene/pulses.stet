// Pulses of power, each in the color of the station that made it. At every site they divide among
// the lines and the town in proportion to the flows.
import shading { Rgb, rgb, saturate }
import ../game/map { Plant }
import ../grid/grid { Grid }
import ./cable { Cable }
import ./sketch { Sketch, above, shine }

const megawatt_seconds_per_pulse: F32 = 17
const kilometers_per_second: F32 = 14

pub table color_of(plant: Plant) -> Rgb {
  :dam  => rgb(0.12, 0.6, 1.2)
  :wind => rgb(0.15, 1, 0.3)
  :gas  => rgb(0.75, 0.22, 1.2)
  :wood => rgb(1, 0.85, 0.2)
}

data Pulse { plant: Plant, line: Size, along: F32 }

// `brewing` is each station's part of its next pulse. `owed` is how far each line is behind its
// share of the pulses, and `owed_to_towns` is the same for each site.
pub type Pulses {
  running: List<Pulse> = [],
  brewing: List<F32>,
  owed: List<F32> = [],
  owed_to_towns: List<F32>,
}

// The lines are already full of pulses in the first picture.
pub fn Pulses.new(grid: Grid) -> Pulses {
  var pulses = Pulses {
    brewing: List.filled(grid.stations.size, F32(0)),
    owed_to_towns: List.filled(grid.routes.size, F32(0)),
  }

  for _ in 0..120 { pulses.step(grid, 0.1) }
  pulses
}

pub fn Pulses.step(edit self, grid: Grid, seconds: F32) {
  if @owed.size != grid.lines.size { @rewire(grid.lines.size) }
  cables = cable.cables(grid.lines)
  for pulse in replace(edit @running, []) {
    flow = grid.flows[pulse.line]
    if flow == 0 { continue }
    (line, length) = (grid.lines[pulse.line], cables[pulse.line].length())
    along = pulse.along + F32(flow.clamp(-1, 1)) * kilometers_per_second * seconds / length
    if along < 0 {
      @arrive(pulse.plant, line.from, -along * length, grid, cables)
    } else if along > 1 {
      @arrive(pulse.plant, line.to, (along - 1) * length, grid, cables)
    } else {
      @running.push(Pulse { ..pulse, along })
    }
  }

  for id, station in grid.stations {
    rate = F32(station.output) / megawatt_seconds_per_pulse
    @brewing[id] += rate * seconds
    while @brewing[id] >= 1 {
      @brewing[id] -= 1
      @arrive(
        Plant.all[id],
        station.site,
        @brewing[id] / rate * kilometers_per_second,
        grid,
        cables,
      )
    }
  }
}

// Reeling in a bypass renumbers those after it, so the bypasses start again with no pulses.
fn Pulses.rewire(edit self, line_count: Size) {
  if line_count < @owed.size { @running.retain(pulse => not map.is_bypass(pulse.line)) }
  @owed = List.filled(line_count, F32(0))
  @owed_to_towns.fill(0)
}

// A pulse goes to whichever line is owed most, or is used up if that's the town. It has already
// gone `overshoot` kilometers past the site.
fn Pulses.arrive(edit self, plant: Plant, site: Size, overshoot: F32, grid: Grid, cables: [Cable]) {
  used = grid.districts.sum(district => if district.site == site { district.use() } else { 0 })
  leaving = List.filled_by(grid.lines.size, id => flow_out_of(site, id, grid))
  total = F32(max(used + leaving.sum(), 1))
  @owed_to_towns[site] += F32(used) / total

  var chosen: Size? = none, most_owed: F32 = if used > 0 { @owed_to_towns[site] } else { -1e9 }
  for id, flow in leaving {
    @owed[id] += F32(flow) / total
    if flow > 0 and @owed[id] > most_owed { (chosen, most_owed) = (id, @owed[id]) }
  }

  if chosen is some(line) {
    @owed[line] -= 1
    start = overshoot / cables[line].length()
    @running.push(Pulse {
      plant,
      line,
      along: if grid.flows[line] > 0 { start } else { 1 - start },
    })
  } else if used > 0 {
    @owed_to_towns[site] -= 1
  }
}

fn flow_out_of(site: Size, id: Size, grid: Grid) -> Int {
  (line, flow) = (grid.lines[id], grid.flows[id])
  source = if flow > 0 { line.from } else { line.to }
  if source == site { flow.abs() } else { 0 }
}

pub fn Pulses.draw(self, edit sketch: Sketch, edit lamps: Sketch, grid: Grid, cables: [Cable]) {
  for pulse in @running {
    (wire, color) = (cables[pulse.line], color_of(pulse.plant))
    behind = F32(grid.flows[pulse.line].clamp(-1, 1)) * 1.5 / wire.length()
    head = wire.point(pulse.along)
    sketch.taper(head, wire.point(saturate(pulse.along - behind)), 0.26, 0, shine(color * 1.2))
    sketch.dot(head, 0.3, shine(color * 3))
    lamps.haze(above(head, -1.5), 4, shine(color * 0.035))
  }
}
