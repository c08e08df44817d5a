// Marks on the map for what the player is thinking of doing.
import shading { Rgb, Vec2, rgb, sin }
import ../game/map { Place }
import ../grid/grid { Grid }
import ./cable { Cable, pylon_height }
import ./sketch { Sketch, above, shine }
import ./wires

const chalk = rgb(1, 0.95, 0.8)

// A bypass that's being strung runs from `bypass_start` to the ground at `loose_end`.
pub data Marks { chosen_line: Size?, forecast: read Grid, bypass_start: Place?, loose_end: Vec2? }

pub fn Marks.draw(self, edit sketch: Sketch, cables: [Cable], time: F32) {
  throb = 0.75 + sin(time * 6) * 0.25
  for id, wire in cables {
    if @chosen_line == id { highlight(edit sketch, wire, chalk * 0.16) }
    if @forecast.load_percent(id) > 100 {
      highlight(edit sketch, wire, wires.overloaded * (0.14 * throb))
    }
  }

  start = @bypass_start else return
  sketch.haze(above(start.at(), pylon_height), 4, shine(chalk * throb))
  end = @loose_end else return
  sketch.haze(above(end, pylon_height), 2.5, shine(chalk))
  if (end - start.at()).length() > 8 {
    wires.draw_wire(edit sketch, Cable(start.at(), end, is_bypass: true), chalk, is_dashed: true)
  }
}

fn highlight(edit sketch: Sketch, wire: Cable, light: Rgb) {
  for point in wire.points() { sketch.haze(point, 2.6, shine(light)) }
}
