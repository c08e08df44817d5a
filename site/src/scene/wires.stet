// The lines and their pylons. A wire's color shows its load, and it glows as it heats.
import shading { Rgb, Vec2, rgb, smoothstep, vec2 }
import ../game/map { Place }
import ../grid/grid { Grid }
import ../grid/line { Line, tripping_heat }
import ./cable { Cable, pylon_height }
import ./sketch { Ink, Sketch, above, paint, shine }

const steel = rgb(2.2, 2.3, 2.2)
const timber = rgb(4, 2, 0.3)
const easy = rgb(0.1, 0.26, 0.42)
const strained = rgb(0.9, 0.55, 0.04)
pub const overloaded = rgb(1.8, 0.07, 0.03)
const white_hot = rgb(6, 1.3, 0.25)

pub fn draw(edit sketch: Sketch, edit lamps: Sketch, grid: Grid, cables: [Cable]) {
  for id, cable in cables {
    for pylon in 1..cable.spans {
      foot = cable.ground(F32(pylon) / F32(cable.spans))
      if map.is_bypass(id) { draw_pole(edit sketch, foot) } else { draw_pylon(edit sketch, foot) }
    }
  }

  for place in Place.all { draw_pylon(edit sketch, place.at()) }
  for id, line in grid.lines {
    light = glow(line, grid.load_percent(id))
    draw_wire(edit sketch, cables[id], light, is_dashed: not line.is_closed())
    if line.heat == 0 { continue }
    for point in cables[id].points() { lamps.haze(above(point, -1), 5, shine(light * 0.02)) }
  }

  for place in Place.all {
    top = above(place.at(), pylon_height)
    sketch.dot(top, 0.95, Ink { light: rgb(0.6, 0.8, 1) })
    sketch.dot(top, 0.7, Ink { light: easy * 0.1 })
  }
}

fn glow(line: Line, percent: Int) -> Rgb {
  heat = F32(line.heat) / tripping_heat
  match line.breaker {
    :off => rgb(0.22, 0.22, 0.25)
    :tripped => overloaded * (0.15 + heat * 0.6)
    :on if percent > 100 => overloaded.mix(white_hot, heat * heat)
    :on => easy.mix(strained, smoothstep(76, 92, F32(percent))).mix(overloaded, heat)
  }
}

pub fn draw_wire(edit sketch: Sketch, cable: Cable, light: Rgb, is_dashed: Bool) {
  points = cable.points()
  for piece in 1..points.size {
    if is_dashed and piece % 2 == 0 { continue }
    (from, to) = (points[piece - 1], points[piece])
    sketch.taper(from, to, 0.3, 0.3, Ink { opacity: 0.45 })
    sketch.taper(from, to, 0.12, 0.12, Ink { light })
  }
}

fn draw_pylon(edit sketch: Sketch, foot: Vec2) {
  top = above(foot, pylon_height)
  sketch.taper(foot, foot + vec2(2.4, 0.6), 0.3, 0.05, Ink { opacity: 0.25 })
  for side in [vec2(-1, 0), vec2(1, 0)] {
    sketch.stroke(foot + side * 0.55, above(top, 0.5), 0.05, paint(steel))
    sketch.stroke(foot + side * 0.55, above(foot, 1.1) - side * 0.37, 0.03, paint(steel))
    sketch.stroke(above(foot, 1.1) + side * 0.37, above(foot, 2.2) - side * 0.2, 0.03, paint(steel))
    sketch.taper(top, top + side * 0.8, 0.1, 0.03, paint(steel))
    sketch.taper(above(foot, 2.3), above(foot, 2.3) + side, 0.1, 0.03, paint(steel))
  }
}

fn draw_pole(edit sketch: Sketch, foot: Vec2) {
  for side in [vec2(-0.35, 0), vec2(0.35, 0)] {
    sketch.block(foot + side, 0.16, pylon_height, paint(timber))
  }

  sketch.block(above(foot, pylon_height - 0.5), 1.6, 0.16, paint(timber))
}
