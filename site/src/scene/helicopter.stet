// The crew's helicopter. It follows the crew smoothly, since the game only moves them at each tick.
import shading { Vec2, clamp, cos, direction, exp, fract, mix, rgb, sign, sin, step, vec2 }
import ../game/crew { Crew, helipad }
import ./sketch { Ink, Sketch, above, paint, shine }

const flying_height: F32 = 7.5
const red = Ink { paint: rgb(1.5, 0.1, 0.05), light: rgb(0.5, 0.025, 0.01) }
const white = Ink { paint: rgb(1, 1, 1), light: rgb(0.45, 0.45, 0.45) }
const glass = Ink { light: rgb(0.15, 0.55, 0.75) }
const overalls = Ink { light: rgb(1.2, 0.9, 0.05) }
const searchlight = rgb(0.9, 0.95, 1)

// `at` is the spot on the ground below it. `facing` is 1 for east and -1 for west.
pub type Helicopter {
  at: Vec2 = helipad,
  velocity: Vec2 = Vec2.zero(),
  height: F32 = 0,
  facing: F32 = -1,
  rope: F32 = 0,
}

pub fn Helicopter.new() -> Helicopter { Helicopter {} }

pub fn Helicopter.step(edit self, crew: Crew, seconds: F32) {
  ease = 1 - exp(seconds * -3)
  @velocity = @velocity.mix((crew.at - @at) * 3, ease)
  @at = @at.mix(crew.at, ease)
  has_landed = crew.duty == :resting and (@at - helipad).length() < 2
  @height = mix(@height, if has_landed { 0 } else { flying_height }, ease / 2)
  @rope = mix(@rope, if crew.duty is :mending(_, _) { 1 } else { 0 }, ease)
  @facing = mix(@facing, sign(@velocity.x + @facing * 0.5), ease)
}

pub fn Helicopter.draw(self, edit sketch: Sketch, edit lamps: Sketch, time: F32) {
  aloft = @height / flying_height
  cabin = above(@at, @height + 1.6) + vec2(sin(time * 0.9), sin(time * 1.7)) * (aloft * 0.25)
  spot = @at + @velocity * 0.4 + vec2(sin(time * 0.7) * 2.5 * (1 - @rope), -1)
  lamps.haze(spot, 6, shine(searchlight * (aloft * 0.3)))
  for layer in 1..=4 {
    sketch.taper(
      cabin,
      cabin.mix(spot, 1.1 - F32(layer) * 0.06),
      0.1,
      F32(layer) * 0.65,
      shine(searchlight * (aloft * 0.014)),
    )
  }

  if @rope > 0.05 {
    draw_lineworker(edit sketch, cabin, cabin.mix(above(@at, 2.6), @rope))
  }

  var body = Sketch {}
  draw_body(edit body, time)
  tilt = direction(clamp(@velocity.x * 0.025, -0.3, 0.3))
  for edit shape in body.shapes {
    shape.from = cabin + (shape.from * vec2(@facing, 1)).rotate(tilt)
    shape.to = cabin + (shape.to * vec2(@facing, 1)).rotate(tilt)
  }

  sketch.shapes.append(body.shapes)
}

// The body faces east, with the middle of its cabin at the origin.
fn draw_body(edit sketch: Sketch, time: F32) {
  for leg in [vec2(-0.7, 0.6), vec2(0.8, 0.6)] {
    sketch.stroke(leg, leg + vec2(0, 0.9), 0.06, white)
  }

  sketch.stroke(vec2(-1.4, 1.55), vec2(1.7, 1.55), 0.08, white)

  tail = vec2(-4.7, -1)
  sketch.taper(vec2(-1, -0.15), vec2(-4.4, -0.45), 0.5, 0.15, red)
  sketch.stroke(vec2(-4.3, -0.4), tail, 0.2, white)
  sketch.stroke(vec2(-0.8, -0.95), vec2(0.2, -0.95), 0.35, white)
  sketch.stroke(vec2(-0.6, 0), vec2(0.9, 0.05), 1, red)
  sketch.stroke(vec2(0.85, -0.3), vec2(1.35, -0.05), 0.48, glass)
  sketch.stroke(vec2(-0.55, -0.25), vec2(-0.2, -0.25), 0.3, glass)
  sketch.stroke(vec2(-1.3, 0.45), vec2(0.7, 0.5), 0.09, white)

  (hub, blade) = (vec2(-0.1, -1.65), vec2(cos(time * 23) * 4, sin(time * 23) * 0.5))
  sketch.stroke(hub - vec2(3.7, 0), hub + vec2(3.7, 0), 0.3, shine(searchlight * 0.04))
  sketch.stroke(hub - blade, hub + blade, 0.07, white)
  sketch.stroke(tail - direction(time * 31) * 0.8, tail + direction(time * 31) * 0.8, 0.05, white)
  sketch.dot(tail, 0.16, shine(rgb(14, 1, 0.5) * step(0.85, fract(time))))
}

fn draw_lineworker(edit sketch: Sketch, winch: Vec2, seat: Vec2) {
  sketch.stroke(winch, above(seat, 1), 0.04, white)
  sketch.stroke(seat, above(seat, 0.7), 0.26, overalls)
  sketch.dot(above(seat, 1.25), 0.24, white)
}

pub fn draw_pad(edit sketch: Sketch, edit lamps: Sketch) {
  sketch.stroke(helipad - vec2(1.6, 0), helipad + vec2(1.6, 0), 1.7, paint(rgb(0.2, 0.2, 0.22)))
  sketch.stroke(helipad - vec2(0.7, 0), helipad + vec2(0.7, 0), 0.1, white)
  for side in [vec2(-1, 0), vec2(1, 0)] {
    sketch.block(helipad + side * 0.7 + vec2(0, 0.7), 0.22, 1.4, white)
    for edge in [vec2(0, -1.3), vec2(0, 1.3)] {
      sketch.dot(helipad + side * 2.7 + edge, 0.12, shine(rgb(0.4, 3, 1)))
    }
  }

  lamps.haze(helipad, 7, shine(searchlight * 0.06))
}
