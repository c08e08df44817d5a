// Things that have nothing to do with the grid. The time alone says where each one is.
import shading { Camera2d, Vec2, cos, fract, random, rgb, sin, vec2 }
import ./sketch { Ink, Sketch, above, paint, shine }

const flake_count = 320

// Flurries come and go. Nearer flakes are larger, and fall faster.
pub fn draw_snow(edit sketch: Sketch, view: Camera2d, time: F32) {
  heaviness = 0.55 + sin(time * 0.05) * 0.45
  for flake in 0..flake_count {
    nearness = random(flake).powi(3)
    drift = vec2(0.012, 0.02) * (time * (1 + nearness * 2))
    uv = (vec2(random(flake + 1000), random(flake + 2000)) + drift).map(fract)
    at = view.top_left + uv * view.size + vec2(sin(time + F32(flake)) * 0.6, 0)
    sketch.haze(at, 0.25 + nearness * 0.4, paint(rgb(6, 7, 5), heaviness * 0.45))
  }
}

// The ferry is the same at both ends, so it never has to turn round.
pub fn draw_ferry(edit sketch: Sketch, edit lamps: Sketch, time: F32) {
  (keel, speed) = (vec2(44 + sin(time * 0.06) * 15, 67.5 + sin(time * 0.06)), cos(time * 0.06))
  cabin_light = rgb(2.2, 1.5, 0.6)
  sketch.taper(keel, keel - vec2(speed * 9, 0), 0.35, 0, paint(rgb(2, 2, 1.6), 0.4))
  sketch.taper(keel, above(keel, 0.7), 2.2, 2.9, paint(rgb(2.5, 0.25, 0.12)))
  sketch.block(above(keel, 0.7), 3.8, 0.7, paint(rgb(2.5, 2.5, 2.2)))
  sketch.block(above(keel, 1.4), 1.4, 0.55, paint(rgb(3, 3, 2.7)))
  sketch.dot(above(keel, 2.4), 0.1, shine(cabin_light * 2))
  for porthole in -2..=2 {
    below = keel + vec2(F32(porthole) * 0.7, 0)
    sketch.dot(above(below, 1.05), 0.13, shine(cabin_light))
    sketch.taper(
      below,
      below + vec2(sin(time * 2 + F32(porthole)) * 0.15, 2),
      0.16,
      0,
      shine(cabin_light * 0.07),
    )
  }

  lamps.haze(keel, 6, shine(cabin_light * 0.03))
}
