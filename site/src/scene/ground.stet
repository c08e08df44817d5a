// The colors of the snow, the rock and the water.
import shading { Rgb, Vec2, Vec3, exp, noise, rgb, saturate, smoothstep, vec2 }
import ./land { Relief, toward_sun }
import ./sky { Sky }

const snow = rgb(0.85, 0.9, 0.95)
const rock = rgb(0.3, 0.32, 0.4)

pub fn color_at(at: Vec2, relief: Relief, sky: Sky, lamplight: Rgb) -> Rgb {
  aurora = sky.aurora(at)
  dry = land_color(at, relief, sky, lamplight + aurora * 0.035)
  water_color(at, relief, sky, lamplight + aurora * 0.1)
    .mix(dry, smoothstep(-0.08, 0.08, relief.level))
}

fn land_color(at: Vec2, relief: Relief, sky: Sky, other_light: Rgb) -> Rgb {
  normal = Vec3.of(relief.slope * -1, 1).normalize_or_zero()
  facing = saturate(normal.dot(Vec3.of(toward_sun * 0.95, 0.3)))

  // Snow doesn't lie on cliffs, and the low sun mostly reaches the peaks.
  crags = noise(at * vec2(2.6, 1.1)) * 0.5 + noise(at * 5) * 0.25
  surface = snow.mix(rock, smoothstep(1.35, 1.75, relief.slope.length() + crags))
  beam = sky.beam * (facing * relief.sunlit * (0.1 + smoothstep(0.5, 6, relief.level)))
  surface * (sky.glow * (0.45 + normal.z * 0.55) + beam + other_light * normal.z)
}

fn water_color(at: Vec2, relief: Relief, sky: Sky, other_light: Rgb) -> Rgb {
  swell = noise(at * vec2(0.25, 0.9) + vec2(sky.time * 0.1, sky.time * 0.25))
  ripple = noise(at * vec2(0.8, 3.6) + vec2(swell * 2 - sky.time * 0.4, sky.time * 0.7))
  glint = smoothstep(0.5, 0.95, ripple) * swell
  open = sky.glow * rgb(0.1, 0.24, 0.24) * (0.8 + swell * 0.3 + glint)
    + sky.beam * (glint * relief.sunlit * 0.06)
    + other_light * (0.3 + glint * 1.6)

  // A shelf of ice clings to the shore.
  ice = smoothstep(0.5, 0.56, exp(relief.level * 0.9) * 0.6 + noise(at * 0.9) * 0.3)
  open.mix((sky.glow + other_light) * rgb(0.35, 0.58, 0.6), ice * 0.7)
}
