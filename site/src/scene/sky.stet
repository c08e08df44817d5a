// The light of a far northern winter, in which even noon is only a rosy twilight.
import math { tau }
import shading { Rgb, Vec2, cos, exp, noise, rgb, sin, smoothstep, vec2 }

// `glow` comes from the whole sky, and `beam` from the low sun or the moon. `time` is in seconds.
pub data Sky { time: F32, night: F32, glow: Rgb, beam: Rgb }

pub fn Sky.new(hour: F32, time: F32) -> Sky {
  sun_height = -cos(hour / 24 * tau)
  (twilight, day) = (smoothstep(-0.4, 0.5, sun_height), smoothstep(0.3, 1, sun_height))
  glow =
    rgb(0.012, 0.023, 0.06).mix(rgb(0.03, 0.046, 0.125), twilight).mix(rgb(0.06, 0.095, 0.2), day)
  beam = rgb(0.05, 0.085, 0.15).mix(rgb(0.3, 0.12, 0.13), twilight).mix(rgb(0.5, 0.29, 0.19), day)
  Sky { time, night: 1 - twilight, glow, beam }
}

// The northern lights overhead, which show in the water and wash over the snow.
pub fn Sky.aurora(self, at: Vec2) -> Rgb {
  fold = sin(at.x * 0.045 + @time * 0.13) * 1.1 + sin(at.x * 0.12 - @time * 0.21) * 0.4
  across = sin(at.y * 0.06 + at.x * 0.02 + fold * 0.6 + @time * 0.03)
  rays = 0.5 + noise(vec2(at.x * 0.45 + fold * 3 + @time * 0.5, at.y * 0.03)) * 0.7
  green = rgb(0.05, 1, 0.45) * exp(-across * across * 16)
  violet = rgb(0.4, 0.05, 0.6) * exp((across - 0.35) * (across - 0.35) * -16)
  (green + violet * 0.6) * (rays * @night)
}
