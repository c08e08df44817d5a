// The last passes, which make bright things glow and fit all the light into a screen's range.
import graphics as g
import shading { Rgb, Vec2, black, direction, exp, transparent, vec2 }

pub fn develop(take frame: g.Frame, picture: g.Texture) {
  half = blurred_half(edit frame, picture, 0.35)
  near = blurred_half(edit frame, half, 0)
  middle = blurred_half(edit frame, near, 0)
  far = blurred_half(edit frame, middle, 0)
  frame.render_to_screen(black, (edit pass) => pass.fill(pixel => {
    glow = near.sample(pixel.uv) * 0.3 + far.sample(pixel.uv) * 0.45
    vignette = 1.25 - (pixel.uv - 0.5).length_squared() * 0.9
    ((picture.sample(pixel.uv) + glow).rgb() * vignette).map(film_curve)
  }))
}

// Deepens the shadows a little, and lets bright colors fade gently to white.
fn film_curve(light: F32) -> F32 { max(1 - exp(light * -1.5), 0).pow(1.2) }

// A soft copy at half the size, of the light that's brighter than `threshold`.
fn blurred_half(edit frame: g.Frame, source: g.Texture, threshold: F32) -> g.Texture {
  reach = vec2(1.5 / F32(source.width), 1.5 / F32(source.height))
  (width, height) = ((source.width + 1) / 2, (source.height + 1) / 2)
  frame.render_to_texture(width, height, transparent, (edit pass) => pass.fill(pixel => {
    var sum = black
    for tap in 0..6 {
      light = source.sample(pixel.uv + direction(F32(tap) * 1.047 + 0.3) * reach).rgb()
      sum += (light - threshold).max(black)
    }

    sum / 6
  }))
}
