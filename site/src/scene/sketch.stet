// Everything that stands on the land is put together from a few simple shapes, which share a
// shader.
import gpu
import graphics as g
import shading { Camera2d, Quad, Rgb, Rgba, Vec2, abs, black, mix, saturate, vec2 }

// `paint` reflects the light that falls on it, and `light` shines by itself.
pub data Ink { paint: Rgb = black, light: Rgb = black, opacity: F32 = 1 }

pub fn paint(color: Rgb, opacity: F32 = 1) -> Ink { Ink { paint: color, opacity } }

pub fn shine(light: Rgb) -> Ink { Ink { light, opacity: 0 } }

pub type Form = stroke | taper | haze

pub data Shape { form: Form, from: Vec2, to: Vec2, from_radius: F32, to_radius: F32, ink: Ink }

// Later shapes cover earlier ones.
pub data Sketch { shapes: List<Shape> = [] }

pub fn Sketch.stroke(edit self, from: Vec2, to: Vec2, radius: F32, ink: Ink) {
  @shapes.push(Shape { form: :stroke, from, to, from_radius: radius, to_radius: radius, ink })
}

pub fn Sketch.dot(edit self, at: Vec2, radius: F32, ink: Ink) { @stroke(at, at, radius, ink) }

// A band with flat ends, which is a triangle if one of them has no width.
pub fn Sketch.taper(edit self, from: Vec2, to: Vec2, from_radius: F32, to_radius: F32, ink: Ink) {
  @shapes.push(Shape { form: :taper, from, to, from_radius, to_radius, ink })
}

pub fn Sketch.block(edit self, foot: Vec2, width: F32, height: F32, ink: Ink) {
  @taper(foot, above(foot, height), width / 2, width / 2, ink)
}

// A round patch that fades away from its middle, for a glow or for smoke.
pub fn Sketch.haze(edit self, at: Vec2, radius: F32, ink: Ink) {
  @shapes.push(Shape { form: :haze, from: at, to: at, from_radius: radius, to_radius: radius, ink })
}

pub fn above(foot: Vec2, height: F32) -> Vec2 { foot - vec2(0, height) }

// What a pass needs to light its shapes. `lamps` is a picture of the light that lamps throw.
pub data Lighting { view: Camera2d, pixel_size: F32, daylight: Rgb, lamps: g.Texture }

pub fn draw(edit pass: g.RenderPass, shapes: gpu.Buffer<Shape>, lighting: Lighting) {
  (view, pixel_size, daylight, lamps) =
    (lighting.view, lighting.pixel_size, lighting.daylight, lighting.lamps)
  pass.draw_quads(
    shapes,
    :premultiplied,
    shape => shape.quad(pixel_size),
    (pixel, shape) => {
      at = pixel.position_2d()
      falling = daylight + lamps.sample((at - view.top_left) / view.size).rgb()
      shape.ink.under(falling) * shape.coverage(at, pixel_size)
    },
  )
}

// Draws only the light that the shapes give off.
pub fn draw_light(edit pass: g.RenderPass, shapes: gpu.Buffer<Shape>, blur: F32) {
  pass.draw_quads(
    shapes,
    :add,
    shape => shape.quad(blur),
    (pixel, shape) => {
      shape.ink.light.with_alpha(shape.coverage(pixel.position_2d(), blur))
    },
  )
}

fn Ink.under(self, falling: Rgb) -> Rgba {
  (@paint * falling * @opacity + @light).with_alpha(@opacity)
}

fn Shape.quad(self, pixel_size: F32) -> Quad {
  Quad.stroke(@from, @to, max(@from_radius, @to_radius) + pixel_size)
}

fn Shape.coverage(self, at: Vec2, pixel_size: F32) -> F32 {
  (span, offset) = (@to - @from, at - @from)
  length = max(span.length(), 0.0001)
  along = offset.dot(span) / length
  progress = saturate(along / length)
  radius = mix(@from_radius, @to_radius, progress)
  distance = (offset - span * progress).length()
  match @form {
    :stroke => band(distance, radius, pixel_size)
    :taper => band(offset.cross(span) / length, radius, pixel_size)
      * band(along - length / 2, length / 2, pixel_size)
    :haze => saturate(1 - distance * distance / (radius * radius)).powi(4)
  }
}

// How much of a pixel a band covers, which stays true when the band is thinner than the pixel.
fn band(distance: F32, radius: F32, pixel_size: F32) -> F32 {
  saturate(min((radius - abs(distance)) / pixel_size + 0.5, radius * 2 / pixel_size))
}
