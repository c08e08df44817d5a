// Spruce woods, on the lower slopes between the towns.
import gpu
import graphics as g
import shading { Camera2d, Vec2, noise, random, rgb, smoothstep, vec2 }
import ./land { Relief }
import ./sketch { Shape, above, paint }

const seed_count = 36_000

// Seeds are sown from the top of the picture down, so that near trees cover far ones.
pub fn plant(view: Camera2d, relief: g.Texture) -> gpu.Buffer<Shape> {
  gpu.Buffer.filled_by(seed_count, seed => {
    uv = vec2(random(seed), F32(seed) / seed_count)
    spruce(view.top_left + uv * view.size, Relief.of(relief.sample(uv)), random(seed + seed_count))
  })
}

// A seed that falls on poor ground gives a tree of no size.
fn spruce(foot: Vec2, relief: Relief, luck: F32) -> Shape {
  richness = smoothstep(0.38, 0.7, noise(foot * 0.13) * 0.65 + noise(foot * 0.45) * 0.35)
    * smoothstep(0.25, 0.32, relief.level) * smoothstep(3.6, 1.2, relief.level)
    * smoothstep(5.5, 9.5, land.distance_to_clearing(foot))
  height: F32 = if luck < richness { 1.7 - luck * 0.8 } else { 0 }
  needles = rgb(0.03, 0.13, 0.1).mix(rgb(0.2, 0.4, 0.36), luck)
  Shape {
    form: :taper,
    from: foot,
    to: above(foot, height),
    from_radius: height * 0.25,
    to_radius: 0,
    ink: paint(needles),
  }
}
