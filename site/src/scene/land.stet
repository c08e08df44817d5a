// The shape of the land. It's too costly to work out at every frame, so it's drawn once into a
// texture, for each size of window.
import graphics as g
import shading {
  Camera2d, Rgba, Vec2, abs, direction, mix, noise, rgba, saturate, smoothstep, transparent, vec2,
}
import ../game/crew { helipad }
import ../game/map { Place }

const clearings: List<Vec2> = Place.all.map(place => place.at()) + [helipad]

// `level` is the height of the land, and on water it's minus the distance to the shore.
pub data Relief { level: F32, slope: Vec2, sunlit: F32 }

pub fn Relief.of(texel: Rgba) -> Relief {
  Relief { level: texel.r, slope: texel.gb(), sunlit: texel.a }
}

// Returns a texture with the Relief of each pixel.
pub fn survey(view: Camera2d, width: g.Extent, height: g.Extent) -> g.Texture {
  pixels = vec2(F32(width), F32(height))

  // Mountains just outside the picture lean into it and cast shadows on it.
  wider = Camera2d { top_left: view.top_left - 8, size: view.size + 16 }
  from_above = g.create_writable_texture(width, height)
  from_above.fill((column, row) => seen_from_above(place_of(column, row, pixels, wider)))

  relief = g.create_writable_texture(width, height)
  relief.fill(
    (column, row) => seen_from_south(place_of(column, row, pixels, view), from_above, wider)
  )
  relief
}

fn place_of(column: Int, row: Int, pixels: Vec2, view: Camera2d) -> Vec2 {
  view.top_left + (vec2(F32(column), F32(row)) + 0.5) / pixels * view.size
}

fn seen_from_above(at: Vec2) -> Rgba {
  level = level_at(at)
  slope = (vec2(level_at(at + vec2(0.05, 0)), level_at(at + vec2(0, 0.05))) - level) / 0.05
  rgba(level, slope.x, slope.y, 1)
}

// High ground shows farther up the picture, which makes the peaks stand up.
fn seen_from_south(on_screen: Vec2, from_above: g.Texture, view: Camera2d) -> Rgba {
  var at = on_screen
  for _ in 0..10 {
    level = from_above.sample((at - view.top_left) / view.size).r
    at.y = mix(at.y, on_screen.y + max(level, 0) * 0.45, 0.6)
  }

  here = from_above.sample((at - view.top_left) / view.size)
  var sunlit: F32 = 1
  for step in 1..20 {
    reach = F32(step) * 0.7
    blocker = from_above.sample((at + toward_sun * reach - view.top_left) / view.size).r
    sunlit = min(sunlit, smoothstep(0.55, 0.2, (blocker - max(here.r, 0)) / reach))
  }

  rgba(here.r, here.g, here.b, sunlit)
}

pub const toward_sun: Vec2 = vec2(-0.97, -0.24)

fn level_at(at: Vec2) -> F32 {
  inland = distance_inland(at)
  wildness = smoothstep(0, 11, inland) * smoothstep(4, 21, distance_to_clearing(at))
  drifts = noise(at * 0.3) * 0.35 + noise(at * vec2(0.7, 1.3)) * 0.07
  min(inland, 0.25) + saturate(inland * 0.5) * drifts + wildness * ridges(at) * 10
}

// Folded noise has sharp crests. Each layer of detail is strongest on the crests of the last.
fn ridges(at: Vec2) -> F32 {
  var point = at * 0.075 + 3.7, sum: F32 = 0, weight: F32 = 0.62
  for _ in 0..5 {
    point = point.rotate(direction(0.9))
    crest = 1 - abs(noise(point) * 2 - 1)
    sum += crest * crest * weight
    weight *= 0.25 + crest * 0.27
    point = point * 2.03
  }

  sum
}

pub fn distance_to_clearing(at: Vec2) -> F32 {
  var nearest = (at - Place.havnby.at()).length() - 4
  for clearing in clearings { nearest = smooth_min(nearest, (at - clearing).length(), 3) }
  nearest
}

// This is negative in the sea, the fjord, the river and the lake behind the dam.
pub fn distance_inland(at: Vec2) -> F32 {
  ragged =
    (noise(at * 0.11) - 0.5) * 6 + (noise(at * 0.37) - 0.5) * 2.2 + (noise(at * 1.1) - 0.5) * 0.6
  sea = at.x - 5 - smoothstep(14, -6, at.y) * 18 - (noise(at * 0.09 + 5) - 0.5) * 12
  outer_fjord = distance_to_channel(at, vec2(-5, 62), vec2(34, 66), 14, 8)
  inner_fjord = distance_to_channel(at, vec2(34, 66), vec2(66, 68), 8, 4)
  lake = distance_to_channel(at, vec2(110, 11), vec2(122, -14), 6, 5)
  salt_water = smooth_min(sea, min(outer_fjord, inner_fjord), 8) + ragged
  min(min(salt_water, max(lake + ragged * 0.5, at.y - 13)), distance_to_river(at))
}

fn distance_to_river(at: Vec2) -> F32 {
  bend = vec2(noise(at * 0.19 + 9), noise(at * 0.19 + 40)) - 0.5
  point = at + bend * (smoothstep(16, 26, at.y) * 8)
  upper = distance_to_channel(point, vec2(110, 15), vec2(106, 52), 0.6, 0.5)
  lower = distance_to_channel(point, vec2(106, 52), vec2(66, 69), 0.5, 1)
  min(upper, lower) * 1.5
}

fn distance_to_channel(at: Vec2, from: Vec2, to: Vec2, from_radius: F32, to_radius: F32) -> F32 {
  along = saturate((at - from).dot(to - from) / (to - from).length_squared())
  (at - from.mix(to, along)).length() - mix(from_radius, to_radius, along)
}

fn smooth_min(a: F32, b: F32, softness: F32) -> F32 {
  overlap = saturate(1 - abs(a - b) / softness)
  min(a, b) - overlap * overlap * softness / 4
}
