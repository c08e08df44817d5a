// The towns, whose windows and street lamps show which districts have power.
import shading { Rgb, Vec2, direction, random, rgb, saturate, sin, sqrt, vec2 }
import ../game/map { Place, place_at }
import ../grid/dispatch { District }
import ./land
import ./sketch { Ink, Sketch, above, paint, shine }

const plots_per_district = 11

// Turning by this much each time spreads points evenly around a center.
const golden_angle: F32 = 2.4

const lamplight = rgb(1, 0.5, 0.13)
const roof_snow = rgb(1.7, 2, 2.2)

const wall_colors = [
  rgb(0.4, 0.04, 0.03), rgb(0.4, 0.22, 0.04), rgb(0.05, 0.13, 0.2), rgb(0.1, 0.07, 0.07),
]

data House { foot: Vec2, floors: Int, district: Size, seed: Int }

// `brightness` follows each district's power, a little late, so its houses go out one by one.
pub type Towns { houses: List<House>, brightness: List<F32> }

pub fn Towns.new(districts: [District]) -> Towns {
  var houses = List<House>()
  for id, district in districts {
    ring = districts[..id].count(earlier => earlier.site == district.site)
    houses.append(build_district(id, place_at(district.site), ring))
  }

  houses.sort_by(house => (house.foot.y * 100).to_int_clamped())
  Towns { houses, brightness: List.filled(districts.size, F32(1)) }
}

// Districts spiral out from the town's substation, and the inner ones are built taller.
fn build_district(district: Size, town: Place, ring: Int) -> List<House> {
  squash = vec2(1.1, 0.8)
  middle = direction(F32(ring) * golden_angle + 3.4) * (sqrt(F32(ring) + 1.3) * 2.35)
  plots = List.filled_by(plots_per_district, plot => {
    seed = (district * plots_per_district + plot) * 50
    offset =
      middle + direction(F32(plot + district) * golden_angle) * (sqrt(F32(plot) + 0.3) * 0.75)
    tallest = max(F32(town.districts) * 0.6 - offset.length() * 0.55, 1.2)
    floors = 1 + (random(seed).powi(2) * tallest).to_int_clamped()
    House { foot: town.at() + offset * squash, floors, district, seed }
  })

  plots.filter(
    house => land.distance_inland(house.foot) > 0.5 and (house.foot - town.at()).length() > 1.3
  )
}

pub fn Towns.step(edit self, districts: [District], seconds: F32) {
  for id, district in districts {
    @brightness[id] =
      saturate(@brightness[id] + (if district.is_lit { seconds } else { seconds * -2 }))
  }
}

pub fn Towns.draw(self, edit sketch: Sketch, edit lamps: Sketch, time: F32) {
  for house in @houses {
    power = saturate(@brightness[house.district] * 4 - random(house.seed + 1) * 3)
    house.draw(edit sketch, power, time)
    lamps.haze(house.foot, 2.2, shine(lamplight * (power * 0.07)))
    lamps.haze(house.foot, 9, shine(lamplight * (power * 0.005)))
  }
}

fn House.draw(self, edit sketch: Sketch, power: F32, time: F32) {
  (width, height) = (0.9 + random(@seed + 2) * 0.35, 0.2 + F32(@floors) * 0.48)
  eaves = above(@foot, height)
  sketch.block(@foot, width, height, paint(wall_colors[@seed / 50 % wall_colors.size] * 0.6))
  if @floors > 2 {
    sketch.block(eaves, width, 0.35, paint(roof_snow))
  } else {
    sketch.taper(
      eaves,
      above(eaves, 0.5),
      width * 0.62,
      width * random(@seed + 3) * 0.35,
      paint(roof_snow),
    )
  }

  if power == 0 { return }
  for window in 0..@floors * 2 {
    luck = random(@seed + 10 + window)
    is_awake = saturate(sin(time * 0.1 + luck * 90) * 20 + 15)
    sill = @foot + vec2((F32(window % 2) - 0.5) * width * 0.45, -0.18 - F32(window / 2) * 0.48)
    sketch.block(sill, 0.2, 0.25, shine(window_light(luck) * (power * is_awake)))
  }

  twinkle = 1.5 + saturate(sin(time * (1 + random(@seed + 4) * 2) + F32(@seed))).powi(16) * 7
  sketch.dot(@foot + vec2(width * 0.7, 0.1), 0.06, shine(rgb(1, 0.75, 0.4) * (power * twinkle)))
}

fn window_light(luck: F32) -> Rgb {
  if luck > 0.93 { rgb(0.9, 1.5, 2) } else { lamplight.mix(rgb(1, 0.75, 0.35), luck) * 2.4 }
}
