// The power stations. Their water, blades and steam move with what each is generating.
import math { tau }
import shading { Rgb, Vec2, direction, fract, random, rgb, sin, sqrt, vec2 }
import ../game/map { Plant }
import ../grid/dispatch { Station }
import ./pulses
import ./sketch { Ink, Sketch, above, paint, shine }

const concrete = rgb(0.9, 0.9, 0.85)
const whitewash = rgb(3, 3, 2.7)
const brick = rgb(0.35, 0.1, 0.07)
const slate = rgb(0.1, 0.12, 0.16)

// `effort` eases toward the station's output, as a part of its capacity, and `turns` adds it up.
data Machine { plant: Plant, effort: F32 = 0.4, turns: F32 = 0 }

pub type Stations { machines: List<Machine> }

pub fn Stations.new() -> Stations {
  Stations { machines: Plant.all.map(plant => Machine { plant }) }
}

pub fn Stations.step(edit self, stations: [Station], seconds: F32) {
  for edit machine in @machines {
    effort = F32(stations[Int(machine.plant)].output) / F32(machine.plant.capacity)
    machine.effort += (effort - machine.effort) * seconds
    machine.turns = fract(machine.turns + machine.effort * seconds * 0.7)
  }
}

pub fn Stations.draw(self, edit sketch: Sketch, edit lamps: Sketch, time: F32) {
  for machine in @machines {
    (at, light) =
      (machine.plant.place.at(), pulses.color_of(machine.plant) * (0.2 + machine.effort * 3))
    floodlit = match machine.plant {
      :dam => draw_dam(edit sketch, at, light, machine.effort, time)
      :wind => draw_wind_farm(edit sketch, at, machine.turns, time)
      :gas => draw_gas_works(edit sketch, at, light, machine.effort, time)
      :wood => draw_wood_burner(edit sketch, at, light, machine.effort, time)
    }

    lamps.haze(floodlit, 13, shine(light * 0.05 + 0.07))
  }
}

// Each of these returns the middle of what it drew.
fn draw_dam(edit sketch: Sketch, at: Vec2, light: Rgb, effort: F32, time: F32) -> Vec2 {
  for panel in -10..=10 {
    across = F32(panel) / 10
    crest = at + vec2(across * 8, across * across * 1.3 - 5.6)
    foot = crest + vec2(0, 4.4 - across * across * 3.4)
    sketch.taper(
      foot,
      crest,
      0.46,
      0.46,
      paint(concrete * (1.5 + across * 0.4 + F32(panel.abs() % 2) * 0.15)),
    )
    sketch.block(crest, 0.92, 0.5, paint(whitewash))
    if panel % 2 == 0 { sketch.dot(above(crest, 0.6), 0.12, shine(light * 2 + 1)) }
  }

  for drop in 0..60 {
    fall = fract(time * 0.6 + random(drop))
    top = at + vec2(
      (F32(drop % 2) - 0.5) * (4.4 - fall * 2) + random(drop + 99) - 0.5,
      fall * fall * 3.4 - 4.4,
    )
    sketch.stroke(top, top + vec2(0, 0.7), 0.09, shine(rgb(0.5, 0.8, 1) * effort))
    sketch.haze(
      at + vec2(random(drop + 7) * 5 - 2.5, -fall),
      2 * fall + 0.3,
      paint(whitewash, effort * (1 - fall) * 0.3),
    )
  }

  above(at, 2)
}

const turbine_feet = [vec2(5, -7), vec2(-1, -5.5), vec2(-6, -0.5), vec2(8, 5), vec2(-6.5, 9)]

fn draw_wind_farm(edit sketch: Sketch, at: Vec2, turns: F32, time: F32) -> Vec2 {
  for number, offset in turbine_feet {
    (foot, hub) = (at + offset, above(at + offset, 5))
    sketch.taper(foot, foot + vec2(4, 1), 0.2, 0.05, Ink { opacity: 0.3 })
    sketch.taper(foot, hub, 0.22, 0.1, paint(whitewash))
    for blade in 0..3 {
      tip = hub + direction((turns + F32(blade) / 3 + random(number)) * tau) * 2.7
      sketch.taper(hub, tip, 0.19, 0.04, Ink { paint: whitewash, light: rgb(0.1, 0.15, 0.17) })
    }

    sketch.dot(hub, 0.2, Ink { light: rgb(3, 0.1, 0.05) * max(sin(time * 2), 0.05) })
  }

  at
}

fn draw_gas_works(edit sketch: Sketch, at: Vec2, light: Rgb, effort: F32, time: F32) -> Vec2 {
  hall = at + vec2(-5.5, 0.5)
  draw_chimney(edit sketch, hall + vec2(-1.6, -1), effort, time)
  draw_chimney(edit sketch, hall + vec2(0.4, -1), effort, time + 40)
  draw_hall(edit sketch, hall, slate, light)
  for tank in [at + vec2(3, 0.6), at + vec2(5.6, 1)] {
    sketch.block(tank, 1.6, 1, paint(slate))
    sketch.dot(above(tank, 1.3), 1.1, paint(concrete * 1.5))
    sketch.dot(tank + vec2(-0.2, -1.55), 0.75, paint(whitewash))
  }

  above(hall, 1)
}

fn draw_wood_burner(edit sketch: Sketch, at: Vec2, light: Rgb, effort: F32, time: F32) -> Vec2 {
  hall = at + vec2(5.2, 0.3)
  draw_chimney(edit sketch, hall + vec2(1.8, -1), effort, time)
  draw_hall(edit sketch, hall, brick, light)
  for layer in 0..3 {
    for log in layer..6 {
      end = at + vec2((F32(log) - F32(layer) / 2) * 0.62 - 5, 0.6 - F32(layer) * 0.54)
      sketch.dot(end, 0.34, paint(slate))
      sketch.dot(end, 0.22, Ink { paint: rgb(3, 1.6, 0.4), light: rgb(0.1, 0.05, 0.01) })
    }
  }

  above(hall, 1)
}

fn draw_hall(edit sketch: Sketch, foot: Vec2, wall: Rgb, light: Rgb) {
  sketch.block(foot, 6, 2.3, paint(wall))
  for bay in -2..=2 {
    sill = foot + vec2(F32(bay) * 1.2, -0.5)
    sketch.block(sill, 0.45, 1.2, shine(light))
    sketch.taper(above(sill, 1.8), above(sill, 2.6), 0.66, 0, paint(whitewash))
  }
}

fn draw_chimney(edit sketch: Sketch, foot: Vec2, effort: F32, time: F32) {
  mouth = above(foot, 6)
  sketch.taper(foot, mouth, 0.5, 0.34, paint(whitewash))
  sketch.block(above(foot, 5), 0.74, 0.6, paint(rgb(2.5, 0.15, 0.1)))
  for puff in 0..28 {
    age = fract(time * 0.13 + F32(puff) / 28)
    drift = vec2(age * age * 7 + sin(F32(puff) * 5 + time * 0.6) * age * 0.9, age * -8)
    steam = Ink { paint: whitewash, opacity: sqrt(max(effort, 0)) * (1 - age) * 0.6 }
    sketch.haze(mouth + drift, 0.7 + age * (2 + effort * 4), steam)
  }
}
