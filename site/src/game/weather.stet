// The clock, and what it does to the towns' demand and to the wind.
import random
import ../grid/dispatch { District }
import ../grid/line { ticks_per_second }
import ./map { Place, Plant }

pub const ticks_per_hour = 10 * ticks_per_second
pub const ticks_per_day = 24 * ticks_per_hour

// Demand at each hour from midnight, as a percentage of the evening peak.
const daily_demand = [
  74, 70, 68, 68, 70, 74, 82, 90, 94, 92, 88, 86, 86, 86, 88, 90, 94, 98, 100, 100, 98, 94, 88, 80,
]

// The winter deepens for this many days, and each adds to the demand.
const deepening_days = 6
const percent_per_day = 4

// Times are counted in ticks from the midnight before the first day.
pub fn clock_text(time: Size) -> Text {
  minutes = time % ticks_per_day * 60 / ticks_per_hour
  "Day {time / ticks_per_day + 1}, {(minutes / 60).zero_pad(2)}:{(minutes % 60 / 10 * 10).zero_pad(2)}"
}

// Every town's center comes before any town's outskirts, so a shortage dims them from the edge in.
pub fn districts(time: Size) -> List<District> {
  var all = List<District>()
  for ring in 0..Place.havnby.districts {
    for place in Place.all {
      if ring >= place.districts { continue }
      peak = 9 + (ring * 3 + place.site()) % 5
      all.push(District { site: place.site(), demand: u16(demand(peak, time + all.size * 2)) })
    }
  }

  all
}

fn demand(peak: Int, time: Size) -> Int {
  hour = time / ticks_per_hour
  usual = blend(daily_demand[hour % 24], daily_demand[(hour + 1) % 24], time, ticks_per_hour)
  winter = 100 + min(time / ticks_per_day, deepening_days) * percent_per_day
  (peak * usual * winter + 5000) / 10_000
}

pub fn available(plant: Plant, time: Size) -> u16 {
  claim if plant != :wind { result == plant.capacity }

  if plant == :wind { u16(Int(plant.capacity) * wind_percent(time) / 100) } else { plant.capacity }
}

// The wind drifts toward a new strength every five hours.
pub fn wind_percent(time: Size) -> Int {
  spell = 5 * ticks_per_hour
  blend(wind_in_spell(time / spell), wind_in_spell(time / spell + 1), time, spell)
}

fn wind_in_spell(spell: Size) -> Int {
  var dice = random.new(spell)
  25 + dice.below(76)
}

fn blend(from: Int, to: Int, time: Size, period: Int) -> Int {
  from + (to - from) * (time % period) / period
}
