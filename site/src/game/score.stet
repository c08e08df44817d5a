// What the game has earned. A repair pays more for each one before it that went without trouble.
import ../grid/grid { Grid }
import ./map { Plant }
import ./weather { ticks_per_hour }

// These are in crowns for a megawatt-hour.
const selling_price = 1
const blackout_fine = 4

const repair_fee = 500
const longest_paid_streak = 5

// Prices are by the hour and are added at every tick, so `takings` is in fractions of a crown.
pub type Score { pub readonly mended: Size = 0, pub readonly streak: Size = 0, takings: Int = 0 }

pub fn Score.new() -> Score { Score {} }

pub fn Score.crowns(self) -> Int { @takings / ticks_per_hour }

pub fn Score.tick(edit self, grid: Grid) {
  claim @mended == old @mended

  // Any trip or blackout ends the streak, and nothing else does.
  spec is_calm = (every district in grid.districts { district.is_lit })
    and (every line in grid.lines { line.breaker != :tripped })
  claim @streak == (if is_calm { old @streak } else { 0 })

  for district in grid.districts {
    @takings += Int(district.demand)
      * (if district.is_lit { selling_price } else { -blackout_fine })
  }

  for id, plant in Plant.all { @takings -= Int(grid.stations[id].output) * plant.fuel_price }
  if grid.dark_count() > 0 or grid.lines.any(line => line.breaker == :tripped) { @streak = 0 }
}

// Returns the fee, in crowns.
pub fn Score.add_repair(edit self) -> Int {
  @mended += 1
  @streak += 1
  fee = repair_fee * min(@streak, longest_paid_streak)
  @takings += fee * ticks_per_hour
  fee
}
