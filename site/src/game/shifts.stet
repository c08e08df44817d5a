// The five games that can be won.
import json { Json }
import ./orders { Limits }
import ./weather { ticks_per_day, ticks_per_hour }

// Cable is in kilometers. The worn lines are numbered as in map.stet, and the oldest comes first.
pub table Shift   | title: Str            | day: Size | hour: Size | hours: Size | cable: Size | worn: [Size] {
  share_the_load  | "Share the load"      | 1         | 17         | 4           | 0           | [4]
  too_much_wind   | "Too much wind"       | 3         | 1          | 4           | 0           | [14]
  end_of_the_line | "The end of the line" | 2         | 16         | 8           | 30          | [16, 2]
  wait_for_night  | "Wait for night"      | 2         | 19         | 10          | 0           | [1]
  big_three       | "The big three"       | 4         | 18         | 7           | 60          | [0, 1, 5]
}

Shift is Json

pub fn Shift.start(self) -> Size { (@day - 1) * ticks_per_day + @hour * ticks_per_hour }

pub fn Shift.ticks(self) -> Size { @hours * ticks_per_hour }

pub fn Shift.deadline(self) -> Size { @start() + @ticks() }

pub fn Shift.limits(self) -> Limits { Limits { cable: @cable, keeps_air_clear: true } }
