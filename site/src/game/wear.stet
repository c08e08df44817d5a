// Lines wear out one after another, and a worn line carries less the longer it's left.
import random
import ../grid/line { ticks_per_second }
import ./map

const most_jobs = 3
const weakest_percent = 55
const ticks_per_percent = 3 * ticks_per_second

// The next line wears out soon if the crew has nothing to do, and otherwise after a longer wait.
const idle_ticks = 4 * ticks_per_second
const busy_ticks = 75 * ticks_per_second

// The first jobs are lessons: a line that's safe to switch off, one that needs generation to be
// shifted, and one that needs a bypass.
const lessons: List<Size> = [6, 4, 16]

// A worn line that's waiting to be mended.
pub data Job { key line: Size, age: Size = 0 }

// The job is among these, and is one tick older.
pub spec fn still_waits(job: Job, jobs: [Job]) -> Bool {
  any kept in jobs { kept.line == job.line and kept.age == job.age + 1 }
}

// The oldest job comes first.
pub type Wear {
  pub readonly jobs: List<Job>,
  // In a shift, no more lines wear out.
  pub readonly is_endless: Bool = true,
  dice: random.Rng,
  reported: Size = 1,
  quiet_ticks: Size = 0,
  last_mended: Size? = none,
}
  // A bypass never wears out, so reeling one in can't renumber a job's line.
  claim every job in @jobs { job.line < map.lines.size }

pub fn Wear.new(seed: Int) -> Wear {
  Wear { jobs: [Job { line: lessons[0] }], dice: random.new(seed) }
}

pub fn Wear.of_only(lines: [Size]) -> Wear {
  require lines.all(line => line < map.lines.size)

  Wear { jobs: lines.map(line => Job { line }), is_endless: false, dice: random.new(0) }
}

pub fn Wear.is_worn(self, line: Int) -> Bool { @jobs.any(job => job.line == line) }

// What one of the permanent lines can carry now.
pub fn Wear.rating(self, line: Size) -> u16 {
  spec full = map.lines[line].rating
  claim if @is_worn(line) { result <= full <= 2 * result } else { result == full }

  age = @jobs.first_where(job => job.line == line)?.age else 0
  percent = max(100 - age / ticks_per_percent, weakest_percent)
  u16(Int(map.lines[line].rating) * percent / 100)
}

pub fn Wear.mend(edit self, line: Size) {
  claim @jobs == (old @jobs).filter(job => job.line != line)

  @jobs.retain(job => job.line != line)
  (@quiet_ticks, @last_mended) = (0, line)
}

// Returns the line that has just worn out, if one has.
pub fn Wear.tick(edit self, flows: [Int]) -> Size? {
  claim every job in old @jobs { still_waits(job, @jobs) }
  claim every job in @jobs {
    (old self).is_worn(job.line) or (job.age == 0 and result == job.line)
  }

  claim @is_endless == old @is_endless and (@is_endless or result is none)

  for edit job in @jobs { job.age += 1 }
  if not @is_endless { return none }
  @quiet_ticks += 1
  wait = if @jobs.is_empty() { idle_ticks } else { busy_ticks }
  if @quiet_ticks < wait or @jobs.size == most_jobs { return none }

  line = lessons.get(@reported) else @choose_line(flows)
  @jobs.push(Job { line })
  (@quiet_ticks, @reported) = (0, @reported + 1)
  line
}

// The more that a line carries, the likelier it is to be next.
fn Wear.choose_line(edit self, flows: [Int]) -> Size {
  var chosen = 0, highest = -1
  for line in 0..map.lines.size {
    if @is_worn(line) or @last_mended == line { continue }
    roll = @dice.below(60 + min(flows[line].abs(), 60))
    if roll > highest { (chosen, highest) = (line, roll) }
  }

  chosen
}
