// The helicopter crew, who fly to a worn line and mend it once it has been switched off.
import vectors { Vec2, vec2 }
import ../grid/line { Line, ticks_per_second }
import ./map { place_at }
import ./wear { Job }

pub const mending_ticks = 12 * ticks_per_second
pub const helipad: Vec2<F32> = vec2(110.0, 66.0)
const kilometers_per_tick: F32 = 1.2

pub type Duty =
  | resting
  | flying(line: Size)
  | waiting(line: Size)
  | mending(line: Size, ticks: Size)

pub type Crew { pub readonly at: Vec2<F32>, pub readonly duty: Duty }

pub fn Crew.new() -> Crew { Crew { at: helipad, duty: :resting } }

// A tripped line isn't safe, since it will close again by itself.
pub spec fn is_safe(crew: Crew, lines: [Line]) -> Bool {
  if crew.duty is :mending(id, _) { id < lines.size and lines[id].breaker == :off } else { true }
}

// Returns the line that they've just finished mending, if there is one.
pub fn Crew.tick(edit self, jobs: [Job], lines: [Line]) -> Size? {
  claim is_safe(self, lines)
  claim if result is some(id) { lines[id].breaker == :off }
  claim if result is some(id) {
    old @duty is :mending(line, so_far) and line == id and so_far + 1 >= mending_ticks
  }

  id = @next_job(jobs, lines) else {
    @duty = :resting
    _ = @fly_toward(helipad)
    return none
  }

  has_arrived = @fly_toward(work_site(lines[id]))
  ticks = (if @duty is :mending(_, so_far) { so_far } else { 0 }) + 1
  @duty = if not has_arrived {
    :flying(id)
  } else if lines[id].breaker != :off {
    :waiting(id)
  } else if ticks < mending_ticks {
    :mending(id, ticks)
  } else {
    :resting
  }

  if @duty == :resting { id } else { none }
}

// If their line is about to be switched on, they let go of it, and the work is lost.
pub fn Crew.stand_clear(edit self, lines: [Line]) {
  claim is_safe(self, lines)

  if @duty is :mending(id, _) and lines[id].breaker != :off { @duty = :waiting(id) }
}

// They finish what they've begun. Otherwise they prefer a line that's ready for them.
pub fn Crew.next_job(self, jobs: [Job], lines: [Line]) -> Size? {
  if @duty is :mending(id, _) { return id }
  if jobs.first_where(job => lines[job.line].breaker == :off) is some(ready) { return ready.line }
  jobs.first()?.line
}

// Returns true once they're there.
fn Crew.fly_toward(edit self, goal: Vec2<F32>) -> Bool {
  is_near = (goal - @at).length() <= kilometers_per_tick
  @at = if is_near { goal } else { @at + (goal - @at).normalize_or_zero() * kilometers_per_tick }
  is_near
}

pub fn work_site(line: Line) -> Vec2<F32> {
  place_at(line.from).at().mix(place_at(line.to).at(), 0.5)
}
