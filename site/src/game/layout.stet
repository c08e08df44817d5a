// Which lines a game can have, whatever orders it has been given. Only proofs use this.
import ../grid/islands { end_at_sites }
import ../grid/line { Line, is_same_wire }
import ./map { Place }
import ./orders { Limits, Order, lines_obey, objection }

// The permanent lines are all there, and come first. No two bypasses join the same places, and
// together they don't overdraw the reel. None is in air that's kept clear for the helicopter.
pub spec fn are_fjord_lines(lines: [Line], cable: Int, keeps_air_clear: Bool) -> Bool {
  opaque
  lines.size >= map.lines.size
    and end_at_sites(lines, Place.all.size)
    and (every id, built in map.lines { is_same_wire(built, lines[id]) })
    and (every later in map.lines.size..lines.size {
      every id in map.lines.size..later { not lines[id].joins(lines[later].from, lines[later].to) }
    })
    and (every id in map.lines.size..lines.size { lines[id].from != lines[id].to })
    and cable_used(lines) <= cable
    and (every id in map.lines.size..lines.size {
      not (keeps_air_clear and has_line(lines[id].from, lines[id].to))
    })
}

// Whether one of the permanent lines joins these two sites.
pub spec fn has_line(a: Int, b: Int) -> Bool {
  any built in map.lines { built.joins(a, b) }
}

pub spec fn cable_used(lines: [Line]) -> Int { lines[map.lines.size..].sum(length_of) }

spec fn length_of(line: Line) -> Int { map.distance(Place.all[line.from], Place.all[line.to]) }

pub proof fn only_the_wires_matter(before: [Line], after: [Line], limits: Limits) {
  require are_fjord_lines(before, limits.cable, limits.keeps_air_clear)
    and after.size == before.size
  require every id, line in before { is_same_wire(line, after[id]) }
  claim are_fjord_lines(after, limits.cable, limits.keeps_air_clear)
  claim cable_used(after) == cable_used(before)

  prove before[map.lines.size..].map(length_of) == after[map.lines.size..].map(length_of)
}

pub proof fn orders_keep_the_fjord(order: Order, before: [Line], after: [Line], limits: Limits) {
  require are_fjord_lines(before, limits.cable, limits.keeps_air_clear)
    and objection(order, before, limits) is none
  require lines_obey(order, before, after)
  claim are_fjord_lines(after, limits.cable, limits.keeps_air_clear)

  (strung, left) = (before[map.lines.size..], after[map.lines.size..])
  match order {
    :string_bypass(from, to, _) => {
      prove left == strung + [after[before.size]]
      prove Place.all[from.site()] == from and Place.all[to.site()] == to
    }
    :reel_in(id) => { prove left == strung.without(id - map.lines.size) }
    else => only_the_wires_matter(before, after, limits)
  }
}

pub proof fn a_bypass_can_come_back(id: Size, before: [Line], after: [Line], limits: Limits) {
  require are_fjord_lines(before, limits.cable, limits.keeps_air_clear)
  require lines_obey(:reel_in(id), before, after) and not limits.is_over

  spec (from, to) = (Place.all[before[id].from], Place.all[before[id].to])
  claim objection(:string_bypass(from, to, :on), after, limits) is none

  prove after[map.lines.size..] == before[map.lines.size..].without(id - map.lines.size)
  prove from.site() == before[id].from and to.site() == before[id].to
}
