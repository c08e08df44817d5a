// Which lines a game can have, whatever orders it has been given. Only proofs use this.
import ../grid/islands { end_at_sites }
import ../grid/line { Line, is_same_wire }
import ./map { Place }
import ./orders { Order, lines_obey, objection }

// The permanent lines are all there, and come first. No two bypasses join the same places, and
// together they don't overdraw the reel's 100 km.
pub spec fn are_fjord_lines(lines: [Line]) -> Bool {
  opaque
  lines.size >= map.lines.size
    and end_at_sites(lines, Place.all.size)
    and (every id, built in map.lines { is_same_wire(built, lines[id]) })
    and (every later in map.lines.size..lines.size {
      every id in map.lines.size..later { not lines[id].joins(lines[later].from, lines[later].to) }
    })
    and cable_used(lines) <= 100
}

pub spec fn cable_used(lines: [Line]) -> Int { lines[map.lines.size..].sum(length_of) }

spec fn length_of(line: Line) -> Int { map.distance(Place.all[line.from], Place.all[line.to]) }

pub proof fn only_the_wires_matter(before: [Line], after: [Line]) {
  require are_fjord_lines(before) and after.size == before.size
  require every id, line in before { is_same_wire(line, after[id]) }
  claim are_fjord_lines(after)

  prove before[map.lines.size..].map(length_of) == after[map.lines.size..].map(length_of)
}

pub proof fn orders_keep_the_fjord(order: Order, before: [Line], after: [Line]) {
  require are_fjord_lines(before) and objection(order, before) is none
  require lines_obey(order, before, after)
  claim are_fjord_lines(after)

  (strung, left) = (before[map.lines.size..], after[map.lines.size..])
  match order {
    :string_bypass(from, to) => {
      prove left == strung + [after[before.size]]
      prove Place.all[from.site()] == from and Place.all[to.site()] == to
    }
    :reel_in(id) => { prove left == strung.without(id - map.lines.size) }
    else => only_the_wires_matter(before, after)
  }
}
