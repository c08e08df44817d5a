// Where a line runs in the picture: from pylon to pylon, sagging more as it heats.
import shading { Vec2, fract }
import ../game/line_key { LineKey }
import ../grid/line { Line, tripping_heat }
import ./sketch { above }

pub const pylon_height: F32 = 3

pub data Cable { from: Vec2, to: Vec2, bow: Vec2, spans: Int, sag: F32 }

// A bypass swings out to one side, so that it can be told from a line between the same places.
pub fn Cable.new(from: Vec2, to: Vec2, is_bypass: Bool, heat: F32 = 0) -> Cable {
  bow = (to - from).perpendicular().normalize_or_zero() * (if is_bypass { 5 } else { 0 })

  // The number of spans is odd, so the crew never find a pylon in the middle.
  spans = ((to - from).length() / 17).to_int_clamped() * 2 + 1
  Cable { from, to, bow, spans, sag: 0.6 + heat * 1.5 }
}

pub fn cables(lines: [Line]) -> List<Cable> {
  List.filled_by(
    lines.size,
    id => Cable.of(LineKey.of(id, lines), heat: F32(lines[id].heat) / tripping_heat),
  )
}

pub fn Cable.of(line: LineKey, heat: F32 = 0) -> Cable {
  Cable(line.from.at(), line.to.at(), line.is_bypass, heat)
}

pub fn Cable.length(self) -> F32 { (@to - @from).length() }

// `along` runs from 0 at one end to 1 at the other.
pub fn Cable.ground(self, along: F32) -> Vec2 { @from.mix(@to, along) + @bow * arch(along) }

pub fn Cable.point(self, along: F32) -> Vec2 {
  above(@ground(along), pylon_height - @sag * arch(fract(along * F32(@spans))))
}

// Points that are close enough together to be joined by straight strokes.
pub fn Cable.points(self) -> List<Vec2> {
  pieces = @spans * 8
  List.filled_by(pieces + 1, piece => @point(F32(piece) / F32(pieces)))
}

fn arch(along: F32) -> F32 { 4 * along * (1 - along) }
