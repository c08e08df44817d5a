// How a line is known once its number may have changed, as a bypass's does when an earlier one is
// reeled in. The player's choice, the news and a shift's trips all keep a line by its key.
import ../grid/line { Line }
import ./map { Place, place_at }

// A bypass may join the same places as a permanent line, but never the same as another bypass.
pub type LineKey { pub readonly from: Place, pub readonly to: Place, pub readonly is_bypass: Bool }

pub fn LineKey.of(id: Size, lines: [Line]) -> LineKey {
  line = lines[id]
  LineKey { from: place_at(line.from), to: place_at(line.to), is_bypass: map.is_bypass(id) }
}

pub fn LineKey.of_bypass(from: Place, to: Place) -> LineKey {
  LineKey { from, to, is_bypass: true }
}

// The line's number now, or none if it has been reeled in.
pub fn LineKey.number_in(self, lines: [Line]) -> Size? {
  for id in 0..lines.size {
    if LineKey.of(id, lines) == self { return id }
  }

  none
}

pub fn LineKey.name(self) -> Text {
  map.name_between(@from, @to) + (if @is_bypass { " bypass" } else { "" })
}
