// Where the lines' labels lie on the map, and a chosen line's buttons.
import shading { Vec2, vec2 }
import ../game/map { Place }
import ../grid/line { Line }
import ../scene/cable { Cable }

// The page finds a line's label and a place's name by these ids.
pub fn label_id(line: Size) -> HtmlName { "label-{line}" }

pub fn name_id(place: Place) -> HtmlName { "name-{place.name}" }

// The kilometers that a label with a forecast takes up, when the map is small.
const label_size = vec2(17.5, 4.4)

// If there's no room anywhere along its line, a label tries each of these distances farther south.
const drops: List<F32> = [0, 0.8, -4.5, -9, 4.5]

// Each label hangs from its spot by the middle of its top edge. It keeps clear of those before it,
// so stringing a bypass moves no other label.
pub fn spots(lines: [Line]) -> List<Vec2> {
  var placed = List<Vec2>()
  for wire in cable.cables(lines) { placed.push(find_room(wire, placed) else wire.ground(0.5)) }
  placed
}

// Looks along the line from its middle outward.
fn find_room(wire: Cable, placed: [Vec2]) -> Vec2? {
  for drop in drops {
    for step in 0..15 {
      for along in [0.5 + F32(step) / 40, 0.5 - F32(step) / 40] {
        spot = wire.ground(along) + vec2(0, drop)
        if is_clear(spot, placed) { return spot }
      }
    }
  }

  none
}

fn is_clear(spot: Vec2, placed: [Vec2]) -> Bool {
  middle = spot + vec2(0, label_size.y / 2)
  not placed.any(other => is_within(other - spot, label_size))
    and not Place.all.any(place => is_within(place.at() - middle, label_size / 2))
}

fn is_within(offset: Vec2, reach: Vec2) -> Bool {
  offset.x.abs() < reach.x and offset.y.abs() < reach.y
}

// These are in pixels. A caption of three lines covers this much of the map's south.
const caption_height = 86

// If there's no room right beside their label, the buttons may go this far from it.
const widest_gap = 200

// The pixels that the widest label takes up, with a wrench and two figures of four digits. Its
// font follows the map's size, as in viewport.css.
pub fn widest_label(pixels_per_km: F32) -> Vec2 {
  vec2(11, 1.85) * (pixels_per_km * 1.54).clamp(10, 15)
}

// In pixels, as overlay.css draws them. A permanent line has one button, and a bypass has two.
fn buttons_size(id: Size, is_for_touch: Bool) -> Vec2 {
  height: F32 = if is_for_touch { 36 } else { 26 }
  vec2(84, if map.is_bypass(id) { 2 * height + 4 } else { height })
}

// In pixels, from the map's top left corner.
pub data Patch { low: Vec2, high: Vec2 }

fn Patch.holds(self, middle: Vec2, size: Vec2) -> Bool {
  is_within(middle - (@low + @high) / 2, (@high - @low - size) / 2)
}

// How many pixels the middle of a chosen line's buttons lies from the middle of its label. They
// leave every label room to grow, so they don't move as its figures change. While the label is in
// the `window`, which on a phone shows only part of the map, they stay in there too.
pub fn buttons_offset(
  chosen: Size,
  placed: [Vec2],
  pixels_per_km: F32,
  is_for_touch: Bool,
  window: Patch,
) -> Vec2 {
  label = widest_label(pixels_per_km)
  size = buttons_size(chosen, is_for_touch)
  middles = placed.map(spot => spot * pixels_per_km + vec2(0, label.y / 2))
  (own, clearance) = (middles[chosen], (label + size) / 2)

  // In the south, the caption and the map's edge leave no room below the label.
  corner = vec2(map.width, map.height) * pixels_per_km
  south = max(corner.y - caption_height, own.y + label.y / 2)
  var room = Patch { low: vec2(0, 0), high: vec2(corner.x, south) }
  if window.holds(own, -label) {
    room = Patch { low: room.low.max(window.low), high: room.high.min(window.high) }
  }

  for gap in 4..=widest_gap by 8 {
    for offset in around(clearance + F32(gap)) {
      is_in_view = room.holds(own + offset, size)
      if is_in_view and not middles.any(other => is_within(own + offset - other, clearance)) {
        return offset
      }
    }
  }

  // They'll have to cover a label, but they can still be in view.
  offset = vec2(0, if own.y > (room.low.y + room.high.y) / 2 { -clearance.y } else { clearance.y })
  (own + offset).max(room.low + size / 2).min(room.high - size / 2) - own
}

// Points round a rectangle: first the middle of each side, and then on toward the corners.
fn around(reach: Vec2) -> List<Vec2> {
  var points = List<Vec2>()
  for step in 0..=16 {
    for along in [F32(step) / 16, F32(-step) / 16] {
      for point in [vec2(along, 1), vec2(along, -1), vec2(1, along), vec2(-1, along)] {
        points.push(point * reach)
      }
    }
  }

  points
}
