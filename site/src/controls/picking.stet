// What's under the pointer.
import shading { Vec2 }
import ../game/map { Place }
import ../grid/line { Line }
import ../scene/cable

const line_reach: F32 = 3.5

// Roughly how far a place's buildings spread.
pub fn radius_of(place: Place) -> F32 { 3.5 + F32(place.districts) * 0.5 }

pub fn place_near(point: Vec2) -> Place? {
  Place.all.first_where(place => (place.at() - point).length() < radius_of(place) + 2)
}

pub fn line_near(point: Vec2, lines: [Line]) -> Size? {
  var nearest: Size? = none, least = line_reach
  for id, wire in cable.cables(lines) {
    for along in wire.points() {
      distance = (along - point).length()
      if distance < least { (nearest, least) = (id, distance) }
    }
  }

  nearest
}
