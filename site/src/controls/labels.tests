import ../game/game { Game }
import ../game/map { Place }
import ../game/orders { Order, forecast }

// On a phone, a label such as "100% → 166%" is 17 km across and 4 km deep.
fn expect_all_legible(bypasses: [(Place, Place)]) {
  lines = forecast(Game().grid, bypasses.map(((from, to)) => Order.string_bypass(from, to))).lines
  (placed, wires) = (spots(lines), cable.cables(lines))
  for id, spot in placed {
    expect wires[id].points().any(point => (point - spot).length() < 3.5)
    for other in placed[..id] {
      expect (other.x - spot.x).abs() >= 17 or (other.y - spot.y).abs() >= 4
    }

    for place in Place.all {
      expect (place.at().x - spot.x).abs() >= 8.5 or not (0 < place.at().y - spot.y < 4)
    }
  }
}

test "with any one bypass, each label is on its line, and covers no other label or place" {
  for from in Place.all {
    for to in Place.all { expect_all_legible([(from, to)]) }
  }
}

test "the same goes for as many bypasses as the reel allows" (bypasses: [(Place, Place); 12]) {
  expect_all_legible(bypasses)
}
