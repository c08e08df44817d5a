import ../game/orders { cable_left }

// On a phone, a label such as "100% → 166%" is 17 km across and 4 km deep.
fn expect_legible(id: Size, lines: [Line], placed: [Vec2]) {
  spot = placed[id]

  // Earlier bypasses may have taken all the room on its own line.
  reach: F32 = if id <= map.lines.size { 3.5 } else { 8 }
  expect cable.cables(lines)[id].points().any(point => (point - spot).length() < reach)
  for other in placed[..id] {
    expect (other.x - spot.x).abs() >= 17 or (other.y - spot.y).abs() >= 4
  }

  for place in Place.all {
    expect (place.at().x - spot.x).abs() >= 8.5 or not (0 < place.at().y - spot.y < 4)
  }
}

// Returns how many layouts it tried.
fn try_more_bypasses(lines: [Line]) -> Int {
  var tried = 1
  (before, left) = (spots(lines), cable_left(lines))
  for from in Place.all {
    for to in Place.all {
      if from == to or map.distance(from, to) > left { continue }
      if lines[map.lines.size..].any(line => line.joins(from.site(), to.site())) { continue }
      more = lines + [map.bypass(from, to)]
      after = spots(more)
      expect after[..lines.size] == before
      expect_legible(lines.size, more, after)
      tried += try_more_bypasses(more)
    }
  }

  tried
}

test "whatever bypasses are strung, each label is by its line, and covers no other label or place" {
  set_time_limit(120s)
  for id in 0..map.lines.size { expect_legible(id, map.lines, spots(map.lines)) }
  expect try_more_bypasses(map.lines) > 60_000
}
