import ../game/orders { cable_left, free_play }

// On a phone, a label such as "100% → 166%" is 17 km across and 4 km deep.
fn expect_legible(id: Size, lines: [Line], placed: [Vec2]) {
  spot = placed[id]

  // Earlier bypasses may have taken all the room on its own line.
  reach: F32 = if id <= map.lines.size { 3.5 } else { 8 }
  expect cable.cables(lines)[id].points().any(point => (point - spot).length() < reach)
  for other in placed[..id] {
    expect (other.x - spot.x).abs() >= 17 or (other.y - spot.y).abs() >= 4
  }

  for place in Place.all {
    expect (place.at().x - spot.x).abs() >= 8.5 or not (0 < place.at().y - spot.y < 4)
  }
}

// Returns how many layouts it tried.
fn try_more_bypasses(lines: [Line]) -> Int {
  var tried = 1
  (before, left) = (spots(lines), cable_left(lines, free_play))
  for from in Place.all {
    for to in Place.all {
      if from == to or map.distance(from, to) > left { continue }
      if lines[map.lines.size..].any(line => line.joins(from.site(), to.site())) { continue }
      more = lines + [map.bypass(from, to)]
      after = spots(more)
      expect after[..lines.size] == before
      expect_legible(lines.size, more, after)
      tried += try_more_bypasses(more)
    }
  }

  tried
}

test "whatever bypasses are strung, each label is by its line, and covers no other label or place" {
  set_time_limit(120s)
  for id in 0..map.lines.size { expect_legible(id, map.lines, spots(map.lines)) }
  expect try_more_bypasses(map.lines) > 60_000
}

fn Patch.overlaps(self, other: Patch) -> Bool {
  @low.x < other.high.x
    and other.low.x < @high.x
    and @low.y < other.high.y
    and other.low.y < @high.y
}

fn expect_room_for_buttons(lines: [Line], pixels_per_km: F32, is_for_touch: Bool, window: Patch) {
  (placed, widest) = (spots(lines), widest_label(pixels_per_km))
  drawn = placed.map(spot => {
    low = spot * pixels_per_km - vec2(widest.x / 2, 0)
    Patch { low, high: low + widest }
  })

  for id, own in drawn {
    if not own.overlaps(window) { continue }
    middle =
      (own.low + own.high) / 2 + buttons_offset(id, placed, pixels_per_km, is_for_touch, window)
    height: F32 = if is_for_touch { 36 } else { 26 }
    half = vec2(42, if id < map.lines.size { height / 2 } else { height + 2 })
    buttons = Patch { low: middle - half, high: middle + half }
    expect not drawn.any(label => label.overlaps(buttons))

    // A smaller map is more crowded. A phone's has 5 pixels to the kilometer.
    // There's less room still if the window shows only part of it.
    is_cut_off = window.high.x - window.low.x < map.width * pixels_per_km
      or window.high.y - window.low.y < map.height * pixels_per_km
    reach: F32 = if is_cut_off { 200 } else if pixels_per_km >= 6.4 { 5 } else { 120 }
    expect buttons.overlaps(Patch { low: own.low - reach, high: own.high + reach })

    expect buttons.low.x >= 0 and buttons.high.x <= map.width * pixels_per_km

    expect window.low.x <= buttons.low.x and buttons.high.x <= window.high.x
    expect window.low.y <= buttons.low.y and buttons.high.y <= window.high.y

    // A caption of three lines may take the last 86 pixels.
    expect buttons.low.y >= 0 and buttons.high.y <= max(map.height * pixels_per_km - 86, own.high.y)
  }
}

test "with at most one bypass, any line's buttons are near its label, and cover no label" {
  set_time_limit(120s)

  // The narrowest window that has the desk beside the map leaves it 551 pixels.
  pixels_per_km = F32(550 + each(0..=30) * 50) / map.width
  whole_map = Patch { low: vec2(0, 0), high: vec2(map.width, map.height) * pixels_per_km }
  expect_room_with_any_bypass(pixels_per_km, each(false, true), whole_map)
}

test "on a phone, they're in the window too, wherever the map has been scrolled to" {
  set_time_limit(120s)
  (width, height) = each((360, 640), (390, 844), (844, 390))
  scrolled = F32(each(0..=20)) / 20
  low = vec2(F32(max(700 - width, 0)), F32(max(500 - height, 0))) * scrolled
  expect_room_with_any_bypass(5, true, Patch { low, high: low + vec2(F32(width), F32(height)) })
}

fn expect_room_with_any_bypass(pixels_per_km: F32, is_for_touch: Bool, window: Patch) {
  expect_room_for_buttons(map.lines, pixels_per_km, is_for_touch, window)
  for from in Place.all {
    for to in Place.all {
      if from == to or map.distance(from, to) > cable_left(map.lines, free_play) { continue }
      expect_room_for_buttons(
        map.lines + [map.bypass(from, to)],
        pixels_per_km,
        is_for_touch,
        window,
      )
    }
  }
}
