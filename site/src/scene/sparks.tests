import ../game/map { Place }
import ./cable

test "a bypass that trips throws its own sparks, and the line beside it doesn't" {
  lines = map.lines + [map.bypass(:highfell, :elk_ford)]
  var sparks = Sparks()
  sparks.announce(News { line: lines[17], what: :tripped, is_bypass: true })
  expect fly_from(cable.cables(lines)[17], sparks)
}

fn fly_from(wire: cable.Cable, sparks: Sparks) -> Bool {
  sparks.flying.size > 0 and sparks.flying.all(spark => (spark.at - wire.point(0.5)).length() < 0.1)
}

test "any news of any line is shown on that line" {
  var lines = copy map.lines
  for from in Place.all {
    for to in Place.all {
      if from != to { lines.push(map.bypass(from, to)) }
    }
  }

  what = each(Happening.tripped, Happening.reclosed, Happening.worn, Happening.mended(500))
  for id, wire in cable.cables(lines) {
    var sparks = Sparks()
    sparks.announce(News { line: lines[id], what, is_bypass: map.is_bypass(id) })
    expect fly_from(wire, sparks)
  }
}
