import ../game/line_key { LineKey }
import ../game/line_numbers { first_bypass }
import ../game/map { Place }
import ./cable

test "a bypass that trips throws its own sparks, and the line beside it doesn't" {
  lines = map.lines + [map.bypass(:highfell, :elk_ford)]
  var sparks = Sparks()
  sparks.announce(News { line: LineKey.of_bypass(:highfell, :elk_ford), what: :tripped })
  expect fly_from(cable.cables(lines)[first_bypass], sparks)
}

fn fly_from(wire: cable.Cable, sparks: Sparks) -> Bool {
  sparks.flying.size > 0 and sparks.flying.all(spark => (spark.at - wire.point(0.5)).length() < 0.1)
}

test "any news of any line is shown on that line" {
  var lines = copy map.lines
  for from in Place.all {
    for to in Place.all {
      if from != to { lines.push(map.bypass(from, to)) }
    }
  }

  what = each(Happening.tripped, Happening.reclosed, Happening.worn, Happening.mended(500))
  for id, wire in cable.cables(lines) {
    var sparks = Sparks()
    sparks.announce(News { line: LineKey.of(id, lines), what })
    expect fly_from(wire, sparks)
  }
}
