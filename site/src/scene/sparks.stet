// Sparks, from worn lines, from the crew's torch, and from whatever has just happened to a line.
import math { tau }
import shading { Rgb, Vec2, direction, random, rgb, saturate, vec2 }
import ../game/game { Game, Happening, News }
import ./cable { Cable }
import ./sketch { Sketch, above, shine }

const ember = rgb(4, 1.4, 0.2)
const torch = rgb(2.5, 3.5, 5)

data Spark { at: Vec2, velocity: Vec2, color: Rgb, seconds_left: F32 }

pub type Sparks { flying: List<Spark> = [], seed: Int = 0 }

pub fn Sparks.new() -> Sparks { Sparks {} }

pub fn Sparks.announce(edit self, news: News) {
  wire = Cable.of(news.line)
  match news.what {
    :tripped => @burst(wire, 90, 22, ember * 2)
    :mended(_) => @burst(wire, 60, 14, rgb(0.6, 5, 1.6))
    :worn => @burst(wire, 30, 10, ember)
    :reclosed => @burst(wire, 15, 7, torch)
  }
}

pub fn Sparks.step(edit self, game: Game, seconds: F32) {
  for edit spark in @flying {
    spark.velocity += (vec2(0, 9) - spark.velocity * 1.8) * seconds
    spark.at += spark.velocity * seconds
    spark.seconds_left -= seconds
  }

  @flying.retain(spark => spark.seconds_left > 0)
  wires = cable.cables(game.grid.lines)
  for job in game.wear.jobs {
    if game.grid.flows[job.line] != 0 and @roll() < seconds * 2 {
      @burst(wires[job.line], 9, 7, ember)
    }
  }

  if game.crew.duty is :mending(id, ticks) and ticks > 8 and @roll() < seconds * 14 {
    @burst(wires[id], 3, 8, torch)
  }
}

fn Sparks.burst(edit self, wire: Cable, count: Int, speed: F32, color: Rgb) {
  for _ in 0..count {
    velocity = direction(@roll() * tau) * (@roll() * speed)
    seconds_left = 0.4 + @roll() * (0.4 + speed * 0.05)
    @flying.push(Spark { at: above(wire.ground(0.5), 2.4), velocity, color, seconds_left })
  }
}

fn Sparks.roll(edit self) -> F32 {
  @seed += 1
  random(@seed)
}

pub fn Sparks.draw(self, edit sketch: Sketch, edit lamps: Sketch) {
  for spark in @flying {
    light = spark.color * saturate(spark.seconds_left * 1.5)
    sketch.stroke(spark.at, spark.at - spark.velocity * 0.07, 0.07, shine(light))
    lamps.haze(spark.at, 9, shine(light * 0.003))
  }
}
