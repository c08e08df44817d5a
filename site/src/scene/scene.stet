// The picture of a game. It only reads the game, so nothing here can break the grid's rules.
import browser
import gpu
import graphics as g
import shading { Camera2d, transparent }
import ../game/game { Game, News }
import ../game/weather { ticks_per_day, ticks_per_hour }
import ./cable
import ./camera
import ./film
import ./forest
import ./ground
import ./helicopter { Helicopter }
import ./land { Relief }
import ./marks { Marks }
import ./pulses { Pulses }
import ./scenery
import ./sketch { Lighting, Shape, Sketch }
import ./sky { Sky }
import ./sparks { Sparks }
import ./stations { Stations }
import ./towns { Towns }
import ./wires

// All that only has to be made again when the window's size changes.
data Backdrop { view: Camera2d, relief: g.Texture, trees: gpu.Buffer<Shape> }

fn Backdrop.new(width: g.Extent, height: g.Extent) -> Backdrop {
  view = camera.view(F32(width), F32(height))
  relief = land.survey(view, width, height)
  Backdrop { view, relief, trees: forest.plant(view, relief) }
}

pub type Scene {
  backdrop: Backdrop,
  towns: Towns,
  stations: Stations,
  pulses: Pulses,
  sparks: Sparks = Sparks(),
  aircraft: Helicopter = Helicopter(),
  time: F64 = 0.0,
}

pub fn Scene.new(game: Game) -> Scene {
  Scene {
    backdrop: Backdrop(1, 1),
    towns: Towns(game.grid.districts),
    stations: Stations(),
    pulses: Pulses(game.grid),
  }
}

pub fn Scene.step(edit self, game: Game, news: [News], seconds: F32) {
  @time += seconds
  @towns.step(game.grid.districts, seconds)
  @stations.step(game.grid.stations, seconds)
  @pulses.step(game.grid, seconds)
  @aircraft.step(game.crew, seconds)
  for item in news { @sparks.announce(item) }
  @sparks.step(game, seconds)
}

pub fn Scene.draw(edit self, canvas: HTMLCanvasElement, game: Game, marks: Marks) {
  var frame = g.Frame.new(canvas)
  if (frame.width, frame.height) != (@backdrop.relief.width, @backdrop.relief.height) {
    @backdrop = Backdrop(frame.width, frame.height)
  }

  sky = Sky(F32(game.time % ticks_per_day) / ticks_per_hour, F32(@time))
  var things = Sketch {}, lamps = Sketch {}
  cables = cable.cables(game.grid.lines)
  scenery.draw_ferry(edit things, edit lamps, sky.time)
  @towns.draw(edit things, edit lamps, sky.time)
  @stations.draw(edit things, edit lamps, sky.time)
  helicopter.draw_pad(edit things, edit lamps)
  marks.draw(edit things, cables, sky.time)
  wires.draw(edit things, edit lamps, game.grid, cables)
  @pulses.draw(edit things, edit lamps, game.grid, cables)
  @aircraft.draw(edit things, edit lamps, sky.time)
  @sparks.draw(edit things, edit lamps)
  scenery.draw_snow(edit things, @backdrop.view, sky.time)

  picture = @backdrop.render(edit frame, sky, things, lamps)
  film.develop(frame, picture)
}

fn Backdrop.render(
  self,
  edit frame: g.Frame,
  sky: Sky,
  things: Sketch,
  lamps: Sketch,
) -> g.Texture {
  (view, relief) = (@view, @relief)
  lamplight = frame.render_to_texture(
    (frame.width + 3) / 4,
    (frame.height + 3) / 4,
    transparent,
    (edit pass) => {
      pass.camera = view
      sketch.draw_light(edit pass, gpu.Buffer.of(lamps.shapes), 2)
    },
  )

  pixel_size = view.size.y / F32(frame.height)
  lighting = Lighting { view, pixel_size, daylight: sky.glow + sky.beam * 0.25, lamps: lamplight }
  frame.render_to_texture(frame.width, frame.height, transparent, (edit pass) => {
    pass.camera = view
    pass.fill(pixel => {
      here = Relief.of(relief.sample(pixel.uv))
      ground.color_at(pixel.position_2d(), here, sky, lamplight.sample(pixel.uv).rgb())
    })

    sketch.draw(edit pass, @trees, lighting)
    sketch.draw(edit pass, gpu.Buffer.of(things.shapes), lighting)
  })
}
