// The picture of a game. It only reads the game, so nothing here can break the grid's rules.
import browser
import graphics as g
import shading { Camera2d, black }
import ../game/game { Game }
import ../game/weather { ticks_per_day, ticks_per_hour }
import ./camera
import ./ground
import ./land { Relief }
import ./sky { Sky }

// All that only has to be made again when the window's size changes.
data Backdrop { view: Camera2d, relief: g.Texture }

fn Backdrop.new(width: g.Extent, height: g.Extent) -> Backdrop {
  view = camera.view(F32(width), F32(height))
  relief = land.survey(view, width, height)
  Backdrop { view, relief }
}

pub type Scene { backdrop: Backdrop, time: F64 = 0.0 }

pub fn Scene.new() -> Scene { Scene { backdrop: Backdrop(1, 1) } }

pub fn Scene.step(edit self, seconds: F32) {
  @time += seconds
}

pub fn Scene.draw(edit self, canvas: HTMLCanvasElement, game: Game) {
  var frame = g.Frame.new(canvas)
  if (frame.width, frame.height) != (@backdrop.relief.width, @backdrop.relief.height) {
    @backdrop = Backdrop(frame.width, frame.height)
  }

  sky = Sky(F32(game.time % ticks_per_day) / ticks_per_hour, F32(@time))
  (view, relief) = (@backdrop.view, @backdrop.relief)
  frame.render_to_screen(black, (edit pass) => {
    pass.camera = view
    pass.fill(pixel => ground.color_at(pixel.position_2d(), Relief.of(relief.sample(pixel.uv)), sky, black))
  })
}
