// The page, which moves the game on and draws it at every frame.
import browser
import gpu
import graphics
import widgets/toasts
import widgets/tooltips
import ./controls/desk { Desk }
import ./controls/hand
import ./controls/help { Help }
import ./controls/overlay { CaptionBar, Overlay }
import ./scene/marks { Marks }
import ./scene/scene { Scene }
import ./session

var screen: HTMLCanvasElement? = none
var has_gpu: Bool? = none

// A browser may take its GPU away, as after a long sleep, and then have none for a while.
task find_gpu {
  loop {
    @has_gpu = await gpu.start()
    if @has_gpu == true {
      await gpu.lost()
      @has_gpu = none
    }

    await sleep(2s)
  }
}

task play {
  run while @has_gpu == true and @screen is some(canvas)

  var scene = Scene(session.game)
  var last_frame = await Window.next_frame()
  loop {
    now = await Window.next_frame()

    // A hidden tab gets no frames, so the gap is limited.
    seconds = min(now - last_frame, 250.0) / 1000.0
    last_frame = now

    // The pulses keep running during a pause, so the player can still see what a change does.
    news = session.advance(if session.is_paused or help.is_open { 0.0 } else { seconds })
    scene.step(session.game, news, F32(seconds))
    graphics.resize_to_display(canvas)
    marks = Marks {
      chosen_line: hand.chosen_line,
      forecast: hand.forecast,
      bypass_start: hand.bypass_start,
      loose_end: hand.loose_end,
    }

    scene.draw(canvas, session.game, marks)
  }
}

view Page() {
  <main class="dark" on.keydown={help.hear(event)}>
    <div class="window">
      <div class="stage">
        <canvas
          role="img"
          aria-label="A power grid in a snowy fjord"
          on.mount={@screen = element}
        ></canvas>
        if @has_gpu == true { <Overlay/> }
        if @has_gpu == false {
          <p class="no-gpu" role="alert">"This page needs a browser with WebGPU."</p>
        }
      </div>
    </div>
    if @has_gpu == true { <CaptionBar/> <Desk/> }
    <Help/>
    <toasts.ToastList/>
    <tooltips.Tooltips/>
  </main>
}
