// The page, which moves the game on and draws it at every frame.
import browser
import gpu
import graphics
import widgets/toasts
import widgets/tooltips
import ./controls/caption_bar { CaptionBar }
import ./controls/desk { Desk }
import ./controls/hand
import ./controls/help { Help }
import ./controls/markers { Markers }
import ./controls/overlay { Overlay }
import ./controls/shift_dialogs { ShiftDialogs }
import ./controls/tips
import ./controls/touches
import ./scene/marks { Marks }
import ./scene/scene { Scene }
import ./session

// A GPU is `missing` if the browser has never had one, and `lost` if it had one and took it away.
type GpuState = unknown | missing | ready | lost

var screen: HTMLCanvasElement? = none
var gpu_state = GpuState.unknown

// A browser may take its GPU away, as after a long sleep, and then have none for a while.
task find_gpu {
  loop {
    if await gpu.start() {
      @gpu_state = :ready
      await gpu.lost()
      @gpu_state = :lost
    } else if @gpu_state == :unknown {
      @gpu_state = :missing
    }

    await sleep(2s)
  }
}

task play {
  run while @gpu_state == :ready and @screen is some(canvas)
  restart on session.games_started

  var scene = Scene(session.game)
  var last_frame = await Window.next_frame()
  loop {
    now = await Window.next_frame()

    // A hidden tab gets no frames, so the gap is limited.
    seconds = min(now - last_frame, 250.0) / 1000.0
    last_frame = now

    // The pulses keep running during a pause, so the player can still see what a change does.
    is_held = session.is_paused or help.is_open or shift_dialogs.is_open
    news = session.advance(if is_held { 0.0 } else { seconds })
    scene.step(session.game, news, F32(seconds))
    graphics.resize_to_display(canvas)
    marks = Marks {
      chosen_line: hand.chosen_line,
      forecast: hand.forecast,
      bypass_start: hand.bypass_start,
      loose_end: hand.loose_end,
    }

    scene.draw(canvas, session.game, marks)
  }
}

view Page() {
  <main
    class="dark"
    on.mount={tips.keep_current(element)}
    on.keydown={help.hear(event)}
    on.touchstart={touches.note_start(event.handle)}
  >
    <div class="window">
      <div class="stage">
        <canvas
          role="img"
          aria-label="A power grid in a snowy fjord"
          on.mount={@screen = element}
        ></canvas>
        if @gpu_state == :ready { <Overlay/> }
      </div>
    </div>
    match @gpu_state {
      :unknown => {}
      :missing => <p class="no-gpu" role="alert">"This page needs a browser with WebGPU."</p>
      :ready => { <Markers/> <CaptionBar/> <Desk/> }
      :lost => {
        <p class="no-gpu" role="alert">
          "Waiting for the graphics to come back. Your game is paused."
        </p>
      }
    }
    <Help/>
    <ShiftDialogs/>
    <toasts.ToastList/>
    <tooltips.Tooltips/>
  </main>
}
