// The control desk beside the map: the shift, the score, the worn lines, the stations and the
// islands.
import browser
import icons { Icon }
import ../game/attempt { Attempt }
import ../game/crew { mending_ticks }
import ../game/map { Plant }
import ../game/orders { cable_left }
import ../game/weather
import ../grid/balances { list_islands }
import ../session
import ./captions
import ./debrief
import ./hand
import ./help
import ./shift_dialogs
import ./touches { Slider }

pub view Desk() {
  <aside class.in-shift={session.attempt is not none}>
    <header>
      <h1>"Take the Line Out"</h1>
      <UndoButton/>
      <button
        class="ghost icon"
        aria-label="Pause"
        aria-pressed={session.is_paused}
        on.click={session.toggle_pause()}
      >
        <Icon name={if session.is_paused { icons.play } else { icons.pause }}/>
      </button>
      <button class="ghost icon" aria-label="Help" on.click={help.open()}>
        <Icon name={icons.circle_question_mark}/>
      </button>
      <p class="clock">{weather.clock_text(session.game.time)}</p>
      <button class="primary shifts" on.click={shift_dialogs.open_list()}>
        <Icon name={icons.star}/>
        "Shifts"
      </button>
    </header>
    if session.attempt is some(attempt) { <ShiftCard attempt={attempt}/> } else { <Scoreboard/> }
    <WornLines/>
    <section>
      <h2>"Generation"</h2>
      for plant in Plant.all { <Lever plant={plant}/> }
    </section>
    <Reel/>
    <Engineer/>
    <Islands/>
    if session.attempt is not none { <Scoreboard/> }
  </aside>
}

// A press hides a tooltip, but a refused undo's has to go on counting down. So new words get a new
// button, which brings it back and takes over the focus. `autofocus` would scroll the page to it.
view UndoButton() {
  var has_focus = false

  task lose_focus_when_disabled {
    run while session.undo_tip is none

    @has_focus = false
  }

  <button
    key={session.undo_tip}
    class="ghost icon"
    aria-label="Undo"
    data-tip={session.undo_tip}
    data-tip-side="left"
    disabled={session.undo_tip is none}
    on.mount={if @has_focus { element.focus(prevent_scroll: true) }}
    on.focus={@has_focus = true}
    on.blur={@has_focus = false}
    on.click={session.undo()}
  >
    <Icon name={icons.undo_2}/>
  </button>
}

view ShiftCard(attempt: Attempt) {
  shift = attempt.shift

  <section class="shift" aria-label="This shift">
    <div class="title">
      <h3>{shift.title}</h3>
      if attempt.ticks == 0 and session.is_paused and not attempt.is_over() {
        <button class="small primary" on.click={session.toggle_pause()}>"Start"</button>
      }
      // It's one button, so the focus can come back to it from the report.
      <button
        class="small"
        on.click={if session.is_over { shift_dialogs.open_report() } else { session.give_up() }}
      >
        if attempt.is_over() { "Report" } else { "Give up" }
      </button>
    </div>
    <small class="deadline">
      "Deadline {weather.clock_text(shift.deadline())} · {debrief.cable_text(shift)}"
    </small>
    <progress aria-label="Time used" max={shift.ticks()} value={attempt.ticks}></progress>
    <ul aria-label="What's left to do">
      for at, goal in debrief.goals(session.game) key at {
        <li class.met={goal.is_met}>
          <i>
            <Icon name={if goal.is_met { icons.check } else { icons.circle }}/>
          </i>
          <span>{goal.text}</span>
        </li>
      }
    </ul>
  </section>
}

view Scoreboard() {
  score = session.game.score

  <dl>
    <div><dt>"Mended"</dt><dd>"{score.mended}"</dd></div>
    <div tabindex="0" data-tip="Repairs since the last trip or blackout. A streak raises the fee.">
      <dt>"Streak"</dt><dd>"{score.streak}"</dd>
    </div>
    <div tabindex="0" data-tip="Fees and sales, less fuel and fines for dark districts">
      <dt>"Crowns"</dt><dd>{score.crowns().with_commas()}</dd>
    </div>
  </dl>
}

view WornLines() {
  game = session.game

  <section>
    <h2>"Worn lines"</h2>
    if game.wear.jobs.is_empty() {
      <p class="job muted">
        if game.wear.is_endless { "None for now." } else { "None left." }
      </p>
    }
    for job in game.wear.jobs {
      <button class="plain job" on.click={hand.choose(job.line)}>
        <span>{captions.line_name(job.line, game.grid)}</span>
        if game.crew.duty is :mending(id, ticks) and id == job.line {
          <progress aria-label="Repair" max={mending_ticks} value={ticks}></progress>
        } else {
          <small>"bears {game.grid.lines[job.line].rating} MW"</small>
        }
      </button>
    }
  </section>
}

view Lever(plant: Plant) {
  station = session.game.grid.stations[Int(plant)]
  is_off_target = plant != :dam and station.output != station.target

  <div class="lever plant-{plant.name}">
    <span>{plant.title}</span>
    if plant == :dam {
      <small>"makes up the rest"</small>
    } else {
      <Slider
        aria-label={plant.title}
        min="0"
        max={plant.capacity}
        step="5"
        setting={station.target}
        disabled={session.is_over}
        on.set={session.give(:set_target(plant, value))}
      />
    }
    <div class="figures">
      if is_off_target { <small>"gives "</small> }
      <span class="megawatts">"{station.output} MW"</span>
      if is_off_target { <p><small>"set to {station.target} MW"</small></p> }
    </div>
  </div>
}

view Reel() {
  limits = session.game.limits
  left = cable_left(session.game.grid.lines, limits)

  <section>
    <h2>
      "Bypass cable"
      <span class="cable">
        if limits.cable == 0 { "none" } else { "{left} of {limits.cable} km" }
      </span>
    </h2>
    if limits.cable > 0 { <small>"Drag from one town or station to another."</small> }
  </section>
}

view Engineer() {
  <section>
    <h2>"Ingrid, the engineer"</h2>
    <p class="speech" role="status">{session.engineer_says}</p>
    <div class="row">
      <button class="small" on.click={session.ask_for_hint()}>"Ask for a hint"</button>
      <label class="end">
        <input
          type="checkbox"
          role="switch"
          checked={session.is_engineer_on_duty}
          on.change={session.toggle_engineer()}
        />
        "Let her play"
      </label>
    </div>
  </section>
}

view Islands() {
  <section>
    <h2>"Islands" <span>"made = used"</span></h2>
    for island in list_islands(session.game.grid) key island.root {
      <p class="island">
        <span>"{captions.island_name(island)} "</span>
        <span>"{island.generated} = {island.used} MW"</span>
      </p>
    }
  </section>
}
