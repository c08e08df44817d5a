// The list of shifts, the briefing that begins each, and the report that ends it.
import icons { Icon }
import widgets/dialog { Dialog }
import ../game/map
import ../game/shifts { Shift }
import ../game/weather { clock_text }
import ../session
import ./debrief { cable_text }
import ./hand
import ./report { Report, StarRow }

type Showing = list | briefing(Shift) | report

var showing: Showing? = none
pub live is_open = @showing is not none

pub fn open_list() { @showing = :list }

pub fn open_report() { @showing = :report }

task report_at_the_end {
  run while session.is_over

  hand.let_go()
  open_report()
}

fn close() { @showing = none }

fn start(shift: Shift?) {
  hand.let_go()
  session.start(shift)
  @showing = shift.map(chosen => Showing.briefing(chosen))
}

table briefing_for(shift: Shift) -> Str {
  :share_the_load  => "It's nearly the evening peak, and the other lines into Havnby can't take this one's load. Make more of the power nearer to the towns."
  :too_much_wind   => "It's a wild night at Gannet Head, and without this line its power has only one way out. More isn't always better."
  :end_of_the_line => "Ensom hangs on a single line, and Ostdal's is hard to spare. There's only enough cable for one bypass at a time."
  :wait_for_night  => "This trunk carries too much to be spared in the evening. The towns use less at night, but the line weakens while you wait."
  :big_three       => "All three trunks from the dam are worn, and the winter is deepening. Look for one bypass that can stand in for each of them."
}

pub view ShiftDialogs() {
  match @showing {
    some(:list) => <ShiftList/>
    some(:briefing(shift)) => <Briefing shift={shift}/>
    some(:report) => <ReportDialog/>
    none => {}
  }
}

view ShiftList() {
  <Dialog class="shift-dialog" aria-label="Choose a shift" on.close={close()}>
    <div class="stack">
      <header>
        <hgroup>
          <h2>"Choose a shift"</h2>
          <p>"Mend the worn lines and put the grid back as it was, before the deadline."</p>
        </hgroup>
        <CloseButton/>
      </header>
      <div class="choices">
        for shift in Shift.all {
          hours = "{clock_text(shift.start())} · {shift.hours} hours"
          best = session.bests.at(shift)
          <button
            class="plain choice"
            aria-label={shift.title}
            aria-description="{hours}, {cable_text(shift)}. {if best is some(won) { "Best: {debrief.best_text(shift, won)}" } else { "No best yet" }}"
            autofocus={shift == (session.attempt?.shift else Shift.share_the_load)}
            on.click={start(shift)}
          >
            <span class="numeral">"{Int(shift) + 1}"</span>
            <span class="about">
              <b>{shift.title}</b><small>"{hours} · " <span>{cable_text(shift)}</span></small>
            </span>
            <span class="best">
              <StarRow count={best?.stars else 0}/>
              <small>
                if best is some(won) { {debrief.best_time(shift, won)} } else { "No best yet" }
              </small>
            </span>
          </button>
        }
        <button class="plain choice" aria-label="Free play" on.click={start(none)}>
          <span class="numeral"><Icon name={icons.infinity}/></span>
          <span class="about">
            <b>"Free play"</b><small>"No deadline, and lines keep wearing out"</small>
          </span>
        </button>
      </div>
    </div>
  </Dialog>
}

view CloseButton() {
  <button class="ghost icon" aria-label="Close" on.click={close()}><Icon name={icons.x}/></button>
}

view Briefing(shift: Shift) {
  <Dialog class="shift-dialog" aria-label="Briefing" on.close={close()}>
    <div class="stack">
      <hgroup>
        <h2>{shift.title}</h2>
        <p>{clock_text(shift.start())}</p>
      </hgroup>
      <p class="speech">{briefing_for(shift)}</p>
      <dl class="terms">
        <dt>"Mend"</dt>
        <dd>{debrief.listed(shift.worn.map(id => map.name_of(map.lines[id])))}</dd>
        <dt>"Deadline"</dt>
        <dd>{clock_text(shift.deadline())}</dd>
        <dt>"Cable"</dt>
        <dd>
          if shift.cable == 0 {
            "None"
          } else {
            "{shift.cable} km, but never beside a permanent line"
          }
        </dd>
        <dt>"To win"</dt>
        <dd>"End with every line on, no bypass, no overload and no district dark."</dd>
      </dl>
      <p class="muted">
        "The clock is paused, so you can plan and give orders before you press Start."
      </p>
      <button class="primary" on.click={close()}>"To the grid"</button>
    </div>
  </Dialog>
}

view ReportDialog() {
  attempt = session.attempt else return
  ending = attempt.ending else return

  <Dialog class="shift-dialog report" aria-label="Report" on.close={close()}>
    <div class="stack pages"><Report attempt={attempt} ending={ending}/></div>
    <footer>
      <button class.primary={ending != :won} on.click={start(attempt.shift)}>"Try again"</button>
      <button class.primary={ending == :won} on.click={open_list()}>"Shifts"</button>
      <button class="ghost" on.click={close()}>"See the map"</button>
    </footer>
  </Dialog>
}
