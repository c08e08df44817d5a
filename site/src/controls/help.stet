// How to play, and the keyboard's shortcuts.
import widgets/dialog { Dialog }
import widgets/shortcuts { Command }
import ../session
import ./hand
import ./shift_dialogs

type Action = pause | undo | let_go | hand_over | list_shifts | show_help

live commands = [
  Command { id: Action.pause, label: "Pause or resume", keys: "p" },
  Command { id: Action.undo, label: "Undo the last order", keys: "u" },
  Command { id: Action.let_go, label: "Let go of a line or a cable", keys: "escape" },
  Command { id: Action.hand_over, label: "Hand over to Ingrid, or take over", keys: "i" },
  Command { id: Action.list_shifts, label: "Choose a shift", keys: "s" },
  Command { id: Action.show_help, label: "Show this help", keys: "?" },
]

var listener = shortcuts.Listener()
pub var is_open = false

pub fn open() { @is_open = true }

pub fn hear(key: KeyEvent) {
  wanted = @listener.press(key, @commands) else return
  match wanted {
    :pause => session.toggle_pause()
    :undo => session.undo()
    :let_go => hand.let_go()
    :hand_over => session.toggle_engineer()
    :list_shifts => shift_dialogs.open_list()
    :show_help => open()
  }
}

pub view Help() {
  if @is_open {
    <Dialog class="help" aria-label="How to play" on.close={@is_open = false}>
      <div class="stack">
        // With the focus on the button at its end, the help would open scrolled to there.
        <h2 tabindex="-1" autofocus style.outline="none">"How to play"</h2>
        <p>
          "The crew can only mend a worn line once you've switched it off. But you can't tell its power "
          "where to go instead. It divides among every other path, by how easily each conducts."
        </p>
        <p>
          <b>"Choose a line"</b>
          " to see what every other would carry without it. One that stays over 100% heats up and trips, and then its load falls on the rest."
        </p>
        <p>
          <b>"Let a hot line cool."</b>
          " You can always switch a line off. But while it has any heat from an overload, you can't switch it back on, or reel it in."
        </p>
        <p>
          <b>"Shift generation"</b>
          " so that power is made nearer to where it's used. Gas and wood cost money."
        </p>
        <p>
          <b>"String a bypass"</b>
          " by dragging between two places, or tapping each. A short one draws more power than a long one, which doesn't always help. Choose it to reel it in."
        </p>
        <p>
          <b>"Or wait for night,"</b>
          " when the towns use less. But a worn line weakens while you wait, and the winter is getting colder."
        </p>
        <p>
          <b>"Undo"</b>
          " takes back the last order, yours or Ingrid's, unless its line is too hot. There's just one step, and the clock doesn't go back."
        </p>
        <p>
          <b>"Take a shift"</b>
          " for a game that you can win. By its deadline, have its lines mended and every line on, with no bypass, overload or dark district. "
          "Cable is short, and no bypass may run beside a permanent line, since the helicopter needs that air."
        </p>
        <p>
          <b>"Earn three stars"</b>
          " if no line gets hot and no district goes dark. Heat costs one, and a trip or a dark district two. "
          "Hints are free, but if Ingrid makes a move, the shift sets no best."
        </p>
        <shortcuts.Sheet commands={@commands}/>
        <button class="primary" on.click={@is_open = false}>"Back to the grid"</button>
      </div>
    </Dialog>
  }
}
