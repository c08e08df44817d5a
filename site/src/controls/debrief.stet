// The sentences that tell the player how a shift is going, and how it went.
import ../game/attempt { Attempt, Ending }
import ../game/bests { Best }
import ../game/chores { Chores }
import ../game/game { Game, News }
import ../game/shifts { Shift }
import ../game/trips { Cause, Surge }
import ../game/weather { clock_text }
import ./captions { line_name }

pub fn cable_text(shift: Shift) -> Text {
  if shift.cable == 0 { "no cable" } else { "{shift.cable} km of cable" }
}

pub data Goal { text: Text, is_met: Bool = false }

// There are always five, of one line each, so the levers below them never move.
pub fn goals(game: Game) -> List<Goal> {
  chores = Chores.of(game)
  [
    goal(chores.worn, game, "Every job is mended", "has to be mended", "lines have to be mended"),
    goal(chores.open, game, "Every line is on", "has to be back on", "lines have to be back on"),
    match chores.bypasses.size {
      0 => Goal { text: "No bypass is strung", is_met: true }
      1 => Goal { text: "The bypass has to come in" }
      else => Goal { text: "{chores.bypasses.size} bypasses have to come in" }
    },
    goal(chores.overloaded, game, "No line is overloaded", "is overloaded", "lines are overloaded"),
    if chores.dark == 0 {
      Goal { text: "No district is dark", is_met: true }
    } else {
      Goal { text: "{chores.dark.with_noun("district is", "districts are")} dark" }
    },
  ]
}

fn goal(lines: [Size], game: Game, met: Str, of_one: Str, of_several: Str) -> Goal {
  match lines {
    [] => Goal { text: met, is_met: true }
    [id] => Goal { text: "{line_name(id, game.grid)} {of_one}" }
    else => Goal { text: "{lines.size} {of_several}" }
  }
}

pub table headline(ending: Ending) -> Str {
  :won         => "Shift won"
  :out_of_time => "Lost: out of time"
  :gave_up     => "Lost: you gave up"
}

// What cost a win its stars, or what a loss left undone.
pub fn findings(attempt: Attempt, game: Game) -> List<Text> {
  if attempt.ending == :won { stars_lost(attempt) } else { left_undone(game) }
}

fn stars_lost(attempt: Attempt) -> List<Text> {
  var found = List<Text>()
  if attempt.went_dark { found.push("A district went dark, which leaves one star.") }
  if attempt.has_tripped {
    found.push("A line tripped, which leaves one star.")
  } else if attempt.got_hot {
    found.push("A line got hot, which cost a star.")
  }

  if found.is_empty() { ["No line got hot, and no district went dark."] } else { found }
}

fn left_undone(game: Game) -> List<Text> {
  (chores, grid) = (Chores.of(game), game.grid)
  if chores.are_done() {
    return ["Nothing was left undone, but only a tick can win a shift."]
  }

  states: List<(Str, List<Size>)> = [
    ("worn", chores.worn),
    ("off", chores.open.filter(id => grid.lines[id].breaker == :off)),
    ("tripped", chores.open.filter(id => grid.lines[id].breaker == :tripped)),
    ("strung", chores.bypasses),
    ("overloaded", chores.overloaded),
  ]

  var found = List<Text>()
  for (state, lines) in states {
    if lines.is_empty() { continue }
    verb = if lines.size == 1 { "is" } else { "are" }
    found.push("{listed(lines.map(id => line_name(id, grid)))} {verb} still {state}.")
  }

  if chores.dark > 0 {
    found.push("{chores.dark.with_noun("district is", "districts are")} still dark.")
  }

  found
}

pub fn best_time(shift: Shift, best: Best) -> Text { clock_text(shift.start() + best.ticks) }

pub fn best_text(shift: Shift, best: Best) -> Text {
  "{best.stars.with_noun("star", "stars")}, at {best_time(shift, best)}"
}

pub fn word_on_best(attempt: Attempt, best: Best?, is_new: Bool) -> Text {
  if attempt.ending != :won { return "A loss sets no best." }
  if attempt.was_helped { return "Ingrid made a move, so this sets no best." }
  if best is some(kept) and not is_new {
    return "Your best is still {best_text(attempt.shift, kept)}."
  }

  "That's your new best."
}

pub fn explain(surge: Surge) -> Text {
  "It went from {surge.before}% to {surge.after}% {blame(surge.cause)}."
}

fn blame(cause: Cause) -> Text {
  match cause {
    :switched_off(line) => "when {line.name()} was switched off"
    :switched_on(line) => "when {line.name()} was switched on"
    :strung(line) => "when {line.name()} was strung"
    :reeled_in(line) => "when {line.name()} was reeled in"
    :lever(plant, megawatts) => "when {plant.name} was set to {megawatts} MW"
    :breakers(moved) => {
      (tripped, closed) =
        (moved.filter(it => it.what == :tripped), moved.filter(it => it.what == :reclosed))
      var clauses = List<Text>()
      if not tripped.is_empty() { clauses.push("{names_in(tripped)} tripped") }
      if not closed.is_empty() { clauses.push("{names_in(closed)} closed again") }
      "when {clauses.join(", and ")}"
    }
    :drift => "because of demand, wind or wear"
  }
}

fn names_in(news: [News]) -> Text { listed(news.map(item => item.line.name())) }

// As in "A, B and C".
pub fn listed(names: [Text]) -> Text {
  if names.size < 2 { return names.join("") }
  "{names[..names.size - 1].join(", ")} and {names[names.size - 1]}"
}
