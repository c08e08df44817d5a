// The sentences that tell the player how a shift went.
import ../game/game { News }
import ../game/map
import ../game/trips { Cause, Surge }
import ./captions { full_name }

pub fn explain(surge: Surge) -> Text {
  "It went from {surge.before}% to {surge.after}% {blame(surge.cause)}."
}

fn blame(cause: Cause) -> Text {
  match cause {
    :order(order, lines) => match order {
      :switch_off(id) => "when {full_name(lines[id], map.is_bypass(id))} was switched off"
      :switch_on(id) => "when {full_name(lines[id], map.is_bypass(id))} was switched on"
      :reel_in(id) => "when {full_name(lines[id], true)} was reeled in"
      :string_bypass(from, to) => "when {full_name(map.bypass(from, to), true)} was strung"
      :set_target(plant, megawatts) => "when {plant.name} was set to {megawatts} MW"
    }
    :breakers(moved) => {
      (tripped, closed) =
        (moved.filter(it => it.what == :tripped), moved.filter(it => it.what == :reclosed))
      var clauses = List<Text>()
      if not tripped.is_empty() { clauses.push("{names_in(tripped)} tripped") }
      if not closed.is_empty() { clauses.push("{names_in(closed)} closed again") }
      "when {clauses.join(", and ")}"
    }
    :drift => "because of demand, wind or wear"
  }
}

fn names_in(news: [News]) -> Text {
  listed(news.map(item => full_name(item.line, item.is_bypass)))
}

// As in "A, B and C".
pub fn listed(names: [Text]) -> Text {
  if names.size < 2 { return names.join("") }
  "{names[..names.size - 1].join(", ")} and {names[names.size - 1]}"
}
