// The sentences that tell the player what's happening, and what would happen.
import ../game/game { Game }
import ../game/map { name_of }
import ../game/orders { Order, Refusal, outcome }
import ../grid/balances { Island }
import ../grid/grid { Grid, all_holds }
import ../grid/line { Line }

pub type Tone = calm | good | bad
pub data Caption { text: Text, tone: Tone = :calm }

pub table explain(refusal: Refusal) -> Str {
  :same_place       => "A bypass has to join two different places."
  :already_strung   => "There's already a bypass between those places."
  :not_enough_cable => "There isn't enough cable left on the reel for that."
  :permanent_line   => "Only a bypass can be reeled in."
  :no_such_line     => "That line has gone."
}

pub fn describe(order: Order, grid: Grid) -> Text {
  match order {
    :switch_off(id) => "switch off {line_name(id, grid)}"
    :switch_on(id) => "switch on {line_name(id, grid)}"
    :reel_in(id) => "reel in {line_name(id, grid)}"
    :string_bypass(from, to) => "string {map.distance(from, to)} km from {from.title} to {to.title}"
    :set_target(plant, megawatts) => "set {plant.name} to {megawatts} MW"
  }
}

pub fn line_name(id: Size, grid: Grid) -> Text { full_name(grid.lines[id], map.is_bypass(id)) }

// A bypass may join the same places as a permanent line.
pub fn full_name(line: Line, is_bypass: Bool) -> Text {
  name_of(line) + (if is_bypass { " bypass" } else { "" })
}

pub fn prediction(intentions: [Order], grid: Grid) -> Caption {
  // The player is never told that all will hold, and then finds an overload or a dark district.
  claim if result.tone == :good { all_holds(outcome(grid, intentions)) }

  var after = copy grid
  for at, order in intentions {
    invariant after == outcome(grid, intentions[..at])

    after = order.carried_out(after) catch refusal {
      return Caption { text: explain(refusal), tone: :bad }
    }
  }

  condition = "If you {intentions.map(order => describe(order, grid)).join(" and ")}"
  if after.dark_count() > 0 {
    return Caption {
      text: "{condition}, {districts(after.dark_count())} will be dark.",
      tone: :bad,
    }
  }

  if after.worst_overload() is some(id) {
    return Caption {
      text: "{condition}, {line_name(id, after)} will be at {after.load_percent(id)}%.",
      tone: :bad,
    }
  }

  Caption { text: "{condition}, every line will hold.", tone: :good }
}

// The most pressing thing about the game as it stands.
pub fn situation(game: Game) -> Caption {
  grid = game.grid
  if grid.worst_overload() is some(id) {
    return Caption { text: "{line_name(id, grid)} is overloaded, and heating up.", tone: :bad }
  }

  if grid.dark_count() > 0 {
    return Caption { text: "There's no supply for {districts(grid.dark_count())}.", tone: :bad }
  }

  for id in 0..map.lines.size {
    if grid.lines[id].breaker == :off and not game.wear.is_worn(id) {
      return Caption {
        text: "{line_name(id, grid)} is sound, and can be switched back on.",
        tone: :good,
      }
    }
  }

  text = match game.crew.duty {
    :resting => "Every line is sound."
    :flying(id) => "The crew are flying to {line_name(id, grid)}."
    :waiting(id) =>
      "The crew are waiting. Choose {line_name(id, grid)} to see if it can be switched off."
    :mending(id, _) => "The crew are mending {line_name(id, grid)}. Keep it off until they're done."
  }

  Caption { text }
}

fn districts(count: Int) -> Text { count.with_noun("district", "districts") }

// An island is named after its first place.
pub fn island_name(island: Island) -> Text {
  others = island.site_count - 1
  map.place_at(island.root).title + (if others > 0 { " and {others} more" } else { "" })
}
