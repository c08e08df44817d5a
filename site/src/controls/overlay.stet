// The labels and buttons that lie over the map.
import icons { Icon }
import shading { Vec2 }
import ../game/map { Place }
import ../game/orders
import ../session
import ./captions { line_name, reading }
import ./hand
import ./labels
import ./picking
import ./surface { Surface }
import ./viewport { MapFrame }

// A chosen line's buttons. `offset` is in pixels, from the middle of its label.
data Buttons { offset: Vec2, is_for_touch: Bool }

pub view Overlay() {
  var is_for_touch = Window.matches_media("(pointer: coarse)")
  live spots = labels.spots(session.game.grid.lines)
  live buttons = hand.chosen_line.map(id => Buttons {
    offset: labels.buttons_offset(
      id, @spots, viewport.pixels_per_km, @is_for_touch, viewport.window,
    ),
    is_for_touch: @is_for_touch,
  })

  <MapFrame>
    <Surface/>
    for place in Place.all { <PlaceName place={place}/> }
    for id, spot in @spots key id {
      <LineTag id={id} at={spot} buttons={if hand.chosen_line == id { @buttons } else { none }}/>
    }
  </MapFrame>
}

view PlaceName(place: Place) {
  live dark = session.game.grid.districts.count(it => it.site == place.site() and not it.is_lit)

  <button
    id={labels.name_id(place)}
    class="plain place"
    aria-pressed={hand.bypass_start == place}
    style.left="{place.at().x * 100 / map.width}%"
    style.top="{(place.at().y + picking.radius_of(place)) * 100 / map.height}%"
    on.focus={hand.move_to(place.at())}
    on.blur={hand.move_to(none)}
    on.click={hand.pick(place)}
  >
    {place.title}
    if @dark > 0 { <em>" {@dark} dark"</em> }
  </button>
}

view LineTag(id: Size, at: Vec2, buttons: Buttons?) {
  grid = session.game.grid
  line = grid.lines.get(id) else return
  (now, next) = (reading(id, grid), reading(id, hand.forecast))
  is_chosen = hand.chosen_line == id
  is_worn = session.game.wear.is_worn(id)

  <div
    class="tag"
    class.chosen={is_chosen}
    style.left="{at.x * 100 / map.width}%"
    style.top="{at.y * 100 / map.height}%"
  >
    <button
      id={labels.label_id(id)}
      class="plain reading"
      class.worn={is_worn}
      class.open={not line.is_closed()}
      class.over={hand.forecast.load_percent(id) > 100 or line.breaker == :tripped}
      aria-label={line_name(id, grid)}
      aria-description={now}
      aria-pressed={is_chosen}
      data-tip="{line_name(id, grid)}: {grid.flows[id].abs()} of {line.rating} MW"
      data-tip-side="top"
      on.click={hand.choose(id)}
    >
      if is_worn { <Icon name={icons.wrench}/> }
      if now == next { {now} } else { <span>"{now} → " <b>{next}</b></span> }
    </button>
    if buttons is some(Buttons { offset, is_for_touch }) {
      <div
        class="orders"
        class.for-touch={is_for_touch}
        style.margin-left="{offset.x}px"
        style.margin-top="{offset.y}px"
      >
        <button class="primary small" on.click={hand.finish(orders.flip(id, session.game.grid))}>
          if line.breaker == :off { "Switch on" } else { "Switch off" }
        </button>
        if map.is_bypass(id) {
          <button
            class="small"
            on.pointerenter={hand.reach_for_reel(true)}
            on.pointerleave={hand.reach_for_reel(false)}
            on.focus={hand.reach_for_reel(true)}
            on.blur={hand.reach_for_reel(false)}
            on.click={hand.finish(:reel_in(id))}
          >
            "Reel in"
          </button>
        }
      </div>
    }
  </div>
}
