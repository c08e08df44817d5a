// The labels and buttons that lie over the map.
import icons { Icon }
import page
import shading { Vec2, vec2 }
import ../game/map { Place }
import ../game/orders
import ../grid/grid { Grid }
import ../session
import ./captions { line_name }
import ./hand
import ./labels
import ./picking
import ./touches
import ./viewport { MapFrame }

// A chosen line's buttons. `offset` is in pixels, from the middle of its label.
data Buttons { offset: Vec2, is_for_touch: Bool }

pub view Overlay() {
  var is_for_touch = Window.matches_media("(pointer: coarse)")
  live spots = labels.spots(session.game.grid.lines)
  live buttons = hand.chosen_line.map(id => Buttons {
    offset: labels.buttons_offset(
      id, @spots, viewport.pixels_per_km, @is_for_touch, viewport.window,
    ),
    is_for_touch: @is_for_touch,
  })

  <MapFrame>
    <div
      class="surface"
      class.over-place={hand.pointer is some(point) and picking.place_near(point) is not none}
      on.pointerdown={if event.button == 0 { hand.press(event.id, point_of(event)) }}
      on.pointermove={hand.move_to(point_of(event))}
      on.pointerup={
        if event.touch and touches.has_landed_mid_scroll { return hand.cancel_press() }
        if event.button == 0 { hand.lift(event.id, point_of(event)) }
      }
      on.pointercancel={hand.cancel_press()}
      on.pointerleave={hand.move_to(none)}
      on.touchend={touches.forgo_click(event.handle)}
    ></div>
    for place in Place.all { <PlaceName place={place}/> }
    for id, spot in @spots key id {
      <LineTag id={id} at={spot} buttons={if hand.chosen_line == id { @buttons } else { none }}/>
    }
  </MapFrame>
}

// A name stands for its place. Its size on the map depends on the font and the window.
fn point_of(event: PointerEvent) -> Vec2 {
  for place in Place.all {
    name = page.rect("#name-{place.name}") else panic("every place has its name on the map")
    (x, y) = (event.client_x - name.x, event.client_y - name.y)
    if 0.0 <= x <= name.width and 0.0 <= y <= name.height { return place.at() }
  }

  vec2(F32(event.x / event.width * map.width), F32(event.y / event.height * map.height))
}

view PlaceName(place: Place) {
  live dark = session.game.grid.districts.count(it => it.site == place.site() and not it.is_lit)

  <button
    id="name-{place.name}"
    class="plain place"
    aria-pressed={hand.bypass_start == place}
    style.left="{place.at().x * 100 / map.width}%"
    style.top="{(place.at().y + picking.radius_of(place)) * 100 / map.height}%"
    on.focus={hand.move_to(place.at())}
    on.blur={hand.move_to(none)}
    on.click={hand.pick(place)}
  >
    {place.title}
    if @dark > 0 { <em>" {@dark} dark"</em> }
  </button>
}

view LineTag(id: Size, at: Vec2, buttons: Buttons?) {
  grid = session.game.grid
  line = grid.lines.get(id) else return
  (now, next) = (reading(id, grid), reading(id, hand.forecast))
  is_chosen = hand.chosen_line == id
  is_worn = session.game.wear.is_worn(id)

  <div
    class="tag"
    class.chosen={is_chosen}
    style.left="{at.x * 100 / map.width}%"
    style.top="{at.y * 100 / map.height}%"
  >
    <button
      id={labels.label_id(id)}
      class="plain reading"
      class.worn={is_worn}
      class.open={not line.is_closed()}
      class.over={hand.forecast.load_percent(id) > 100 or line.breaker == :tripped}
      aria-label={line_name(id, grid)}
      aria-description={now}
      aria-pressed={is_chosen}
      data-tip="{line_name(id, grid)}: {grid.flows[id].abs()} of {line.rating} MW"
      data-tip-side="top"
      on.click={hand.choose(id)}
    >
      if is_worn { <Icon name={icons.wrench}/> }
      if now == next { {now} } else { <span>"{now} → " <b>{next}</b></span> }
    </button>
    if buttons is some(Buttons { offset, is_for_touch }) {
      <div
        class="orders"
        class.for-touch={is_for_touch}
        style.margin-left="{offset.x}px"
        style.margin-top="{offset.y}px"
      >
        <button class="primary small" on.click={hand.finish(orders.flip(id, session.game.grid))}>
          if line.breaker == :off { "Switch on" } else { "Switch off" }
        </button>
        if map.is_bypass(id) {
          <button
            class="small"
            on.pointerenter={hand.reach_for_reel(true)}
            on.pointerleave={hand.reach_for_reel(false)}
            on.focus={hand.reach_for_reel(true)}
            on.blur={hand.reach_for_reel(false)}
            on.click={hand.finish(:reel_in(id))}
          >
            "Reel in"
          </button>
        }
      </div>
    }
  </div>
}

pub fn reading(id: Size, grid: Grid) -> Text {
  if grid.lines[id].is_closed() { "{grid.load_percent(id)}%" } else { grid.lines[id].breaker.name }
}

pub view CaptionBar() {
  live loose_from = if hand.bypass_end is none { hand.bypass_start } else { none }
  live caption = captions.caption(session.game, hand.intentions, @loose_from)

  <p class="caption tone-{@caption.tone.name}">{@caption.text}</p>
}
