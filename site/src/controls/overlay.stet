// The labels and buttons that lie over the map.
import icons { Icon }
import page { Rect }
import shading { Vec2, vec2 }
import ../game/map { Place }
import ../game/orders
import ../grid/grid { Grid }
import ../session
import ./captions { line_name }
import ./hand
import ./labels { Patch }
import ./picking
import ./touches

pub view Overlay() {
  var pixels_per_km: F32 = 5
  var window = Patch { low: vec2(0, 0), high: vec2(0, 0) }
  var is_for_touch = Window.matches_media("(pointer: coarse)")
  live spots = labels.spots(session.game.grid.lines)
  live buttons_offset = hand.chosen_line.map(
    id => labels.buttons_offset(id, @spots, @pixels_per_km, @is_for_touch, @window)
  )

  fn measure(found: Rect?) {
    box = found else return
    (width, height) = Window.size()
    low = vec2(F32(-box.x), F32(-box.y))
    @pixels_per_km = F32(box.width / map.width)
    @window = Patch { low, high: low + vec2(F32(width), F32(height)) }
  }

  task follow_map { await page.watch_rect(".map", found => measure(found)) }

  // On a phone, a line that's chosen from the desk may be out of view. Its number can change while
  // it's chosen, which is no reason to scroll.
  task show_chosen_line {
    restart on hand.choice

    id = hand.chosen_line else return
    measure(page.rect(".map"))
    await next_draw()
    if is_cut_off("#label-{id}", 0.5) or is_cut_off(".orders", 0.02) {
      Window.scroll_into_view("label-{id}")
    }
  }

  task show_first_job {
    restart on session.games_started

    await next_draw()
    if session.game.wear.jobs.first() is some(job) and is_cut_off("#label-{job.line}", 0.5) {
      Window.scroll_into_view("label-{job.line}")
    }
  }

  <div class="map" class.for-touch={@is_for_touch}>
    <div
      class="surface"
      class.over-place={hand.pointer is some(point) and picking.place_near(point) is not none}
      on.pointerdown={if event.button == 0 { hand.press(event.id, point_of(event)) }}
      on.pointermove={hand.move_to(point_of(event))}
      on.pointerup={
        if event.touch and touches.has_landed_mid_scroll { return hand.cancel_press() }
        if event.button == 0 { hand.lift(event.id, point_of(event)) }
      }
      on.pointercancel={hand.cancel_press()}
      on.pointerleave={hand.move_to(none)}
      on.touchend={touches.forgo_click(event.handle)}
    ></div>
    for place in Place.all { <PlaceName place={place}/> }
    for id, spot in @spots key id {
      <LineTag
        id={id}
        at={spot}
        buttons_at={if hand.chosen_line == id { @buttons_offset } else { none }}
      />
    }
  </div>
}

// Whether more than this share of an element's width or height is beyond an edge of the window.
fn is_cut_off(selector: Str, share: F64) -> Bool {
  box = page.rect(selector) else return false
  (width, height) = Window.size()
  max(-box.x, box.x + box.width - F64(width)) > box.width * share
    or max(-box.y, box.y + box.height - F64(height)) > box.height * share
}

// A name stands for its place. Its size on the map depends on the font and the window.
fn point_of(event: PointerEvent) -> Vec2 {
  for place in Place.all {
    name = page.rect("#name-{place.name}") else panic("every place has its name on the map")
    (x, y) = (event.client_x - name.x, event.client_y - name.y)
    if 0.0 <= x <= name.width and 0.0 <= y <= name.height { return place.at() }
  }

  vec2(F32(event.x / event.width * map.width), F32(event.y / event.height * map.height))
}

view PlaceName(place: Place) {
  live dark = session.game.grid.districts.count(it => it.site == place.site() and not it.is_lit)

  <button
    id="name-{place.name}"
    class="plain place"
    aria-pressed={hand.bypass_start == place}
    style.left="{place.at().x * 100 / map.width}%"
    style.top="{(place.at().y + picking.radius_of(place)) * 100 / map.height}%"
    on.focus={hand.move_to(place.at())}
    on.blur={hand.move_to(none)}
    on.click={hand.pick(place)}
  >
    {place.title}
    if @dark > 0 { <em>" {@dark} dark"</em> }
  </button>
}

view LineTag(id: Size, at: Vec2, buttons_at: Vec2?) {
  grid = session.game.grid
  line = grid.lines.get(id) else return
  (now, next) = (reading(id, grid), reading(id, hand.forecast))
  is_chosen = hand.chosen_line == id
  is_worn = session.game.wear.is_worn(id)

  <div
    class="tag"
    class.chosen={is_chosen}
    style.left="{at.x * 100 / map.width}%"
    style.top="{at.y * 100 / map.height}%"
  >
    <button
      id="label-{id}"
      class="plain reading"
      class.worn={is_worn}
      class.open={not line.is_closed()}
      class.over={hand.forecast.load_percent(id) > 100 or line.breaker == :tripped}
      aria-label={line_name(id, grid)}
      aria-description={now}
      aria-pressed={is_chosen}
      data-tip="{line_name(id, grid)}: {grid.flows[id].abs()} of {line.rating} MW"
      data-tip-side="top"
      on.click={hand.choose(id)}
    >
      if is_worn { <Icon name={icons.wrench}/> }
      if now == next { {now} } else { <span>"{now} → " <b>{next}</b></span> }
    </button>
    if buttons_at is some(offset) {
      <div class="orders" style.margin-left="{offset.x}px" style.margin-top="{offset.y}px">
        <button class="primary small" on.click={hand.finish(orders.flip(id, session.game.grid))}>
          if line.breaker == :off { "Switch on" } else { "Switch off" }
        </button>
        if map.is_bypass(id) {
          <button
            class="small"
            on.pointerenter={hand.reach_for_reel(true)}
            on.pointerleave={hand.reach_for_reel(false)}
            on.focus={hand.reach_for_reel(true)}
            on.blur={hand.reach_for_reel(false)}
            on.click={hand.finish(:reel_in(id))}
          >
            "Reel in"
          </button>
        }
      </div>
    }
  </div>
}

pub fn reading(id: Size, grid: Grid) -> Text {
  if grid.lines[id].is_closed() { "{grid.load_percent(id)}%" } else { grid.lines[id].breaker.name }
}

pub view CaptionBar() {
  live loose_from = if hand.bypass_end is none { hand.bypass_start } else { none }
  live caption = captions.caption(session.game, hand.intentions, @loose_from)

  <p class="caption tone-{@caption.tone.name}">{@caption.text}</p>
}
