// The sheet over the map that takes the pointer, and tells the player's hand where it is.
import page
import shading { Vec2, vec2 }
import ../game/map { Place }
import ./hand
import ./labels { name_id }
import ./picking
import ./touches

pub view Surface() {
  <div
    class="surface"
    class.over-place={hand.pointer is some(point) and picking.place_near(point) is not none}
    on.pointerdown={if event.button == 0 { hand.press(event.id, point_of(event)) }}
    on.pointermove={hand.move_to(point_of(event))}
    on.pointerup={
      if event.touch and touches.has_landed_mid_scroll { return hand.cancel_press() }
      if event.button == 0 { hand.lift(event.id, point_of(event)) }
    }
    on.pointercancel={hand.cancel_press()}
    on.pointerleave={hand.move_to(none)}
    on.touchend={touches.forgo_click(event.handle)}
  ></div>
}

// A name stands for its place. Its size on the map depends on the font and the window.
fn point_of(event: PointerEvent) -> Vec2 {
  for place in Place.all {
    name = page.rect("#{name_id(place)}") else panic("every place has its name on the map")
    (x, y) = (event.client_x - name.x, event.client_y - name.y)
    if 0.0 <= x <= name.width and 0.0 <= y <= name.height { return place.at() }
  }

  vec2(F32(event.x / event.width * map.width), F32(event.y / event.height * map.height))
}
