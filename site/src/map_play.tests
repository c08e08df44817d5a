// Finding a point of the map on the page, and putting the mouse or a finger there. Points are in
// kilometers, as in game/map.stet.
import shading { Vec2 }
import test_tabs { BrowserTab, css }
import ./game/map

// The map's top left corner, in pixels, and its scale.
pub data Ruler { left: F64, top: F64, pixels_per_km: F64 }

// It measures from the top left corner of `origin`, or else of the window. It goes by the canvas,
// which has the whole map in its middle, so that tests notice if what lies over that is out of
// place.
pub fn ruler_of(tab: BrowserTab, origin: Str? = none) -> Ruler {
  canvas = tab.bounding_box(css("canvas"))
  corner = origin.map(target => tab.bounding_box(target))
  pixels_per_km = min(canvas.width / map.width, canvas.height / map.height)
  Ruler {
    left: canvas.x + (canvas.width - pixels_per_km * map.width) / 2.0 - (corner?.x else 0.0),
    top: canvas.y + (canvas.height - pixels_per_km * map.height) / 2.0 - (corner?.y else 0.0),
    pixels_per_km,
  }
}

pub fn Ruler.pixel_of(self, point: Vec2) -> (F64, F64) {
  (@left + F64(point.x) * @pixels_per_km, @top + F64(point.y) * @pixels_per_km)
}

fn on_surface(tab: BrowserTab, point: Vec2) -> (F64, F64) {
  ruler_of(tab, origin: css(".surface")).pixel_of(point)
}

pub fn move_mouse(tab: BrowserTab, point: Vec2) {
  (x, y) = on_surface(tab, point)
  tab.point_at(css(".surface"), x, y)
}

pub fn click_map(tab: BrowserTab, point: Vec2) {
  move_mouse(tab, point)
  tab.pointer_down()
  tab.pointer_up()
}

pub fn put_finger(tab: BrowserTab, point: Vec2, finger: Int = 1) {
  (x, y) = on_surface(tab, point)
  tab.finger_down(css(".surface"), x, y, finger: finger)
}

pub fn move_finger(tab: BrowserTab, point: Vec2, finger: Int = 1) {
  (x, y) = on_surface(tab, point)
  tab.finger_move(css(".surface"), x, y, finger: finger)
}
