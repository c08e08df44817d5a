// The part of the map that's in the window, and the scrolling that brings a line into it.
import page { Rect }
import shading { vec2 }
import ../game/map
import ../session
import ./hand
import ./labels { Patch, label_id }

pub var pixels_per_km: F32 = 5
pub var window = Patch { low: vec2(0, 0), high: vec2(0, 0) }

pub type Side = left | right | top | bottom

// How much of something may be beyond an edge of the window, while it still counts as in view.
type Leeway = pixels(F64) | share(F64)

// A label can lose some of its padding, and still be read.
const still_readable = Leeway.pixels(5.0)

// A label that half shows can be found and tapped, and the map mustn't then jump under the finger.
const still_findable = Leeway.share(0.5)

// Buttons have to show whole, but for a pixel or so of rounding.
const still_whole = Leeway.share(0.02)

fn Leeway.pixels_of(self, length: F64) -> F64 {
  match self {
    :pixels(count) => count
    :share(part) => length * part
  }
}

// The map only scrolls where it's as wide as the window, so it's the window's edges that count.
fn hiding_side(selector: Str, leeway: Leeway) -> Side? {
  box = try page.rect(selector)
  (width, height) = Window.size()
  (across, down) = (leeway.pixels_of(box.width), leeway.pixels_of(box.height))
  if box.y < -down { return :top }
  if box.y + box.height > F64(height) + down { return :bottom }
  if box.x < -across { return :left }
  if box.x + box.width > F64(width) + across { return :right }
  none
}

// The side where a line's label is, if it's too far out of the window to be read.
pub fn side_hiding_label(line: Size) -> Side? { hiding_side("#{label_id(line)}", still_readable) }

fn is_out_of_view(line: Size) -> Bool {
  hiding_side("#{label_id(line)}", still_findable) is not none
}

pub fn scroll_to(line: Size) { Window.scroll_into_view(label_id(line)) }

fn measure(found: Rect?) {
  box = found else return
  (width, height) = Window.size()
  low = vec2(F32(-box.x), F32(-box.y))
  @pixels_per_km = F32(box.width / map.width)
  @window = Patch { low, high: low + vec2(F32(width), F32(height)) }
}

// The map's own rectangle, which holds all that lies over the picture.
pub view MapFrame(children: view()) {
  task follow_map { await page.watch_rect(".map", found => measure(found)) }

  // On a phone, a line that's chosen from the desk may be out of view. Its number can change while
  // it's chosen, which is no reason to scroll.
  task show_chosen_line {
    restart on hand.choice

    id = hand.chosen_line else return
    measure(page.rect(".map"))
    await next_draw()
    if is_out_of_view(id) or hiding_side(".orders", still_whole) is not none { scroll_to(id) }
  }

  task show_first_job {
    restart on session.games_started

    await next_draw()
    if session.game.wear.jobs.first() is some(job) and is_out_of_view(job.line) {
      scroll_to(job.line)
    }
  }

  <div class="map">children()</div>
}
