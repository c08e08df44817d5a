// Markers that point to overloaded and tripped lines whose labels have been scrolled out of view.
import icons { Icon }
import page { Rect }
import ../grid/grid { Grid }
import ../session
import ./captions { line_name }
import ./overlay { reading }

type Side = left | right | top | bottom

data Marker { key side: Side, line: Size, name: Text, figure: Text }

// A label can lose this many pixels of its padding, and still be read.
const spare_pixels = 5.0

pub view Markers() {
  var markers = List<Marker>()

  // A label moves with any scroll or resize, and grows with its forecast, even in a pause.
  task follow_labels {
    loop {
      @markers = find_markers(session.game.grid)
      await sleep(100ms)
    }
  }

  for marker in @markers {
    <button
      class="plain marker at-{marker.side.name}"
      aria-label="Show {marker.name}"
      aria-description={marker.figure}
      on.click={Window.scroll_into_view("label-{marker.line}")}
    >
      <span class="arrow"><Icon name={icons.arrow_left}/></span>
      {marker.figure}
    </button>
  }
}

// Each side's marker is for the worst line that's hidden there.
fn find_markers(grid: Grid) -> List<Marker> {
  var found = List<Marker>()
  for line in in_trouble(grid) {
    side = hiding_side(line) else continue
    if found.any(marker => marker.side == side) { continue }
    found.push(Marker { side, line, name: line_name(line, grid), figure: reading(line, grid) })
  }

  found
}

// The most overloaded come first. A tripped line carries nothing, so those come last.
fn in_trouble(grid: Grid) -> List<Size> {
  var ids = List<Size>()
  for id, line in grid.lines {
    if grid.load_percent(id) > 100 or line.breaker == :tripped { ids.push(id) }
  }

  ids.sorted_by(id => -grid.load_percent(id))
}

// The map only scrolls where it's as wide as the window, so it's the window's edges that count.
fn hiding_side(line: Size) -> Side? {
  label = try page.rect("#label-{line}")
  (width, height) = Window.size()
  if label.y < -spare_pixels { return :top }
  if label.y + label.height > F64(height) + spare_pixels { return :bottom }
  if label.x < -spare_pixels { return :left }
  if label.x + label.width > F64(width) + spare_pixels { return :right }
  none
}
