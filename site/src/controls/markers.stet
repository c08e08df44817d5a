// Markers that point to overloaded and tripped lines whose labels have been scrolled out of view.
import icons { Icon }
import ../grid/grid { Grid }
import ../session
import ./captions { line_name, reading }
import ./viewport { Side }

data Marker { key side: Side, line: Size, name: Text, figure: Text }

pub view Markers() {
  var markers = List<Marker>()

  // A label moves with any scroll or resize, and grows with its forecast, even in a pause.
  task follow_labels {
    loop {
      @markers = find_markers(session.game.grid)
      await sleep(100ms)
    }
  }

  for marker in @markers {
    <button
      class="plain marker at-{marker.side.name}"
      aria-label="Show {marker.name}"
      aria-description={marker.figure}
      on.click={viewport.scroll_to(marker.line)}
    >
      <span class="arrow"><Icon name={icons.arrow_left}/></span>
      {marker.figure}
    </button>
  }
}

// Each side's marker is for the worst line that's hidden there.
fn find_markers(grid: Grid) -> List<Marker> {
  var found = List<Marker>()
  for line in in_trouble(grid) {
    side = viewport.side_hiding_label(line) else continue
    if found.any(marker => marker.side == side) { continue }
    found.push(Marker { side, line, name: line_name(line, grid), figure: reading(line, grid) })
  }

  found
}

// The most overloaded come first. A tripped line carries nothing, so those come last.
fn in_trouble(grid: Grid) -> List<Size> {
  var ids = List<Size>()
  for id, line in grid.lines {
    if grid.load_percent(id) > 100 or line.breaker == :tripped { ids.push(id) }
  }

  ids.sorted_by(id => -grid.load_percent(id))
}
