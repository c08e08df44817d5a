// Where the lines' labels lie on the map.
import shading { Vec2 }
import ../grid/line { Line }
import ../scene/cable

// Each label hangs from its spot by the middle of its top edge.
pub fn spots(lines: [Line]) -> List<Vec2> { cable.cables(lines).map(wire => wire.ground(0.5)) }
