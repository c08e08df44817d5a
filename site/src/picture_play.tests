// Looking at the picture's colors, at points of the map.
import shading { Vec2 }
import test_tabs { BrowserTab, TestColor, css, wait }
import ./game/map
import ./map_play { ruler_of }
import ./scene/cable

// Has the GPU draw a frame.
pub fn look(tab: BrowserTab) {
  tab.set_gpu_drawing(true)
  wait(200ms)
  tab.set_gpu_drawing(false)
}

fn colors_at(tab: BrowserTab, points: [Vec2]) -> List<TestColor> {
  ruler = ruler_of(tab, origin: css("canvas"))
  points.map(point => {
    (x, y) = ruler.pixel_of(point)
    tab.color_at(css("canvas"), x, y)
  })
}

pub fn brightness(tab: BrowserTab, point: Vec2) -> Int {
  color = colors_at(tab, [point])[0]
  Int(color.r) + color.g + color.b
}

// The colors at some points along a straight line on the map.
pub fn colors_along(tab: BrowserTab, from: Vec2, to: Vec2) -> List<TestColor> {
  colors_at(tab, List.filled_by(24, step => from.mix(to, F32(step) / 23)))
}

// The colors along the middle of one of the permanent lines, while it's cold.
pub fn colors_of_line(tab: BrowserTab, id: Size) -> List<TestColor> {
  colors_of_cable(tab, cable.cables(map.lines)[id])
}

pub fn colors_of_cable(tab: BrowserTab, wire: cable.Cable) -> List<TestColor> {
  colors_at(tab, List.filled_by(40, step => wire.point(0.25 + F32(step) / 80)))
}

pub fn is_from_dam(color: TestColor) -> Bool { color.b > 230 and color.g > color.r + 30 }

pub fn is_lamplit(color: TestColor) -> Bool { color.r > 150 and color.r > color.b + 30 }

pub fn is_red(color: TestColor) -> Bool {
  color.r > 150 and color.r > color.g + 60 and color.r > color.b + 60
}
