// How the map fits in the window.
import shading { Camera2d, vec2 }
import ../game/map

// The whole map is always in view, in the middle, and the land carries on to the window's edges.
pub fn view(width: F32, height: F32) -> Camera2d {
  (pixels, whole) = (vec2(max(width, 1), max(height, 1)), vec2(map.width, map.height))
  size = pixels * max(whole.x / pixels.x, whole.y / pixels.y)
  Camera2d { top_left: (whole - size) / 2, size }
}
