// Which part of the world the screen shows.
import vectors { vec2 }
import ./rules/geometry { Vector }
import ./rules/molar { groove_half_width, gum_depth }

// `center` is in the world's centimeters, and `zoom` is in pixels to the centimeter.
pub data Shot { center: Vector, zoom: F64 }

// However the screen is shaped, it shows at least this much of the groove.
const least_view = vec2(620.0, 820.0)

// Follows a point down the groove, and from side to side if the screen is too narrow for it all.
pub fn close_shot(screen: Vector, focus: Vector) -> Shot {
  zoom = min(screen.x / least_view.x, screen.y / least_view.y)
  half_view = screen / (zoom * 2.0)
  leeway = max(groove_half_width + 70.0 - half_view.x, 0.0)
  depth = min(focus.y + 70.0, gum_depth + 220.0 - half_view.y)
  Shot { center: vec2(focus.x.clamp(-leeway, leeway), depth), zoom }
}
