// Which part of the world the screen shows.
import vectors { vec2 }
import ./rules/geometry { Vector }
import ./rules/molar { groove_half_width, gum_depth }

// `center` is in the world's centimeters, and `zoom` is in pixels to the centimeter.
pub data Shot { center: Vector, zoom: F64 }

// However the screen is shaped, it shows at least this much of the groove.
const least_view = vec2(740.0, 820.0)

const head_center = vec2(0.0, -6000.0)
const head_size = vec2(39_000.0, 46_000.0)

// Follows a point down the groove, and from side to side if the screen is too narrow for it all.
pub fn close_shot(screen: Vector, focus: Vector) -> Shot {
  zoom = min(screen.x / least_view.x, screen.y / least_view.y)
  half_view = screen / (zoom * 2.0)
  leeway = max(groove_half_width + 70.0 - half_view.x, 0.0)
  depth = min(focus.y + 70.0, gum_depth + 220.0 - half_view.y)
  Shot { center: vec2(focus.x.clamp(-leeway, leeway), depth), zoom }
}

// The giant's whole head, with room for the menu beside it, or below it on an upright screen.
pub fn wide_shot(screen: Vector) -> Shot {
  is_upright = screen.y >= screen.x
  room = screen * (if is_upright { vec2(1.0, 0.42) } else { vec2(0.55, 1.0) })
  zoom = min(room.x / head_size.x, room.y / head_size.y)
  room_center = vec2(screen.x - room.x / 2.0, room.y / 2.0)
  Shot { center: head_center - (room_center - screen / 2.0) / zoom, zoom }
}

// A shot on the way from `wide`, at a closeness of 0, to `close`, at 1.
pub fn between(wide: Shot, close: Shot, closeness: F64) -> Shot {
  eased = closeness * closeness * (3.0 - 2.0 * closeness)
  zoom = close.zoom * (wide.zoom / close.zoom).pow(1.0 - eased)

  // The close shot's subject glides straight across the screen to its middle.
  subject_on_screen = (close.center - wide.center) * (wide.zoom * (1.0 - eased))
  Shot { center: close.center - subject_on_screen / zoom, zoom }
}
