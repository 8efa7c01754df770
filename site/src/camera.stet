// Which part of the world the screen shows.
import vectors { vec2 }
import ./rules/geometry { Vector }
import ./rules/molar { groove_half_width, gum_depth }

// `center` is in the world's centimeters, and `zoom` is in pixels to the centimeter.
pub data Shot { center: Vector, zoom: F64 }

// However the screen is shaped, it shows at least this much of the groove.
const least_view = vec2(740.0, 820.0)

// The groove's deepest hollows end within this of its middle.
const wall = groove_half_width + 70.0

// These are in centimeters, to each side.
const look_around = 200.0
const dentist_room = 40.0

// Unless the screen is upright, the gauges take this many pixels at its left.
const gauges_room = 176.0

const head_center = vec2(0.0, -6000.0)
const head_size = vec2(39_000.0, 46_000.0)

// Follows a point down the groove, and from side to side if the screen is too narrow for it all.
// That point trails the dentist, who's kept in sight even so.
pub fn close_shot(screen: Vector, focus: Vector, dentist: Vector) -> Shot {
  zoom = min(screen.x / least_view.x, screen.y / least_view.y)
  half_view = screen / (zoom * 2.0)
  leeway = max(wall - half_view.x, 0.0)
  depth = min(focus.y + 70.0, gum_depth + 220.0 - half_view.y)
  var shot = Shot { center: vec2(focus.x.clamp(-leeway, leeway), depth), zoom }
  shot.pan_to_show(screen, max(focus.x - look_around, -wall), min(focus.x + look_around, wall))
  shot.pan_to_show(screen, dentist.x - dentist_room, dentist.x + dentist_room)
  shot
}

// Moves sideways just enough to have this span of the world on the screen, and clear of the gauges.
fn Shot.pan_to_show(edit self, screen: Vector, left: F64, right: F64) {
  covered = if is_upright(screen) { 0.0 } else { gauges_room }
  @center.x = min(@center.x, left + (screen.x / 2.0 - covered) / @zoom)
  @center.x = max(@center.x, right - screen.x / 2.0 / @zoom)
}

fn is_upright(screen: Vector) -> Bool { screen.y >= screen.x }

// The giant's whole head, with room for the menu beside it, or below it on an upright screen.
pub fn wide_shot(screen: Vector) -> Shot {
  room = screen * (if is_upright(screen) { vec2(1.0, 0.42) } else { vec2(0.55, 1.0) })
  zoom = min(room.x / head_size.x, room.y / head_size.y)
  room_center = vec2(screen.x - room.x / 2.0, room.y / 2.0)
  Shot { center: head_center - (room_center - screen / 2.0) / zoom, zoom }
}

// A shot on the way from `wide`, at a closeness of 0, to `close`, at 1.
pub fn between(wide: Shot, close: Shot, closeness: F64) -> Shot {
  eased = closeness * closeness * (3.0 - 2.0 * closeness)
  zoom = close.zoom * (wide.zoom / close.zoom).pow(1.0 - eased)

  // The close shot's subject glides straight across the screen to its middle.
  subject_on_screen = (close.center - wide.center) * (wide.zoom * (1.0 - eased))
  Shot { center: close.center - subject_on_screen / zoom, zoom }
}
