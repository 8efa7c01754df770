// Puts the pictures together into one frame.
import browser
import vectors { vec2 }
import ./camera
import ./game
import ./paint/bursts
import ./paint/climber
import ./paint/costumes { costume_of }
import ./paint/enamel
import ./paint/giant
import ./paint/insets
import ./paint/trail
import ./rules/forecast { Forecast }
import ./paint/spots
import ./paint/shapes { Pen, placed }
import ./rules/geometry { Vector }
import ./viewpoint

pub fn paint(pen: Pen, screen: Vector, seconds: F64) {
  pen.save()
  aim(pen, screen)
  if not viewpoint.is_in_groove {
    giant.paint_face(pen, costume_of(game.patient), mood(), seconds)
  }

  giant.paint_mouth(pen, seconds)
  outline = enamel.outline_path(game.descent.molar.tooth)
  paint_descent(pen, outline, seconds)
  pen.restore()
  paint_insets(pen, screen, outline, seconds)
}

// Sets the pen to draw in the world's centimeters.
fn aim(pen: Pen, screen: Vector) {
  if not viewpoint.wants_less_motion() {
    for burst in game.recent { pen.translate(burst.jolt().x, burst.jolt().y) }
  }

  close = camera.close_shot(screen, viewpoint.focus, game.descent.dentist.position())
  shot = camera.between(camera.wide_shot(screen), close, viewpoint.closeness)
  pen.translate(screen.x / 2.0, screen.y / 2.0)
  pen.scale(shot.zoom, shot.zoom)
  pen.translate(-shot.center.x, -shot.center.y)
}

fn paint_descent(pen: Pen, outline: Path2D, seconds: F64) {
  descent = game.descent
  enamel.paint_groove(pen, outline)
  climber.paint_lamplight(pen, descent.dentist)
  enamel.paint_solid(pen, outline)
  giant.paint_gum(pen)
  spots.paint(pen, descent, outline, seconds)
  if game.phase == :descending { paint_forecast(pen, seconds) }
  climber.paint_rope(pen, descent.dentist.rope)
  climber.paint_toothpick(pen)
  for burst in game.recent { bursts.paint(pen, burst, descent.molar) }
  climber.paint_dentist(pen, descent.dentist, descent.molar.cavities, seconds)
}

// The forecast matters most while the rope is running, so it's fainter the rest of the time.
fn paint_forecast(pen: Pen, seconds: F64) {
  opacity = if game.descent.dentist.hold == :running { 1.0 } else { 0.35 }
  trail.paint(pen, Forecast.of(game.descent), game.descent.molar, opacity, seconds)
}

// The insets slide up into the corners as the camera arrives.
fn paint_insets(pen: Pen, screen: Vector, outline: Path2D, seconds: F64) {
  if viewpoint.closeness < 0.8 { return }
  scale = (min(screen.x, screen.y) / 520.0).clamp(0.6, 1.9)
  inset = 50.0 * scale + 12.0
  base = screen.y - 12.0 + (1.0 - viewpoint.closeness) * 800.0 * scale
  placed(pen, vec2(inset, base), 0.0, scale, () => {
    insets.paint_portrait(pen, costume_of(game.patient), mood(), seconds)
  })

  placed(pen, vec2(screen.x - inset, base), 0.0, scale, () => {
    insets.paint_x_ray(pen, game.descent, outline)
  })
}

fn mood() -> giant.Mood {
  descent = game.descent
  match descent.ending {
    none => if descent.is_wincing() { :wincing } else { :anxious }
    some(:spat_out) => :wincing
    some(_) => if descent.scorecard.stars() > 0 { :delighted } else { :anxious }
  }
}
