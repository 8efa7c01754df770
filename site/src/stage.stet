// The canvas that fills the window, and the loop that moves the game on and paints it.
import browser
import vectors { vec2 }
import ./button
import ./game
import ./scene
import ./paint/shapes { Pen }
import ./rules/geometry { Vector }

// A hidden tab gets no frames, so a long gap between two of them counts as this many seconds.
const longest_frame = 0.1

pub view Stage() {
  <canvas
    class="stage"
    role="img"
    aria-label="A dentist on a rope, in the groove of a giant's molar"
    on.mount={await animate(element)}
    on.pointerdown={if event.button == 0 { button.press(:pointer(event.id)) }}
    // With this handler, the canvas follows a pointer that's dragged off it.
    on.pointermove={}
    on.pointerup={button.release(:pointer(event.id))}
    on.pointercancel={button.release(:pointer(event.id))}
    on.contextmenu.prevent={}
  ></canvas>
}

fn animate(canvas: HTMLCanvasElement) {
  pen = canvas.get_context("2d") else return
  var last_frame = await Window.next_frame()
  loop {
    now = await Window.next_frame()
    game.advance(min((now - last_frame) / 1000.0, longest_frame))
    last_frame = now
    scene.paint(pen, prepare(pen), now / 1000.0)
  }
}

// Wipes the canvas, and fits it to its place on the page. Returns its size in the page's pixels.
fn prepare(pen: Pen) -> Vector {
  canvas = pen.canvas
  size = vec2(F64(max(canvas.client_width, 1)), F64(max(canvas.client_height, 1)))
  density = min(window.device_pixel_ratio, 2.0)
  (width, height) = ((size.x * density).to_int_clamped(), (size.y * density).to_int_clamped())
  if canvas.width != width { canvas.width = width }
  if canvas.height != height { canvas.height = height }
  pen.set_transform(density, 0, 0, density, 0, 0)
  pen.clear_rect(0, 0, size.x, size.y)
  pen.line_cap = :round
  pen.line_join = :round
  size
}
