// A browser makes no click of a tap that shares the screen with another finger, and in this game
// another is often holding the rope. So the page makes that click itself, for every button.
import browser

// Whether a second finger has come down since the screen was last untouched.
var is_shared = false

pub fn listen() {
  // Without `capture`, this wouldn't hear a finger that lands in a dialog.
  document.on_pointerdown(
    event => if is_finger(event) { @is_shared = not event.is_primary },
    capture: true,
  )

  // This never comes for a finger that scrolled or zoomed the page.
  document.on_pointerup(event => if is_finger(event) and @is_shared { lift(event) })
}

fn is_finger(event: browser.PointerEvent) -> Bool { event.pointer_type == "touch" }

action lift(finger: browser.PointerEvent) {
  overlap if running

  // A finger is captured by what it first touched, and not by anything that appears beneath it.
  touched = finger.target?.as<Element>() else return
  if not touched.has_pointer_capture(finger.pointer_id) { return }
  button = touched.closest("button") else return
  if not button.contains(document.element_from_point(finger.client_x, finger.client_y)) { return }

  // Stet counts making a click as navigation, but this one is only ever on a button. `detail`
  // counts the presses, and is how Haul tells a tap's click from a key's.
  _ = await button.dispatch_event(MouseEvent("click", bubbles: true, cancelable: true, detail: 1))
}
