// A game in which a tiny dentist swings down a giant's tooth on a rope.
import ./button
import ./stage { Stage }

view Page() {
  <main class="dark" on.keydown={press_key(event)} on.keyup={button.release(:key(event.key))}>
    <Stage/>
  </main>
}

fn press_key(event: KeyEvent) {
  if button.is_its_key(event) {
    event.prevent_default()
    button.press(:key(event.key))
  }
}
