// A game in which a tiny dentist swings down a giant's tooth on a rope.
import ./bests
import ./button
import ./commands
import ./copier { BrowserCopier, Copier }
import ./views/help { Help }
import ./views/toolbar { Toolbar }
import ./game
import ./rules/records { Records }
import ./stage { Stage }
import ./taps
import ./views/gauges { Gauges }
import ./views/menu { Menu }
import ./views/report { Report }

with Copier = BrowserCopier {}

// Results are entered in just one place, which first asks whether the descent counts.
claim never uses Records.enter except [bests.save_result]

view Page() {
  <main
    class="light"
    on.keydown={press_key(event)}
    on.keyup={release_key(event)}
    on.mount={taps.listen()}
  >
    <Stage/>
    match game.phase {
      :choosing => <Menu/>
      :descending => <Gauges/>
      :reviewing => <Report/>
    }
    <Toolbar/>
    if game.is_paused { <Help/> }
  </main>
}

fn press_key(event: KeyEvent) {
  if event.in_text_field { return }
  if not button.is_its_key(event) { return commands.press_key(event) }

  // A press that's meant for the rope mustn't also work whichever button has the focus.
  if game.is_playing or game.is_report_fresh or event.repeat { event.prevent_default() }
  if game.is_playing { button.press(:key(event.key)) }
}

fn release_key(event: KeyEvent) {
  if not button.is_its_key(event) { return }
  if game.is_playing { event.prevent_default() }
  button.release(:key(event.key))
}
