// What's shown over the picture during a descent.
import icons { Icon }
import ../game
import ../rules/descent { flinch_limit }
import ../rules/geometry { to_centimeters }

pub view Gauges() {
  live card = game.descent.scorecard
  live spare = game.descent.dentist.rope.spare()
  live full_length = game.descent.dentist.rope.full_length
  live streak = @card.streak_at(game.descent.ticks)

  <dl class="gauges">
    <div class="rope" class.low={@spare * 6 < @full_length}>
      <dt>"Rope"</dt>
      <dd>
        "{(to_centimeters(@spare) / 100.0).to_fixed(1)} m"
        <span class="coil"><span style.width="{@spare * 100 / @full_length}%"></span></span>
      </dd>
    </div>
    <div>
      <dt>"Cleaned"</dt><dd aria-live="polite">"{@card.cleanings.size} of {@card.cavity_count}"</dd>
    </div>
    <div><dt>"Flinches"</dt><dd><Flinches count={@card.flinches}/></dd></div>
    <div>
      <dt>
        "Score" if @streak > 1 { <span class="streak">"×{@streak}"</span> }
      </dt>
      <dd>{@card.score.with_commas()}</dd>
    </div>
  </dl>
  <HaulButton/>
  if game.is_demonstration { <p class="demonstration" role="status">"Demonstration"</p> }
  if prompt() is some(words) {
    <p class="prompt" class.held={game.is_button_down()}>{words}</p>
  }
}

// It acts as it's pressed, so it only heeds a click that has no pointer, as from Enter or a screen
// reader.
view HaulButton() {
  <button
    class="haul"
    aria-label="Haul"
    aria-describedby="hauls-left"
    aria-disabled={not game.can_haul}
    on.pointerdown={if event.button == 0 { game.haul() }}
    on.click={if event.click_count == 0 { game.haul() }}
    on.keydown.enter={if event.repeat { event.prevent_default() }}
    on.contextmenu.prevent={}
  >
    <span><Icon name={icons.arrow_up}/>"Haul"</span>
    <small id="hauls-left">"{game.descent.hauls_left} left"</small>
  </button>
}

view Flinches(count: Int) {
  <span class="flinches" role="img" aria-label="{count} of {flinch_limit}">
    for flinch in 1..=flinch_limit {
      <span class.spent={flinch <= count}><Icon name={icons.zap}/></span>
    }
  </span>
}

fn prompt() -> Str? {
  if game.descent.ending is not none or not game.has_clock_started { return none }
  if game.descent.dentist.rope.spare() == 0 { return "Out of rope. Last swing!" }
  if game.descent.is_hauling() { return "Winding in" }
  if game.is_demonstration {
    return if game.is_button_down() { "Button down" } else { "Button up" }
  }

  if game.is_button_down() { "Let go to swing" } else { "Hold anywhere, or hold Space" }
}
