// How to play. The game is paused while this is open.
import widgets/dialog { Dialog }
import widgets/shortcuts
import ../commands
import ../game
import ../rules/descent { flinch_limit, hauls_per_descent }
import ../rules/numbers { last_number }
import ../rules/scorecard { cavity_points, longest_streak, streak_seconds }

pub view Help() {
  <Dialog class="help" aria-label="How to play" on.close={game.resume()}>
    <div class="words" tabindex="0">
      <h2 tabindex="-1" autofocus>"How to play"</h2>
      <ul>
        <li>
          <b>"Hold"</b>" the mouse, a finger, Space or ↓ to let the rope run."
        </li>
        <li>
          <b>"Let go"</b>" in midair to swing. The faster you fall, the harder you whip around."
        </li>
        <li>
          <b>"Haul"</b>
          " with ↑ or the Haul button to wind in up to two meters of rope, which you can "
          "let out again. Each descent has {hauls_per_descent} hauls, and they cost no points."
        </li>
        <li>
          <b>"The dots"</b>
          " show where letting go would take you. They turn green if you’d reach a "
          "cavity, and red if you’d hit a tender spot."
        </li>
        <li>
          <b>"A cavity"</b>
          " is worth {cavity_points}. Clean each within {streak_seconds} seconds of "
          "the last to multiply that by up to {longest_streak}."
        </li>
        <li>
          <b>"A tender spot"</b>
          " makes the giant flinch, which shakes rope loose and ends your streak. "
          "After {flinch_limit} flinches, you’re spat out."
        </li>
        <li>
          <b>"Walk-ins"</b>
          " are numbered 1 to {last_number.with_commas()}, and each has a tooth of "
          "their own. In the waiting room, take today’s or a random one, or type a number."
        </li>
        <li>
          <b>"Show me"</b>", on a walk-in’s report, plays a three-star descent of that tooth, and "
          "saves nothing. "<b>"Copy link"</b>" lets you send the same tooth to a friend."
        </li>
      </ul>
      <shortcuts.Sheet commands={commands.all}/>
    </div>
    <button class="primary" on.click={game.resume()}>"Got it"</button>
  </Dialog>
}
