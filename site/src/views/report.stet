// How a descent went, and where to go next.
import ../game
import ../rules/descent { Ending }
import ../rules/scorecard { Stars }
import ./stars { StarRow }

table headline(ending: Ending) -> Str {
  :spotless    => "Spotless!"
  :spat_out    => "Spat out!"
  :out_of_rope => "End of your rope"
  :landed      => "Down to the gum"
  :overboard   => "Over the top!"
}

table advice(stars: Stars) -> Str {
  0 => "Clean at least half of the cavities to earn a star."
  1 => "Clean every cavity to earn a second star."
  2 => "Do that without a flinch to earn the third star."
  3 => "Every cavity is clean, and it didn’t hurt a bit."
}

pub view Report() {
  live card = game.descent.scorecard
  live best = game.best_for(game.patient)
  live is_walk_in = game.patient is :walk_in(_)

  <section class="clipboard report" class.fresh={game.is_report_fresh}>
    if game.descent.ending is some(ending) {
      <h1><small>"{game.patient.title()} "</small>{headline(ending)}</h1>
    }
    <div class="verdict">
      if @is_walk_in { <button on.click={game.demonstrate()}>"Show me"</button> }
      <StarRow count={@card.stars()}/>
    </div>
    if game.is_demonstration {
      <p>"That was a demonstration, so nothing was saved."</p>
    } else {
      <p>{advice(@card.stars())}</p>
    }
    <dl>
      <div><dt>"Cleaned"</dt><dd>"{@card.cleanings.size} of {@card.cavity_count}"</dd></div>
      <div><dt>"Flinches"</dt><dd>{@card.flinches}</dd></div>
      <div><dt>"Score"</dt><dd>{@card.score.with_commas()}</dd></div>
      <div class.record={game.is_new_best}>
        <dt>
          if game.is_new_best { "New best!" } else { "Best" }
        </dt>
        <dd>
          {@best.score.with_commas()}
          if @is_walk_in { <StarRow count={@best.stars}/> }
        </dd>
      </div>
    </dl>
    <footer>
      <button class="go" autofocus on.click={game.start(game.patient)}>"Go again"</button>
      if game.patient.next() is some(next) {
        <button on.click={game.start(next)}>"Next patient"</button>
      }
      <button on.click={game.choose(game.patient)}>"Waiting room"</button>
    </footer>
  </section>
}
