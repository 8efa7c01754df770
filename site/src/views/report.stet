// How a descent went, and where to go next.
import browser
import ../bests
import ../copier { Copier }
import ../game
import ../reception
import ../rules/descent { Ending }
import ../rules/numbers { Number }
import ../rules/scorecard { Stars }
import ./stars { StarRow }

table headline(ending: Ending) -> Str {
  :spotless    => "Spotless!"
  :spat_out    => "Spat out!"
  :out_of_rope => "End of your rope"
  :landed      => "Down to the gum"
  :overboard   => "Over the top!"
}

table advice(stars: Stars) -> Str {
  0 => "Clean at least half of the cavities to earn a star."
  1 => "Clean every cavity to earn a second star."
  2 => "Do that without a flinch to earn the third star."
  3 => "Every cavity is clean, and it didn’t hurt a bit."
}

type Sharing = unasked | copied | refused(link: Text)

pub view Report() {
  var sharing = Sharing.unasked
  live card = game.descent.scorecard
  live best = bests.best_for(game.patient)
  live is_walk_in = game.patient is :walk_in(_)

  action copy_link(number: Number) {
    skip if running

    link = reception.link_to(number)
    @sharing = if await Copier.put(link) == :copied { :copied } else { :refused(link) }
  }

  <section
    class="clipboard report"
    class.walk-in-report={@is_walk_in}
    class.fresh={game.is_report_fresh}
  >
    if game.descent.ending is some(ending) {
      <h1>
        <small>
          "{game.patient.title()}{if game.is_demonstration { ": demonstration" } else { "" }} "
        </small>
        {headline(ending)}
      </h1>
    }
    <div class="verdict">
      if @is_walk_in { <button on.click={game.demonstrate()}>"Show me"</button> }
      <StarRow count={@card.stars()}/>
      if game.patient is :walk_in(number) {
        <button on.click={copy_link(number)}>"Copy link"</button>
      }
    </div>
    // The news of the link takes the advice's place, since a small phone has no room for both.
    <p role="status">
      match @sharing {
        :unasked if game.is_demonstration => "That was a demonstration, so nothing was saved."
        :unasked => "{advice(@card.stars())}"
        :copied => "Link copied. Send it to a friend, and they’ll get the same tooth."
        :refused(link) => <label>
          "Copy this link by hand:"
          <input readonly autofocus value={link} on.mount={element.select()}/>
        </label>
      }
    </p>
    <dl>
      <div><dt>"Cleaned"</dt><dd>"{@card.cleanings.size} of {@card.cavity_count}"</dd></div>
      <div><dt>"Flinches"</dt><dd>{@card.flinches}</dd></div>
      <div><dt>"Score"</dt><dd>{@card.score.with_commas()}</dd></div>
      <div class.record={game.is_new_best}>
        <dt>
          if game.is_new_best { "New best!" } else { "Best" }
        </dt>
        <dd>
          {@best.score.with_commas()}
          if @is_walk_in { <StarRow count={@best.stars}/> }
        </dd>
      </div>
    </dl>
    <footer>
      <button class="go" autofocus on.click={game.start(game.patient)}>"Go again"</button>
      if game.patient.next() is some(next) {
        <button on.click={game.start(next)}>"Next patient"</button>
      }
      <button on.click={game.choose(game.patient)}>"Waiting room"</button>
    </footer>
  </section>
}
