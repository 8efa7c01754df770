// The first screen, on which a patient is chosen.
import ../bests
import ../game
import ../reception
import ../rules/numbers { last_number }
import ../rules/patients { Patient, Regular }
import ./stars { StarRow }

pub view Menu() {
  <section class="clipboard menu">
    <h1><small>"Down the "</small>"Giant’s Molar"</h1>
    <p>
      <b>"Hold"</b>" to let the rope run. "<b>"Let go"</b>
      " to grip it, and whip beneath the overhangs, where the cavities hide."
    </p>
    <div class="patients" role="group" aria-label="Patients">
      for regular in Regular.all {
        <PatientButton patient={:regular(regular)}>
          <b>{regular.title}</b><small>{regular.complaint}</small>
        </PatientButton>
      }
    </div>
    <WalkIns/>
    <footer>
      <button class="go" autofocus on.click={reception.start()}>"Open wide!"</button>
    </footer>
  </section>
}

view WalkIns() {
  live perfect = bests.three_star_walk_ins

  <div class="walk-ins" role="group" aria-label="Walk-ins">
    <header>
      <h2>"Walk-ins"</h2>
      if @perfect > 0 {
        <small>
          "{@perfect.with_commas()} {if @perfect == 1 { "walk-in has" } else { "walk-ins have" }} three stars"
        </small>
      }
    </header>
    <div class="patients">
      <PatientButton patient={:walk_in(reception.todays_number)}>
        <b>"Today: No. {reception.todays_number.with_commas()}"</b>
      </PatientButton>
      if game.patient is :walk_in(number) and number != reception.todays_number {
        <PatientButton patient={game.patient}><b>"No. {number.with_commas()}"</b></PatientButton>
      }
    </div>
    <form on.submit={reception.ask_for(reception.typed)}>
      <input
        aria-label="Walk-in number"
        aria-invalid={reception.is_refusing}
        placeholder="1 to {last_number.with_commas()}"
        inputmode="numeric"
        autocomplete="off"
        value={reception.typed}
        on.input={reception.set_typed(value)}
      />
      <button>"Choose"</button>
      <button type="button" on.click={reception.choose_at_random()}>"Random"</button>
    </form>
    if reception.is_refusing {
      <small role="alert">
        "A walk-in is a whole number from 1 to {last_number.with_commas()}."
      </small>
    }
  </div>
}

view PatientButton(patient: Patient, children: view()) {
  live best = bests.best_for(patient)

  <button class="plain" aria-pressed={patient == game.patient} on.click={reception.choose(patient)}>
    <span>children()</span>
    <span class="best">
      <StarRow count={@best.stars}/>
      if @best.score > 0 { <small>{@best.score.with_commas()}</small> }
    </span>
  </button>
}
