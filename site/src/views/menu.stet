// The first screen, on which a patient is chosen.
import ../game
import ../rules/patients { Regular }
import ./stars { StarRow }

pub view Menu() {
  <section class="clipboard">
    <h1><small>"Down the "</small>"Giant’s Molar"</h1>
    <p>
      <b>"Hold"</b>" to let the rope run. "<b>"Let go"</b>
      " to grip it, and whip beneath the overhangs, where the cavities hide."
    </p>
    <div class="patients" role="group" aria-label="Patients">
      for patient in Regular.all { <PatientRow patient={patient}/> }
    </div>
    <footer>
      <button class="go" autofocus on.click={game.start(game.patient)}>"Open wide!"</button>
    </footer>
  </section>
}

view PatientRow(patient: Regular) {
  live best = game.best_for(patient)

  <button class="plain" aria-pressed={patient == game.patient} on.click={game.choose(patient)}>
    <span><b>{patient.title}</b><small>{patient.complaint}</small></span>
    <span class="best">
      <StarRow count={@best.stars}/>
      if @best.score > 0 { <small>{@best.score.with_commas()}</small> }
    </span>
  </button>
}
