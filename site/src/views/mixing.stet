// The screen for after the storm.
import ../navigation
import ../notebook
import ./plan_view { PlanView }
import ./pouring { Pouring }
import ./record { Record }

pub view Mixing() {
  if notebook.current.round() is some(round) {
    if round.next_step() is some(step) {
      <Pouring storm={notebook.notes.storm} round={round} step={step}/>
    } else {
      <Record round={round}/>
    }
  } else if notebook.notes.storm.has_ended {
    <PlanView notes={notebook.notes} plan={notebook.plan}/>
  } else {
    <section class="card empty">
      <h2>"Mixing comes after the storm"</h2>
      <p>
        "A bottle's share depends on all of the flow, so it isn't known until you end the storm."
      </p>
      <button class="primary" on.click={navigation.go_to(:sample)}>"Go to sampling"</button>
    </section>
  }
}
