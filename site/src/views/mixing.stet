// The screen for after the storm.
import ../navigation
import ../notebook
import ./plan_view { PlanView }

pub view Mixing() {
  if notebook.notes.storm.has_ended {
    <PlanView notes={notebook.notes} plan={notebook.plan}/>
  } else {
    <section class="card empty">
      <h2>"Mixing comes after the storm"</h2>
      <p>
        "A bottle's share depends on all of the flow, so it isn't known until you end the storm."
      </p>
      <button class="primary" on.click={navigation.go_to(:sample)}>"Go to sampling"</button>
    </section>
  }
}
