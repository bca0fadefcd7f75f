// The finished mixture, and the record that goes with it to the lab.
import ../notebook
import ../rules/round { Round }
import ../words
import ./jug { Jug }

pub view Record(round: Round) {
  (notes, plan) = (notebook.notes, notebook.plan)

  <div class="screen">
    <section class="card bench">
      <div class="headline">
        <h2>"The sample is mixed"</h2>
        <p class="amount">{words.ml(round.recipe.total)}</p>
        <p>
          "It stands for the storm's {words.volume(plan.runoff(), notes.units)} of runoff. "
          "Swirl it, cap it, label it and keep it cold."
        </p>
      </div>
      <Jug round={round}/>
      <div class="actions">
        <button on.click={notebook.change(it => it.go_back())}>"Back"</button>
      </div>
    </section>
  </div>
}
