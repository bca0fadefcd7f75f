// Shows the mixture before anything is poured, while levels can still be corrected for free.
import ../navigation
import ../notebook
import ../report { gap_warnings }
import ../rules/outing { Notes }
import ../rules/plan { Plan }
import ../rules/samples { samples_of }
import ../words
import ./amount { Amount }
import ./hydrograph { Hydrograph }
import ./mixture_fields { MixtureFields }
import ./share_table { ShareTable }
import ./table_warning { TableWarning }

pub view PlanView(notes: Notes, plan: Plan) {
  total = plan.recipe.total

  <div class="screen">
    <TableWarning/>
    <LongGaps warnings={gap_warnings(notes, plan)}/>
    <div class="pair lopsided">
      <section class="card stack">
        <div class="headline">
          <h2>"The mixture"</h2>
          <Amount milliliters={total}/>
          <p>
            "from {what_is_poured_from(plan)}, for {words.volume(plan.runoff(), notes.units)} of runoff"
          </p>
        </div>
        <MixtureFields/>
        <button class="primary large" disabled={total == 0} on.click={begin_pouring()}>
          "Start pouring"
        </button>

        // These come and go as the field is left, so above the button they'd move it mid-click.
        if plan.recipe.runoff() == 0 {
          <p class="alert warning">
            "There's nothing to mix. That takes a bottle with water in it, and two readings with "
            "some flow between them."
          </p>
        } else if total < notes.wanted {
          <Shortage notes={notes} plan={plan}/>
        }
        <LeftOut notes={notes}/>
      </section>
      <section class="card stack">
        <hgroup>
          <h2>"The whole storm"</h2>
          <p>"The area in each bottle's color is the water that it stands for."</p>
        </hgroup>
        <Hydrograph plan={plan} readings={notes.storm.readings} units={notes.units}/>
      </section>
    </div>
    <ShareTable notes={notes} plan={plan}/>
  </div>
}

fn what_is_poured_from(plan: Plan) -> Text {
  shares = plan.shares()
  bottles = shares.count(share => share.pour.bottle > 0).with_noun("bottle", "bottles")
  spares = shares.count(share => share.pour.spare > 0)
  if spares == 0 { bottles } else { "{bottles} and {spares.with_noun("spare", "spares")}" }
}

fn begin_pouring() {
  notebook.change(it => it.begin_pouring())
  navigation.go_to(:mix)
}

fn set_left_out(number: Int, is_left_out: Bool) {
  notebook.revise(it => it.storm.change_bottle(number, bottle => bottle.is_left_out = is_left_out))
}

view Shortage(notes: Notes, plan: Plan) {
  scarcest = plan.recipe.scarcest() else return
  :bottle(number) = scarcest.vessel else return
  gain = notes.gain_by_leaving_out()
  with_spare = scarcest.spare.map(it => " with {words.spare_in_sentence(it.letter)}") else ""
  in_marks = scarcest.in_whole_marks(notes.marks)
  which_is = if in_marks < scarcest.combined {
    ", which is {words.ml(in_marks)} in whole marks"
  } else {
    ""
  }

  effect = if in_marks == 0 {
    "nothing can be mixed unless you choose finer marks or leave it out"
  } else {
    "every pour shrinks to keep the shares true"
  }

  <div class="alert warning shortage">
    <p>
      "Bottle {number} stands for {words.percent(scarcest.runoff, plan.runoff())} of the flow and "
      "holds only {words.ml(scarcest.combined)}{with_spare}{which_is}, so {effect}."
    </p>

    // Several may have less than a mark, and then there's no gain until the last is left out.
    if gain is not none or in_marks == 0 {
      <p>
        if gain is some(larger) {
          "With its neighbors standing in, you could mix {words.ml(larger.total)}. "
        }
        <button class="link" on.click={set_left_out(number, true)}>
          "Leave out bottle {number}"
        </button>
      </p>
    }
  </div>
}

view LongGaps(warnings: List<Text>) {
  if warnings.is_empty() { return }

  <div class="alert warning gaps">
    for i, warning in warnings key i { <p>{warning}</p> }
    <p>"If a reading is wrong or was typed late, you can correct or remove it under Sample."</p>
  </div>
}

view LeftOut(notes: Notes) {
  for sample in samples_of(notes.storm) {
    if not sample.bottle.is_left_out { continue }
    <p class="muted">
      "Bottle {sample.number} is left out. "
      <button class="link" on.click={set_left_out(sample.number, false)}>
        "Put back bottle {sample.number}"
      </button>
    </p>
  }
}
