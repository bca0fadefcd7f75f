// Asks what the bottle in hand really holds, and says what would come of that.
import widgets/dialog
import ../notebook
import ../rules/crate { Crate }
import ../rules/measures { Milliliters }
import ../rules/round { Finding, Round }
import ../rules/spare { Letter, Levels, empty }
import ../rules/step { Step }
import ../words
import ./mishaps { amounts, offer_to_discard_half_pour }

pub view ShortageDialog(round: Round, step: Step, number: Int, on.close) {
  fn report(found: Levels) {
    seen = step
    on.close()
    notebook.change(it => it.report_shortage(seen, found))
  }

  <dialog.Dialog aria-label="A short bottle" on.close={on.close()}>
    if step.source.spare is some(spare) {
      <ShortPair
        round={round}
        step={step}
        number={number}
        letter={spare.letter}
        on.report={report(value)}
        on.cancel={on.close()}
      />
    } else {
      <ShortBottle
        round={round}
        step={step}
        number={number}
        on.report={report(value)}
        on.cancel={on.close()}
      />
    }
  </dialog.Dialog>
}

view ShortBottle(round: Round, step: Step, number: Int, on.report: Levels, on.cancel) {
  var holds: Milliliters? = none
  live found = @holds.map(bottle => Levels { bottle })
  live reply = reply_to(round, step, number, @found, notebook.notes.storm.crate)

  <form on.submit={if @found is some(levels) { on.report(levels) }}>
    <h2>"Bottle {number} doesn't have {words.ml(step.amount)}?"</h2>
    <p>"Measure what there is, but don't add it to the jug yet."</p>
    <LevelField label="It really holds (mL)" holds={edit @holds}/>
    <Outcome reply={@reply} subject="bottle {number}"/>
    <Buttons reply={@reply} on.go_without={on.report(empty)} on.cancel={on.cancel()}/>
  </form>
}

view ShortPair(
  round: Round,
  step: Step,
  number: Int,
  letter: Letter,
  on.report: Levels,
  on.cancel,
) {
  var in_bottle: Milliliters? = none
  var in_spare: Milliliters? = none
  live crate = notebook.notes.storm.crate
  live found = both(@in_bottle, @in_spare)

  // A half-poured pair needs only the spare's level, so that's checked even by itself.
  live reply = if @in_bottle is none and @in_spare is some(spare) and spare > @crate.size {
    Reply { text: words.refusal(:overfilled) }
  } else {
    reply_to(round, step, number, @found, @crate)
  }

  pair = "bottle {number} and {words.spare_in_sentence(letter)}"

  <form on.submit={if @found is some(levels) { on.report(levels) }}>
    <h2>"What do {pair} hold?"</h2>
    <p>"Measure what there is in each, but don't add it to the jug yet."</p>
    <LevelField label="Bottle {number} really holds (mL)" holds={edit @in_bottle}/>
    <LevelField label="{words.spare_name(letter)} really holds (mL)" holds={edit @in_spare}/>
    <Outcome reply={@reply} subject={pair}/>
    if step.takes_from_both() {
      <HalfPoured round={round} number={number} in_spare={@in_spare}/>
    }
    <Buttons reply={@reply} on.go_without={on.report(empty)} on.cancel={on.cancel()}/>
  </form>
}

fn both(bottle: Milliliters?, spare: Milliliters?) -> Levels? {
  Levels { bottle: try bottle, spare: try spare }
}

// The cylinder may not hold both of a pair's amounts, so the bottle's can be in the jug before she
// finds the spare short.
view HalfPoured(round: Round, number: Int, in_spare: Milliliters?) {
  crate = notebook.notes.storm.crate

  <div class="stack half-poured">
    if round.in_jug() == 0 {
      <p>"If any is already in the jug, pour it back into bottle {number}, and measure both."</p>
    } else {
      <p>"If you've added bottle {number}, enter just the spare's level, and press this."</p>
      <button
        type="button"
        disabled={not (in_spare is some(found) and round.could_be_half_poured(found, crate))}
        on.click={if in_spare is some(found) { await offer_to_discard_half_pour(round, found) }}
      >
        "Bottle {number} is already in the jug"
      </button>
    }
  </div>
}

view LevelField(label: Str, edit holds: Milliliters?) {
  <label>{label}<input inputmode="numeric" required value={edit @holds}/></label>
}

// `subject` is the bottle, or the pair, that she could go without.
view Outcome(reply: Reply, subject: Str) {
  <p class="muted outcome" role="status">{reply.text}</p>
  if reply.without is some(larger) {
    <p class="alert warning offer" role="status">
      "Without {subject}, you could mix {words.ml(larger.recipe.total)}, which would stand for "
      "{words.percent(larger.recipe.runoff(), notebook.plan.runoff())} of the storm's runoff."
    </p>
  }
}

view Buttons(reply: Reply, on.go_without, on.cancel) {
  <footer>
    <button type="button" on.click={on.cancel()}>"Cancel"</button>
    if reply.without is not none {
      <button type="button" on.click={on.go_without()}>"Go without it"</button>
    }
    <button class="primary" disabled={reply.is_refused}>{reply.button}</button>
  </footer>
}

// What the dialog makes of the levels that are typed. `without` is the larger mixture that she
// could make by going without the bottle, if there is one.
data Reply {
  text: Text,
  button: Text = "Adjust the mixture",
  is_refused: Bool = false,
  without: Round? = none,
}

fn reply_to(round: Round, step: Step, number: Int, typed: Levels?, crate: Crate) -> Reply {
  found = typed else return Reply { text: "Enter 0 if it was spilled." }
  finding = round.finding(step, found)
  is_overfull = finding is not :no_change and not step.could_hold(found, crate)
  without = if is_overfull { none } else { round.larger_without(found) }
  Reply {
    text: if is_overfull {
      words.refusal(:overfilled)
    } else {
      outcome(finding, round, step, number, found)
    },
    button: button_for(finding, step.source.spare is not none, without is not none),
    is_refused: is_overfull or finding is :no_change | :cannot_keep,
    without,
  }
}

table button_for(finding: Finding, is_pair: Bool, could_go_without: Bool) -> Str {
  _                        | _    | true => "Keep it"
  :no_change or :new_split | true | _    => "Use these levels"
  _                        | _    | _    => "Adjust the mixture"
}

fn outcome(finding: Finding, round: Round, step: Step, number: Int, found: Levels) -> Text {
  match finding {
    :no_change => "That's enough for its pour, so nothing needs to change."
    :new_split => "Together they have enough, so the mixture stays {words.ml(round.recipe.total)}. "
      + "You'll take {amounts(step, number, found.split(step.amount, step.marks))}."
    :fresh_plan => "Nothing is poured yet, so you'll get a fresh plan."
    :cannot_keep =>
      "None of that can be measured with {words.ml(step.marks)} marks, so it can't be kept."
    :smaller_mixture => how_it_shrinks(round.with_shortage(found), found)
  }
}

fn how_it_shrinks(shrunk: Round, found: Levels) -> Text {
  (in_marks, total) = (found.in_whole_marks(shrunk.recipe.marks), words.ml(shrunk.recipe.total))
  shrinks = if in_marks == found.combined() {
    "The mixture shrinks to {total}"
  } else {
    "That's {words.ml(in_marks)} in whole marks. The mixture shrinks to {total}"
  }

  if found == empty {
    "{shrinks}, and goes without this bottle's period. The record will say so."
  } else if shrunk.next_step()?.source.vessel == :jug {
    "{shrinks}, and the jug is poured down to match."
  } else {
    "{shrinks}."
  }
}
