// What to do when something goes wrong partway through the pouring.
import widgets/dialog
import ../notebook
import ../rules/crate { Crate }
import ../rules/measures { Milliliters }
import ../rules/outing { Notes }
import ../rules/round { Act, Round }
import ../rules/spare { Levels, empty }
import ../rules/step { Step }
import ../words

fn amounts(step: Step, number: Int, pour: Levels) -> Text {
  from_bottle = "{words.ml(pour.bottle)} from bottle {number}"
  spare = step.source.spare else return from_bottle
  "{from_bottle} and {words.ml(pour.spare)} from spare {words.letter(spare.letter)}"
}

// Says why these levels would change nothing, if they wouldn't.
fn objection(step: Step, found: Levels, crate: Crate) -> Text? {
  if not step.needs_more_than(found) and (step.source.spare is none or found == step.levels()) {
    return "That's enough for its pour, so nothing needs to change."
  }

  if step.could_hold(found, crate) { none } else { words.refusal(:overfilled) }
}

fn outcome(round: Round, step: Step, number: Int, found: Levels) -> Text {
  if not step.needs_more_than(found) {
    return "Together they have enough, so the mixture stays {words.ml(round.recipe.total)}. "
      + "You'll take {amounts(step, number, found.split(step.amount, step.marks))}."
  }

  if round.in_jug() == 0 { return "Nothing is poured yet, so you'll get a fresh plan." }
  if round.cannot_keep(found) {
    return "None of that can be measured with {words.ml(step.marks)} marks, so it can't be kept."
  }

  shrunk = round.with_shortage(found)
  (in_marks, total) = (found.in_whole_marks(step.marks), words.ml(shrunk.recipe.total))
  shrinks = if in_marks == found.combined() {
    "The mixture shrinks to {total}"
  } else {
    "That's {words.ml(in_marks)} in whole marks. The mixture shrinks to {total}"
  }

  if found == empty {
    "{shrinks}, and goes without this bottle's period. The record will say so."
  } else if shrunk.next_step()?.source.vessel == :jug {
    "{shrinks}, and the jug is poured down to match."
  } else {
    "{shrinks}."
  }
}

pub view ShortageDialog(round: Round, step: Step, number: Int, on.close) {
  var holds: Milliliters? = none
  var in_spare: Milliliters? = if step.source.spare is none { 0 } else { none }
  live letter = step.source.spare.map(spare => words.letter(spare.letter))
  live typed: Levels? = if @holds is some(bottle) and @in_spare is some(spare) {
    Levels { bottle, spare }
  } else {
    none
  }

  live refusal: Text? = if @typed is some(found) {
    objection(step, found, notebook.notes.storm.crate)
  } else {
    none
  }

  live without: Round? = if @typed is some(found) and @refusal is none {
    round.larger_without(found)
  } else {
    none
  }

  fn report(found: Levels) {
    seen = step
    on.close()
    notebook.change(it => it.report_shortage(seen, found))
  }

  <dialog.Dialog aria-label="A short bottle" on.close={on.close()}>
    <form on.submit={if @typed is some(found) { report(found) }}>
      if @letter is some(letter) {
        <h2>"What do bottle {number} and spare {letter} hold?"</h2>
        <p>"Measure what there is in each, but don't add it to the jug yet."</p>
        <LevelField label="Bottle {number} really holds (mL)" holds={edit @holds}/>
        <LevelField label="Spare {letter} really holds (mL)" holds={edit @in_spare}/>
      } else {
        <h2>"Bottle {number} doesn't have {words.ml(step.amount)}?"</h2>
        <p>"Measure what there is, but don't add it to the jug yet."</p>
        <LevelField label="It really holds (mL)" holds={edit @holds}/>
      }
      <p class="muted outcome" role="status">
        if @typed is some(found) {
          {@refusal else outcome(round, step, number, found)}
        } else if (@in_spare else 0) > notebook.notes.storm.crate.size {
          {words.refusal(:overfilled)}
        } else {
          "Enter 0 if it was spilled."
        }
      </p>
      if @without is some(larger) {
        and_spare = @letter.map(letter => " and spare {letter}") else ""
        <p class="alert warning offer" role="status">
          "Without bottle {number}{and_spare}, you could mix {words.ml(larger.recipe.total)}, which "
          "would stand for {words.percent(larger.recipe.runoff(), notebook.plan.runoff())} of the "
          "storm's runoff."
        </p>
      }
      if step.takes_from_both() {
        <HalfPoured round={round} number={number} in_spare={@in_spare}/>
      }
      <footer>
        <button type="button" on.click={on.close()}>"Cancel"</button>
        if @without is not none {
          <button type="button" on.click={report(empty)}>"Go without it"</button>
        }
        <button
          class="primary"
          disabled={@refusal is not none or (@typed is some(found) and round.cannot_keep(found))}
        >
          if @without is not none {
            "Keep it"
          } else if @letter is not none
              and @typed is some(found)
              and not step.needs_more_than(found) {
            "Use these levels"
          } else {
            "Adjust the mixture"
          }
        </button>
      </footer>
    </form>
  </dialog.Dialog>
}

// The cylinder may not hold both of a pair's amounts, so the bottle's can be in the jug before she
// finds the spare short.
view HalfPoured(round: Round, number: Int, in_spare: Milliliters?) {
  crate = notebook.notes.storm.crate

  <div class="stack half-poured">
    if round.in_jug() == 0 {
      <p>"If any is already in the jug, pour it back into bottle {number}, and measure both."</p>
    } else {
      <p>"If you've added bottle {number}, enter just the spare's level, and press this."</p>
      <button
        type="button"
        disabled={not (in_spare is some(found) and round.could_be_half_poured(found, crate))}
        on.click={if in_spare is some(found) { await offer_to_discard_half_pour(round, found) }}
      >
        "Bottle {number} is already in the jug"
      </button>
    }
  </div>
}

view LevelField(label: Str, edit holds: Milliliters?) {
  <label>{label}<input inputmode="numeric" required value={edit @holds}/></label>
}

// Back is for a mistaken press. It can't put any water back, so it says what it would forget.
fn question_before_back(act: Act) -> (Text, Text)? {
  unless_poured = "Do this only if it wasn't really poured, since you'll be asked for it again. "
    + "To start over after real pours, use “The jug spilled”."
  match act {
    :start => none
    :step(step) => match step.source.vessel {
      :bottle(number) => ("Take back the {amounts(step, number, step.split())}?", unless_poured)
      :jug => ("Take back pouring off {words.ml(-step.change())}?", unless_poured)
    }
    :recount => (
      "Take back the levels that you measured?",
      "Do this only if they were entered by mistake, since the pour will be split as it was before.",
    )
    :shortage(number) => (
      "Take back bottle {number}'s shortage?",
      "Do this only if it was entered by mistake, since you'll be asked for the larger pour again.",
    )
  }
}

pub fn offer_to_go_back(take seen: Round) {
  if question_before_back(seen.latest_act()) is some((title, detail)) {
    if not await dialog.confirm(title, detail: detail, accept: "Take it back") { return }
  }

  notebook.change(it => it.go_back(seen))
}

// `after` has what she'd be left with.
fn confirm_clean_jug(take after: Notes, take preface: Text = "") -> Bool {
  or_more = after.gain_by_leaving_out()
    .map(gain => { ", or {words.ml(gain.total)} without bottle {gain.number}" })

  detail = preface
    + "What's in the jug is thrown away, and neighbors stand in for any bottle that's now empty. "
    + "What's left would make {words.ml(after.plan().recipe.total)}{or_more else ""}."
  await dialog.confirm(
    "Start again with a clean jug?",
    detail: detail,
    accept: "Start again",
    is_destructive: true,
  )
}

pub fn offer_clean_jug(take seen: Round) {
  if await confirm_clean_jug(notebook.current.notes_after_spill(seen)) {
    notebook.change(it => it.discard_jug(seen))
  }
}

fn offer_to_discard_half_pour(take seen: Round, in_spare: Milliliters) {
  after = notebook.current.notes_after_half_pour(seen, in_spare)
  needless = if in_spare >= (seen.next_step()?.split().spare else 0) {
    "The spare has enough for its pour, so you could cancel and carry on. "
  } else {
    ""
  }

  if await confirm_clean_jug(after, preface: needless) {
    notebook.change(it => it.discard_half_pour(seen, in_spare))
  }
}
