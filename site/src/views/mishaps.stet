// The questions before a step is taken back, or the jug is thrown away.
import widgets/dialog
import ../notebook
import ../rules/measures { Milliliters }
import ../rules/outing { Notes }
import ../rules/round { Act, Round }
import ../rules/spare { Levels }
import ../rules/step { Step }
import ../words

pub fn amounts(step: Step, number: Int, pour: Levels) -> Text {
  from_bottle = "{words.ml(pour.bottle)} from bottle {number}"
  spare = step.source.spare else return from_bottle
  "{from_bottle} and {words.ml(pour.spare)} from {words.spare_in_sentence(spare.letter)}"
}

// Back is for a mistaken press. It can't put any water back, so it says what it would forget.
fn question_before_back(act: Act) -> (Text, Text)? {
  unless_poured = "Do this only if it wasn't really poured, since you'll be asked for it again. "
    + "To start over after real pours, use “The jug spilled”."
  match act {
    :start => none
    :step(step) => match step.source.vessel {
      :bottle(number) => ("Take back the {amounts(step, number, step.split())}?", unless_poured)
      :jug => ("Take back pouring off {words.ml(-step.change())}?", unless_poured)
    }
    :recount => (
      "Take back the levels that you measured?",
      "Do this only if they were entered by mistake, since the pour will be split as it was before.",
    )
    :shortage(number) => (
      "Take back bottle {number}'s shortage?",
      "Do this only if it was entered by mistake, since you'll be asked for the larger pour again.",
    )
  }
}

pub fn offer_to_go_back(take seen: Round) {
  if question_before_back(seen.latest_act()) is some((title, detail)) {
    if not await dialog.confirm(title, detail: detail, accept: "Take it back") { return }
  }

  notebook.change(it => it.go_back(seen))
}

// `after` has what she'd be left with.
fn confirm_clean_jug(take after: Notes, take preface: Text = "") -> Bool {
  or_more = after.gain_by_leaving_out()
    .map(gain => { ", or {words.ml(gain.total)} without bottle {gain.number}" })

  detail = preface
    + "What's in the jug is thrown away, and neighbors stand in for any bottle that's now empty. "
    + "What's left would make {words.ml(after.plan().recipe.total)}{or_more else ""}."
  await dialog.confirm(
    "Start again with a clean jug?",
    detail: detail,
    accept: "Start again",
    is_destructive: true,
  )
}

pub fn offer_clean_jug(take seen: Round) {
  if await confirm_clean_jug(notebook.current.notes_after_spill(seen)) {
    notebook.change(it => it.discard_jug(seen))
  }
}

pub fn offer_to_discard_half_pour(take seen: Round, in_spare: Milliliters) {
  after = notebook.current.notes_after_half_pour(seen, in_spare)
  needless = if in_spare >= (seen.next_step()?.split().spare else 0) {
    "The spare has enough for its pour, so you could cancel and carry on. "
  } else {
    ""
  }

  if await confirm_clean_jug(after, preface: needless) {
    notebook.change(it => it.discard_half_pour(seen, in_spare))
  }
}
