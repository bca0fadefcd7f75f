// The record of a finished mixture, for the screen and as a file for the lab.
import csv
import fields
import locale
import ./rules/calls { calls_missed }
import ./rules/gaps { long_gaps }
import ./rules/missing { missing_from }
import ./rules/outing { Notes }
import ./rules/periods { runoff_during }
import ./rules/plan { Plan }
import ./rules/round { Round }
import ./rules/samples { Sample, samples_of }
import ./rules/spare { Letter }
import ./rules/step { drawn, drawn_from_spare }
import ./rules/storm { Reading }
import ./rules/surplus { surpluses }
import ./words

// `number` is none for a step that poured some off from the jug. A pair's step has two lines, and
// the second has `spare`.
pub data Pour {
  step: Int,
  number: Int?,
  spare: Letter? = none,
  period: Text,
  share: Text,
  amount: Int,
  in_jug: Int,
}

pub Pour is fields.Fields

pub fn pours(plan: Plan, round: Round) -> List<Pour> {
  // The record has what was poured from each bottle, and its pours add up to the mixture.
  claim result.sum(pour => pour.amount) == round.recipe.total
  claim every i, pour in result { pour.in_jug == result[..i + 1].sum(it => it.amount) }
  claim every number: Int {
    result.sum(pour => if pour.number == number { pour.amount } else { 0 })
      == drawn(round.steps(), number)
  }

  claim every number: Int {
    result.sum(pour => if pour.number == number and pour.spare is not none {
      pour.amount
    } else {
      0
    }) == drawn_from_spare(round.steps(), number)
  }

  var found = List<Pour>(), in_jug = 0
  for at, step in round.steps() {
    // Each of the claims holds of the steps so far.
    invariant found.sum(pour => pour.amount) == in_jug
    invariant in_jug == round.steps()[..at].sum(done => done.change())
    invariant every i, pour in found { pour.in_jug == found[..i + 1].sum(it => it.amount) }
    invariant every bottle: Int {
      found.sum(pour => if pour.number == bottle { pour.amount } else { 0 })
        == drawn(round.steps()[..at], bottle)
    }

    invariant every bottle: Int {
      found.sum(pour => if pour.number == bottle and pour.spare is not none {
        pour.amount
      } else {
        0
      }) == drawn_from_spare(round.steps()[..at], bottle)
    }

    number = step.source.vessel.number()
    if number is none and step.change() == 0 { continue }
    share = plan.shares().first_where(it => it.number == number)
    from_spare = if number is none { 0 } else { step.split().spare }
    in_jug += step.change()
    found.push(Pour {
      step: at,
      number,
      period: share.map(it => words.period(it.period, plan.whole)) else "",
      share: share.map(it => words.percent(it.runoff, plan.runoff())) else "",
      amount: step.change() - from_spare,
      in_jug: in_jug - from_spare,
    })

    if number is some(bottle) and step.source.spare is some(spare) {
      found.push(Pour {
        step: at,
        number,
        spare: spare.letter,
        period: "With bottle {bottle}",
        share: "",
        amount: from_spare,
        in_jug,
      })
    }
  }

  found
}

pub fn coverage(notes: Notes, round: Round) -> Text {
  plan = notes.plan()
  (covered, whole) = (round.recipe.runoff(), plan.runoff())
  runoff = "the storm's {words.volume(whole, notes.units)} of runoff"
  replaced = missing_from(round, notes.storm, plan).filter(it => it.has_stand_in(round, plan))
  if replaced.is_empty() {
    return "It stands for {portion(covered, whole)} of {runoff}."
  }

  part = if covered == whole { runoff } else { "{portion(covered, whole)} of {runoff}" }
  bottles = words.bottles(replaced.map(it => it.number))
  "With neighbors standing in for {bottles}, it stands for {part}."
}

fn portion(covered: Int, whole: Int) -> Text {
  if covered == whole { return "all" }
  share = words.percent(covered, whole)
  if share == words.nearly_all or share == words.nearly_none { share } else { "only {share}" }
}

// The screen, the print and the file all have this.
pub fn cylinder(round: Round) -> Text? {
  marks = round.recipe.marks
  if marks > 1 { "Measured in a cylinder with {words.ml(marks)} marks." } else { none }
}

// What whoever files the result has to know. The screen, the print and the file all have these.
pub fn caveats(notes: Notes, round: Round) -> List<Text> {
  plan = notes.plan()
  var found = List<Text>()
  if notes.storm.had_spill {
    found.push("A jug was spilled, and this sample was mixed from what was left in the bottles.")
  }

  for bottle in missing_from(round, notes.storm, plan) {
    found.push(
      "Bottle {bottle.number}, filled at {words.time(bottle.time, plan.whole.from)}, "
        + "is missing: it was {words.absence(bottle.reason).lower_ascii()}. "
        + "Its own share of the runoff is {words.percent(bottle.runoff, plan.runoff())}."
    )
  }

  for surplus in surpluses(round, notes.storm) {
    found.push(
      "{words.name(surplus.number, surplus.spare)} was measured at {words.ml(surplus.measured)}, "
        + "though it was logged at {words.ml(surplus.logged)}."
    )
  }

  if notes.storm.readings.any(reading => notes.rating.is_exceeded_by(reading.depth)) {
    found.push("The water rose above the flow table, so the peak's share may be too small.")
  }

  found + gap_warnings(notes, plan)
}

pub fn gap_warnings(notes: Notes, plan: Plan) -> List<Text> {
  long_gaps(notes.storm).map(gap => {
    (from, to) = (words.time(gap.from, plan.whole.from), words.time(gap.to, plan.whole.from))
    share = words.percent(runoff_during(plan.stretches, gap), plan.runoff())
    "There's a long gap between readings, from {from} to {to}, with {share} of the runoff."
  })
}

pub fn remarks(notes: Notes, samples: [Sample], reading: Reading) -> Text {
  var found = List<Text>()
  if notes.rating.is_exceeded_by(reading.depth) { found.push("Above the table.") }
  at = samples.find_where(sample => sample.time == reading.time) else return found.join(" ")
  bottle = samples[at].bottle
  missed = if at == 0 {
    0
  } else {
    calls_missed(samples[at - 1].time, bottle.wait, bottle.calls_began, reading.time)
  }

  if missed > 0 {
    found.push("After {missed.with_noun("missed call", "missed calls")}.")
  }

  if bottle.spare is some(spare) {
    found.push("{words.spare_name(spare.letter)} holds {words.ml(spare.holds)}.")
  }

  if samples[at].absence() is some(reason) { found.push("{words.absence(reason)}.") }
  found.join(" ")
}

pub fn file_name(notes: Notes) -> Text {
  day = locale.local_date(Moment.from_seconds(notes.plan().whole.from))
    else panic("every logged time has a date")
  "storm-sample-{day}.csv"
}

pub fn as_csv(site: Str, notes: Notes, round: Round) -> Text {
  var file = csv.Writer.for_people(',')
  file.write_row(["Outlet", site])
  file.write_row(["Mixture (mL)", "{round.recipe.total}", coverage(notes, round)])
  if cylinder(round) is some(sentence) { file.write_row(["Marks", sentence]) }
  for caveat in caveats(notes, round) { file.write_row(["Caveat", caveat]) }
  write_pours(edit file, pours(notes.plan(), round))
  write_log(edit file, notes)
  write_rating(edit file, notes)

  // Excel needs this mark to read the file as UTF-8.
  "\u{feff}{file.take_text()}"
}

fn begin_section(edit file: csv.Writer, headings: [Text]) {
  file.write_row(["", ""])
  file.write_row(headings)
}

fn write_pours(edit file: csv.Writer, steps: [Pour]) {
  begin_section(edit file, [
    "Pour", "Stands for", "Share of flow", "Poured (mL)", "In the jug (mL)",
  ])
  for pour in steps {
    name = pour.number.map(number => words.name(number, pour.spare)) else "Poured off"
    file.write_row([name, pour.period, pour.share, "{pour.amount}", "{pour.in_jug}"])
  }
}

fn write_log(edit file: csv.Writer, notes: Notes) {
  (depth, flow) = ("Depth ({notes.units.depth})", "Flow ({notes.units.flow})")
  begin_section(edit file, ["Read at", "Bottle", depth, flow, "Logged (mL)", "Remarks"])
  samples = samples_of(notes.storm)
  for reading in notes.storm.readings {
    sample = samples.first_where(it => it.time == reading.time)
    file.write_row([
      locale.date_time(Moment.from_seconds(reading.time), time_style: :medium),
      sample.map(it => "{it.number}") else "",
      "{reading.depth}",
      "{notes.rating.flow_at(reading.depth)}",
      sample.map(it => "{it.bottle.holds}") else "",
      remarks(notes, samples, reading),
    ])
  }
}

fn write_rating(edit file: csv.Writer, notes: Notes) {
  begin_section(edit file, ["Table depth ({notes.units.depth})", "Table flow ({notes.units.flow})"])
  for point in notes.rating.points { file.write_row(["{point.depth}", "{point.flow}"]) }
}
