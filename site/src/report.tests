import messages
import ./rules/crate { Crate }
import ./rules/fixtures { doubling_rating, storm_of }
import ./rules/marks { Marks }
import ./rules/measures { Hundredths, Milliliters }
import ./rules/outing { Outing }
import ./rules/spare { Levels }
import ./rules/storm { Storm }

with Intl = messages.English { offset: 0h }

type Fate = full | partly_full(u8) | lost | left_out | never_filled
data Visit { depth: u8, fate: Fate }
type Visits = List<Visit> where 3 <= it.size <= 8
type Event = pour | find_short(u8) | find_empty | drop_by_mistake | spill_jug

// What really happened. `reasons` says why each bottle is missing, and is "" if it isn't.
data Truth { levels: List<Int>, reasons: List<Text>, jug: Int = 0, had_spill: Bool = false }

fn Truth.start_over(edit self, reason: Str) {
  @jug = 0
  for i, edit known in @reasons {
    if known == "" and @levels[i] == 0 { known = reason }
  }
}

// The readings are 10 minutes apart.
fn ended_storm(visits: [Visit]) -> Notes {
  var storm = storm_of([])
  for i, visit in visits {
    holds: Milliliters? = match visit.fate {
      :full | :left_out => 1000
      :partly_full(amount) => 1 + Int(amount)
      :lost => 0
      :never_filled => none
    }

    storm.log(600 * i, Hundredths(visit.depth), holds)
    if visit.fate is :left_out {
      storm.change_bottle(storm.bottles_used(), bottle => bottle.is_left_out = true)
    }
  }

  storm.end()
  Notes { rating: doubling_rating(), storm }
}

fn play(edit outing: Outing, edit truth: Truth, event: Event) {
  outing.begin_pouring()
  round = copy outing.round() else return
  if event is :spill_jug and truth.jug > 0 {
    outing.discard_jug(round)
    truth.had_spill = true
    truth.start_over("used up by a spilled jug")
    return
  }

  step = round.next_step() else return
  number = step.source.vessel.number()
  holds: Milliliters? = match event {
    :find_short(amount) => Int(amount) % max(1, step.amount)
    :find_empty => 0
    else => none
  }

  if number is some(short) and holds is some(found) {
    outing.report_shortage(step, Levels { bottle: found })
    truth.levels[short - 1] = found
    if truth.jug == 0 {
      truth.start_over("lost")
    } else if found == 0 {
      truth.reasons[short - 1] = "dropped while pouring"
    }
  } else if event is :drop_by_mistake and number is not none and truth.jug > 0 {
    outing.report_shortage(step, Levels { bottle: 0 })
    outing.go_back(copy outing.round() else panic("the mixture goes on without it"))
  } else {
    outing.finish_step(step)
    truth.jug += step.change()
    if number is some(poured) { truth.levels[poured - 1] -= step.amount }
  }
}

test "whatever goes wrong, the record tells just that" (visits: Visits, events: List<Event>) {
  var outing = Outing(notes: ended_storm(visits))
  samples = samples_of(outing.notes.storm)
  var truth = Truth {
    levels: samples.map(sample => Int(sample.bottle.holds)),
    reasons: samples.map(sample => Text(if sample.bottle.is_left_out { "left out" } else { "" })),
  }

  truth.start_over("lost")
  for event in events + List.filled(9, Event.pour) { play(edit outing, edit truth, event) }
  round = outing.round() else return
  rows = as_csv("", outing.notes, round).lines()

  all_usable = ended_storm(visits.map(visit => {
    if visit.fate is :never_filled { visit } else { Visit { ..visit, fate: :full } }
  })).plan()

  var expected = List<Text>()
  for i, sample in samples {
    if truth.reasons[i] == "" {
      expect rows.any(row => row.starts_with("Bottle {sample.number},"))
      continue
    }

    share = words.percent(all_usable.shares()[i].runoff, all_usable.runoff())
    expected.push(
      "Caveat,\"Bottle {sample.number}, filled at {words.time(sample.time, 0)}, "
        + "is missing: it was {truth.reasons[i]}. Its own share of the runoff is {share}.\""
    )
  }

  expect rows.filter(row => row.contains("is missing")).join("\n") == expected.join("\n")
  expect rows[1].contains("stands for all") == expected.is_empty()
  expect rows.any(row => row.contains("A jug was spilled")) == truth.had_spill
}

fn record_after(fates: [Fate], events: [Event]) -> List<Text> {
  var outing = Outing(notes: ended_storm(fates.map(fate => Visit { depth: 10, fate })))
  var truth = Truth { levels: List.filled(fates.size, 0), reasons: List.filled(fates.size, "") }
  for event in events { play(edit outing, edit truth, event) }
  round = outing.round() else panic("the pouring has begun")
  [coverage(outing.notes, round)] + caveats(outing.notes, round)
}

// Each of these has 20 L/s for 30 minutes, and the bottles' own periods are 5, 10, 10 and 5.
test "a dropped bottle has its own share, and not the larger one that it stood for" {
  expect record_after([:full, :lost, :full, :full], [:pour, :find_empty]) == [
    "With neighbors standing in for bottle 2, it stands for only 50.0% of the storm's 36,000 L of runoff.",
    "Bottle 2, filled at 12:10 AM, is missing: it was lost. Its own share of the runoff is 33.3%.",
    "Bottle 3, filled at 12:20 AM, is missing: it was dropped while pouring. "
      + "Its own share of the runoff is 33.3%.",
  ]
}

test "no neighbor is said to stand in, if the one that did was dropped" {
  expect record_after([:full, :full, :full, :lost], [:pour, :pour, :find_empty])[0]
    == "It stands for only 50.0% of the storm's 36,000 L of runoff."
}

test "a bottle that was dropped before the jug spilled wasn't used up by it" {
  expect record_after([:full, :full, :full, :full], [:pour, :find_empty, :spill_jug, :pour]) == [
    "With neighbors standing in for bottle 2, it stands for the storm's 36,000 L of runoff.",
    "A jug was spilled, and this sample was mixed from what was left in the bottles.",
    "Bottle 2, filled at 12:10 AM, is missing: it was dropped while pouring. "
      + "Its own share of the runoff is 33.3%.",
  ]
}

test "a usable bottle whose pour comes to 0 mL isn't missing" {
  visits = [0, 0, 10].map(depth => Visit { depth: u8(depth), fate: :full })
  var outing = Outing(notes: ended_storm(visits))
  outing.begin_pouring()
  round = outing.round() else panic("the last bottle has some flow")
  expect round.recipe.pours == [0, 0, 1000] and caveats(outing.notes, round).is_empty()
}

expect portion(1, 10_000) == "under 0.1%" and portion(1, 1000) == "only 0.1%"

// A bottle and its spare, as they were logged, and as they may be found when their turn comes.
data Pair { depth: u8, logged: (u8, u8), found: (u8, u8)? }
type Pairs = List<Pair> where 2 <= it.size <= 6

fn mixed_from(pairs: [Pair], marks: Marks) -> Outing {
  var storm = Storm(Crate { size: 255, spares: 6 })
  for i, pair in pairs {
    storm.log(600 * i, Hundredths(1 + Int(pair.depth)), max(10, pair.logged.0))
    storm.fill_spare(i, max(1, pair.logged.1))
  }

  storm.end()
  var outing = Outing(notes: Notes { rating: doubling_rating(), wanted: 2000, marks, storm })
  var measured = List<Int>()
  loop {
    outing.begin_pouring()
    step = outing.round()?.next_step() else return outing
    if step.source.vessel is :bottle(number)
        and not measured.has(number)
        and pairs[number - 1].found is some((bottle, spare)) {
      measured.push(number)
      outing.report_shortage(step, Levels { bottle, spare })
    } else {
      outing.finish_step(step)
    }
  }
}

fn number_after(row: Str, words_before: Str) -> Int? {
  (try row.cut_text(words_before).1).cut_text("\u{a0}mL").0.to_int()
}

test "no pour in the file is more than a level that the file gives for it" (
  pairs: Pairs,
  marks: Marks,
) {
  outing = mixed_from(pairs, marks)
  round = outing.round() else return
  rows = as_csv("", outing.notes, round).replace(`"`, "").lines()
  samples = samples_of(outing.notes.storm)
  for pour in pours(outing.notes.plan(), round) {
    number = pour.number else continue
    (name, levels) = (words.name(number, pour.spare), samples[number - 1].bottle.levels())
    logged = if pour.spare is none { levels.bottle } else { levels.spare }
    measured = rows.filter_map(row => number_after(row, "Caveat,{name} was measured at "))
    if pour.amount <= logged {
      expect measured.is_empty()
    } else {
      found = pairs[number - 1].found else panic("only measuring again can show more")
      expect measured == [Int(if pour.spare is none { found.0 } else { found.1 })]
      expect pour.amount <= measured[0]
    }
  }
}
