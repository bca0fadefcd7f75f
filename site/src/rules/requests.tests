import ./crate { Crate }
import ./fixtures { doubling_rating }
import ./measures { Depth, Hundredths }
import ./storm { Reading }

fn notes_for(crate: Crate, marks: Marks = 1) -> Notes {
  Notes { rating: doubling_rating(), marks, storm: Storm(crate) }
}

// Logs a bottle, fills any spare that's asked for, and returns what was asked.
fn sample(edit notes: Notes, minute: Int, depth: Depth, holds: Milliliters = 1000) -> Choice? {
  notes.storm.log(60 * minute, depth, holds)
  request = try spare_request(notes)
  if request.choice is not :none_free { fill_requested(edit notes, request, 1000, 60 * minute) }
  request.choice
}

test "one spare is passed along a steady storm, as soon as each bottle can do without it" {
  var notes = notes_for(Crate { spares: 1 })
  expect sample(edit notes, 0, 10) == :empty(0)
  expect sample(edit notes, 10, 10) == :none_free
  expect sample(edit notes, 20, 10) == :reused(0, 1)

  // Bottle 3's share so far is exactly 1,000 mL, and bottle 5's would be exactly 900.
  expect sample(edit notes, 30, 10) == :reused(0, 3)
  (holds, asked) = each((900, false), (899, true))
  expect sample(edit notes, 40, 10, holds: holds) == if asked { some(:reused(0, 4)) } else { none }
  expect notes.plan().shares().map(share => (Int(share.pour.bottle), Int(share.pour.spare)))
    == [(375, 0), (750, 0), (750, 0), (750, 0), (375, 0)]
}

// Bottle 1 has a quarter of the runoff, which is 752.5 mL of 3,010.
test "a spare isn't freed if its bottle's whole marks would then limit the mixture" {
  (marks, holds, choice) =
    each((1, 753, Choice.reused(0, 1)), (10, 759, Choice.none_free), (10, 760, Choice.reused(0, 1)))
  var notes = Notes { ..notes_for(Crate { spares: 1 }, marks: marks), wanted: 3010 }
  _ = sample(edit notes, 0, 10, holds: holds)
  _ = sample(edit notes, 10, 10)
  expect sample(edit notes, 20, 10) == choice
}

// Bottle 1 has 5 parts in 19, so its 610 mL are enough for 2,318 mL, and not for 2,320.
test "a spare is freed by the lab's volume as it's taken up to a mark" {
  (wanted, choice) = each((2310, Choice.reused(0, 1)), (2311, Choice.none_free))
  var notes = Notes { ..notes_for(Crate { spares: 1 }, marks: 10), wanted }
  _ = sample(edit notes, 0, 10, holds: 610)
  notes.storm.log(600, 10, 1000)
  expect sample(edit notes, 19, 10, holds: 500) == choice
}

test "the crate's last bottle goes by the wait before it" {
  var notes = notes_for(Crate { count: 3, spares: 3 })
  for minute in [0, 10] { _ = sample(edit notes, minute, 20) }
  expect sample(edit notes, 30, 7) == :empty(2)
  notes.storm.remove(30 * 60)
  expect sample(edit notes, 30, 6) is none
}

test "nothing is asked with no flow, no water or no spares" {
  (spares, depth, holds) = each((2, 0, 1000), (2, 5, 0), (0, 5, 1000))
  var notes = notes_for(Crate { spares })
  expect sample(edit notes, 0, Hundredths(depth), holds: holds) is none
}

test "a left-out bottle's spare can be freed at once, and it asks for none" {
  var notes = notes_for(Crate { spares: 1 })
  _ = sample(edit notes, 0, 50)
  expect sample(edit notes, 10, 50) == :none_free
  notes.storm.change_bottle(1, bottle => bottle.is_left_out = true)
  expect spare_request(notes)?.choice == :reused(0, 1)
  notes.storm.change_bottle(2, bottle => bottle.is_left_out = true)
  expect spare_request(notes) is none
}

test "a spare isn't logged once its request has lapsed or changed" {
  var notes = notes_for(Crate { spares: 1 }), now = 599
  notes.storm.log(0, 5, 1000)
  seen = spare_request(notes) else panic("a first bottle has all of the flow")
  match each(0..4) {
    0 => now = 600
    1 => notes.storm.log(300, 5, none)
    2 => notes.storm.end()
    else => fill_requested(edit notes, seen, 500, now)
  }

  expect fill_requested(edit notes, seen, 1000, now) fails Refusal.request_lapsed
}

// A small depth is taken as 0, so that some periods have no flow at all.
data Visit { minutes_later: u8, depth: u8, holds: u8?, in_spare: u8?, slip: Slip }
type Slip = no_slip | leave_out | spill_bottle
type Visits = List<Visit> where 4 <= it.size <= 12
type Spares = Int where 1 <= it <= 3

fn visit(edit storm: Storm, it: Visit) {
  time = (storm.readings.last()?.time else 0) + 60 * (1 + Int(it.minutes_later) % 30)
  depth = if it.depth < 10 { 0 } else { it.depth }
  storm.log(time, Hundredths(depth), it.holds.map(holds => 1000 - 3 * Int(holds)))
}

fn slip(edit storm: Storm, it: Visit) {
  if it.holds is none { return }
  storm.change_bottle(storm.bottles_used(), bottle => match it.slip {
    :no_slip => {}
    :leave_out => bottle.is_left_out = true
    :spill_bottle => bottle.holds = 0
  })
}

// Says whether a bottle's exact share of the lab's volume is more than it holds alone, by `marks`.
fn falls_short(notes: Notes, number: Int, marks: Marks) -> Bool {
  plan = notes.plan()
  var holds = Int(samples_of(notes.storm)[number - 1].bottle.holds), wanted = Int(notes.wanted)
  while holds % marks != 0 { holds -= 1 }
  while wanted % marks != 0 { wanted += 1 }
  wanted * (plan.share_of(number)?.runoff else 0) > holds * plan.runoff()
}

// Really logs the depth again after the wait, and plans that storm.
fn slow_choice(notes: Notes) -> Choice? {
  (latest, samples) = (try notes.storm.readings.last(), samples_of(notes.storm))
  bottle = try latest.bottle
  times = notes.storm.crate.timetable(0, notes.storm.crate.count)
  at = min(samples.size, times.size - 1)
  var supposed = copy notes
  supposed.storm.log(latest.time + times[at] - times[at - 1], latest.depth, none)
  if bottle.spare is not none or not falls_short(supposed, samples.size, 1) { return none }

  owners = List.filled_by(notes.storm.crate.spares, letter => {
    samples.first_where(it => it.bottle.spare?.letter == letter)?.number else 0
  })

  if owners.find(0) is some(letter) { return :empty(letter) }
  letter =
    owners.find_where(owner => not falls_short(notes, owner, notes.marks)) else return :none_free
  :reused(letter, owners[letter])
}

test "each request matches a plan of the storm that's supposed" (
  visits: Visits,
  spares: Spares,
  marks: Marks,
) {
  var notes = notes_for(Crate { count: visits.size, spares }, marks: marks)
  for next in visits {
    visit(edit notes.storm, next)
    request = spare_request(notes)
    expect request?.choice == slow_choice(notes)
    if request is some(asked) and asked.choice is not :none_free and next.in_spare is some(holds) {
      fill_requested(edit notes, asked, 3 * Int(holds), asked.lapses - 1)
    }

    slip(edit notes.storm, next)
  }
}

// In `hoard`, each spare that's reused in `notes` stays with its bottle, and a new one is filled.
test "reusing spares never makes less than keeping them all" (
  visits: Visits,
  spares: Spares,
  marks: Marks,
) {
  var notes = notes_for(Crate { spares }, marks: marks)
  var hoard = notes_for(Crate { spares: 6 }, marks: marks), filled = 0
  for next in visits {
    visit(edit notes.storm, next)
    visit(edit hoard.storm, next)
    if filled < 6 and spare_request(notes) is some(asked) and asked.choice is not :none_free {
      holds = 1000 - 3 * Int(next.in_spare else 0)
      fill_requested(edit notes, asked, holds, asked.lapses - 1)
      hoard.storm.fill_spare(filled, holds)
      filled += 1

      // Losing the bottle that the spare went to would be a later change to the log.
      if asked.choice is :reused(_, _) { continue }
    }

    slip(edit notes.storm, next)
    slip(edit hoard.storm, next)
    expect notes.plan().recipe.total == hoard.plan().recipe.total
  }
}

test "an empty bottle whose period had no flow gives up its spare at no cost" {
  var notes = notes_for(Crate { spares: 1 })
  expect sample(edit notes, 0, 5) == :empty(0)
  notes.storm.change_bottle(1, bottle => bottle.holds = 0)
  first = copy notes.storm.readings[0]
  notes.storm.correct(first, Reading { ..first, depth: 0 })
  expect sample(edit notes, 10, 5) == :reused(0, 1)
  expect notes.plan().recipe.total == 2000
}
