# Storm Sample Bottle Guide

A web page for a technician at a storm drain. It says when to fill each bottle, and then leads the
mixing of one sample that's weighted by how much water flowed. It has no server, saves everything in
the browser as you go, and opens without a signal once it has been loaded.

To see the whole routine in a minute, press **Try a practice storm**.

1. **Set up.** Type or paste the outlet's table of depths and flows, describe the crate and its
   spares, say how much the lab wants, and choose the marks of your measuring cylinder.
2. **Sample.** At each chime, fill the bottle that's called and type the depth. Fill a spare too if
   the page asks for one. Keep the page open and in front, since a sleeping phone can't ring. End
   the storm when the runoff dies down.
3. **Mix.** Check each bottle's level, pour one share at a time, and print or download the record.

## The rules that it keeps

- Each bottle's share follows the flow during its period, and periods never overlap.
- No pour exceeds what its own bottle or spare holds.
- The whole-milliliter pours add up exactly to the stated mixture, which shrinks if a bottle is short.
- Every amount that she's asked to measure falls on a mark of her cylinder.
- Each planned pour is less than one mark from its exact share of the mixture.
- Every filled bottle is either in the mixture's recipe or named on the record as missing, and the
  screen, the print and the file agree.
- No pour on the record is more than a level that the record gives for that bottle or spare.
- The record's warnings are the same on screen, print and file.
- Reusing a spare never makes the mixture smaller than if its old bottle had kept it, however the
  storm goes on, unless the log, the table, the lab's volume or the marks are changed later. A
  spilled jug or a bottle that's found short counts as a change of the log.
- A bottle is logged only if the form offered it when she began typing the depth, or she has chosen
  it since.
- With no spares, and in storms saved before there were any, calls and pours are as before.
- With 1 mL marks, every call, request and pour is as it was before there was a choice of marks.

Where [SPEC.md](SPEC.md) is silent, the page does as follows. Check this against your sampling plan.

- **Spacing.** The wait doubles when half of the bottles are left, again at a quarter, and so on.
  In long waits, and after the last bottle, the page asks for depths alone.
- **Missed calls** use no bottle. The next wait runs from when a bottle is really filled, and a
  skipped call comes back after the first wait. A call chimes for five minutes, and again after each
  first wait, until it's answered or the storm is ended. After the latest bottle is removed, missed
  calls count from the bottle before it.
- **Resuming, or a change of the crate that shortens the wait,** starts the calls over. So does adding
  bottles to a crate that was used up. An overdue bottle counts as first called at that moment, or
  when a skipped call comes back if that's later. So calls that she really missed before then are
  forgotten, in the call, the log and the file alike. Bottles that are already logged keep their
  counts, and no share changes.
- **The form** turns to match when a bottle comes near, with 30 seconds to go, or a depth is
  called. It stays as it is if the depth field has any text, valid or not, or she tapped a choice in
  the last two minutes, and it doesn't turn later for that call. **Skip this call** always turns it
  to Depth only, and keeps what she typed. It starts afresh after each reading that she logs. If
  another tab logs its bottle while she types, it turns to Depth only.
- **A pasted table** has the depth first. Its heading is the last line of words above the numbers,
  in double quotes or not. The table is refused, and the old one kept, if that line has "flow" or
  "discharge", and has "depth", "stage" or "level" after the last of those, in upper or lower case.
  That's the only check of the order. A backward table is still taken with its first column as the
  depth if it has no heading, one such as "Q,H", or a line of units below its heading.
- **Decimals.** A typed depth has two at most, or it's refused. A pasted table is rounded without a
  warning: depths to two decimals and flows to three, with a half going up, so 3.125 becomes 3.13.
  It's refused if two of its depths round to the same one.
- **Flow** follows straight lines between the table's rows, and from zero up to its first row. Above
  the table it's taken as the top row's, with a warning. Each depth's flow holds for the time
  halfway to the readings on either side.
- **Periods.** The storm runs from the first reading to the last, and each bottle stands for the time
  halfway to its neighbors. They take over the period of one that's lost or left out.
- **A gap is long** when two neighboring readings are more than six first waits apart, by the crate
  as it now stands. The plan and the record name each, with its two times and the share of the runoff
  between them. Ending the storm warns first if a last depth would make one. These warnings block
  nothing, and change no share.
- **Rounding** is of the running total in the jug, to the nearest mark, with a half going up. So
  with 1 mL marks, a share of 25.3 mL may be poured as 26.
- **A bottle that's found short midway** shrinks the mixture, and some is poured off from the jug to
  match. That counts as a negative pour, and assumes that the jug was well swirled. If the bottle is
  empty, the mixture goes without its pour and its period, and the record says how much flow it
  still stands for.
- **Going without a short bottle** is offered when something is in the jug, and that makes a
  strictly larger mixture than keeping the bottle. It's the same as entering 0. Enter keeps it.
- **The record names each missing bottle,** with when it was filled, why it's missing, and its own
  share: what its period would have had with every filled bottle usable. It's lost, left out, used
  up by a spilled jug, or dropped while pouring. One whose pour merely comes to 0 mL isn't missing.
  The record also says where neighbors stand in, and if a jug was spilled.
- **The record's other caveats** say if the water rose above the table, and what a bottle or spare
  was measured at if it gave more than the log shows. The log keeps the level that it had.
- **Why a bottle is missing.** One that's found empty while the jug is empty is lost, and one that
  was dropped stays so if the jug then spills. Correcting its level to more than 0 forgets the
  reason. A storm that was saved before spills were kept doesn't tell of one, and calls a used-up
  bottle lost. A dropped bottle keeps its line in the list of pours, with 0 mL and the period that
  the mixture goes without.
- **Percentages** have one decimal. Where less than all would show as 100.0%, it's "over 99.9%",
  and where more than none would show as 0.0%, it's "under 0.1%".
- **Back** is for a mistaken press, and asks first. To start over after real pours, even from the
  finished mixture, use **The jug spilled**, which plans again with what's left in the bottles.
- **A spilled jug** uses up each bottle that was poured into it, and has no whole mark left in it or
  its spare. Both then hold 0. The question before starting again gives the new plan's mixture. If
  that plan would gain by its offer to leave a bottle out, it names that bottle and mixture too.
  It counts only the steps for which she pressed **Poured**. If it spills between a pair's two
  amounts, she corrects that bottle on the new plan.
- **Times** are the device's. One that isn't on the storm's first day has its date, and so does a
  call that isn't due today. The hour that repeats when the clocks go back isn't marked.
- **A practice** has its own table and clock. Leaving it, or starting a new storm from it, erases
  all that was entered during it.
- **Limits.** A crate has 3 to 48 bottles and 0 to 6 spares, all of one size. One storm is kept at a
  time. Changing the units relabels the numbers, and doesn't convert them. The log, the table, the
  crate, the lab's volume and the marks lock once pouring begins. A row of the table that's out of
  range is refused with its range. In the crate's fields and the lab's volume, only a whole number
  is.

### The cylinder's marks

They're 1, 2, 5 or 10 mL apart, and are kept from storm to storm with the lab's volume. They're 1 mL
at first, in a new practice, and in storms that were saved before there was a choice. Levels and the
lab's volume are still typed in whole milliliters. Marks change no period, share or wait.

- **The mixture** is the lab's volume, taken up to the next mark if it lies between two. Where it
  has to shrink, on the plan or midway, it shrinks to a mark. Every figure for what she could mix
  goes by the marks, and so do the offers to go without a bottle.
- **A bottle counts for its whole marks.** With 10 mL marks, one that holds 755 mL has to have its
  exact share within 750, since a share of 755 could be rounded to 760. The log still says 755.
- **A bottle and its spare** are measured out separately, so 755 and 745 mL count for 1,490. The
  spare is begun once the numbered bottle has less than a mark left.
- **A bottle with less than one mark** can give nothing, so if it has a share, the plan's mixture is
  0 mL. The plan says why, and offers to leave it out. Midway, she can only go without it.
- **The record** names the marks, on the screen, in print and in the file, if they're above 1 mL.

### Spares

Spares are lettered from A, and don't affect the timetable. A change of the crate that would lose a
filled one, or leave one overfull, is refused. The practice storm has two.

- **When one is asked for.** The latest reading has to have a usable bottle with no spare. Suppose
  that its depth holds for the whole wait until the next bottle (for the crate's last bottle, the
  wait before it), and that the storm ends there. If the bottle's exact share of the lab's volume
  would then be more than it holds, the page asks. Waits go by the crate as it now stands. The marks
  play no part in this.
- **Which one.** It's the first that's empty. If none is, it's the first whose numbered bottle alone
  holds its exact share of the lab's volume, by the runoff so far, where a left-out bottle's share
  is 0. That one is emptied, rinsed and refilled. Otherwise the page says that none can be freed.
  Here the bottle counts for its whole marks, and the volume is taken up to a mark, or else reuse
  could cost some of the mixture. That goes by the marks at the time, so choose them before the
  storm.
- **Logging it.** It's full unless she says otherwise, and only then does it leave its old bottle.
  Logging 0 leaves it empty, so it's asked for again. If she empties a spare and doesn't log that,
  she should correct it to 0 beside its old bottle.
- **The request** doesn't chime, and holds up no call. It lapses one first wait after its reading,
  at the next reading, or when the storm ends. Resuming the storm, or removing that next reading,
  brings it back if the first wait isn't over.
- **A bottle and its spare** have one period and one share, and count as holding their sum. They're
  left out together, and are missing only as a pair. Correcting a spare to 0, or removing its
  bottle, frees it.
- **A pair is poured** in one step: from the numbered bottle, up to all of its whole marks, and the
  rest from the spare. The plan and the record have a line for each, even if the spare gives 0 mL.
  A step that takes from both first tells her to check both levels.
- **A half-poured pair.** If she finds the spare short when its bottle is already in the jug, she
  enters just the spare's level. After a yes, that counts as a spilled jug, with the bottle's amount
  as poured and the spare at that level. The question says so if the spare has enough after all. If
  the jug has nothing else, she's told instead to pour it back into its bottle and measure both.
- **A short pair** has both levels measured. Either may be more than was logged, up to a full
  bottle. If their whole marks together make the pour, only the split changes. Otherwise they're a
  short bottle that holds their sum. After a spilled jug, each holds what was left in it, unless the
  pair is used up, and an empty spare is free.

## What's proved

These hold for every input, within [the limits below](#where-the-proofs-stop). The claims are in
site/src/rules, apart from those on the page.

*Runoff* is how much water flowed. A bottle's *exact share* is the mixture's size times that bottle's
fraction of the runoff, before any rounding. What a bottle *can give* is its level, rounded down to a
mark. A *pair* is a bottle and its spare.

**Calls** (crate.stet, calls.stet, storm.stet, entry.stet)

- The wait doubles as described above. A bottle is called only if one is left. The first is due at
  once, and each other exactly one wait after the last, or when a skipped call comes back or the
  calls started over, if that's later. The forecast, and the count of missed calls that's shown with
  a call, go by the same wait.
- The calls start over when an ended storm is resumed or a change of the crate shortens the wait,
  and at no other change of the crate. The count that's shown with a call has no call from before
  then.
- The form's choice follows a call just when the depth field is empty and she hasn't tapped a choice
  in the last two minutes. Typing never changes it, and then no other bottle can take its place,
  whatever another tab logs. A bottle is logged only under the number that was offered. That the
  form reports each key, tap, skip and call to these rules is only tested.
- A call for a depth never holds up a bottle. Unless a call was skipped, every countdown ends less
  than three first waits after the latest reading.
- A reading is logged as it's given, and is refused only if the storm has ended, it's out of order,
  or its bottle is overfull or one too many.
- Correcting or removing a reading changes no other, and only the latest bottle can be removed.
  Ending or resuming the storm, or changing the crate, changes no reading. A correction is refused
  if another tab has changed that reading.

**The plan** (rating.stet, periods.stet, plan.stet, recipe.stet, marks.stet, gaps.stet)

- A depth's flow is on the table's straight line, to the nearest thousandth, and above the table
  it's the top row's.
- The storm runs from its first reading to its last. Each reading's flow holds for the time halfway
  to its neighbors, and runoff is flow times time. So in any part of the storm, the average flow is
  between the lowest and the highest that were read.
- If any bottle is usable, the usable bottles' periods cover the storm with no gap or overlap, and
  change halfway between them. Their runoff adds up to the whole storm's. Halfway is rounded down to
  a whole second.
- Each planned pour is less than one mark from its exact share, and is no more than its bottle and
  any spare are logged as holding. The pours add up exactly to the mixture. After each, the jug holds
  the sum of the exact shares so far, to the nearest mark, with a half going up.
- The mixture, each pour and each of a pair's two amounts fall on a mark.
- If there's any runoff to mix, the plan is for the lab's volume, taken up to a mark. It's smaller
  only if one more mark would make some exact share more than its bottle and any spare can give.
- The long gaps that are found are just those between neighboring readings more than six first waits
  apart. The check before ending goes by the same limit, from the latest reading.

**The pouring** (round.stet, outing.stet, contents.stet)

Here and under missing bottles, a pair counts as one bottle. *Midway* means that something is already
in the jug.

- It begins with that plan. **Poured** takes just the step that was shown, and no step that moves
  water is passed over. When none is left, the jug holds exactly the stated mixture. **Back** takes
  back the latest step, shortage or change of split. The log and the table can't be revised
  meanwhile.
- **Back** and a spilled jug change nothing if the pouring is no longer where she saw it, as after a
  step in another tab. Nor is a storm cleared if it has changed since she was asked.
- Every amount that's poured in or off falls on one of the chosen marks, whatever has gone wrong.
- If a bottle is found short midway, the mixture shrinks just until that bottle can give its exact
  share. An empty bottle costs the mixture its own pour, and at most one mark more. One with some
  water but less than a mark can't be kept. So no shortage midway leaves a mixture of 0 mL.
- What the finished jug has of each bottle is less than one mark from its exact share, and each
  shortage allows one mark more. So with 10 mL marks and two shortages, it's within 30 mL. A bottle
  that was found empty drops out, and the rest keep their planned runoff.
- No bottle is asked for more than it was logged or found to hold. After a spilled jug, each is
  logged with that amount, less what was poured from it. If it was poured from, and that leaves no
  whole mark in it or its spare, both hold 0. So this holds over any number of spills.
- A spilled jug is noted. Each of its bottles that's now at 0 mL is noted as used up if it was poured
  from, and otherwise as dropped. A bottle that wasn't in the plan keeps its reason.
- Going without a short bottle is offered just when something is in the jug and that makes a strictly
  larger mixture. The mixture that's offered is the one that entering 0 gives.

**Spares** (spare.stet, requests.stet, storm.stet, round.stet, outing.stet)

- Each filled spare is one of the crate's, isn't overfull, and belongs to just one bottle. A change
  of the crate is refused just when the log wouldn't fit it. The number of spares changes no wait.
- A spare is asked for just when the rules under [Spares](#spares) say so, and it's the one that they
  name.
- It's logged just if the request is still as she saw it, hasn't lapsed, and the spare isn't
  overfull. That moves that one spare, and changes nothing else in the log.
- A spare is taken only from a bottle that can give its exact share of all that the lab wants. That
  stays true however the storm goes on, so that bottle never limits the plan. This isn't promised
  after a spilled jug or a shortage, or if the readings so far, the table, the lab's volume or the
  marks are changed.
- A pair's two amounts add up to its pour. Neither is more than its own bottle or spare was logged
  or last found to hold, and the spare gives nothing until the numbered bottle has less than a mark
  left.
- If a pair is measured again and can still give its pour, only the split between the two changes.
  Otherwise it's treated as a short bottle. After a spilled jug, each of the two is logged with what
  it was last known to hold, less what was poured from it, unless the pair is used up.
- A half-poured pair is a spilled jug in which the bottle's amount was poured, and the spare has the
  level that she gave. It's taken just if the step takes from both, the jug has something else, the
  spare isn't overfull, and the pouring is still where she saw it.

**Missing bottles** (missing.stet, samples.stet)

- Every filled bottle is either in the recipe or on the list of missing bottles, and never both. One
  that's found empty is missing. One whose pour is rounded to 0 mL isn't, though none of it is in
  the jug. None on the list was poured from for this mixture.
- Each on the list has the time it was filled, and the reason that the log gives, or else "dropped".
  Its own runoff is that of the time halfway to the filled bottles on either side.

**The page** (surplus.stet, site/src/report.stet, site/src/app.stet)

- Each bottle or spare that gave more than the log shows is listed, with the level that it was last
  measured at. That the record prints this list is only tested.
- The record's list of pours has what each bottle and its spare gave, with true running totals, and
  adds up to the mixture. The spare's letter, and each line's period and share, are only tested.
- The page clears a storm, leaves a practice, discards the jug, removes a reading, or takes back a
  pour, a shortage or a change of split only after a yes. What the question says is only tested.

### Where the proofs stop

- They don't cover the screen. No claim says what's drawn, or that a form passes on what she typed
  and chose, such as whether a reading has a bottle.
- They take the technician's word for the water: that a step was poured when she pressed **Poured**,
  that one she took back wasn't, that the jug was swirled before she poured some off, and that a
  reused spare was emptied.
- It isn't proved that the page never stops an action with an error. Indexes, overflow and other
  conditions that the compiler can't settle are checked as it runs.
- What's saved is checked each time it's read, and isn't used if it breaks a rule that's claimed of
  saved data, such as that the pours add up. The plan isn't worked out again from the depths.

## What's only tested

- The exact times of the calls for depths alone, when a bottle counts as near, when the chime rings,
  and the count of missed calls in the log and the file.
- Reading and rounding a pasted table, its heading, removing a row, leaving a bottle out, and the
  practice storm.
- That reusing spares gives the same mixture as keeping them all. This includes a case that the
  proof leaves out, where an empty bottle with no share gives up its spare, and is then lost.
- That a request leaves the screen when it lapses, and that calls and pours are as before when there
  are no spares. That calls, requests and pours are as before with 1 mL marks.
- Which bottle is named as the one that limits a plan, the offer to leave it out, and the mixtures
  that are forecast when she reports a spill.
- The record's words and percentages, including how much of the flow the sample stands for, where
  neighbors stand in, and a gap's share. That the screen, the print and the file have the same
  missing bottles, spill, measured levels, peak warning, gaps and marks.
- That a spill and a bottle's reason outlast later changes to the log, the reasons after a shortage
  that's found with the jug empty, and that older saved storms open.
- What the page shows and does: forms and their ranges, figures, tables, the chart, the crate, the
  jug, dates, the downloaded file, the focus, reloads and a second tab.

The chime's sound, keeping the screen on, opening offline, the print layout and how the focus is
drawn have no automatic test. They were checked by hand in headless Chromium, and not on a real
phone.

## Working on it

The page is written in Stet, whose pages are experimental.

    stet run --watch                # serves the page
    stet prove --thorough           # proves the claims
    stet test --thorough --scripts  # runs the tests, which need Chromium
    stet release                    # writes the site to site/dist

In site/src, rules/ has no state or views, notebook.stet has the saved state, and views/ has the
screens. The longer lemmas are in rules/proofs/.

It uses Stet's look, icons, tabs, dialogs and data tables. It leaves out the data table's `grid`,
whose spreadsheet keys don't suit a wet phone, and toasts, since a call or a refusal has to stay
until it's dealt with.
