# Storm Sample Bottle Guide

This is a web page for a technician at a storm drain. It tells her when to fill each bottle, and
then leads her through mixing one sample that's weighted by how much water flowed. It has no server,
saves everything in the browser as she goes, and opens without a signal once it has been loaded.

## Try it

Run this in the project's folder, and open http://127.0.0.1:8080.

    stet run

1. Press **Try a practice storm**, and then **Play the rest**. The page plays a storm by itself.
2. Press **Go to mixing**. The plan is 3,000 mL from 12 bottles and 1 spare, for 782,340 L of
   runoff.
3. Press **Start pouring**. It asks for 4 mL from bottle 1. Press **Poured** after each of the 12
   steps.
4. Press **Download the record** or **Print**.

A real storm goes through the same three screens.

- Under **Set up**, type or paste the outlet's table of depths and flows, describe the crate, say
  how much the lab wants, and choose the marks of your measuring cylinder.
- Under **Sample**, fill the bottle that's called at each chime, and type the depth. Fill a spare
  too if the page asks. Keep the page open and in front, since a sleeping phone can't ring. End the
  storm when the runoff dies down.
- Under **Mix**, check each bottle's level, and pour one share at a time.

## Rules that must always hold

*Runoff* is how much water flowed. A bottle's *exact share* is the mixture's size times its fraction
of the runoff, before rounding. A *pair* is a numbered bottle and the spare that was filled with it.

1. Each bottle's share follows the flow during its period, and periods never overlap.
2. The whole-milliliter pours add up exactly to the stated mixture, which shrinks if a bottle is
   short.
3. No pour exceeds what its own bottle or spare holds, or a level that the record gives for it.
4. Every amount that she's asked to measure falls on a mark of her cylinder, and each planned pour
   is less than one mark from its exact share.
5. Every filled bottle is either in the mixture's recipe or named on the record as missing.
6. The screen, the print and the file have the same missing bottles, and the same warnings.
7. Reusing a spare never makes the mixture smaller than if its old bottle had kept it, however the
   storm goes on, unless the log, the table, the lab's volume or the marks are changed later. A
   spilled jug or a bottle that's found short counts as a change of the log.
8. A bottle is logged only if the form offered it when she began typing the depth, or she has chosen
   it since.

## The other rules

The page does as follows where [SPEC.md](SPEC.md) is silent. Check this against your sampling plan.

### Setting up

- **The crate** has 3 to 48 bottles and 0 to 6 spares, all of one size. Spares are lettered from A.
  A change is refused if it would lose or overfill a filled bottle or spare.
- **A number that's out of range** is refused. The refusal gives the range for a row of the table,
  but only for a whole number in the crate's fields and the lab's volume.
- **The marks** are 1, 2, 5 or 10 mL apart. They start at 1 mL, as they do in a new practice, and
  are kept from storm to storm with the lab's volume. They change no period, share or wait. Levels
  and the lab's volume are typed in whole milliliters, whatever the marks.
- **A typed depth** is refused if it has more than two decimals.
- **A pasted table** has the depth first. It's rounded without a warning, depths to two decimals and
  flows to three, with a half going up. It's refused, and the old one kept, if two depths round to
  the same one.
- **Its heading** is the last line of words above the numbers, in double quotes or not. The table is
  refused if that line has "depth", "stage" or "level" after its last "flow" or "discharge", in
  upper or lower case. Nothing else checks the order, so a backward table is taken if it has no
  heading, one such as "Q,H", or a line of units below its heading.
- **Changing the units** relabels the numbers, and doesn't convert them.
- **A practice** has its own table and clock, and two spares. Leaving it, or starting a new storm
  from it, erases all that was entered during it.
- **One storm is kept** at a time. Storms that earlier versions saved still open. One from before
  there was a choice of marks has 1 mL marks. One from before spills were kept tells of none, and
  calls a used-up bottle lost.

### Sampling

- **The wait** between bottles doubles when half are left, again at a quarter, and so on. It runs
  from when the last bottle was really filled, and spares don't affect it. In long waits, and after
  the last bottle, the page asks for depths alone.
- **A call chimes** for five minutes, and again after each first wait, until it's answered or the
  storm is ended. A skipped call comes back after the first wait.
- **A missed call** uses no bottle, and the call, the log and the file count it alike. After the
  latest bottle is removed, missed calls count from the bottle before it.
- **The calls start over** when she resumes the storm, or a change of the crate shortens the wait or
  adds bottles to a crate that was used up. An overdue bottle counts as first called then, or when a
  skipped call comes back if that's later, so calls that she missed before are forgotten. Logged
  bottles keep their counts, and no share changes.
- **The form** turns to match when a bottle is 30 seconds away, or a depth is called. If the depth
  field has any text, or she tapped a choice in the last two minutes, it doesn't turn for that call.
  **Skip this call** turns it to Depth only and keeps what she typed, and so does another tab's
  logging its bottle while she types. It starts afresh after each reading.
- **A reading** can be corrected or removed, but of the bottles only the latest can be removed.
- **A spare is asked for** if the latest reading has a usable bottle with no spare, and that bottle
  might not hold its exact share of the lab's volume. The page supposes that the depth holds for the
  whole wait until the next bottle, by the crate as it now stands, and that the storm ends there.
  For the crate's last bottle, it takes the wait before it. The marks play no part in this.
- **The spare to fill** is the first that's empty. If none is, she empties, rinses and refills the
  first whose numbered bottle alone holds its exact share of the lab's volume, by the runoff so far.
  A left-out bottle's share is 0. Otherwise she's told that none can be freed. This choice goes by
  the marks at the time, as the mixture does, so choose them before the storm.
- **The request** doesn't chime, and holds up no call. It lapses one first wait after its reading,
  at the next reading, or when the storm ends. Resuming, or removing that next reading, brings it
  back if the first wait isn't over.
- **A spare is logged** as full unless she says otherwise, and only then leaves its old bottle.
  Logging 0 leaves it empty, so it's asked for again. Correcting it to 0, or removing its bottle,
  frees it. If she empties one and doesn't log that, she should correct it to 0.

### Mixing

- **Flow** follows straight lines between the table's rows, and from zero up to its first, to the
  nearest thousandth. Above the table it's the top row's, with a warning. Each depth's flow holds
  for the time halfway to the readings on either side.
- **Periods** run from the storm's first reading to its last. Each bottle stands for the time
  halfway to its neighbors, which take over the period of one that's lost or left out. Halfway is
  rounded down to a whole second.
- **A pair** has one period and one share. The two are left out together, and are missing only
  together.
- **A bottle counts for its whole marks,** and so does a spare. With 10 mL marks, 755 mL counts for
  750, and a pair of 755 and 745 for 1,490, though the log keeps the true levels. If a bottle with a
  share has no whole mark, the plan is for 0 mL, says why, and offers to leave it out.
- **The mixture** is the lab's volume, taken up to a mark. If a bottle doesn't hold its exact share
  of that, it's the most whole marks for which every bottle does. Every figure for what she could
  mix goes the same way.
- **Rounding** is of the running total in the jug, to the nearest mark, with a half going up. So
  with 1 mL marks, a share of 25.3 mL may be poured as 26.
- **Pouring locks** the log, the table, the crate, the lab's volume and the marks. **Back** is for a
  mistaken press, and asks first. To start over after real pours, she uses **The jug spilled**.
- **A pair is poured** in one step, with all of the bottle's whole marks before any of the spare's.
  A step that takes from both first tells her to check both levels.
- **A bottle that's found short** while the jug is empty leads to a fresh plan. With something in
  the jug, the mixture shrinks, and she swirls the jug and pours some off to match. If the bottle is
  empty, the mixture goes without its pour and its period.
- **Going without a short bottle** is the same as entering 0. It's offered when something is in the
  jug and it makes a strictly larger mixture. Enter keeps the bottle, unless it has no whole mark,
  in which case she can only go without it.
- **A short pair** has both levels measured, and either may be more than was logged, up to a full
  bottle. If their whole marks make the pour, only the split changes. Otherwise they're one short
  bottle.
- **The jug spilled** plans again, even from the finished mixture. Each bottle and spare has what it
  was last known to hold, less what was poured, and an empty spare is free. A bottle that was poured
  from, and has no whole mark left in it or its spare, is used up, and both hold 0. The page asks
  first, and gives the new plan's mixture and any gain from its offer to leave a bottle out.
- **A spill counts** only the steps for which she pressed **Poured**. If the jug spills between a
  pair's two amounts, she corrects that bottle on the new plan.
- **If a spare is found short once its bottle is in the jug,** she enters just the spare's level.
  After a yes, that counts as a spill, with the bottle's amount poured and the spare at that level.
  The question says so if the spare has enough after all. If the jug has nothing else, she's told to
  pour it back into its bottle and measure both.

### The record

- **The pours** have a line for each bottle and each spare, even one that gave 0 mL, as on the plan.
  Pouring off is a negative pour. A dropped bottle keeps its line, with the period that was dropped.
- **The record says** how much of the runoff the sample stands for, where neighbors stand in, and
  what the marks were if they're above 1 mL.
- **Its caveats** tell of a spilled jug, each missing bottle, the measured level of a bottle or
  spare that gave more than the log shows, water above the table, and each long gap, in that order.
- **A missing bottle** is named with when it was filled, the reason, and the share that it would
  have had with every filled bottle usable. One whose pour merely comes to 0 mL isn't missing.
- **The reason** is that it was lost, left out, used up by a spilled jug, or dropped while pouring.
  One that's found empty while the jug is empty is lost, and a dropped one stays so after a spill.
  Correcting its level to more than 0 forgets the reason.
- **A gap is long** when neighboring readings are more than six first waits apart, by the crate as
  it now stands. The plan and the record give its two times and its share of the runoff, and ending
  the storm warns if a last depth would make one. That blocks nothing, and changes no share.
- **Percentages** have one decimal, but less than all is at most "over 99.9%", and more than none is
  at least "under 0.1%".
- **Times** are the device's. One that isn't on the storm's first day has its date, and so does a
  call that isn't due today. The hour that repeats when the clocks go back isn't marked.

## What's proved

These hold for every input. Most of the claims are in site/src/rules.

- **Rules 1 to 5 and rule 8** are proved of what the page works out. Rules 2 and 3 hold through any
  number of shortages and spills, and so does falling on a mark. For rule 8, it's only tested that
  the form reports each key, tap, skip and call.
- **For rule 7,** it's proved that a bottle whose spare was reused never limits the plan, with the
  same exceptions.
- **In sampling,** the proofs cover the wait, when each bottle is due, the forecast, when the calls
  start over, the count of missed calls that's shown with a call, and when the form follows a call.
  A call for a depth never holds up a bottle, and unless a call was skipped, every countdown ends
  less than three first waits after the latest reading.
- **The log** takes a reading as it's given, unless the storm has ended, it's out of order, or its
  bottle is overfull or one too many. Correcting or removing a reading changes no other, and ending,
  resuming or changing the crate changes none. The crate is refused just when the log wouldn't fit.
- **For spares,** the proofs cover when one is asked for, which one, and logging it. Each filled
  spare is one of the crate's, and belongs to just one bottle.
- **In the plan,** they cover the flows, the periods, the mixture's size, the rounding and finding
  the long gaps. The bottles' runoff adds up to the whole storm's.
- **In the pouring,** they cover **Poured**, **Back**, a pair's split, a short bottle or pair, the
  offer to go without one, and the levels and reasons that a spill leaves. Spilled water is never
  counted on again. The log can't be revised meanwhile. A shortage with something in the jug never
  leaves a mixture of 0 mL, and an empty bottle costs its own pour and at most one mark more.
- **The finished jug** has each bottle or pair to less than one mark from its exact share, and each
  shortage allows one mark more. With 10 mL marks and two shortages, that's 30 mL.
- **On the record,** they cover the amounts and running totals, the list of measured levels, and
  each missing bottle's time, reason and runoff.
- **Nothing is erased without a yes,** whether it's a storm, a practice, a jug, a reading, a pour, a
  shortage or a changed split. If another tab has changed what she saw, a step, a spill, **Back**, a
  correction, a spare or clearing the storm changes nothing.

The proofs stop in four places.

- No claim says what's drawn, or that a form passes on what she typed and chose.
- They take her word for the water: that she poured just the steps that stand as **Poured**, swirled
  the jug before pouring off, and emptied a reused spare.
- It isn't proved that no action stops with an error. Indexes, overflow and other conditions that
  the compiler can't settle are checked as the page runs.
- What's saved is checked each time it's read, and isn't used if it breaks a claim, such as that the
  pours add up. The plan isn't worked out again from the depths.

## What's only tested

- Rule 6 is only tested, as is all else that the page shows and does. That includes the record's
  words, periods and percentages, what each question says, reloads and a second tab.
- So is the rest of rule 7, that reusing spares gives the same mixture as keeping them all. That
  includes an empty bottle with no share that gives up its spare, which the proof leaves out.
- In setting up, tests cover the ranges, pasting a table, removing a row, the practice and opening
  older storms.
- In sampling, they cover when a depth is called, a bottle counts as near, the chime rings and a
  request leaves the screen, and the missed calls in the log and the file.
- In mixing, they cover which bottle is named as limiting a plan, leaving it out, and the forecast
  before a spill. They also cover the reasons after a shortage with the jug empty, and that a spill
  and a reason outlast later changes to the log.

The chime's sound, keeping the screen on, opening offline, the print layout and how the focus is
drawn have no automatic test. They were checked by hand in headless Chromium, and not on a real
phone.

## Working on it

The page is written in Stet, whose pages are experimental.

    stet run --watch                # serves the page, and takes each edit
    stet prove --thorough           # proves the claims
    stet test --thorough --scripts  # runs the tests, which need Chromium
    stet release                    # writes the site to site/dist

In site/src, rules/ has no state or views, notebook.stet has the saved state, and views/ has the
screens. The top of rules/spare.stet gives the words for amounts of water, and the longer lemmas are
in rules/proofs/. The page tests share steps.tests.

The page uses Stet's look, icons, tabs, dialogs and data tables. It leaves out the data table's
`grid`, whose spreadsheet keys don't suit a wet phone, and toasts, since a call or a refusal has to
stay until it's dealt with.
