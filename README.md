# Storm Sample Bottle Guide

A web page for a technician at a storm drain. It says when to fill each bottle, and then leads the
mixing of one sample that's weighted by how much water flowed. It has no server, saves everything in
the browser as you go, and opens without a signal once it has been loaded.

To see the whole routine in a minute, press **Try a practice storm**.

1. **Set up.** Type or paste the outlet's table of depths and flows, and describe the crate.
2. **Sample.** At each chime, fill the bottle that's called and type the depth. Keep the page open
   and in front, since a sleeping phone can't ring. End the storm when the runoff dies down.
3. **Mix.** Check each bottle's level, pour one share at a time, and print or download the record.

## The rules that it keeps

- Each bottle's share follows the flow during its period, and periods never overlap.
- No pour exceeds what its bottle holds.
- The whole-milliliter pours add up exactly to the stated mixture, which shrinks if a bottle is short.

Where [SPEC.md](SPEC.md) is silent, the page does as follows. Check this against your sampling plan.

- **Spacing.** The wait doubles when half of the bottles are left, again at a quarter, and so on.
  In long waits, and after the last bottle, the page asks for depths alone.
- **Missed calls** use no bottle. The next wait runs from when a bottle is really filled, and a
  skipped call comes back after the first wait.
- **Flow** follows straight lines between the table's rows, and from zero up to its first row. Above
  the table it's taken as the top row's, with a warning. Each depth's flow holds for the time
  halfway to the readings on either side.
- **Periods.** The storm runs from the first reading to the last, and each bottle stands for the time
  halfway to its neighbors. They take over the period of one that's lost or left out.
- **Rounding** is of the running total in the jug, so a share of 25.3 mL may be poured as 26.
- **A bottle that's found short midway** shrinks the mixture, and some is poured off from the jug to
  match. That counts as a negative pour, and assumes that the jug was well swirled. If the bottle is
  empty, the mixture goes without its pour and its period, and the record says how much flow it
  still stands for.
- **Limits.** A crate has 3 to 48 bottles of one size. One storm is kept at a time. Changing the units
  relabels the numbers, and doesn't convert them. The log and the table lock once pouring begins.

## What's proved

These hold for every input. The claims are in site/src/rules.

- The bottles' periods cover the storm with no gap or overlap, each around its own bottle's time,
  and their runoff adds up to the whole storm's (plan.stet, periods.stet).
- Each planned pour is less than 1 mL from its exact share of that runoff, and is no more than its
  bottle is logged as holding. The pours add up exactly to the mixture (plan.stet, recipe.stet).
- If there's any runoff to mix, the mixture is the size that was wanted, unless one more milliliter
  would make some bottle's exact share more than it holds (recipe.stet).
- After a shortage midway, the mixture doesn't grow, the short bottle gives no more than it has, and
  what's poured in less what's poured off is exactly the new mixture (round.stet).
- Waits never shorten as bottles run low. A bottle is called only if one is left, and no sooner than
  a full wait after the last (crate.stet, calls.stet).
- A depth in the table gives its row's flow, and one between rows gives a flow between theirs
  (rating.stet).

## What's only tested

- The straight line between rows, and multiplying flow by time to get runoff. Those are compared with
  answers worked out by hand, and with a slow model on generated storms.
- The exact timetable, the depth calls, and the count of missed calls.
- That shares stay true across a shortage midway, and what's left in the bottles after a spilled jug.
- What the page shows and does: forms, figures, tables, the chart, the jug, the downloaded file,
  reloads and a second tab.

The chime, keeping the screen on, opening offline and the print layout have no automatic test. They
were checked once in headless Chromium, and not on a real phone.

## Working on it

The page is written in Stet, whose pages are experimental.

    stet run --watch                # serves the page
    stet prove --thorough           # proves the claims
    stet test --thorough --scripts  # runs the tests, which need Chromium
    stet release                    # writes the site to site/dist

In site/src, rules/ has no state or views, notebook.stet has the saved state, and views/ has the
screens.

It uses Stet's look, icons, tabs, dialogs and data tables. It leaves out the data table's `grid`,
whose spreadsheet keys don't suit a wet phone, and toasts, since a call or a refusal has to stay
until it's dealt with.
