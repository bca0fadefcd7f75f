# Reviews

## 2027-01-08, of a657add

I drove the built page in headless Chromium, with a mouse, a touch screen and a set clock.

- 120 random storms with every choice of marks, spares, shortages, spills and reloads, checked
  against a separate model. 118 agreed in every request, mixture, pour and missing bottle. Two had
  a request too many, and agreed when replayed more slowly. They most likely met the first question
  below.
- 48 bottles, 6 spares, 250 readings and a table of 3,000 rows, through to the print and the file.
  The steps that I timed each took under a second.
- Odd numbers and pasted tables, German and French, double taps, two tabs, earlier readings
  corrected, the repeated hour, damaged and full storage, opening offline, and a practice.

Unless an example says otherwise, it has the table 0 cm = 0 L/s and 50 cm = 100 L/s, and the crate
and volume that the page starts with. The short storm is TICKET.md's.

### Bugs

1. **A depth alone can be logged as a full bottle that was never filled.**
   - Input: log bottle 1 at 9:00. At 9:08, choose **Depth only**, type 3.125 and press Enter, which
     is refused for its decimals. At 9:09:40, retype it as 3.13 and press Enter. The same happens if
     she types ".5", with the point just before 9:09:30 and the 5 just after.
   - Right: a depth alone is logged, and bottle 2 is called at 9:10. She chose that, and was partway
     through entering it. That's what the page does if the field has "12" or "12." at 9:09:30.
   - Seen: the form changes to **Log bottle 2** with her entry still in it, and Enter logs bottle 2
     as holding 1,000 mL. Bottle 2 is never called, and the page goes on to "Bottle 3 is next". So
     that sample is lost, while the log counts on it.
2. **An out-of-range number with a fraction is refused without its range.**
   - Input: under Set up, type 0.5 for the first wait, 1.5 for "Each holds" or 2.5 for "The lab
     wants", as someone who thinks in liters would.
   - Right: words that give the range, as for 0. TICKET.md and README.md say so of any number that's
     out of range.
   - Seen: only "First wait (min): This isn't valid.", and likewise for the other two. Those are the
     words that the ticket was to replace.
3. **A correction that's too late ends in an unhandled failure.** Nothing is lost.
   - Input: end the short storm. In a second tab, open **Correct bottle 2** under Sample, and type
     100. Press **Start pouring** in the first tab, and then **Save** in the second.
   - Right: a refusal that says that the log is locked, so she knows that the pours still count on
     750 mL.
   - Seen: "Something went wrong.", with the dialog left open and `IsPouring` in the console.

### For the owner to decide

Each of these was tried. Most are deliberate, or are named in README.md.

- **Should a tap on Depth only hold when a bottle comes near?** Tap it at 9:09:20, type 20 at
  9:09:35 and press Enter, and a full bottle 2 is logged. The button's label does change first.
- **Should a spill's question tell what leaving a bottle out would save?** In the short storm with
  755 mL in bottle 2 and 10 mL marks, pour 60 and 750, and report the jug spilled. It says "What's
  left would make 0 mL", so she may give up. Only after a yes does the plan offer 1,840 mL. The
  record then calls bottle 2 "left out", though the spill took all but 5 mL of it.
- **Should a bottle with less than one mark stop the whole plan?** In TICKET.md's case 6 with 5 mL
  in bottle 2, the mixture is 0 mL, though that bottle's pour would be 0 anyway. She has to leave
  it out, which makes it a missing bottle.
- **Should a lapsed request to reuse a spare leave a reminder?** With 2 spares in the short storm,
  she empties and refills A for bottle 3, but doesn't log it in time. The request goes without a
  word, and A is still bottle 1's. If bottle 1 then breaks, she's told to pour 91 mL from A as its
  share, which is bottle 3's water, and the record has no caveat.
- **Should reuse go by the marks?** TICKET.md says that the choices for spares stand, but this one
  was changed. With 1 spare and 1,510 mL wanted, fill bottles at 9:00 (755 mL) and 9:10, both at
  20 cm. With 10 mL marks no spare can be freed, and she mixes 1,510 mL. With 1 mL marks A is
  reused, and choosing 10 mL marks on the plan then gives 1,500.
- **Should asking for a spare go by the marks?** With 753 mL wanted, 10 mL marks and one bottle of
  755 mL, no spare is asked for, and the mixture is 750 mL.
- **Is it enough that reuse costs nothing in the first plan?** With 1,500 mL wanted, fill bottles at
  9:00 and 9:10 (700 mL), both at 20 cm, pour 750 and spill the jug. What's left makes 500 mL if
  bottle 1's spare was reused, and 1,500 if a second spare let it keep its own.
- **Should bottle 1 chime?** If the first reading is a depth alone, nothing is due to ring and no
  more depths are called, however long she waits. README.md says that a call chimes.
- **Should a pasted table be checked more, or ask before it replaces the old one?** The old one
  can't be had back. "Discharge (cfs), Gage height (ft)" and "Flow rate (L/s), Depth of flow (cm)"
  are both taken backward without a word. Flows of 0.0004, 0.0014 and 0.0025 become 0, 0.001 and
  0.003, which would skew the shares at a small outlet.
- **Do the repeated hour and full storage still stay as they are?** In the second 1:00 to 2:00,
  correcting the first reading from 1:10 to 1:12 moves it back an hour, and the short storm's pours
  become 145, 750 and 234 mL, with a warning of a long gap. With storage full, the page says that
  it couldn't save, and a reload loses the readings since.

## 2027-01-08, a second review, of a13d3b1

The code is the same as above, so those bugs and questions stand. I drove the built page in headless
Chromium with a set clock, and not on a real phone, and looked where that review didn't. The
examples have the same defaults.

- What's really in the jug when a step is interrupted, entries that can't be taken back, choices
  left in the form, and ending, resuming or changing the crate between calls.
- Killing the browser a second after a reading, a frozen tab, a clock set back, when the chime is
  set off, and a reload during a practice. Nothing was lost. With the clock set back, a new reading
  is refused, with the reason.
- Quick double taps at six screen sizes, and Enter held down on **Poured**. None passed over a pour.
- The largest flows and volume over 66 hours, through a shortage and reloads, and 1,000 readings,
  where logging another took a quarter of a second.
- Commas and units in typed numbers, exact ties in a pasted table, a formula as the outlet's name,
  printing in dark mode, and Thai, Arabic and New Zealand settings, the last across midnight.

I saw no wrong share, pour or mixture for what the page had been told.

### Bugs

1. **The record reports missed calls that were never made.** No share changes.
   - Input: log bottle 1 at 9:00, and end the storm at 9:09 with a last depth. At 9:55 the rain
     returns, so press **Resume sampling** and log bottle 2 at once. Or, with a first wait of 60
     minutes, log bottle 1 at 9:00, and at 9:35 change the wait to 10 and log bottle 2 at once.
   - Right: no missed call, since she answered the first that was made. An ended storm makes no
     calls, and in the second case none was due until 10:00.
   - Seen: "4 calls were missed", and the file for the lab says "After 4 missed calls." In the second
     case, the call and the field log say that 2 were missed.

### For the owner to decide

Each of these was tried. The first matters most.

- **What should she do if a spare is found short after its bottle is already in the jug?** TICKET.md's
  case 3 says to measure 750 mL from bottle 2, "Then from spare B" 750. A one-liter cylinder has to
  be emptied between the two, most likely into the jug. If B then has only 300, the page says
  "Measure what there is in each, but don't add it to the jug yet", and no answer is right.
  - With 0 and 300, which is what's there, she's told to pour off 100, and take 300 and 270. The
    record says 600 mL, with none from bottle 2 and no caveat. By my sums the jug has 1,350 mL, and
    71% of it is that pair's, whose share is 50%. Her only hint is "Keep 30 mL" at the pouring off.
  - With 750 and 300, she's told to pour off 40 and "Keep 90 mL" from a jug of 880, and is asked for
    bottle 2's 750 again.

  The ticket for spares asked for one step, but nothing tells her to check both before pouring either.
- **Should a spare that's set to 0 by mistake be recoverable?** On case 3's plan, correct spare B to
  0. Nothing asks first, the mixture falls from 3,000 to 1,500 mL, and the spare's field is gone, so
  its water can't be entered again. Nor can a reading that was logged as a depth alone be corrected
  to have a bottle.
- **Should With bottle still hold when a depth alone is called?** With 4 bottles, log three at 9:00,
  9:10 and 9:30. Tap **With bottle 4** at 9:31, and type nothing. At 9:50 the page says "Read the
  depth" and "No bottle is needed", but a depth and Enter log a full bottle 4, and "The crate is used
  up". Likewise, if she types a depth and then presses **Skip this call**, entering it logs the
  bottle that she skipped. In both, the button does say "Log bottle".
- **Should pouring start when the lab's volume was just refused?** On the short storm's plan, type
  "1.2" or "1200 mL" and press **Start pouring**. It begins on the old 1,500 mL and locks the volume,
  beside a notice that says "This isn't valid." **Back** undoes that until she has poured.
- **Should the file warn of a peak above the table as the print does?** With bottle 3 at 60 cm in the
  short storm, the screen and the print say that "the peak's share may be too small". The file has
  no caveat, and says that the sample "stands for all of the storm's 105,000 L". Only that reading's
  row says "Above the table."
- **Should the file keep the levels as they were filled?** After TICKET.md's case 5, its log has 940
  and 0 under "Logged (mL)" for bottles that were logged at 1,000 and 750.
- **Two small things.** A typed flow of 0.0004 gets only "This isn't valid.", with no word of the
  three decimals. An outlet's name of 50 characters with no spaces runs off a phone's record.
