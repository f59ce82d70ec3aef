# Finishing a Close Bore

A timed process sheet for the last passes on a bore. It times each cooling wait, works out each pass
from what the last one really took, and ends in a printable inspection record. It's a web page with
no server, and keeps its sheets in the browser. It's written in Stet, whose pages are experimental.

    stet run --watch    # serves the page
    stet test           # many of the tests need Chromium
    stet prove
    stet release        # writes site/dist, for any folder of a file host

## The owner's decisions, and their limits

- **A light cut may lower the correction, and never raises it.** So one skim that reads large keeps
  the settings light until there's a reliable comparison. That may cost passes, or leave none to
  suggest. A cut of a quarter of the heaviest pass or more is believed, even just after one that
  took double.
- **The correction goes by the mean.** If 0.040 mm took 0.040 at the front and 0.032 at the back, a
  like cut takes the front 0.004 past the middle.
- **A cut that's recorded before any four readings count adds nothing to the reach.** With no size
  to start from, it's like roughing. So the page knows nothing of the spring that it left, even if
  it was a suggested cut whose readings a failed check had voided.
- **The device's clock is trusted.** Setting it forward ends a wait, and setting it back can revive
  a check.
- **The gauge check needn't be current at sign-off,** but only when each reading is taken. A gauge
  that drifted after its last check isn't caught.
- **A single division that's over the heaviest pass is suggested,** with a warning.
- **"Next part" leaves the drawing or serial number empty.** Nothing stops one being typed twice.
- **A sheet that can't be read hides no other,** so long as the saved sheets can be told apart.
  They're still stored as one value, with the limits below.
- **A cut that's dated before an earlier cut, a reading or a gap is refused,** with the most minutes
  that would do. So one that's remembered only after measuring again has to be recorded as ending
  later than it did. It then seems to have taken nothing, and can raise the next setting by half.
- **A cut that's begun or refused, but not recorded, doesn't stop a sign-off.** So a bore can be
  signed as Accepted on readings from before that cut, with no trace of it in the record.
- **The roughing cut has one time in the journal,** which is when it ended. The record doesn't show
  that it was entered later, though "Time since the last cut" can skip its whole wait.
- **Each sheet has its own gauge checks.** A failure on one doesn't reach another that uses the same
  gauge, whose readings go on counting and can be signed.
- **A cut that's corrected to 0 is a spring pass,** even if it was never made. If nothing then comes
  off, it writes off the spring that was held, and the next suggestion can end oversize.

## Using it

**Practice on the sample job** finishes a made-up 52 H7 bearing housing in a couple of minutes. Its
clock, under a yellow banner, runs 60× fast during waits. **Set up your own job** takes your limits,
cooling time, dial and gauge, in millimeters or inches, and runs on either clock. Then follow the
highlighted operation:

- **10 Check the gauge** against its reference.
- **20 Cut.** Advance the dial as suggested, and enter what you really dialed. If the cut ended a
  while ago, say how many minutes.
- **30 Let it cool.** The wait goes on through a reload, and the open sheet chimes at its end. If
  the browser won't allow sound, as after a reload, the wait says so until a click or a key press
  lets it. A chime that's missed is never played later.
- **40 Measure** at 0° and 90°, front and back. Choose a point to take it again.
- **50 Sign off,** and print the record.

A check, a cut or a reading can be recorded out of turn, until the sheet is signed. The end of a
wait or of a check never moves the focus from one field to another. **Next part,** in the list of
sheets, fills in the form with that sheet's job.

## What's being entered

**A cut is *begun*** once either of its fields has been typed in. Until then, "What you dialed"
follows the suggestion.

- Its form stays open, with both fields as they were left, whatever else is opened or recorded and
  whatever falls due. While the sheet is shut for missing entries, it's kept out of sight.
- It ends only when a cut is recorded, in any tab, or the form is closed, or the sheet is left,
  reloaded or signed. The form then starts afresh. While cutting is due, it can't be closed.
- If the suggestion is now a different figure from when the cut was begun, or its figure was last
  typed, a line under the form says that the figure was kept.
- A cut that's refused because of another tab's cut keeps its figures and says why.

**After "Measure now",** no reading closes the form or takes the focus from it until all four points
have been entered there, and Enter goes on to one that hasn't been. If what's due changed on the
way, the form closes after the fourth. Otherwise it stays open for another round.

## Entering a cut late

**Minutes since it ended** takes whole minutes on the sheet's own clock, up to a week, for any cut.
Empty or 0 means just now, and it's empty again for each cut.

- The wait runs from when the cut ended. If it's already over, the sheet goes straight to what's due
  next, with no chime.
- The table of cuts and the journal give the time that the cut ended. If it was entered later, the
  journal gives both times. Correcting what was dialed changes neither.
- A cut can't have ended before the roughing, an earlier cut, a reading or a gap in the journal.
  Such a figure is refused, as is one that can't be read. The page says why, records nothing, and
  keeps what was typed.
- A cut can have ended before a gauge check or a correction. The journal stays in the order of
  entry, so a check that failed before the cut was entered voids the readings that led to the cut.

## Planning the finish

A job has two optional choices. They show on its sheet and its record, and "Next part" copies them.
The sample job has neither, and nor has a sheet that was saved before they existed.

**Allow for spring** is for a slender bar, which springs away and gives it back later. The *reach*
is where the largest reading would end if the bar gave everything back, and the spring *held* is the
reach less the largest reading.

- At the first four readings that count, the reach is the largest. **The page can't know what
  roughing left in the bar,** so end roughing with spring passes until nothing comes off.
- Each comparison adds what was dialed, on diameter. If that's nothing, no more is then held than
  the largest reading grew, unless the comparison is in doubt. The reach is never below the largest
  reading, and follows the record when it's corrected or a point is measured again.
- Passes are planned from the reach. The correction leaves out the spring that was held before a
  comparison, and never raises a setting. The table of cuts shows all that came off.
- If the bore is undersize, no dialed pass fits and spring is held, a spring pass is suggested,
  aimed at the reach. If the reach is beyond the middle, no pass is, and the page says where a
  spring pass could end. It says so for a bore that's within limits too, under "Record a cut".
- The warning that far more came off than was dialed leaves out the spring that was held. The one
  that far less did goes by all that came off.

The page can underrate what's held. A bar that gives back less than half on a spring pass has some
of the rest written off as backlash, and a cut that was lost in a gap never adds to the reach.
Backlash is taken for spring until a spring pass writes it off, so it can put the reach beyond the
middle. The heaviest pass doesn't count the spring that comes back with a cut.

**Indicator step** is the smallest advance that can be set with an indicator, in the dial's own
sense. It's above zero and less than a division. The page plans in these steps when the dial's plan
has one pass or none, or when one division should take more than the heaviest pass.

**On every job,** the suggestion warns if the whole plan should leave the smallest reading below the
lower limit, unless the indicator has yet to take over.

## The rules, and what's proved

The rules below are proved for every input, in calls that don't panic, except where a line says that
something is only tested. requirements.stet and correction.stet, in site/src/rules, state the rules
on readings, sign-off, the correction and the reach apart from the code that keeps them.

**The proofs are about what was entered, and not about the part.** A reading or a gauge check is
timed when it's entered, so one that's taken warm and typed after the wait counts. A cut's minutes
are believed, and a cut that was never entered, or was refused, is unknown. The spring that's *held*
is the page's estimate, and the bar may hold more. No proof covers what the page draws or what the
browser saves.

**Readings and sign-off**

- A reading counts exactly when it was entered at least the cooling time after the latest cut ended,
  the last gauge check before it was good and hadn't lapsed, and no check has failed since. A gap in
  the journal, where entries were lost, starts a new wait and ends the gauge check.
- Measuring is only due when a reading that's entered then will count.
- An open sheet can be signed exactly when the last reading at each of the four points counts and
  lies within the limits. Signing adds the name and the time, and changes nothing else.
- Taper is the larger of the two differences between front and back. Ovality is the larger of the
  two between 0° and 90°.

**The correction**

- A *comparison* sets what came off against what was dialed, between two sets of four readings that
  counted. What came off is the change in their mean, with each mean rounded to 0.001 mm or
  0.0001 in. What was dialed is the sum, on diameter, of the last figure entered for each cut in
  between. If that's nothing, there's no comparison to go by.
- What a comparison *took* is what came off, less any spring that was held before it.
- A comparison is *light* if what was dialed is under a quarter of the job's heaviest pass. It's *in
  doubt* if a failed check or a gap came between its two sets of readings. Otherwise it's
  *reliable*.
- The correction goes by the latest reliable comparison, or by the dial's word if there's none. If a
  light or doubted one since then took more for what was dialed, it goes by the one that took most,
  or the earliest on a tie. So those never make the page expect less to come off.
- A correction never adds more than half to a setting. With spring allowed for, it adds nothing.
- Measuring again, or correcting what was dialed, replaces the latest cut's comparison.

**Passes**

A *step* is a division of the dial, or the indicator's step once that has taken over. Passes are
planned from the reach, and their aims are for the largest reading.

- The reach and the spring that's held are worked out as "Planning the finish" says. Unless the job
  allows for spring, nothing is held, and the reach is the largest reading.
- Passes are planned when all four final readings count, with some undersize and none oversize. The
  plan is withheld only if the job's finest step would aim past the middle of the tolerance, or has
  no room below the upper limit.
- A spring pass is suggested exactly when that plan is withheld, spring is held, and the reach isn't
  beyond the middle. It's a setting of zero, aimed at the reach.
- The indicator takes over exactly when the dial's plan has one pass or none, or a division should
  take more than the heaviest pass. Until then the plan is the dial's.
- No pass aims beyond the middle, and nor do the passes together. So no reading goes past the middle
  if the passes take no more there, for what's dialed, than the latest reliable comparison took, or
  any since. **A reading that grows faster than the rounded mean can,** as when the taper is getting
  worse, or a skim took more than its rounded figures show.
- With spring allowed for, no reading goes past the middle even if it grows by all that's held and
  all that the planned passes dial.
- The next setting wouldn't take the reach, or any reading, over the upper limit, even if the
  correction was needless and all that's dialed came off. **That's for one pass.** Several raised
  settings together could, so measure after each.
- No pass is expected to take more than the job's heaviest pass, **unless it's a single one of the
  job's finest steps.** That happens when the step is too coarse, or an earlier cut took much more
  than was dialed. The limit is on what should come off, so a raised setting may itself be larger,
  and spring may come back on top.
- The passes differ by at most a step, and one more step after the last would aim past the middle.
  Each one's aim is where it and those before it should bring the reach.
- A suggested setting is in the dial's own sense, even a spring pass or an indicator's. A setting's
  text, and the words after a field for what was dialed, end in "on radius" or "on diameter" to
  match.

**The record**

- An open sheet adds each entry to the end of its journal, timed by the sheet's own clock. Its job
  and earlier entries stay as they were. A signed sheet takes nothing more.
- A cut that's given minutes is timed that much earlier, and also keeps the time that it was
  entered. It's refused exactly when it would then have ended before the roughing, a cut, a reading
  or a gap, and a refusal leaves the sheet as it was. A cut with no minutes has the one time, and is
  never refused as too early.
- A late cut never shortens a wait that's running, and no reading that was entered before it counts.
- The shop clock never runs fast: it shows the time that the page reads from the device. Recording
  or signing never turns a shop sheet into a practice sheet, or the reverse.
- A saved sheet whose readings don't earn its signature isn't loaded, which is checked at each load.
  That check refuses no sheet that the page could have made.
- Opening a sheet, signing it, and recording anything but a reading all read the clock afresh.
  Delete only goes ahead once it's confirmed. These two rest on Stet's experimental model of a page.

**Forms and the chime**

- Of all that can be added to a sheet, only a cut or a signature ends a begun cut, and either always
  does. That its form stays open and holds what was typed is only tested, as is a cut that's kept
  after another tab's.
- A new reading never ends a round of "Measure now" that still lacks a point, unless the sheet has
  been signed. A round starts with all four, and loses only a point that's entered. That the form
  and the focus follow the round is only tested.
- The chime is only rung just after the page has asked whether it can sound, and been told yes. This
  rests on Stet's experimental model of a page. That the answer is right is only tested.

**Only tested:**

- **Entering:** reading and writing figures and minutes, the job form, the focus, the time that a
  reading is given, and that a form holds and sends what was typed.
- **Planning:** the number of passes, the order of operations apart from when measuring is due, and
  that a job with neither spring nor an indicator gets the settings that it did before those
  choices.
- **Showing:** all that the page draws. That includes the countdown, every warning, the setting on
  the screen, which cut the suggestion says it goes by, and a late cut's two times in the journal.
  That a wait ends with the chime, the practice clock's speed and the practice part are only tested
  too.
- **Saving:** the saved text, with a late cut's two times, noticing that a save failed or was
  written over, and that a sheet which can't be read never hides, changes or costs one that can.

notepad.tests also compares generated runs with a plain model, and begun_cut_model.tests does the
same for the cut's form.

**Only tried by hand:** killing the browser just after a cut, and a record of three pages as a PDF.

**Not tested:** whether the chime is heard, a real printer, and browsers other than Chromium.

## Decisions where the brief is silent

- Lengths are whole counts of 0.001 mm or 0.0001 in. A finer figure is refused and never rounded.
  A reading on a limit is within it.
- The shop says how long a gauge check lasts. A failed check voids the readings since the latest cut.
- The last roughing cut needs its wait too. Unless the machinist says how long ago it was, it's
  recorded as ending when the sheet was opened.
- A reading that doesn't count is still logged, and still replaces the one before it at that point.
- A cut can't be taken back, though what was dialed for the latest one can be corrected.
- A reading was taken before it was typed, so it gets the time that the page was showing, which is
  normally under a second old. It's judged by the wait and the gauge check as they were shown.
- Taper and ovality are flagged above half the tolerance, but don't stop a sign-off.

## Limits

The page can't know of a cut that wasn't entered, or foresee a bar that takes much more than was
dialed. It asks before a filled-in job form is left, but a reload drops a figure that was typed and
not recorded. A gauge check that's typed out of turn and not recorded is also dropped when another
operation is opened, or a cut or a correction is recorded.

A tab that's still running the page from before the two choices drops them from every sheet when it
saves, so reload any such tab. One from before "Minutes since it ended" counts a sheet with a late
cut as unreadable, and leaves it as it is, until it's reloaded.

The minutes since a cut are taken on trust. Too many shorten that cut's wait, and they can't be
corrected afterward. Recording a spring pass starts a whole wait again.

If two tabs save at the same moment, one's entry can be lost. That tab notices, if it's still open,
and shuts the sheet as below.

**A saved sheet that can't be read,** as after an edit by hand, is counted above the list and is
never shown. The others work as usual. Its text is kept and its number isn't used again, so it comes
back if it's mended, though shut as below if it missed an entry meanwhile. The page can't delete it.
Of two saved sheets with one number, the later counts as unreadable. If the saved count of sheets is
damaged, a number that no saved sheet shows can be given out again.

If the text is so damaged that sheets can't be told apart, which one missing bracket or quote can
do, none is shown, and the next new sheet starts a new list from no. 1. The old text is kept as
"close-bore.unread".

**When the browser's storage is full,** new entries exist only in their tab. A warning stays up, and
the page tries to save every two seconds, so deleting an old sheet mends it. The browser asks before
the tab is reloaded or closed, since that loses those entries. Their sheet is then shut, as it is
meanwhile in other tabs, and offers no pass or sign-off. Going on needs room to save a gap in the
journal, and after that a new wait, a new check and four new readings. A sheet that was never saved
at all is simply gone.

A tab with unsaved entries can't save once another tab has, which is why the warning says to work in
no other. It shuts any sheet that another tab has added to.

## The code

site/src/rules has the rules, with no vars or views. desk.stet has the saved sheets and the time,
filing.stet reads and writes their text, seals.stet remembers a failed save, and views/ draws them.
The tables, tabs, dialog, icons and look are Stet's own. Toasts, tooltips and Stet's notice of a
failed save were left out, since a warning here has to stay in sight while the machinist is at the
machine. The scale and the drawings are hand-written SVG.
