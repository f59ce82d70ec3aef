# Finishing a Close Bore

This page takes a machinist through the last passes on a bore. By then hours have gone into the
part, metal can't be put back, and a warm bore reads larger than it will when it's cold. So the page
times each cooling wait, asks for gauge checks, works out each pass from what the last one really
took, and ends in a printable inspection record.

It has no server, and keeps a *sheet* for each part in the browser. It's written in Stet, whose
pages are experimental.

## Finishing a bore

Run `stet run --watch` in this folder, and open the address that it prints. A sheet has five
numbered operations, and highlights the one that's due. This example takes a couple of minutes.

1. Choose **Practice on the sample job**. It's a made-up bearing housing, to be bored to between
   52.000 and 52.030 mm. Its clock, under a yellow banner, runs 60 times as fast during waits, and a
   practice gauge gives you each figure.
2. **Check the gauge** against its 52.000 reference. It shows 52.001, which is close enough, so
   choose **Use this figure**.
3. **Measure** at 0° and 90°, at the front and the back, by choosing **Use this figure** four times.
4. **Cut.** The page says "Advance 0.021 mm on radius", and has put that in "What you dialed". It
   also warns that the smallest reading may end undersize, since this bore starts out tapered.
   Choose **Cut done, start the wait**.
5. **Let it cool.** The ten minutes take ten seconds, and end with a chime.
6. Measure and cut twice more, with the figures below. Each cut took less than was dialed, so the
   page raises the next setting, first by 17% and then by 6%.
7. A gauge check lasts 30 minutes, so another is due after the third wait. Use its figure, and then
   the last four readings.
8. **Sign off.** Type your name, and choose **Sign and close the sheet**. The inspection record
   opens, stamped Accepted, and **Print** prints it.

| | The four readings | The next cut, on radius | It aims the largest at |
|-|-|-|-|
| As roughed | 51.893, 51.885, 51.875, 51.867 | 0.021 | 51.935 |
| After cut 1 | 51.922, 51.918, 51.914, 51.910 | 0.027 | 51.969 |
| After cut 2 | 51.971, 51.969, 51.965, 51.963 | 0.023 | 52.015 |
| After cut 3 | 52.017, 52.015, 52.013, 52.011 | | |

For a real part, choose **Set up your own job**. Enter your limits, cooling time, dial and gauge, in
millimeters or inches, and choose **Start on the shop clock**, or rehearse it on the practice clock
first. Then type what your gauge shows, and what you really dialed.

## What's proved

The rules in this section are proved for every input, in calls that don't panic. **The proofs are
about what was entered, and not about the part.** None covers what the page draws or what the
browser saves. Those marked † also rest on Stet's experimental model of a page.

### Readings and sign-off

A sheet's *journal* lists all that was entered on it. A *gap* in it marks where entries were lost.

- A reading *counts* exactly when it was entered at least the cooling time after the latest cut
  ended, the last gauge check before it was good and hadn't lapsed, and no check has failed since. A
  gap starts a new wait and ends the gauge check.
- Measuring is only due when a reading that's entered then will count.
- A point's *final* reading is its last, even if that doesn't count. An open sheet can be signed
  exactly when all four final readings count and lie within the limits, or on them. Signing adds the
  name and the time, and changes nothing else.
- Taper is the larger of the two differences between front and back. Ovality is the larger of the
  two between 0° and 90°.

### The spring in the bar

A slender boring bar springs away from the work, and gives that back on later cuts, or on a *spring
pass*, which dials nothing. The *reach* is where the largest reading would end if the bar gave
everything back, and the spring *held* is the reach less that reading.

- Unless the job has **Allow for spring** ticked, nothing is held.
- Otherwise the reach starts at the largest of the first four readings that count. At each later set
  it gains what was dialed in between, on diameter, and it's never below the largest reading.
- If nothing was dialed, no more is then held than the largest reading grew. The rest is written off
  as backlash, unless a failed check or a gap came between the two sets.

### Correcting the next setting

A *comparison* sets what came off against what was dialed, between two sets of four readings that
counted. The *correction* is the change that the page makes to the next setting because of it. An
*amendment* is something else: a new figure for what was dialed on the latest cut.

- What came off is the change in the mean, with each mean rounded to 0.001 mm or 0.0001 in. What was
  dialed is the sum, on diameter, of the last figure entered for each cut in between. If that's
  nothing, there's no comparison to go by. What a comparison *took* is what came off, less any
  spring that was held before it.
- A comparison is *light* if what was dialed is under a quarter of the job's heaviest pass, and *in
  doubt* if a failed check or a gap came between its two sets. Otherwise it's *reliable*.
- The correction goes by the latest reliable comparison, or by the dial's word if there's none. If a
  light or doubted one since then took more for what was dialed, it goes by the one that took most,
  or the earliest on a tie. So those can lower the correction, and never raise it.
- A correction never adds more than half to a setting. With spring allowed for, it adds nothing.
- Measuring again, or an amendment, replaces the latest cut's comparison, and the reach follows.

### Planning the passes

Passes are planned from the reach, and aim the largest reading. Each is a whole number of *steps*. A
step is one division of the dial, or the job's **Indicator step**, if it has one, which is the
smallest advance that can be set with an indicator.

- Passes are planned when all four final readings count, with some undersize and none oversize. The
  plan is withheld only if the job's finest step would aim past the middle of the tolerance, or has
  no room below the upper limit.
- A spring pass is suggested exactly when the plan is withheld, spring is held, and the reach isn't
  beyond the middle. It's a setting of zero, aimed at the reach.
- The indicator takes over exactly when the dial's plan has one pass or none, or a division should
  take more than the heaviest pass. Until then the plan is the dial's.
- No pass aims beyond the middle, and nor do the passes together. So no reading goes past the middle
  if the passes take no more there, for what's dialed, than the latest reliable comparison took, or
  any since. With spring allowed for, none does even if it grows by all that's held and all that the
  passes dial.
- The next setting wouldn't take the reach, or any reading, over the upper limit, even if the
  correction was needless and all that's dialed came off. **That's for one pass.** Several raised
  settings together could, so measure after each.
- No pass is expected to take more than the job's heaviest pass, **unless it's a single one of the
  job's finest steps.** That happens when the step is too coarse, or an earlier cut took much more
  than was dialed. The limit is on what should come off, so a raised setting may itself be larger,
  and spring may come back on top.
- The passes differ by at most a step, and one more step after the last would aim past the middle.
  Each one's aim is where it and those before it should bring the reach.
- Every suggested setting is in the dial's own sense. A setting's text, and the words after a field
  for what was dialed, end in "on radius" or "on diameter" to match.

### The journal and the clock

- An open sheet adds each entry to the end of its journal, timed by the sheet's own clock. Its job
  and earlier entries stay as they were. A signed sheet takes nothing more.
- A *late* cut is one that's entered with the minutes since it ended. It's timed that much earlier,
  and also keeps the time that it was entered. It's refused exactly when it would then have ended
  before the roughing, a cut, a reading or a gap, and a refusal leaves the sheet as it was. A cut
  with no minutes has the one time, and is never refused as too early.
- A late cut never shortens a wait that's running, and no reading that was entered before it counts.
- The shop clock never runs fast, but shows the time that the page reads from the device. Recording
  or signing never turns a shop sheet into a practice sheet, or the reverse.
- Opening a sheet, signing it, and recording anything but a reading all read the clock afresh. †
- A saved sheet whose readings don't earn its signature isn't loaded, which is checked at each load.
  That check refuses no sheet that the page could have made.
- A sheet is only deleted once that's confirmed. †

### The forms and the chime

- A cut is *begun* once either of its fields has been typed in. Of all that can be added to a sheet,
  only a cut or a signature ends a begun cut, and either always does.
- "Measure now" starts a *round*, which lacks all four points, and loses only a point that's
  entered. No new reading ends a round that still lacks one, unless the sheet has been signed.
- The chime is only rung just after the browser has said that it can sound. †

## What's only tested

- **Entering:** reading and writing figures and minutes, the job's form, the focus, and the time
  that a reading is given. So is that a form holds and sends what was typed, that a begun cut's form
  stays open, even after another tab's cut, and that the measuring form follows its round.
- **Planning:** the number of passes, and the order of operations, apart from when measuring is due.
- **Showing:** all that the page draws, including the countdown, every warning, the setting on the
  screen, which cut the suggestion says it goes by, and a late cut's two times. So are the practice
  clock's speed, the practice part, that a wait ends with the chime, and whether it can sound.
- **Saving:** the saved text, noticing that a save failed or was written over, and that a sheet
  which can't be read never hides, changes or costs one that can.

Killing the browser just after a cut, and printing a record of three pages as a PDF, were only tried
by hand. Nobody has tested whether the chime is heard, a real printer, or any browser but Chromium.

## The other rules, decisions and limits

### Jobs and figures

- Lengths are whole counts of 0.001 mm or 0.0001 in. A finer figure is refused, and never rounded.
- An indicator step is in the dial's own sense, above zero and less than a division. It and "Allow
  for spring" are optional, and show on the sheet and its record. The sample job has neither, and
  nor has a sheet that was saved before they existed.
- "Next part", in the list of sheets, fills in the form with that sheet's job, including those two
  choices. It leaves the drawing or serial number empty, though nothing stops one being typed twice.

### Gauge checks and readings

- The shop says how long a gauge check lasts. It has to be current when each reading is taken, but
  not at sign-off, so a gauge that drifted after its last check isn't caught.
- Each sheet has its own gauge checks. A failure on one doesn't reach another that uses the same
  gauge, whose readings go on counting and can be signed.
- A reading that doesn't count is still logged. Choose a point to take it again.
- A reading gets the time that the page was showing as it was entered, which is normally under a
  second old, so it's judged by the wait and the gauge check as they were shown. A check is timed as
  it's entered too. **A reading that's taken warm and typed after the wait counts.**
- Taper and ovality are flagged above half the tolerance, but don't stop a sign-off.

### Cuts and waits

- The page can't know of a cut that wasn't recorded. **One that's only begun, or was refused,
  doesn't stop a sign-off.** So a bore can be accepted on readings from before that cut, with no
  trace of it in the record.
- A cut can't be taken back, though the latest can be amended, under "Was cut … entered wrongly?".
- Every cut has its whole wait, even a spring pass. The wait goes on through a reload, and the open
  sheet chimes at its end. If the browser won't allow sound, as after a reload, the wait says so
  until a click or a key press lets it. A chime that's missed is never played later.
- The last roughing cut needs its wait too. It ended when the sheet was opened, unless "Time since
  the last cut" says otherwise, which can skip the whole wait. The journal gives only when it ended,
  so the record doesn't show that it was entered later.
- The device's clock is trusted. Setting it forward ends a wait, and setting it back can revive a
  gauge check.

### Late cuts

- "Minutes since it ended" takes whole minutes on the sheet's own clock, up to a week, for any cut.
  Empty or 0 means just now, and it's empty again for each cut. The minutes are taken on trust, so
  too many shorten that cut's wait, and they can't be changed afterward.
- If the wait is already over, the sheet goes straight to what's due next, with no chime.
- The table of cuts gives the time that a late cut ended, and the journal gives both its times. An
  amendment changes neither.
- If the minutes can't be read, or are too many, the page says why, records nothing, and keeps what
  was typed. If they're too many, it gives the most that would do. So a cut that's remembered only
  after measuring again has to be recorded as ending later than it did. It then seems to have taken
  nothing, and can raise the next setting by half.
- A cut can have ended before a gauge check or an amendment. The journal stays in the order of
  entry, so a check that failed before the cut was entered voids the readings that led to the cut.

### The suggestion

- The page can't foresee a bar that takes much more than was dialed.
- The correction goes by the mean, so **a reading that grows faster than the rounded mean can pass
  the middle,** as when the taper is getting worse, or a skim took more than its rounded figures
  show. If 0.040 mm took 0.040 at the front and 0.032 at the back, a like cut takes the front 0.004
  past it.
- One skim that reads large keeps the settings light until there's a reliable comparison. That may
  cost passes, or leave none to suggest. A cut that isn't light is believed, even just after one
  that took double.
- The page warns when it suggests a single step that's over the heaviest pass. It also warns if the
  whole plan should leave the smallest reading undersize, unless an indicator has yet to take over.
- It warns when far more came off than was dialed, leaving out the spring that was held, and when
  far less did. That second warning and the table of cuts go by all that came off.
- If the reach is beyond the middle, the page says where a spring pass could end. For a bore that's
  within limits, it says so under "Record a cut".

### What the page can't know of the spring

The spring that's held is an estimate, and the bar may hold more.

- **The page can't know what roughing left in the bar,** so end roughing with spring passes until
  nothing comes off.
- A cut that's recorded before any four readings count is like roughing, and adds nothing to the
  reach, even if it was a suggested cut whose readings a failed check had voided. Nor does a cut
  that was lost in a gap.
- A bar that gives back less than half on a spring pass has some of the rest written off as
  backlash. Until a spring pass, real backlash is taken for spring, and can put the reach beyond the
  middle.
- A cut that's amended to 0 is a spring pass, even if it was never made. If nothing then comes off,
  it writes off the spring that was held, and the next suggestion can end oversize.

### What's open, and what's being typed

- A check, a cut or a reading can be recorded out of turn, until the sheet is signed. The end of a
  wait or of a check never moves the focus from one field to another.
- Until a cut is begun, "What you dialed" follows the suggestion. After that its form stays open,
  with both fields as they were left, whatever else is opened, is recorded or falls due. If the
  suggestion changes from what it was when the cut was begun, or its figure was last typed, a line
  says that the figure was kept.
- The form starts afresh when a cut is recorded in any tab, the form is closed, or the sheet is
  left, reloaded or signed. It can't be closed while cutting is due. A cut that's refused because of
  another tab's cut is kept, and so is one on a sheet that's shut for missing entries, out of sight.
- In a round, the form keeps the focus, and Enter goes on to a point that the round lacks. After the
  fourth, the form closes if what's due changed on the way, and otherwise starts another round.
- A gauge check that's typed out of turn and not recorded is dropped when another operation is
  opened, or a cut or an amendment is recorded.
- The page asks before a filled-in job form is left, but a reload drops any figure that was typed on
  a sheet and not recorded.

### Saved sheets

- **When the browser's storage is full,** new entries exist only in their tab. A warning stays up,
  and the page tries to save every two seconds, so deleting an old sheet mends it. The browser asks
  before the tab is reloaded or closed, since that loses those entries. A sheet that was never saved
  at all is then simply gone.
- **A sheet that lacks entries is shut,** and offers no pass or sign-off. That happens in other tabs
  while entries are unsaved, and in every tab once they're lost. Going on needs room to save a gap,
  and after that a new wait, a new check and four new readings.
- A tab with unsaved entries can't save once another tab has, which is why the warning says to work
  in no other. It shuts any sheet that another tab has added to.
- If two tabs save at the same moment, one's entry can be lost. That tab notices, if it's still
  open, and shuts the sheet.
- **A sheet that can't be read,** as after an edit by hand, is counted above the list, and can't be
  shown or deleted. The others work as usual. Its text is kept and its number isn't used again, so
  it comes back if it's mended, though shut if it missed an entry meanwhile. Of two sheets with one
  number, the later counts as unreadable. If the saved count of sheets is damaged, a number that no
  saved sheet shows can be given out again.
- The sheets are stored as one text. If it's so damaged that they can't be told apart, which one
  missing bracket or quote can do, none is shown, and the next new sheet starts a new list from
  no. 1. The old text is kept as "close-bore.unread".
- **Reload any tab that's still running an older page.** One from before the indicator step and
  "Allow for spring" drops them from every sheet when it saves. One from before late cuts counts a
  sheet that has one as unreadable, and leaves it as it is.

## Where to find things

    stet test           # many of the tests need Chromium
    stet prove
    stet release        # writes site/dist, for any folder of a file host

The code is in site/src. The files in rules/ have no vars or views.

| For | Look in |
|-|-|
| a job, its journal, its signature and its clock | rules/job, journal, sheet and run |
| comparisons, the correction and the reach | rules/history |
| the passes, and what's due | rules/plan and procedure |
| what's open, and what closes it | rules/opened, round and begun_cut |
| the practice part | rules/bench |
| what's proved of the planning | rules/plan_claims and procedure_claims |
| the saved sheets, and their text | desk and filing |
| noticing lost entries | losses, which explains the scheme, and seals |
| the real time, and the chime | clock and chime |
| the screens | app and views/ |

requirements.stet, correction.stet and terms.stet, in rules/, state what the claims mean apart from
the code that keeps them. In the same way, rules/notepad.tests compares generated runs with a plain
model, and views/begun_cut_model.tests does so for the cut's form. Never merge one of those with the
code that it checks. The other tests lie beside their subjects, and share the steps in
machinist.tests. The example above is a test in app.tests.

The tables, tabs, dialog, icons and look are Stet's own. Toasts, tooltips and Stet's notice of a
failed save were left out, since a warning here has to stay in sight while the machinist is at the
machine. The scale and the drawings are hand-written SVG.
