# Finishing a Close Bore

A timed process sheet for the last passes on a bore. It times each cooling wait, works out each pass
from what the last one really took, and ends in a printable inspection record. It's a web page with
no server, and keeps its sheets in the browser. It's written in Stet, whose pages are experimental.

    stet run --watch    # serves the page
    stet test           # many of the tests need Chromium
    stet prove
    stet release        # writes site/dist, for any folder of a file host

## Using it

**Practice on the sample job** finishes a made-up 52 H7 bearing housing in a couple of minutes. Its
clock, under a yellow banner, runs 60× fast during waits. **Set up your own job** takes your limits,
cooling time, dial and gauge, in millimeters or inches, and runs on either clock. Then follow the
highlighted operation:

- **10 Check the gauge** against its reference.
- **20 Cut.** Advance the dial as suggested, and enter what you really dialed.
- **30 Let it cool.** The wait goes on through a reload, and the open sheet chimes at its end.
- **40 Measure** at 0° and 90°, front and back. Choose a point to take it again.
- **50 Sign off,** and print the record.

A check, a cut or a reading can be recorded out of turn, until the sheet is signed.

## The rules, and what's proved

These are proved for every input, of the code in site/src/rules, for calls that don't panic.
requirements.stet states the first two apart from the code that keeps them.

- **A reading counts** exactly when it was taken at least the cooling time after the latest cut, the
  last gauge check before it was good and hadn't lapsed, and no check has failed since.
- **An open sheet can be signed** exactly when the last reading at each of the four points counts
  and lies within the limits. A signed sheet takes no more entries, and a saved one whose readings
  don't earn its signature isn't loaded.
- **No suggested pass aims beyond the middle of the tolerance,** going by the largest reading and
  the correction in use. Working out that correction from earlier cuts is only tested.
- **No suggested setting would take any reading over the upper limit,** even if the correction was
  needless and all that's dialed came off.
- Passes are planned only from four final readings that count, and the passes of one plan differ by
  at most a division. The planner only refuses when a single division would be too much.
- **A suggested setting is in the dial's own sense,** and a setting's text always ends in "on
  radius" or "on diameter" to match. That the page shows that text is only tested.
- A sheet on the shop clock goes by the time that it's given, and recording or signing never turns
  it into a practice sheet, or the reverse.

**Only tested:** reading and writing figures, the job form, taper and ovality, the number of passes,
the order of operations, the practice clock and part, saving, the times that the page gives the
rules, and all that it draws. **Not tested:** the chime's sound, page breaks on real paper, and
browsers other than Chromium.

## Decisions where the brief is silent

- Lengths are whole counts of 0.001 mm or 0.0001 in. A finer figure is refused and never rounded.
  A reading on a limit is within it.
- The shop says how long a gauge check lasts. It has to be current when a reading is taken, but not
  at sign-off. A failed check voids the readings since the latest cut.
- The last roughing cut needs its wait too. Unless the machinist says how long ago it was, it's
  recorded as ending when the sheet was opened.
- A reading that doesn't count is still logged, and still replaces the one before it at that point.
- A cut can't be taken back, though what was dialed for the latest one can be corrected.
- The correction comes from the latest measured cut, leaving out spring passes and any comparison
  across a failed check. It never adds more than half to a setting.
- Taper and ovality are the worse of their two differences. They're flagged above half the
  tolerance, but don't stop a sign-off.

The page trusts the device's clock, so setting that forward shortens a wait. It can't know of a cut
that wasn't entered, or foresee a bar that takes much more than was dialed.

## The code

site/src/rules has the rules, with no vars or views. desk.stet has the saved sheets and the time,
and views/ draws them. The tables, tabs, dialog, icons and look are Stet's own. Toasts and tooltips
were left out, since a warning here has to stay in sight while the machinist is at the machine. The
scale and the drawings are hand-written SVG.
