# Reviews

## 2027-01-08, of df7a14e

I drove the built page in Chromium 156, with real clicks and keys. I tried late cuts on both clocks,
odd minutes and names, a week's delay, readings on both limits, inches with an indicator, spring,
double clicks, corrections, reloads, two tabs saving at once, full storage, damaged and mended saved
text, killing the browser after a cut, and 1,000 sheets. I found two bugs. Both use the sample job
on the shop clock, roughed 45 minutes ago, with the gauge checked and 51.900 at all four points.

### Bugs

**1. A refused cut's figure comes back later, and is recorded for another cut.**

- Input: record 0.019 with 5 minutes, which is refused. Empty the minutes, and type 0.017 in "What
  you dialed". Choose "Measure now", and take all four again as 51.950. The page now says "Advance
  0.016 mm on radius". Press "Cut done, start the wait".
- Right: the field holds 0.016, as it does when there was no refusal, or else the 0.017 that was
  typed. The ticket says that the page "keeps what I typed".
- Seen: the field goes back to 0.019, which is neither, and cut 1 is recorded as 0.019 with no
  warning. If the 0.016 then comes off exactly (51.982), the next setting is "raised by about 19%".
- With two tabs: six minutes after the readings, have 9 minutes refused in one. In the other, record
  the cut with 4, wait, and measure 51.990. The first tab now suggests 0.005 for cut 2, but its form
  still has cut 1's 0.019, 9 minutes and refusal. The ticket says of the minutes that "It's empty
  again for each cut".

**2. After a reload, the wait ends in silence.**

- Input: set the cooling time to 1 minute, and record the suggested cut. Reload five seconds later,
  and leave the page alone, as a machinist at his machine would.
- Right: it chimes, or says beforehand that it can't. README.md says "The wait goes on through a
  reload, and the open sheet chimes at its end."
- Seen: "Chime when the wait is over" is on, and measuring falls due, but nothing plays and the page
  gives no notice. The console says "The AudioContext was not allowed to start". The missed tones
  play at the end of the next wait, along with that wait's. With no reload, or with one click after
  it, the chime plays on time. I watched whether the browser played the tones, and didn't listen.

### For the owner to decide

README.md names each of these gaps. This is what they did when I tried them.

- **A cut that's remembered after measuring again spoils the correction.** Cut the 0.019, and
  measure 51.938 before recording it. Its true minutes are refused, with "Enter at most 1 minute".
  Do that, wait, and measure 51.938 again. The record says that 0.000 came off, and the next setting
  is raised by half, to 0.029, with a warning that blames backlash or a dull edge. So following the
  refusal's advice does the harm that the refusal is there to prevent, and records a false time.
- **A refused cut doesn't stop a sign-off.** With 51.975 on record, cut, and measure 52.010 while
  the part is warm. Record the cut with 3 minutes, which is refused. The page still says "All four
  readings count", and the signed record is stamped Accepted with no cut in it.
- **A check that fails before the first cut is entered loses that cut's spring and comparison.**
  Allow for spring, measure 51.970, and cut 0.022. Fail a check, pass one, record the cut with 15
  minutes, and measure 51.990. The page says that no spring is held, and suggests 0.012, which ends
  at 52.038, oversize, if the bar gives everything back. With the cut entered on time, it suggests a
  spring pass. The journal has the time that shows that the cut came first.
- **Spring that's written off as backlash can scrap the part too.** Allow for spring, measure
  51.970, cut 0.022, and measure 51.984. A spring pass gives 51.989. The page then suggests 0.010,
  which ends at 52.034 if the rest was spring after all. It does warn that far less came off.
- **A slip in the minutes skips the wait for good.** With the last reading 25 minutes ago, 20 typed
  for 2 is taken with no query, and warm readings then count. A doubtful length is queried.
- **The roughing cut's entry is never shown as late.** With "Time since the last cut" at 45, there's
  no wait, and the journal gives one time. Does "The record never hides that a cut was entered late"
  cover it?

The owner has already accepted two more, which did as README.md says: a correction by the mean on a
worsening taper, and a sign-off a day after the gauge check lapsed.

## 2027-01-08, of 8e82287

The code is the same as above, so that review's two bugs stand. I looked where it didn't, driving
the built page in Chromium and moving its clock on. I tried two forms in use at once, the focus as
waits and checks end, two sheets with one gauge, and tabs on two older builds. I also tried a whole
wait in a hidden tab, leaving the site and going back, blocked storage, and crashes after a
signature, a delete and a failed save. I read PDFs on A4 and Letter, in dark mode and with a journal
of 139 entries, and looked at phone screens. A test that I didn't commit rehearsed 288 jobs, and all
ended within limits.

I found one bug. Each case uses the sample job on the shop clock, roughed 45 minutes ago, with the
gauge checked. A single size stands for all four points.

### Bug

**Correcting the last cut overwrites what was typed for the next one.**

- Input: measure 51.900. Dial 0.019, but record it as 0.022. Wait, and measure 51.938. Make the
  second cut at 0.017, and five minutes after the readings, type 0.017 in "What you dialed" and 2 in
  the minutes. Open "Was cut 1 entered wrongly?", just below, and correct it to 0.019. That has to
  come first, since only the latest cut can be corrected. Press "Cut done, start the wait".
- Right: cut 2 is recorded as 0.017. That's what he dialed and typed, and correcting cut 1 can't
  change it. README.md says to "enter what you really dialed".
- Seen: the field changes to the new suggestion, 0.019, with no notice. The minutes still say 2, so
  the form looks as he left it, and cut 2 is recorded as 0.019. When the 0.017 comes off exactly
  (51.972), the record shows a difference of −0.004, and the next setting is "raised by about 12%".
  Unlike bug 1 above, this needs no refusal and no new readings.

### For the owner to decide

README.md doesn't name the first three. It names the limits behind the last two.

- **"Measure now" can close partway round, on a bore that's then signed.** Measure 51.999 at Front
  0° and 52.002 elsewhere. Choose "Measure now", and type 52.000 and then 51.998 three times, each
  with Enter. The form closes after the first, since signing is now due, so the three undersize
  readings go nowhere. The page shows the old 52.002s, and the record is stamped Accepted. Someone
  who's watching the gauge and not the screen could miss that.
- **A cut that's half entered is dropped by another entry.** With 52.003 on record after cut 1,
  choose "Record a cut", and type 0.005 and 2 minutes. Correct cut 1. The cut's form closes and
  forgets both figures, the page says "Ready to sign", and the signed record has no cut 2. Recording
  a gauge check that's due drops a typed cut too, and then measuring is due with no wait.
- **A gauge that fails on one sheet stays good on another.** Measure 52.028 on one sheet. On a
  second, with the same "Bore gauge BG-14", fail a check with 51.990. The first still says that the
  check is current, and is signed as Accepted with no word of the failure. If the gauge was already
  reading 0.010 small, that bore is 52.038. Should a failed check reach other open sheets?
- **A cut that's recorded by mistake, and corrected to 0, writes off all the spring.** Allow for
  spring, measure 51.950, cut 0.016, and measure 51.965, so that 0.017 is held. Press "Cut done"
  without cutting. It can't be taken back, so correct it to 0, wait, and measure 51.965 again. The
  page takes that for a spring pass that gave nothing, says that no spring is held, and suggests
  0.025 where it had suggested 0.016. That ends at 52.032, oversize, if the bar gives it all back.
- **A tab from before "Allow for spring" can turn a spring pass into a scrapping cut.** Allow for
  spring, measure 51.970, cut 0.022, measure 51.984, and reload. A spring pass is suggested. Start a
  practice sheet in a tab on d80c76d. The first sheet loses its choice, with no notice of that, and
  suggests 0.012, which ends at 52.038 if the bar gives it all back. Without the reload, the sheet
  is shut as "Entries are missing". This matters only while such a tab is still open somewhere.
