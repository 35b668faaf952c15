# Reviews

## 2027-01-09, at 43a9acb
I called the released C library with some 40,000 made-up chromatograms whose compounds were known,
and 300,000 short series of dips and peaks. They varied the settings, noise, drift, tails, dips,
steps, zeros, bubbles, the spacing of readings and the signal's scale and offset. By hand I tried
bad settings, the widest spike filter, the demo under the sanitizers, and the gaps that README.md
and NOTES.md name. I found one bug, which loses no liquid.

Unless a case says otherwise, the tubing is 35 µL, the overrun 5, the threshold 10, the valley depth
20, the drift 0, the settling volume 20 and the spike width 0. Tubes hold 100 µL, readings are 10 µL
apart from 0, and every order is obeyed.

### Bug: bubbles within `spike_width` split one compound into two peaks
**Input.** A spike width of 1, and these readings, in which the two of 5000 are bubbles:

    0 0 0 100 200 5000 380 400 380 5000 200 100 0 0 0 0 0 0 0 0 0 0

**Right answer.** One peak, from 20 to 120, as with 300 in place of either bubble or both. No three
readings in a row have more than one bubble, and the header says that spikes "are ignored if they
spoil at most this many of any `2 * spike_width + 1` readings in a row". README.md gives the same
limit. The compound has no valley.

**What it did.** It switched tubes at the compound's very top. The map has two peaks, 20 to 70 in
tube 1-1 and 70 to 120 in tube 1-2, and says that the second overlaps the first. So a chemist is
told of two compounds where there's one, and may keep only half of it.

It happens with the demo's settings too, with readings 25 µL apart of a bell curve at 4,000 µL whose
standard deviation is 300:
- On a flank. The height is 2,500, and bubbles add 9,000 at 3,600 and take off 9,000 at 3,725. The
  peak is split at 3,675.
- At the top. The height is 50,000, and bubbles add 9,000 at 3,900, 3,925, 4,050 and 4,075.

It takes two bubbles close together. A single one split no peak at any place that I tried.

### For the owner to decide
Each of these looks deliberate, or has a warning in README.md or NOTES.md, but could hurt a user.

1. **One wrong volume can cost the run.** After readings of 0 0 50 100 50 0 0, a volume of
   4,294,967,295, as from a failed counter, is accepted. Tube 1-1 is booked over 4,000 liters, and
   the true volume of 70 is then refused for going back, as every later one would be. Rule 7 says
   that a bad report never costs the run. Should a volume far past `until` be refused?
2. **A compound on a step down goes to waste, and isn't in the map.** Readings of 0 0 0 -500 -450
   -200 -100 -200 -450, and then -500, give no peak, though the compound is 40 times the threshold.
   An advance makes such a step if the strong solvent absorbs less, just where the wash brings
   compounds off. README.md's advice on advances only warns of a step up.
3. **A compound that drift could explain is mostly lost, and the map says that nothing was.**
   - With the demo's settings, take a peak of 30,000 at 5,000 µL whose tail falls by a factor of e
     in 2,000 µL. Of a bell curve of 150 at 15,000, with a deviation of 500, 23% is collected.
   - With a drift of 100, the readings rise from 0 to 100 by ones, and then 200 are 5100. Next come
     -400 130 160 190 200 200 200 200 200 190 160 130, and then 100. The small compound goes to
     waste from 3,050 on. With 100 in place of the -400, it's a peak of its own, from 3,010 to
     3,130.
4. **A mistaken zero or an early `finish` loses a compound, and the map counts no loss.** A zero
   after 0 0 50 100 100 sends the rest to waste. With a spike width of 2, `finish` after six
   readings of 0 and then 500 900 is `finished` at once, with no peak. Under `collect_none` a peak
   is lost too, but the map shows that.
5. **A dip can fill tubes with solvent, with the blend held.**
   - Readings of 0 0 -100 -100 -100, and then 0, had filled 105 tubes by 10 mL. Only a zero ends it.
   - Rule 8 names a shallow dip at a peak's end on a *rising* solvent, but a falling one does it
     too. With a drift of 100, take 20 readings of 0, 200 of 5000, one of -80 and then 0, on a
     solvent that falls by 1 in every two readings. There's a second peak from 2,200 to 2,690, in
     six tubes of solvent. On a flat solvent there isn't.
6. **An advance is refused during a peak, but can land in its front.** The refusal is NOTES.md's
   open question. With a spike width of 2, an advance after eleven readings of 0 and then 50 90 is
   accepted. It took the blend from 12% to 90% at 120, in a peak that's then found to have started
   at 100.
7. **A pause for tubes can put the next peak in a pure tube.** With a rack of one 1,000 µL tube and
   readings of 0 0 50 100 40 100 150 100, the pause at 75 keeps the outlet over it, and it gets the
   5 µL that the pump coasts. The map shows that.
8. **Skipping `order` gives a wrong map, with no refusal.** Volumes and readings of 0 0 50 100 50
   and ten of 0, reported in a batch, booked 40 µL to a tube that the caller was never told of.

## 2027-01-09, at 493b5c9
I looked where the review above didn't, again through the released C library:
- Some 280,000 made-up chromatograms with no dip or bubble, and 125,000 short series. They had up to
  ten compounds, small ones close beside large ones, pump pulsation, and solvents that wander, turn
  or follow the ordered blend. No peak stayed open for good.
- 200,000 runs against a model of the real tubes, with a pump that overruns and coasts, racks that
  are swapped and brought back, choices, zeros and advances, in four threads at once. No tube
  overflowed, and the map's volumes always matched. Valgrind found nothing in 1,000 of them.
- The header in C99 and C++, a failed `new` beside a live run, and 100,000 racks, which took 6 s.

I found two bugs. Both need a narrow range of inputs, and neither upsets the count of microliters.
The settings are as in the review above, unless a case says otherwise.

### Bug: two compounds with a deep valley between them go into one tube, as one peak
**Input.** The demo's settings with a threshold of 100, so the valley depth is 60. Tubes hold 1,500
µL. The solvent is 0, with no noise. Readings are 25 µL apart, rounded down, of two bell curves with
a standard deviation of 300. One is 140 high at 4,000 µL, and the other 2,000 high at 5,400. The
signal rises to 140, falls to 57, and rises to 2,000.

**Right answer.** Two peaks in different tubes, split near 4,490. Both tops are over the threshold,
and the valley is over 80 deep on both sides. The header says that "two peaks are split where the
signal falls by this much and then rises by this much", and SPEC.md asks for splitting at valleys.
With the second compound at 5,450 there are two peaks.

**What it did.** The map has one peak, from 3,825 to 6,225. Tube 1-1 gets 72% of the small compound
and 34% of the large one, and is listed as having a single peak. The small compound was found and
collected, and then it's gone from the map. So the chemist takes a mixed tube for a pure one.

A short case has a valley depth of 6 and a drift of 100. These readings give one peak, from 10 to
100, and all of it goes into tube 1-1. With 14 in place of the 13, they're split at 40.

    0 0 12 7 1 9 13 100 500 100 0 0 0 0 0 0 0 0 0 0 0 0

I only saw it where the first compound is less than twice the threshold, and `valley_depth` is under
`threshold`. README.md's advice on those two leads to just such settings. I didn't see it with the
demo's own.

### Bug: a signal can be level for nearly twice `settle_volume` and not count as level
**Input.** A settling volume of 100. There are twelve readings of 0, and then:
- For a step down, one of -494, nine of -499, ten of -500, -450 -300 -450, and then -500.
- For a peak's end, 15 and 6, nine of 1, ten of 0, 100 500 100, and then 0. Tubes hold 1,000 µL.

**Right answer.** In both, the signal moves by just 1 in 180 µL, which is a level stretch by rule 8.
NOTES.md says that a step down "is followed as soon as it's level", so the compound of 200 on it is
a peak from 310 to 350, as it is with -490 in place of the -494. The header says that a peak "ends
once the signal has been level near the baseline for this many microliters", so the second input has
two peaks, as it does with 7 in place of the 6.

**What it did.** After the step there's no peak. The compound, 20 times the threshold, all goes to
waste and isn't in the map. Unlike in the second gap of the review above, the step had been level
for long enough. The second input gives one peak, from 110 to 360, with both compounds in tube 1-1.

With the usual settling volume of 20, `0 0 0 -494 -499 -500 -500 -450 -300 -450`, and then -500,
loses its compound in the same way.

### For the owner to decide
1. **A run that starts in a compound can lose the ones after it too.** NOTES.md says that the first
   readings are taken to be solvent, but README.md doesn't. Readings of 900 700 500 300 200 400 600
   400 200 100 300 500 300 100, and then 0, give no peak and no tube. With 0 0 in front there are
   three peaks. A program that's restarted in the middle of a column would meet this.
2. **A zero while the pump stands still is accepted, but takes an old reading.** Only the first
   reading at a volume counts. After 0 0 0, the pump stands and the detector moves to 60, as a lamp
   that's warming up might. After fifty readings of 60, a zero leaves the baseline at 0, and by 1 mL
   ten tubes have had solvent, with the blend held. README.md says to "let the signal stand" before
   a zero, and doesn't say that the pump has to run.
3. **The demo's control loop hangs on a pump that overruns.** README.md calls it the program to
   start from, and a lab is to replace only its hardware. But it only reads the detector at exact
   multiples of 25 µL, and does nothing on `pause_for_reading`. In a copy whose pump goes 1 µL too
   far, of the 50 that its settings allow, it spins and prints nothing.
4. **A compound's foot can be mapped as a peak of its own.** This follows from two rules in NOTES.md,
   that the baseline is lifted and that a low, flat peak ends early. It was rare, at one in 12,000
   long runs. Take a valley depth of 10, a drift of 100 and a settling volume of 100. The readings
   rise from 0 to 100 by ones, and fifty are 5100. Next come 110 109 109 109 105 107 112 112 115 121
   121 127 200 600 200, and then 100. There are three peaks for two compounds, and 1,600 to 1,620
   goes to waste while the signal is rising. If the solvent was at 100 all along, there are two.
5. **An order doesn't run out at a step in the gradient.** So the step can be as late as
   `max_unread_volume` for a caller that pumps up to `until`. With that at 1,000, a wash at 90% from
   100 to 900 µL was never ordered at all.
