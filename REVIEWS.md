# Reviews

## 2027-01-09, at 43a9acb
I called the released C library with some 40,000 made-up chromatograms whose compounds were known,
and 300,000 short series of dips and peaks. They varied the settings, noise, drift, tails, dips,
steps, zeros, bubbles, the spacing of readings and the signal's scale and offset. By hand I tried
bad settings, the widest spike filter, the demo under the sanitizers, and the gaps that README.md
and NOTES.md name. I found one bug, which loses no liquid.

Unless a case says otherwise, the tubing is 35 µL, the overrun 5, the threshold 10, the valley depth
20, the drift 0, the settling volume 20 and the spike width 0. Tubes hold 100 µL, readings are 10 µL
apart from 0, and every order is obeyed.

### Bug: bubbles within `spike_width` split one compound into two peaks
**Input.** A spike width of 1, and these readings, in which the two of 5000 are bubbles:

    0 0 0 100 200 5000 380 400 380 5000 200 100 0 0 0 0 0 0 0 0 0 0

**Right answer.** One peak, from 20 to 120, as with 300 in place of either bubble or both. No three
readings in a row have more than one bubble, and the header says that spikes "are ignored if they
spoil at most this many of any `2 * spike_width + 1` readings in a row". README.md gives the same
limit. The compound has no valley.

**What it did.** It switched tubes at the compound's very top. The map has two peaks, 20 to 70 in
tube 1-1 and 70 to 120 in tube 1-2, and says that the second overlaps the first. So a chemist is
told of two compounds where there's one, and may keep only half of it.

It happens with the demo's settings too, with readings 25 µL apart of a bell curve at 4,000 µL whose
standard deviation is 300:
- On a flank. The height is 2,500, and bubbles add 9,000 at 3,600 and take off 9,000 at 3,725. The
  peak is split at 3,675.
- At the top. The height is 50,000, and bubbles add 9,000 at 3,900, 3,925, 4,050 and 4,075.

It takes two bubbles close together. A single one split no peak at any place that I tried.

### For the owner to decide
Each of these looks deliberate, or has a warning in README.md or NOTES.md, but could hurt a user.

1. **One wrong volume can cost the run.** After readings of 0 0 50 100 50 0 0, a volume of
   4,294,967,295, as from a failed counter, is accepted. Tube 1-1 is booked over 4,000 liters, and
   the true volume of 70 is then refused for going back, as every later one would be. Rule 7 says
   that a bad report never costs the run. Should a volume far past `until` be refused?
2. **A compound on a step down goes to waste, and isn't in the map.** Readings of 0 0 0 -500 -450
   -200 -100 -200 -450, and then -500, give no peak, though the compound is 40 times the threshold.
   An advance makes such a step if the strong solvent absorbs less, just where the wash brings
   compounds off. README.md's advice on advances only warns of a step up.
3. **A compound that drift could explain is mostly lost, and the map says that nothing was.**
   - With the demo's settings, take a peak of 30,000 at 5,000 µL whose tail falls by a factor of e
     in 2,000 µL. Of a bell curve of 150 at 15,000, with a deviation of 500, 23% is collected.
   - With a drift of 100, the readings rise from 0 to 100 by ones, and then 200 are 5100. Next come
     -400 130 160 190 200 200 200 200 200 190 160 130, and then 100. The small compound goes to
     waste from 3,050 on. With 100 in place of the -400, it's a peak of its own, from 3,010 to
     3,130.
4. **A mistaken zero or an early `finish` loses a compound, and the map counts no loss.** A zero
   after 0 0 50 100 100 sends the rest to waste. With a spike width of 2, `finish` after six
   readings of 0 and then 500 900 is `finished` at once, with no peak. Under `collect_none` a peak
   is lost too, but the map shows that.
5. **A dip can fill tubes with solvent, with the blend held.**
   - Readings of 0 0 -100 -100 -100, and then 0, had filled 105 tubes by 10 mL. Only a zero ends it.
   - Rule 8 names a shallow dip at a peak's end on a *rising* solvent, but a falling one does it
     too. With a drift of 100, take 20 readings of 0, 200 of 5000, one of -80 and then 0, on a
     solvent that falls by 1 in every two readings. There's a second peak from 2,200 to 2,690, in
     six tubes of solvent. On a flat solvent there isn't.
6. **An advance is refused during a peak, but can land in its front.** The refusal is NOTES.md's
   open question. With a spike width of 2, an advance after eleven readings of 0 and then 50 90 is
   accepted. It took the blend from 12% to 90% at 120, in a peak that's then found to have started
   at 100.
7. **A pause for tubes can put the next peak in a pure tube.** With a rack of one 1,000 µL tube and
   readings of 0 0 50 100 40 100 150 100, the pause at 75 keeps the outlet over it, and it gets the
   5 µL that the pump coasts. The map shows that.
8. **Skipping `order` gives a wrong map, with no refusal.** Volumes and readings of 0 0 50 100 50
   and ten of 0, reported in a batch, booked 40 µL to a tube that the caller was never told of.
