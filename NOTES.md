# Notes

## Open questions
- **Should the limit on a volume count from `finish`, once the run is over?** A finished order's
  `until` is where the last collected liquid left the outlet, or 0. If the run is ended more than a
  liter after that, the limit in rule 7 would refuse the pump's true volume, against rule 1. So a
  volume within `overrun_volume` of the one at `finish` is accepted all the same. The other way is
  to move that order's `until` up to where the run was ended, so that the limit needs no exception.

## Rules that must always hold
1. Every microliter that I pump is in exactly one tube or in the waste, and it's the one that was
   ordered. It's my program's duty to ask for each order.
2. No tube overflows. When the tubes run out during a peak or a gap that's to be collected, the pump
   is paused.
3. Every switch comes one tubing volume after the detector saw the reason for it, so a peak that
   has been found is never ordered to waste, except for what passed the detector under none.
4. Two peaks that have been told apart are never ordered into the same tube, and a used tube is
   never handed out as a fresh one.
5. The solvent blend doesn't change during a peak, even for an advance.
6. The map tells me which peaks are really in each tube.
7. A bad report is refused and changes nothing. It never costs me the run, which goes on from the
   next true one. A pumped volume is bad if it goes back, or is more than a liter past the standing
   order's `until` plus `overrun_volume`, in a pause and after the run's end too. Up to there it's
   booked, since it can't be told from a runaway pump.
8. After a brief dip, solvent that's back at its old level is a gap, which goes to waste unless I
   chose all, and the gradient moves on, within these limits:
   - A dip isn't brief if I zero in it, or if it's part of a level stretch. That's `settle_volume` in
     which the signal moves no more than half the threshold and `max_drift` allow. The baseline
     follows such a dip, and its recovery is a step up.
   - A dip that comes before a peak is known to have ended is collected with that peak.
   - A recovery that could be a small compound is collected. That's so after a shallow dip at the end
     of a peak on a rising solvent, and when the solvent comes back more than the threshold above
     where it was expected. It lasts until the baseline has caught up or I zero. Rarely, with heavy
     noise and a solvent that rises at the full `max_drift`, the baseline never catches up.
9. A dip never costs me a compound that comes after it, for as long as its filtered signal is more
   than the threshold above the highest that the solvent could have drifted to since it was last
   seen, and I don't zero on it. Below that, rule 8 wins. So after a long peak and a dip, a small
   compound may go with the end of that peak, or partly to waste. So may one on a solvent that fell
   unexpectedly under the peak.
10. After a zero, solvent that stays at that level is a gap, which goes to waste unless I chose all,
    and the gradient moves on, whatever came before.
11. A zero never changes where liquid has already gone, or a peak that has already ended.
12. Liquid that passed the detector under all, before the run was ended, is never ordered to waste
    while the pump is told to run, whatever the detector reads.
13. A choice never redirects liquid that had already passed the detector.
14. A run with no choice gets the same orders, tubes and peaks as it did before there were choices,
    apart from what rule 16 lets an advance change. This gives way to the fixes for faults, which
    may move where peaks start and end.
15. The gradient's volume never goes back.
16. An advance changes nothing but the gradient's volume and the blend. Given the same readings and
    other reports, a run has the same outlets, pauses, baseline and map as it would without it.
17. Whether a stretch counts as level doesn't depend on where it happens to start. A signal that has
    been level for `settle_volume` counts as level, whatever reading came just before.
18. Two compounds that both stand out from the baseline are two peaks, if the valley between them is
    deep enough and too long to be bubbles, however slowly the second rises. Unless the first has
    ended by then, they're split at its floor. It's long enough if it's `valley_depth` down for
    `spike_width + 1` readings in a row, or for `4 * spike_width` filtered ones.

## Other rules
- Where these notes say that a peak is collected or that solvent goes to waste, that's under peaks.
- A run starts at a pumped volume of 0 with no rack, and the pump waits for the first reading. What
  was in the tubing goes to waste. The first readings are taken to be solvent, and set the baseline.
- Only the first reading at each pumped volume counts.
- A peak starts at the last reading under the threshold. It ends where the first level
  `settle_volume` that finishes near the baseline began, but not before its top. A valley with a
  flat floor is cut in the middle. A shoulder isn't a peak of its own.
- If the baseline steps up, the step is collected as a peak until drift could explain it or there's a
  zero, so that a saturated detector's flat top isn't thrown away. For the same reason, a low, flat
  peak ends early once drift could explain it. A step down is followed as soon as it's level.
- If the signal is level, not falling, and more than half the threshold above the baseline, the
  baseline is lifted by half the threshold in each settling volume, up to where the solvent is
  expected. After a dip it also gains one more `max_drift`, up to the highest that the solvent could
  be.
- A dip during a peak, or before it's known to have ended, is collected with that peak. Between
  peaks it goes to waste. A compound that rises out of a dip is measured from the solvent's old
  level, or from where it would have got to if it was rising. That's never higher than it could have
  drifted since the signal was last level at the baseline.
- Under a peak, the solvent is expected to go on at its average drift so far, or to fall up to twice
  as fast. If it falls further, that's a dip until it's level. With a `max_drift` of 0, noise under
  the baseline doesn't lower it during a peak either.
- After a zero, peaks are found as in a run whose first filtered reading was that one, so the next
  doesn't overlap the one before. Readings that the spike filter still holds count as usual.
- A zero doesn't end a pause for a reading, or one for a tube that its peak still needs.
- If a zero could be refused for both reasons, the reason is `after_finish`.
- The blend is held from when a peak is noticed until it's known to have ended or there's a zero, and
  after `finish`. The gradient then goes on from where it was held, and doesn't catch up.
- An advance moves the gradient at once to a volume of its own, not a pumped one. It needs no rack
  and no reading. It's refused if it goes back or over a million liters, or comes after `finish`.
- During a peak, an advance is still accepted if the gradient has the held blend at that volume.
- If an advance could be refused for several reasons, `after_finish` wins, and `peak_holds_blend`
  comes last.
- The gradient's volume stops at a million liters, even where these notes say that it moves on. The
  run goes on.
- If the pump runs past an order, the liquid is recorded where it really went, even if that
  overfilled a tube.
- With no rack, the pump keeps running until liquid that's to be collected reaches the outlet.
- An order runs out wherever a peak, a gap or a choice begins at the outlet, even if the outlet then
  stays at the waste.
- During a pause for tubes, the outlet stays over the last tube to catch what the pump coasts, even
  if that's of the next peak, gap or choice, or takes the tube past its size. It goes to waste once
  that tube is brimming or its rack is gone.
- If a choice could be refused for several reasons, `after_finish` wins, and then `unknown_mode`.
- If the pump runs on after the run is finished, the map counts that liquid under the last choice.
- Tubes are used in order from position 1. A rack whose id has been seen goes on after its last used
  tube, so a rack that's been refilled with clean tubes needs a new id.
- `finish` ends an open peak at the last reported volume. The last `spike_width` readings can't
  start a new one.
- A run can pump at most a million liters.
