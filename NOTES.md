# Notes
README.md explains the words that are used here. Where these notes say that a peak is collected or
that solvent goes to waste, that's under `collect_peaks`.

## Rules that must always hold
1. Every microliter that I pump is in exactly one tube or in the waste, and it's the one that was
   ordered. It's my program's duty to ask for each order.
2. No tube overflows. When the tubes run out during a peak or a gap that's to be collected, the pump
   is paused.
3. Every switch comes one tubing volume after the detector saw the reason for it. So while the pump
   is told to run, liquid that's to be collected is never ordered to waste. That's every peak that
   has been found, except for what passed the detector under `collect_none`, and whatever passed it
   under `collect_all` before the run was ended.
4. Two peaks that have been told apart are never ordered into the same tube, and a used tube is
   never handed out as a fresh one.
5. The solvent blend doesn't change during a peak, even for an advance.
6. The map tells me which peaks are really in each tube.
7. A bad report is refused and changes nothing. It never costs me the run, which goes on from the
   next true one. A pumped volume is bad if it goes back, or is more than a liter past the standing
   order's `until` plus `overrun_volume`, in a pause and after the run's end too. Up to there it's
   booked, since it can't be told from a runaway pump. The exception is that a volume within
   `overrun_volume` of the one at `finish` is never too large, since a finished order's `until`
   stays where the last collected liquid left the outlet, or at 0 if there was none.
8. After a brief dip, solvent that's back where it was is a gap, which goes to waste, and the
   gradient moves on, within these limits:
   - A dip isn't brief if I zero in it, or if it's part of a level stretch (rule 13). The baseline
     follows such a dip, and its recovery is a step up.
   - A dip that comes before a peak is known to have ended is collected with that peak.
   - A recovery that could be a small compound is collected. That can be so after a shallow dip at
     the end of a peak, on a rising or a falling solvent, and when the solvent comes back more than
     the threshold above where it was expected. It lasts until the baseline has caught up or I zero.
     Rarely, with heavy noise and a solvent that rises at the full `max_drift`, the baseline never
     catches up.
9. A dip never costs me a compound that comes after it, for as long as its filtered signal is more
   than the threshold above the highest that the solvent could have drifted to since it was last
   seen, and I don't zero on it. Below that, rule 8 wins. So after a long peak and a dip, a small
   compound may go with the end of that peak, or partly to waste. So may one on a solvent that fell
   unexpectedly under the peak.
10. After a zero, solvent that stays at the zeroed signal is a gap, which goes to waste, and the
    gradient moves on, whatever came before.
11. The operator can't change the past. A zero never changes where liquid has already gone, or a
    peak that has already ended. A choice never redirects liquid that had already passed the
    detector.
12. The gradient's volume never goes back, and an advance changes nothing but that volume and the
    blend. Given the same readings and other reports, a run has the same outlets, pauses, baseline
    and map as it would without it.
13. A signal counts as level once it has moved no more than half the threshold and `max_drift` allow
    for `settle_volume`, wherever that stretch starts and whatever reading came just before.
14. Two compounds that both stand out from the baseline are two peaks, if the valley between them is
    deep enough and too long to be bubbles, however slowly the second rises. Unless the first has
    ended by then, they're split at its floor. It's long enough if it's `valley_depth` down for
    `spike_width + 1` readings in a row, or for `4 * spike_width` filtered ones.

## Other rules
- A peak ends where the first level `settle_volume` that finishes near the baseline began, but not
  before its top. A low, flat peak ends early once drift could explain it. A valley with a flat
  floor is cut in the middle.
- If the signal is level, not falling, and more than half the threshold above the baseline, the
  baseline is lifted by half the threshold, rounded up, in each settling volume, up to where the
  solvent is expected. After a dip it also gains one more `max_drift`, up to the highest that the
  solvent could be.
- A compound that rises out of a dip is measured from where the solvent was before, or from where it
  would have got to if it was rising. That's never higher than it could have drifted since the
  signal was last level at the baseline.
- Under a peak, the solvent is expected to go on at its average drift so far, or to fall up to twice
  as fast. If it falls further, that's a dip until it's level. With a `max_drift` of 0, noise under
  the baseline doesn't lower it during a peak either.
- The first peak after a zero doesn't overlap the one before. Readings that the spike filter held at
  the zero count as usual.
- A zero doesn't end a pause for a reading, or one for a tube that its peak still needs.
- If a report could be refused for several reasons, `after_finish` wins. For a choice,
  `unknown_mode` comes next, and for an advance, `peak_holds_blend` comes last.
- An order runs out wherever a peak, a gap or a choice begins at the outlet, even if the outlet then
  stays at the waste.
- During a pause for tubes, the last tube also catches what the pump coasts of the next gap or
  choice, even past its size. That goes to waste once the tube is brimming or its rack is gone.
- If the pump runs on after the run is finished, the map counts that liquid under the last choice.
- A step down is followed as soon as it's level.
