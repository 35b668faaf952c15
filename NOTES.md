# Notes

## Open questions
SPEC.md is a short brief, so these were decided here.

- **Rules 8 and 9 can conflict. Which should win?** Say that a dip comes before a long peak is known
  to have ended, and the signal then rises to a level that the solvent could have reached under that
  peak. It may be solvent or a small compound, and nothing tells which until it has passed. Rule 8
  wins now. The solvent is taken to be at its old level, or where it would have got to if it was
  rising. If it's really lower, because it fell or stood still during the hold, a compound has to
  clear that difference too. A smaller one goes with the end of the long peak, or partly to waste if
  its top is level, so **rule 9 doesn't hold for it.** To let rule 9 win, such recoveries would have
  to be collected as peaks, even when they're only solvent.
- **May a dip's recovery be collected, when it could be a small compound?** It is now, so
  **"the recovery isn't a peak" doesn't hold** in two cases. One is a shallow dip at the end of a
  peak on a rising solvent, whose bottom is above the solvent's level from before the peak. That
  reads just like a tail on a solvent that stood still. The other is a solvent that comes back more
  than the threshold above where it was expected, because it has turned or sped up. Each costs tubes
  and a hold until the baseline has caught up. Rarely, with heavy noise and a solvent that rises at
  the full `max_drift`, it doesn't catch up. The alternative is to take these for solvent, and to
  merge or waste the small compounds that look the same.
- **Should a small compound on a long peak's tail be kept?** If it only makes the tail level, at a
  height that drift could explain, the peak ends there and the compound goes to waste, with no dip
  involved. The map doesn't show it. The alternative is to keep collecting for longer after every
  peak, with the blend held.
- **Should there be a way out of a peak that never ends?** A step up, or the recovery from a dip
  that was level for `settle_volume`, is collected for good if `max_drift` is 0 or the solvent rises
  that fast. Only `finish` ends it. The alternative is a call that sets the baseline afresh, or a
  limit on a peak's volume, which could cut off a saturated one.
- **Should a volume be refused if the caller hasn't asked for the current order?** It's accepted and
  booked to that order, so a caller that skips `order` gets a wrong map. The alternative is for the
  caller to report which outlet it really used.
- **Is a shoulder a peak of its own?** No. Overlapping peaks are split only where the signal dips
  between them.
- **What if the pump runs past an order?** The liquid is recorded where it really went, even if
  that overfilled a tube, since refusing the report would leave it unassigned. The caller says how
  far its pump may overrun, and that much room is left in each tube.
- **What if a peak or a valley is only recognized after it has left the outlet?** The switch is made
  at once, and the map shows what was lost or mixed. Pausing wouldn't help, since the detector sees
  nothing new until the pump moves.
- **Does the blend catch up after a peak?** No. The gradient goes on from where it was held.
- **Is it a dip, or did the solvent drift while a peak hid it?** The readings can be the same, and
  then "a dip is harmless" wins over "a run with no dip keeps its peaks". The solvent is expected to
  go on at its average drift so far, or to fall up to twice as fast. If it falls further than that
  under a peak, it's a dip until it's level, and a compound that comes before then is measured from
  the old level, so it's noticed later. With a `max_drift` of 0, noise under the baseline doesn't
  lower it during a peak either.

## Rules that must always hold
1. Every microliter that I pump is in exactly one tube or in the waste, and it's the one that was
   ordered.
2. No tube overflows. When the tubes run out during a peak, the pump is paused.
3. Every switch comes one tubing volume after the detector saw the reason for it, so a peak that
   has been found is never ordered to waste.
4. Two peaks that have been told apart are never ordered into the same tube, and a used tube is
   never handed out as a fresh one.
5. The solvent blend doesn't change during a peak.
6. The map tells me which peaks are really in each tube.
7. A bad report is refused and changes nothing. It never costs me the run.
8. After a brief dip, solvent that's back at its old level goes to waste, and the gradient moves on.
9. A dip never costs me a compound that comes after it.

## Other rules
- A run starts at a pumped volume of 0 with no rack, and the pump waits for the first reading. What
  was in the tubing goes to waste. The first readings are taken to be solvent, and set the baseline.
- Only the first reading at each pumped volume counts.
- A peak starts at the last reading under the threshold, and ends where the signal leveled off. A
  valley with a flat floor is cut in the middle.
- If the baseline steps up, the step is collected as a peak until drift could explain it, so that a
  saturated detector's flat top isn't thrown away. For the same reason, a low, flat peak ends early
  once drift could explain it. A step down is followed as soon as it's level.
- If the signal is level, not falling, and more than half the threshold above the baseline, the
  baseline is lifted by half the threshold in each settling volume, up to where the solvent is
  expected. After a dip it also gains one more `max_drift`, up to the highest that the solvent could
  be.
- A dip during a peak, or before it's known to have ended, is collected with that peak. Between
  peaks it goes to waste. A compound that rises out of a dip is measured from the solvent's old
  level, or from where it would have got to if it was rising. That's never higher than it could have
  drifted since the signal was last level at the baseline.
- The blend is held from when a peak is noticed until it's known to have ended, and after `finish`.
- With no rack, the pump keeps running until a peak reaches the outlet.
- During a pause for tubes, the outlet stays over the last tube to catch what the pump coasts, even
  if that's of the next peak. It goes to waste once that tube is brimming or its rack is gone.
- Tubes are used in order from position 1. A rack whose id has been seen goes on after its last used
  tube, so a rack that's been refilled with clean tubes needs a new id.
- `finish` ends an open peak at the last reported volume. The last `spike_width` readings can't
  start a new one.
- A run can pump at most a million liters.
