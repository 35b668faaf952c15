# Notes

## Open questions
SPEC.md is a short brief, so these were decided here.

- **Is a shoulder a peak of its own?** No. Overlapping peaks are split only where the signal dips
  between them.
- **What if the pump runs past an order?** The liquid is recorded where it really went, even if
  that overfilled a tube, since refusing the report would leave it unassigned. The caller says how
  far its pump may overrun, and that much room is left in each tube.
- **What if a peak or a valley is only recognized after it has left the outlet?** The switch is made
  at once, and the map shows what was lost or mixed. Pausing wouldn't help, since the detector sees
  nothing new until the pump moves.
- **Does the blend catch up after a peak?** No. The gradient goes on from where it was held.

## Rules that must always hold
1. Every microliter that I pump is in exactly one tube or in the waste, and it's the one that was
   ordered.
2. No tube overflows. When the tubes run out during a peak, the pump is paused.
3. Every switch comes one tubing volume after the detector saw the reason for it, so a peak that
   has been found is never ordered to waste.
4. Two peaks that have been told apart are never ordered into the same tube, and a used tube is
   never handed out as a fresh one.
5. The solvent blend doesn't change during a peak.
6. The map tells me which peaks are really in each tube.
7. A bad report is refused and changes nothing. It never costs me the run.
