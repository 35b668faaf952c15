# Fraction collector director
Chemists purify a mixture by washing it through a packed column, so that its compounds come out one
after another. The liquid passes a detector, runs along a length of tubing, and leaves by an outlet
that's over either a test tube or the waste.

This library decides when to switch tubes. Your C program runs the hardware, and reports the pumped
volume, the detector's readings and any change of rack. The library tells it where to put the
outlet, which solvent to pump and when to pause, and returns a map of what's in each tube. It's
written in Stet, and many of its rules are [proved](#whats-proved). Read [the limits](#limits)
before you trust it with a sample.

## Words
All volumes are in microliters (µL). A point in a run is named by the volume pumped by then.

| Word | What it means |
|-|-|
| Signal, reading | The signal is what the detector measures, in any unit. A reading is the signal at one volume. |
| Spike filter | An air bubble makes a spike in the signal. The filter removes spikes by taking the median of a few readings, and what comes out is a *filtered reading*. |
| Baseline, drift | The baseline is the signal that the solvent alone is taken to give. Its slow movement is drift. |
| Peak | A peak is liquid whose signal stands out from the baseline, and is usually one compound. It starts when the signal is more than a *threshold* above the baseline. Its *front* is its rise, and its *tail* is the slow end of its fall. |
| Gap | A gap is the liquid before, between or after peaks. |
| Valley | A valley is a fall and a rise between two compounds that overlap. It splits them into two peaks. |
| Level | The signal is level when no two filtered readings in the last `settle_volume` µL differ by more than half the threshold and drift allow. A peak ends when the signal is level near the baseline. |
| Dip, step | A dip is a brief fall below the baseline, and its *recovery* is the way back up. A step is a lasting jump in the solvent's signal, up or down. |
| Blend, gradient | The blend is the share of the strong solvent in what's pumped. The gradient is your plan for how it changes over the run. |
| Hold | The blend is held steady while a peak passes the detector. The gradient then goes on from where it was held, and doesn't catch up. |
| Order, overrun | An order says what the hardware has to do now, and `until` which volume. Whatever the pump delivers past that is an overrun. |
| Choice, zero, advance | These are [the operator's controls](#the-operators-controls). A choice says what to collect, a zero resets the baseline, and an advance jumps ahead in the gradient. |

## Run the demo
You need `stet` and a C compiler. From this folder, run:

```sh
stet release fractions.stet --lib c -o dist/c
cc -O2 -iquote dist/c hosts/c/demo.c dist/c/fractions_rt.c dist/c/fractions_try.c \
  dist/c/libfractions.a -pthread -lm -o dist/demo
dist/demo
```

[The demo](hosts/c/demo.c) purifies three compounds on a simulated column, with racks of four tubes.
It prints each switch and hold, and then the map. Tube 2-1 is the first tube of rack 2.

```text
  3225 uL  blend held at 19.78%
  3750 uL  to tube 1-1
  5200 uL  to tube 1-2
  5325 uL  blend rises from 19.78%
  5475 uL  to waste
  9825 uL  blend held at 40.40%
 10350 uL  to tube 1-3
 11800 uL  to tube 1-4
 12525 uL  paused for a new rack
 12525 uL  to tube 2-1
 13975 uL  to tube 2-2
 14375 uL  blend rises from 40.40%
 14525 uL  to waste

Pumped 18650 uL, of which 12750 went to waste.
Tube 1-1: 1450 uL, peak 1
Tube 1-2:  275 uL, peak 1
Tube 1-3: 1450 uL, peak 2
Tube 1-4:  725 uL, peak 2
Tube 2-1: 1450 uL, peak 3
Tube 2-2:  550 uL, peak 3
Peak 1: 1725 uL collected, 0 lost
Peak 2: 2175 uL collected, 0 lost
Peak 3: 2000 uL collected, 0 lost, overlaps the one before
```

## Call it from your program
Start from the demo, and replace its simulated hardware with yours. The header, dist/c/fractions.h,
documents every call and field. The calls' names begin with `fractions_Director_`.

A Director looks after one run, which starts at a volume of 0 with no rack. Make one with `new`,
from your settings and the points of your gradient, and then repeat these steps:

1. Call `report_volume` with the total that's been pumped. This comes first, since the new liquid is
   booked to the order that was standing.
2. Report whatever else has happened, with `report_reading`, `load_rack`, `remove_rack`, `choose`,
   `zero` or `advance`. To end the run, call `finish`, and keep going while the tubing is flushed.
3. Call `order`, and set the outlet and the blend as it says. If its `pump` is `run`, pump up to
   `until` at most. Otherwise stop the pump until there's a rack or a reading, as it says. The run
   is over when it's `finished`.

The pump keeps running without a rack until liquid that needs a tube reaches the outlet. A rack
whose id has been seen goes on after its last used tube, so give a refilled rack a new id.

A report that's refused changes nothing, and the run can go on. You can call `map` at any time. Free
its result with `fractions_drop_TubeMap`, and the Director with `fractions_drop_Director`. Use a
Director from one thread at a time.

### Settings
A setting that's out of range aborts `new`, so call it as the demo does, by
`fractions_try_Director_new`.

| Setting | How to choose it |
|-|-|
| `tubing_volume` | This is the volume between the detector and the outlet. Every switch is delayed by it. |
| `overrun_volume` | This is the most that the pump can run past `until`, counting polling and coasting. Every tube keeps this much room. |
| `threshold` | This height starts a peak. Make it at least twice the noise, from lowest to highest, or the signal may never count as level, and peaks won't end. |
| `valley_depth` | A fall and a rise of this much split two peaks. Make it more than the noise. |
| `max_drift` | This is the most that the baseline moves in a milliliter. Anything slower is taken for drift, so keep it tight, but above the real drift. A step up is only worn away by the difference. |
| `settle_volume` | The signal has to be level for this long before a peak is over. Make it about a quarter of a peak's width, and longer than the flat bottom of any dip. |
| `spike_width` | Bubbles may spoil this many of any `2 * spike_width + 1` readings in a row. Peaks are noticed this many readings later, and a valley has to last longer than this. |
| `max_unread_volume` | The pump is paused if it goes this far without a reading. |

## The operator's controls
All three are refused once the run has been ended. [What's proved](#whats-proved) says exactly when
else they are, and the header lists the reasons.

### Choose what is collected
`choose` takes a mode, and the most that a tube should get of a peak and of a gap. In every mode,
peaks are found and mapped, and the blend is held for them alone.

| Mode | What goes to tubes | When to use it |
|-|-|-|
| `collect_peaks` | Peaks do. | Use it when the compounds show up well. It takes the fewest tubes. |
| `collect_all` | Peaks and gaps do. | Use it for a compound that hardly shows, or a sample that can't be replaced. The pump then pauses for tubes in a gap too. |
| `collect_none` | Nothing does. | Use it to skip what you know that you don't want. It needs no rack. |

A run starts with `collect_peaks`, and both sizes at `max_volume`, which is a million liters. A
choice covers the liquid that passes the detector from the last reported volume until the next
choice. What was in the tubing at the start goes to waste, and so does what passes the detector
after `finish`.

Each peak, gap and choice starts a fresh tube. A large gap size saves tubes. A small peak size keeps
the pure tubes apart from the mixed ones where compounds overlap with no valley.

### Zero the baseline
Call `zero` when the operator knows that the detector is seeing plain solvent, and the baseline is
somewhere else. Mostly that's after a step up, when the signal is flat, the blend stays held, and
tube after tube is filled.

The latest filtered reading becomes the baseline, an open peak ends there, and the gradient goes on.
What's in the tubing of that peak still goes to its tubes. That reading is `spike_width` readings
old, so first let the pump run on the plain solvent for longer than that.

### Advance the gradient
Call `advance` when the wanted compounds are out, to get to the strong solvent that washes the
column, or when a slow compound hasn't begun to come off. Unlike `finish`, it goes on collecting.
Compounds that the skipped part would have separated may come off together.

The gradient jumps to the volume that you give, and goes on from there. That's the gradient's own
volume, as in its points and the order's `gradient_volume`, and not the pumped volume. Past the last
point, the blend is that point's. An advance needs no rack and no reading, and doesn't end a pause.

An advance that would change the blend during a peak is refused with `peak_holds_blend`, even if the
peak is only a step or isn't being collected. Send it again once the order's `is_blend_held` is
false. If your program calls `finish` at the gradient's last point, as the demo does, put that point
at the end of the wash, and advance to the start of the wash.

## Limits
These describe a run under `collect_peaks`, unless they say otherwise. **The map only counts losses
from peaks that were found,** so a compound that's missed leaves no trace there. If a sample can't
be replaced, choose `collect_all`.

### A compound can be lost
- **A run has to start in plain solvent.** The first readings set the baseline, and the pump waits
  for the first. A run that starts in a compound can lose it, and the compounds after it too.
- **`finish` can miss a compound that's still in the spike filter,** since the last `spike_width`
  readings can't start a peak.
- **A short tubing loses a peak's front.** The tubing is the library's only time to decide, so
  `spike_width + 1` readings have to fit in it. A late switch is made at once, and the map shows the
  loss.
- **A compound that comes before a step down has been level can be lost.** Until then the step is
  taken for a dip, and the compound is measured from the old baseline, so it's noticed late or not
  at all. That's also so after an advance, if the strong solvent gives a lower signal, and when the
  solvent falls unexpectedly under a peak.
- **The last few percent of a low, long tail go to waste,** since it's cut where noise and drift
  could explain its fall. So can all of a small compound on that tail, if it only makes the tail
  level, at a height that drift under the peak could explain. A compound that's barely over the
  threshold can be cut as early as its top.
- **Right after a long peak, a dip can hide a small compound,** if drift under that peak could
  explain its height. It's taken for the recovery, and goes with the end of that peak. If it's so
  wide that its top is level, the rest of it goes to waste.
- **A zero on a real compound sends the rest of it to waste,** and the flat top of a saturated
  detector looks just like a step. The map marks that peak `was_ended_by_zero`. The baseline is then
  too high until the signal is level again, so a compound that follows closely can be lost too.
- **Under `collect_none`, even a peak goes to waste,** with no pause and no warning, until someone
  chooses again. A later choice can't save what's already in the tubing. The map gives that part of
  each peak as `skipped`.

### Compounds can be mixed, or one can be split
- **Two compounds are only split at a valley.** A shoulder isn't a peak of its own. If they saturate
  the detector, the valley has to be on its scale. To cut at the very bottom, the rise of
  `valley_depth` has to fit in the tubing as well as the filter's readings.
- **A valley that's too brief to be told from bubbles doesn't split a peak.** It has to be deep
  enough for `spike_width + 1` readings in a row, or for `4 * spike_width` filtered ones. So bubbles
  within `spike_width` make no valley, but they can hide a real one that's deep enough for fewer
  than `6 * spike_width` readings.
- **Bubbles can move where a peak starts, ends or is cut.** If `settle_volume` has fewer than
  `4 * spike_width` readings, they can end a peak early, and the rest of its compound is then
  another. A bubble that's too long for the filter splits a peak, as a valley does.
- **An overrun can put the next peak in a pure tube.** In a pause for tubes, the outlet stays over
  the last one to catch what the pump coasts, whatever that is. The map shows the mixed tube.

### Solvent can be collected
- **A step up is collected as a peak,** since it could be the flat top of a saturated detector. The
  blend is held until drift could explain it or there's a zero. With a `max_drift` of 0, only a zero
  ends it. An advance makes such a step if the strong solvent gives a higher signal. Compounds can
  ride on it, so only zero once they've passed.
- **A dip that stays level can't be told from a step down.** The baseline follows it, and its
  recovery is then a step up. A zero in a dip has the same effect. A dip that's shallow enough for
  half the threshold and `max_drift` to explain can pass for a step too, however short it is.
- **The recovery from a shallow dip at a peak's end can be collected,** on a rising or a falling
  solvent, since the dip can pass for the tail. So can the recovery from any dip, if the solvent has
  begun to rise faster and comes back higher than expected. Either looks like a small compound, and
  is a peak until the baseline has caught up.
- **The pump has to run before a zero can see a change in the signal.** Only the first reading at
  each volume counts, so a zero is accepted while the pump stands still, but takes an old reading.
- **A peak's last tubes may hold only solvent.** The switch back to waste is late by as much as
  `settle_volume` and `spike_width` readings exceed the tubing.

### The blend can be early or late
- **The blend can change in a peak's front,** by the gradient or by an advance, since the hold only
  begins once the peak is noticed.
- **A step in the gradient can be as late as `max_unread_volume`,** since an order doesn't run out
  there. So a wash that's shorter than that can be missed.

### The library believes your program
- **Never skip `order`,** as by reporting a batch of buffered readings. The library can't tell, and
  books the liquid to orders that you never saw, so the map would be wrong.
- **A wrong volume can be booked,** since it can't be told from a runaway pump. It goes to the
  ordered outlet, even if that overfills a tube, and lower ones are then refused for going back. A
  volume is only too large if it's over `max_volume`, or more than a liter past the order's `until`
  plus `overrun_volume`. One within `overrun_volume` of the volume at `finish` isn't held to that
  liter, since a finished order's `until` can be liters back.

## What's proved
The compiler proves the rules below for every input, with two provisos:
- A peak means one that the library has found so far. That the peaks are the real compounds is only
  tested, and so is where a peak ends by itself or is cut in a valley. Until a peak is found, its
  front can go to waste or share a tube, and the blend can still change.
- The map is only true of the real tubes if you report the true volumes, and ask for every order and
  obey it.

Liquid is *to be collected* if it passed the detector before `finish`, either under `collect_all`,
or as part of a peak under `collect_peaks`. The released header lists each call's exact claims, and
those that compare two runs are in proved.stet.

### The liquid and the tubes
- Each pumped microliter is booked to exactly one tube or to the waste, as was ordered.
- No tube overflows, as long as the pump never passes `until` by more than `overrun_volume`.
- While the pump is told to run, a microliter is ordered into a tube exactly when it's to be
  collected, one tubing volume after it passed the detector. If there's no tube for it, the pump is
  paused.
- The pump is only told to run into a tube that's in the rack. It's never told to mix two peaks,
  gaps or choices there, or to fill it past the chosen size. An overrun can still do either.
- A tube goes on being filled until its peak, gap or choice ends, it has the chosen size, only
  `overrun_volume` of room is left, or the rack is taken away. Once liquid has gone elsewhere, that
  tube is never filled again.
- During a pause for tubes, the outlet stays over the tube that's in use unless that's brimming, to
  catch what the pump coasts, even if that's of the next peak. In any other pause it's over a tube
  exactly when the liquid at the outlet is to be collected.
- A rack's tubes are used in order, and `tubes_left` is the number that have had no liquid.
- A rack is accepted exactly when it has a tube, its tubes hold more than `overrun_volume` and at
  most `max_volume`, and it still has every tube that was filled under its id, at the same size.
- The map lists, for each tube, every peak that it got any of, once, with the exact volume, and no
  other. Each peak's collected, wasted and skipped volumes are exact too. It lists every choice,
  with exactly what the tubes and the waste got of its liquid.

### The pump and the blend
- Until `finish`, the pump is never told to run before the first reading, or further than
  `max_unread_volume` past the last. After that it only runs until nothing that's to be collected is
  left in the tubing, and the run is finished exactly then.
- The pump is only paused for tubes while the liquid at the outlet is to be collected and the rack
  has none left, and only paused for a reading when one is due, which is never after `finish`.
- The ordered blend doesn't change from when a peak is noticed until it's known to have ended. It's
  held then and after `finish`, and at no other time.
- The blend is the gradient's, rounded toward the point before.
- The gradient starts at 0, never goes back, and stops at `max_volume`. Apart from advances, it
  moves on by just what's pumped while the blend isn't held.

### The peaks
- A peak that has been found stays found, with the same start, and never changes once it has ended.
  An open one can't end before its top so far, but what came after that may turn out to be solvent
  or the next peak. `finish` ends it at the pumped volume.
- The spike filter gives the median of `2 * spike_width + 1` readings, at the middle one's volume.
  With it comes a *floor*, which is the highest of the last `spike_width + 1` readings up to that
  one, or of the last `4 * spike_width` filtered readings if that's lower. With a `spike_width` of
  0, it's the reading itself.
- A reading leaves a peak open if it and the `2 * spike_width` before it are all above the baseline
  by more than the threshold.
- A peak is only noticed at a filtered reading that's above the baseline by more than the threshold.
  It starts from the reading before, or if it `overlaps_previous`, where the peak before it ends.
- An open peak's `top` is the highest filtered reading from when it was noticed until a later floor
  is `valley_depth` below it. That valley is remembered for as long as the peak is open. The peak is
  split exactly when the filtered signal has risen as far above the lowest floor, however slowly,
  and is above the baseline by more than the threshold.

### How one filtered reading moves the baseline
These rules are proved for a single reading, give or take 1 for rounding, and not for a whole run.
They rely on facts that are only tested: the volume since the reading before, whether a peak is
open, whether the signal has been level for `settle_volume`, where the solvent was last seen and
which way it was going, and that nothing else but a zero moves the baseline or ends a dip.
- Away from peaks and dips, the baseline keeps up with any change that drift could explain.
- The baseline never rises further than drift could explain, counting from the reading before or
  from where the solvent was last seen, whichever allows more. Unless the signal is level, it never
  falls further than that either.
- Between peaks, a level signal can take it down faster than drift, but only to where the level
  stretch began, less what a falling solvent could have lost since.
- Unless the signal is level, a reading is taken for a dip if it's below both the baseline and the
  signal at which the solvent was last seen, by more than drift and half the threshold. If the
  solvent wasn't falling, more than the threshold is enough.
- A dip lasts until the signal is level, or is higher than the solvent could be by more than the
  threshold. Until then the baseline doesn't fall between peaks, and in a peak it stays at or above
  the solvent's last known signal. Between peaks, a recovery that's within the threshold of the
  baseline starts no peak.

### Zeros
- A zero is accepted exactly when a filtered reading has come and `finish` hasn't.
- It sets the baseline to the spike filter's latest median, ends any open peak at that reading's
  volume, and ends the hold. That peak is marked `was_ended_by_zero`, and no other report marks one.
- It changes no tube, no other peak, nor the waste, the gradient or the readings in the filter, and
  it doesn't count as a reading.
- It leaves the baseline, and all that's remembered of dips, drift and valleys, as if that reading
  had been the first. A second zero with no new filtered reading changes nothing.
- Whatever came before, readings that all stay exactly at the zeroed signal start no peak and don't
  hold the blend. So the pump is never told to run that solvent into a tube, except under
  `collect_all`.

### Choices
- A choice is accepted exactly when its mode and both sizes are in range and `finish` hasn't come.
  Its mode and sizes then apply to all liquid from the last reported volume on. No other report
  changes the choices.
- It leaves no trace of an earlier one at the same volume, and isn't listed if it repeats the one
  before.
- Liquid that had passed the detector stays under the choice that it had. No peak or tube changes,
  nor the blend or its hold.

### Advances
- An advance is accepted exactly when `finish` hasn't come, it's to between the gradient's volume
  and `max_volume`, and it wouldn't change the blend while a peak is open. The next order then has
  that volume, and the gradient's blend there.
- It changes nothing else, then or later. Given the same other reports, a run with advances refuses
  the same ones as a run without, and has the same baseline and map, and the same orders but for
  their `gradient_volume` and `blend`.

### Bad input
- A refused report changes nothing, and gives the right reason. No report can make the library
  panic, though it can still run out of memory.
- A pumped volume is refused exactly when it goes back, is over `max_volume`, or is more than a
  liter past the order's `until` plus `overrun_volume`. That last doesn't count if it's within
  `overrun_volume` of the volume at `finish`.
- Given settings and points that are in range, `new` accepts a gradient exactly when it has points
  and they're in order.

The ranges of the settings and the gradient's points are checked at run time, by `new`.

## What's only tested
The tests use worked examples, and made-up runs with noise, drift, bubbles, dips, tailing peaks, a
saturated detector, and a solvent that follows the blend. **None is from a real instrument.** They
check these things, which aren't proved:
- The peaks are the real compounds. Over a whole run, a dip sends no solvent to a tube and costs no
  compound, within the limits above.
- The signal counts as level exactly when it has been. That's compared with a slow model.
- A peak does end by itself, and the baseline catches up after a dip.
- After a zero, a run finds the same peaks as a new run would, and a zero works on a solvent with
  noise and drift.
- The readings and floors in which peaks are found are exactly the spike filter's.
- Bubbles within `spike_width` make no valley, and hide no long one.
- Calls from C work, also in a run of 200 liters and 100,000 peaks with a pump that overruns. Other
  runs have 500,000 zeros, 600,000 choices in the tubing at once, a million advances, and two
  million readings in the settling volume.
- The demo finishes its run with any pump that stays within the overrun volume.

## Changing the library
fractions.stet has the calls and their claims. In src/, a reading goes through detector.stet and
the spike filter to peaks.stet, which asks level.stet and solvent.stet about the baseline. An order
comes from stretches.stet and routing.stet, collector.stet books the liquid, and tube_map.stet makes
the map. Each module's tests are beside it. Tests of whole runs are in tests/, where runs.tests has
the `Run` that most of them use. [NOTES.md](NOTES.md) has the rules that every change has to keep.

A change has to pass `stet prove --thorough` and `stet test --thorough --scripts`. If you add a
report, test/header.sh checks that it has the claims that all reports share, but you have to add it
to proved.stet's list by hand.
