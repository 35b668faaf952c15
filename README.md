# Fraction collector director
A library for the C program that runs a chromatography column. That program reports the pumped
volume, the detector's readings and rack changes. The library follows the drifting baseline, finds
peaks, splits them at valleys, and orders the liquid to waste or to a fresh tube, one tubing volume
after the detector saw it. It holds the solvent blend during a peak, pauses the pump when the tubes
run out, and returns a map of tubes to peaks. The operator can also choose to collect everything or
nothing, and how much goes in each tube, and can jump ahead in the gradient.

## Build it and run the demo
    stet release fractions.stet --lib c -o dist/c
    cc -O2 -iquote dist/c hosts/c/demo.c dist/c/fractions_rt.c dist/c/fractions_try.c \
      dist/c/libfractions.a -pthread -lm -o dist/demo
    dist/demo

[The demo](hosts/c/demo.c) purifies three compounds on a simulated column, and is the program to
start from. [Its output](hosts/c/demo.txt) lists each switch, and ends with the map:

    Tube 2-1: 1450 uL, peak 3
    Tube 2-2:  550 uL, peak 3
    Peak 1: 1725 uL collected, 0 lost
    Peak 2: 2175 uL collected, 0 lost
    Peak 3: 2000 uL collected, 0 lost, overlaps the one before

## Calling it
dist/c/fractions.h documents every call and field. The calls' names begin with
`fractions_Director_`, and all volumes are in microliters. Make a Director with `new`, from your
settings and a solvent gradient, and then repeat this:

1. Call `report_volume` with the total that's been pumped. This comes first, since the new liquid is
   booked to the order that was standing.
2. Report whatever else has happened, with `report_reading`, `zero`, `choose`, `advance`,
   `load_rack` or `remove_rack`. To end the run, call `finish`.
3. Call `order`, and set the outlet and the blend as it says. If its `pump` is `run`, pump up to
   `until` at most. Otherwise stop the pump, until there's a rack or a reading. The run is over when
   it's `finished`.

Never skip step 3, as by reporting a batch of buffered readings. The library can't tell, and books
the liquid to orders that you never saw, so the map would be wrong.

A volume that's more than a liter past the standing order's `until` plus `overrun_volume` is taken
for a counter's fault, even in a pause or after `finish`. It's refused with `volume_too_large`, and
the run goes on from the next true one. One that's within `overrun_volume` of the volume at `finish`
is never too large, since the last order's `until` can be liters back. **A wrong volume within the
limit is booked,** as a runaway pump's would be, and lower ones are then refused for going back.

`map` works at any time. Free its result with `fractions_drop_TubeMap`, and the Director with
`fractions_drop_Director`. Use a Director from one thread at a time. A setting that's out of range
aborts `new`, so call it as the demo does, by `fractions_try_Director_new`.

| Setting | How to choose it |
|-|-|
| `tubing_volume` | The volume between the detector and the outlet. |
| `overrun_volume` | The most that the pump can run past `until`, counting polling and coasting. |
| `threshold` | The height that starts a peak. Make it at least twice the noise, from lowest to highest, or the signal may never count as level, and peaks won't end. |
| `valley_depth` | The fall and rise that split two peaks. Make it more than the noise. |
| `max_drift` | The most that the baseline moves in a milliliter. Anything slower is taken for drift, so keep it tight, but above the real drift. A step up is only worn away by the difference. |
| `settle_volume` | How long the signal stays level before a peak is over. About a quarter of a peak's width. |
| `spike_width` | How many readings bubbles can spoil, of any `2 * spike_width + 1` in a row. It also sets how long a valley has to be. |
| `max_unread_volume` | How far the pump may go without a reading. |

The rest of this section is about a run that collects peaks, as one does until there's a choice.

The tubing is the library's only time to think. To catch all of a peak's front, `spike_width + 1`
readings have to fit in it. To cut at the very bottom of a valley, the rise of `valley_depth` has to
fit as well. A switch that's decided too late is made at once, and the map shows the loss or the
mixed tube. The switch back to waste is late by as much as `settle_volume` and `spike_width`
readings exceed the tubing, so a peak's last tubes may hold only solvent.

**A valley that's too brief to be told from bubbles doesn't split a peak.** It has to be deep enough
for `spike_width + 1` readings in a row. If bubbles break those up, `4 * spike_width` filtered
readings in a row will do. So bubbles within `spike_width` make no valley, but they can hide a real
one that's deep enough for fewer than `6 * spike_width` readings. They can also move where a peak
starts, ends or is cut. If `settle_volume` has fewer than `4 * spike_width` readings, they can end a
peak early, and the rest of its compound is then another.

The signal is level when no two filtered readings of the last `settle_volume` differ by more than
half the threshold and `max_drift` allow. What came before them makes no difference.

A tail is cut where noise and drift could explain its fall, so the last few percent of a low, long
one go to waste, and the map doesn't count them as lost. **So can all of a small compound on that
tail,** if it only makes the tail level, at a height that drift under the peak could explain. A
compound that's barely over the threshold can be cut as early as its top. Compounds that saturate
the detector are only split if the valley between them is on its scale.

A dip below the baseline, such as a solvent front's or a long bubble's, lowers the baseline by no
more than drift could, and the recovery from it isn't a peak, with two exceptions. A shallow dip at
the end of a peak can pass for its tail, and a solvent that has begun to rise faster can come back
higher than expected. Either recovery looks like a small compound, and is collected as a peak until
the baseline has caught up.

A long bubble in the middle of a peak splits it, as a valley does. **A dip that stays level for
`settle_volume` can't be told from a step down.** The baseline follows it, and the recovery is then
a step up, which is collected with the blend held until drift could explain it. With a `max_drift`
of 0, that's never, and it takes a zero. So make `settle_volume` longer than the flat bottom of any
dip. A dip that's shallow enough for half the threshold and `max_drift` to explain can pass for a
step too, however short it is.

**Right after a long peak, a dip can hide a small compound,** if the solvent's drift under that peak
could explain its height. It then goes with the end of that peak, and isn't given one of its own.
If it's so wide that its top is level, the rest of it goes to waste. The readings can't tell it from
the solvent's recovery, and it's taken for that.

**A solvent that falls unexpectedly under a peak is taken for a dip,** until it's level. A compound
that comes before then is measured from the old level, so it's noticed later, or if it's small, not
at all.

## Choosing what is collected
    fractions_Director_choose(&director, fractions_Mode_collect_all, 3000, 18000);

A choice has a mode, a peak size and a gap size. A gap is the liquid before, between or after peaks.
In every mode, peaks are found and mapped, and the blend is held for them alone.

| Mode | What goes to tubes | When to use it |
|-|-|-|
| `collect_peaks` | Peaks | When the compounds show up well. It takes the fewest tubes. |
| `collect_all` | Peaks and gaps | For a compound that hardly absorbs, a weak and broad one, or a sample that can't be replaced. It also saves what a short tubing or a mistaken zero would lose. The pump pauses for tubes in a gap too. |
| `collect_none` | Nothing | To skip what you know that you don't want, such as a solvent front. It needs no rack. |

**Under `collect_none`, even a peak goes to waste,** with no pause and no warning. A compound that
comes early, or along with the solvent front, is lost, and so is all the rest if nobody chooses
again. A later choice can't save what's already in the tubing. The map gives each peak's `skipped`
volume, which is the part of `wasted` that came under `collect_none`.

A tube is ordered no more than the size for its liquid, and still keeps room for an overrun, which
may take it past that size. Use a small peak size where compounds overlap with no valley, as beside
a shoulder, so that the pure tubes can be kept apart from the mixed ones. A large gap size saves
tubes. Each peak, gap and choice starts a fresh tube.

A choice covers the liquid that passes the detector from the last reported volume until the next
choice, so it reaches the outlet one tubing volume later. A run starts with `collect_peaks` and both
sizes at `max_volume`, a million liters. What was in the tubing at the start goes to waste, and so
does what passes the detector after `finish`. A choice replaces any that was made at the same
volume, and one that repeats the choice in force changes nothing. The map's `choices` lists them,
each with what the tubes and the waste have really got of its liquid.

A choice is refused with `unusable_size` if either size is under 1 or over `max_volume`, whatever
the mode, with `unknown_mode` if its mode is none of the three, and with `after_finish` once the run
has been ended.

## When to zero
Call `zero` when the operator knows that the detector is seeing plain solvent, and the baseline is
somewhere else. Mostly that's a peak that doesn't end, because the solvent's signal has stepped up,
or has come back from a dip with a flat bottom. The signal is flat, the blend stays held, and tube
after tube is filled.

A zero takes the latest reading to have come out of the spike filter, which is `spike_width` readings
old, so let the signal stand for longer than that first. That reading becomes the baseline, an open
peak ends there, and the gradient goes on from where it was held. What's in the tubing of that peak
still goes to its tubes. A zero is refused with `no_filtered_reading` until there have been
`2 * spike_width + 1` readings, and with `after_finish` once the run has been ended.

The library takes the operator's word. **A zero on a real compound sends the rest of that compound
to waste,** except under `collect_all`, and the flat top of a saturated detector looks just like a
step. The map doesn't count that as lost, but it marks the peak `was_ended_by_zero`. The baseline is
then too high until the signal is level again, so a compound that follows closely can be lost too. A
zero in a dip leaves the baseline too low, and the recovery is collected as a step up.

## When to advance
    fractions_Director_advance(&director, 9000);

Call `advance` when the wanted compounds are out, to get to the strong solvent that washes the
column, or when a slow compound hasn't begun to come off. It saves time and solvent, and unlike
`finish`, it goes on collecting what comes. Compounds that the skipped part would have separated may
come off together.

The gradient jumps to the volume that's given, with the blend that it has there, and goes on from
there as the pump runs. That's the gradient's own volume, as in its points and the order's
`gradient_volume`, and not the pumped volume. Past the last point, the blend is that point's. The
gradient's volume stops at `max_volume`, and the run goes on. An advance needs no rack and no
reading, and doesn't end a pause. If your program calls `finish` at the gradient's last point, as
the demo does, an advance to there ends the run before the column is washed. So put that point as
far past the start of the wash as the wash should last, and advance to its start.

**A solvent that absorbs shows the jump as a step up,** once the new blend reaches the detector.
That's collected as a peak, with the blend held, and may take a zero. Compounds that the stronger
solvent brings off can ride on that step, so only zero once they've passed.

**An advance can't change the blend during a peak,** even one that's only a step or isn't being
collected. It's refused with `peak_holds_blend`, and isn't remembered, so send it again once the
order's `is_blend_held` is false. One to a volume where the gradient has the held blend is accepted.

An advance is also refused with `volume_went_back` if it's to less than the gradient's volume, with
`volume_too_large` if it's to more than `max_volume`, and with `after_finish` once the run has been
ended. One to the volume that the gradient is already at changes nothing.

## What's proved
The released header lists each call's claims, and all of them are proved. Those that compare two
runs are in proved.stet. The rules below share two limits:
- **A peak means one that the library has found so far.** That the peaks are the real compounds is
  only tested, and so is where a peak ends by itself or is cut in a valley. A compound that's missed
  isn't counted as lost. Until a peak is found, its front can go to waste or share a tube, and the
  blend can still change.
- **The library believes your program.** The map is only true of the real tubes if you report the
  true volumes, and ask for every order and obey it.

Liquid is *to be collected* if it passed the detector before `finish`, either under `collect_all`,
or as part of a peak under `collect_peaks`. A *filtered reading* is one that has come out of the
spike filter.

**The liquid and the tubes**
- Each pumped microliter is booked to exactly one tube or to the waste, as was ordered.
- No tube overflows, as long as the pump never passes `until` by more than `overrun_volume`.
- While the pump is told to run, a microliter is ordered into a tube exactly when it's to be
  collected, one tubing volume after it passed the detector. If there's no tube for it, the pump is
  paused.
- The pump is only told to run into a tube that's in the rack. It's never told to mix two peaks,
  gaps or choices there, or to fill it past the chosen size. An overrun can still do either.
- A tube goes on being filled until its peak, gap or choice ends, it has the chosen size, only
  `overrun_volume` of room is left, or the rack is taken away. Once liquid has gone elsewhere, that
  tube is never filled again.
- During a pause for tubes, the outlet stays over the tube that's in use unless that's brimming, to
  catch what the pump coasts, even if that's of the next peak. In any other pause it's over a tube
  exactly when the liquid at the outlet is to be collected.
- A rack's tubes are used in order, and `tubes_left` is the number that have had no liquid.
- A rack is accepted exactly when it has a tube, its tubes hold more than `overrun_volume` and at
  most `max_volume`, and it still has every tube that was filled under its id, at the same size.
- The map lists, for each tube, every peak that it got any of, once, with the exact volume, and no
  other. Each peak's collected, wasted and skipped volumes are exact too. It lists every choice,
  with exactly what the tubes and the waste got of its liquid.

**The pump and the blend**
- Until `finish`, the pump is never told to run before the first reading, or further than
  `max_unread_volume` past the last. After that it only runs until nothing that's to be collected is
  left in the tubing, and the run is finished exactly then.
- The pump is only paused for tubes while the liquid at the outlet is to be collected and the rack
  has none left, and only paused for a reading when one is due, which is never after `finish`.
- The ordered blend doesn't change from when a peak is noticed until it's known to have ended.
- The blend is the gradient's, rounded toward the point before.
- The gradient starts at 0, never goes back, and stops at `max_volume`. Apart from advances, it
  moves on by just what's pumped while the blend isn't held.

**The peaks**
- A peak that has been found stays found, with the same start, and never changes once it has ended.
  An open one can't end before its top so far, but what came after that may turn out to be solvent
  or the next peak. `finish` ends it at the pumped volume.
- The spike filter gives the median of `2 * spike_width + 1` readings, at the middle one's volume.
  With it comes a *floor*, which is the highest of the last `spike_width + 1` readings up to that
  one, or of the last `4 * spike_width` filtered readings if that's lower. With a `spike_width` of
  0, it's the reading itself.
- A reading leaves a peak open if it and the `2 * spike_width` before it are all above the baseline
  by more than the threshold.
- A peak is only noticed at a filtered reading that's above the baseline by more than the threshold.
  It starts from the reading before, or if it `overlaps_previous`, where the peak before it ends.
- An open peak's `top` is the highest filtered reading from when it was noticed until a later floor
  is `valley_depth` below it. That valley is remembered for as long as the peak is open. The peak is
  split exactly when the filtered signal has risen as far above the lowest floor, however slowly,
  and is above the baseline by more than the threshold.

**How one filtered reading moves the baseline**

These rules are proved for a single reading, give or take 1 for rounding, and not for a whole run.
They rely on facts that are only tested: the volume since the reading before, whether a peak is
open, whether the signal has been level for `settle_volume`, where the solvent was last seen and
which way it was going, and that nothing else but a zero moves the baseline or ends a dip.
- Away from peaks and dips, the baseline keeps up with any change that drift could explain.
- The baseline never rises further than drift could explain, counting from the reading before or
  from where the solvent was last seen, whichever allows more. Unless the signal is level, it never
  falls further than that either.
- Between peaks, a level signal can take it down faster than drift, but only to where the level
  stretch began, less what a falling solvent could have lost since.
- Unless the signal is level, a reading is taken for a dip if it's below both the baseline and the
  solvent's last level by more than drift and half the threshold. If the solvent wasn't falling,
  more than the threshold is enough.
- A dip lasts until the signal is level, or is higher than the solvent could be by more than the
  threshold. Until then the baseline doesn't fall between peaks, and in a peak it stays at or above
  the solvent's last known level. Between peaks, a recovery that's within the threshold of the
  baseline starts no peak.

**Zeros**
- A zero is accepted exactly when a filtered reading has come and `finish` hasn't.
- It sets the baseline to the spike filter's latest median, ends any open peak at that reading's
  volume, and ends the hold. That peak is marked `was_ended_by_zero`, and no other report marks one.
- It changes no tube, no other peak, nor the waste, the gradient or the readings in the filter, and
  it doesn't count as a reading.
- It leaves the baseline, and all that's remembered of dips, drift and valleys, as if that reading had
  been the first. A second zero with no new filtered reading changes nothing.
- Whatever came before, readings that all stay exactly at the zeroed level start no peak and don't
  hold the blend. So the pump is never told to run that solvent into a tube, except under
  `collect_all`.

**Choices**
- A choice is accepted exactly when its mode and both sizes are in range and `finish` hasn't come.
  Its mode and sizes then apply to all liquid from the last reported volume on. No other report
  changes the choices.
- It leaves no trace of an earlier one at the same volume, and isn't listed if it repeats the one
  before.
- Liquid that had passed the detector stays under the choice that it had. No peak or tube changes,
  nor the blend or its hold.

**Advances**
- An advance is accepted exactly when `finish` hasn't come, it's to between the gradient's volume
  and `max_volume`, and it wouldn't change the blend while a peak is open. The next order then has
  that volume, and the gradient's blend there.
- It changes nothing else, then or later. Given the same other reports, a run with advances refuses
  the same ones as a run without, and has the same baseline and map, and the same orders but for
  their `gradient_volume` and `blend`.

**Bad input**
- A refused report changes nothing, and gives the right reason. No report can make the library
  panic, though it can still run out of memory.
- A pumped volume is refused exactly when it goes back, is over `max_volume`, or is more than a
  liter past the order's `until` plus `overrun_volume`. That last doesn't count if it's within
  `overrun_volume` of the volume at `finish`.
- Given settings and points that are in range, `new` accepts a gradient exactly when it has points
  and they're in order.

## What's only tested
- That the peaks are the real compounds, and so that over a whole run a dip sends no solvent to a
  tube and costs no compound, within the limits above. The tests use worked examples, and made-up
  chromatograms with noise, drift, bubbles, dips, tailing peaks, a saturated detector, and a solvent
  that follows the blend. None is from a real instrument.
- That the signal counts as level exactly when it has been, which is compared with a slow model.
- That a peak ever ends by itself, and that the baseline catches up after a dip.
- That a run goes on to find the same peaks after a zero as a new run would, and that a zero works on
  a solvent with noise and drift.
- That the readings and floors in which peaks are found are exactly the spike filter's.
- That bubbles within `spike_width` make no valley, and hide no long one.
- That choices and advances make no difference to a run that has none. The demo and the older worked
  examples make neither.
- Calls from C, including a run of 200 liters and 100,000 peaks with a pump that overruns, one with
  500,000 zeros, one with 600,000 choices in the tubing at once, one with a million advances, and
  one with two million readings in the settling volume.
- That the demo finishes its run with any pump that stays within the overrun volume.
- That a report which is added later has the claims that all reports share (test/header.sh). It has
  to be added to proved.stet's list by hand.

The ranges of the settings and the gradient's points are checked at run time, by `new`.
