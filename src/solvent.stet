// Decides which readings may move the baseline. Peaks and dips both hide the solvent, so this
// remembers where it was last seen and which way it was going.

import ./baseline { Baseline, after_drift, drift_between }
import ./detection { Detection }
import ./level { is_level, max_noise }
import ./units { Reading, Signal, Volume }

pub type Solvent {
  pub readonly detection: Detection,
  // Where the latest steady stretch of solvent began.
  pub readonly last_seen: Reading,
  // Where the signal was last level at the baseline. A tail or a foot may have added to that, so
  // all that's known is that the solvent was no higher.
  pub readonly last_settled: Reading,
  // The start of the run or the latest step, and the average drift for each milliliter since then.
  trend_from: Reading,
  trend: Int = 0,
  // This stays set through the recovery, until the signal is level or is plainly a compound's.
  pub readonly is_in_dip: Bool = false,
  // The latest reading of a recovery from a dip.
  back_up_at: Volume? = none,
  // Where the baseline was last lifted toward a level signal.
  lifted_at: Volume? = none,
}
  claim -@detection.max_drift <= @trend <= @detection.max_drift

// A filtered reading, and what the peak finder knows as it arrives.
pub data Sample {
  reading: Reading,
  // The volume since the reading before.
  distance: Volume,
  // If the signal has now been level for the settling volume, the reading at which that began.
  settled_from: Reading?,
  is_in_peak: Bool,
}

// A reading is either still down in a dip, or has come back up from one that isn't over yet.
type DipPart = bottom | recovery

// What a sample says about the solvent. It's worked out before the sample changes anything.
data Verdict {
  // This is set from the reading that begins a dip to the one that ends it.
  dip: DipPart?,
  // A peak or a dip hides the solvent.
  is_hidden: Bool,
  // The solvent is believed to be no lower than this, unless the signal is level below it.
  assumed: Signal,
  // The start of the sample's level stretch, unless a dip has only made it look level.
  level_from: Reading?,
  // That stretch is of solvent alone.
  is_steady: Bool,
}

pub fn Solvent.new(detection: Detection, first: Reading) -> Solvent {
  Solvent { detection, last_seen: first, last_settled: first, trend_from: first }
}

// All that's remembered of the solvent is that it has been at this signal.
pub spec fn Solvent.rests_at(self, signal: Signal) -> Bool {
  @last_seen.signal == signal
    and @last_settled.signal == signal
    and @trend_from.signal == signal
    and @trend == 0
    and not @is_in_dip
}

// Takes a sample, and moves the baseline as far as that warrants.
pub fn Solvent.move_baseline(edit self, edit baseline: Baseline, sample: Sample) {
  proved require @last_seen.volume <= sample.reading.volume - sample.distance
  proved require @last_settled.volume <= sample.reading.volume
  proved require if sample.settled_from is some(first) { first.volume <= sample.reading.volume }

  // Until the signal is level, nothing takes the baseline lower than drift could have, either since
  // the reading before or since the solvent was last seen. The 1 is for rounding.
  spec step = (old @detection).max_drift * sample.distance / 1000
  spec reach = (old @detection).max_drift * (sample.reading.volume - old @last_seen.volume) / 1000
  claim if sample.settled_from is none {
    baseline.signal() >= min((old baseline).signal() - step, old @last_seen.signal - reach) - 1
  }

  // Between peaks, a level signal takes it no lower than where that began, less what a falling
  // solvent could have lost since. So a dip that has only just begun is never taken for a step.
  claim if not sample.is_in_peak and sample.settled_from is some(first) {
    fall = if @trend >= 0 {
      0
    } else {
      @detection.max_drift * (sample.reading.volume - first.volume)
    }

    baseline.signal() >= min((old baseline).signal() - step, first.signal - fall / 1000) - 1
  }

  // Through a dip and its recovery, the signal from before it never stands out from the baseline.
  spec signal_before = if sample.is_in_peak {
    min(old @last_seen.signal, old @last_settled.signal)
  } else {
    (old baseline).signal()
  }

  claim if @is_in_dip { baseline.signal() >= signal_before }
  claim if old @is_in_dip {
    baseline.signal() >= min(signal_before, sample.reading.signal)
  }

  // **Dips are recognized.** Unless the signal is level, a reading is a dip's if it's further down
  // than noise and drift could take it. On a solvent that wasn't falling, the threshold is enough.
  // One that noise could explain never starts a dip.
  spec threshold = (old @detection).threshold
  spec seen_signal = Int(old @last_seen.signal)
  spec depth = min(seen_signal, (old baseline).signal()) - sample.reading.signal
  claim if sample.settled_from is none and depth > threshold / 2 + reach + 1 { @is_in_dip }
  claim if sample.settled_from is none and depth > threshold and old @trend >= 0 { @is_in_dip }
  claim if @is_in_dip and not old @is_in_dip { seen_signal - sample.reading.signal > threshold / 2 }

  // A dip lasts through its recovery. It's over once the signal is level back at the solvent's, or
  // is higher than the solvent could be by more than the threshold.
  spec rise = Int(sample.reading.signal) - seen_signal
  claim if old @is_in_dip and sample.settled_from is none {
    @is_in_dip == (rise <= reach + threshold)
  }

  claim if sample.settled_from is not none and rise >= 0 { not @is_in_dip }

  // Nothing takes the baseline higher than drift could have, so no dip hides a compound above that.
  spec step_in_parts = (old @detection).max_drift * sample.distance
  claim baseline.parts <= max(old baseline.parts + step_in_parts, 1000 * (seen_signal + reach))

  // Away from peaks and dips, the baseline keeps up with any change that drift could explain.
  spec change = Int(sample.reading.signal) - (old baseline).signal()
  claim if not (sample.is_in_peak or old @is_in_dip or @is_in_dip) and -step < change < step {
    baseline.signal() == sample.reading.signal
  }

  // That's so even when the readings are too close together for a whole unit of drift.
  claim if not (sample.is_in_peak or old @is_in_dip or @is_in_dip) and sample.settled_from is none {
    baseline.has_followed(old baseline, sample.reading.signal, step_in_parts)
  }

  reading = sample.reading
  verdict = @judge(baseline, sample)
  @follow(edit baseline, sample, verdict)
  if verdict.dip is not none { @bridge_dip(edit baseline, reading, verdict) }
  @update_trend(baseline, reading, verdict)
  if verdict.level_from is some(first) { @settle(edit baseline, first, reading, verdict) }
}

fn Solvent.judge(self, baseline: Baseline, sample: Sample) -> Verdict {
  proved require sample.reading.volume >= max(@last_seen.volume, @last_settled.volume)

  Sample { reading, is_in_peak, .. } = sample
  possible = @lowest_at(reading.volume)
  lowest = if is_in_peak { possible } else { min(possible, baseline.signal()) }
  dip = @dip_part(reading.signal, lowest)
  level_from = if dip == :bottom { @step_down_from(sample) } else { sample.settled_from }
  Verdict {
    dip,
    is_hidden: is_in_peak or dip is not none,
    assumed: if dip is none { lowest } else { max(lowest, @after_dip(baseline, sample)) },
    level_from,
    // A peak's foot or tail can be level too, but it moves faster than drift.
    is_steady: not is_in_peak
      and level_from is some(first)
      and is_level(first, reading, 0, @detection.max_drift),
  }
}

// Returns which part of a dip a signal is, if any, given the lowest that's taken for solvent.
fn Solvent.dip_part(self, signal: Signal, lowest: Signal) -> DipPart? {
  if Int(lowest) - signal > max_noise(@detection) { return :bottom }
  if @is_in_dip { :recovery } else { none }
}

// For a sample at the bottom of a dip, returns the start of its level stretch if that shows the dip
// to be a step down.
fn Solvent.step_down_from(self, sample: Sample) -> Reading? {
  first = try sample.settled_from

  // A dip that begins with this reading hasn't been level yet.
  if not @is_in_dip { return none }

  // A level stretch that spans the recovery between two dips isn't a step.
  if @back_up_at is some(up) and first.volume <= up { return none }
  first
}

// Returns where the signal is expected to come back to from a dip. That's where it was before, or
// higher if the solvent has been rising.
fn Solvent.after_dip(self, baseline: Baseline, sample: Sample) -> Signal {
  proved require sample.reading.volume >= max(@last_seen.volume, @last_settled.volume)

  before = if sample.is_in_peak {
    min(@last_seen.signal, @last_settled.signal)
  } else {
    baseline.signal()
  }

  max(before, @expected_at(sample.reading.volume))
}

// Moves the baseline toward the reading. During a peak it creeps up as fast as it could be
// drifting, and the tail brings it back down, but no lower than the solvent is believed to be.
fn Solvent.follow(self, edit baseline: Baseline, sample: Sample, verdict: Verdict) {
  signal = sample.reading.signal
  target = if verdict.is_hidden { max(signal, verdict.assumed) } else { signal }
  baseline.follow(target, sample.distance, @detection.max_drift)
  if sample.is_in_peak { baseline.drop_to(target) }
}

// Keeps the baseline up through a dip, and ends the dip once it's clear what follows it.
fn Solvent.bridge_dip(edit self, edit baseline: Baseline, reading: Reading, verdict: Verdict) {
  proved require reading.volume >= @last_seen.volume

  Reading { volume, signal } = reading
  if verdict.dip == :recovery { @back_up_at = volume }
  baseline.raise_to(verdict.assumed)

  // The solvent may have risen more than assumed. The baseline catches up with that, but only once
  // it can't hide a small compound by doing so.
  ceiling = @drifted(@detection.max_drift, volume)
  has_settled = verdict.level_from is not none
  is_solvent = has_settled and Int(signal) - verdict.assumed <= @detection.threshold
  is_compound = Int(signal) - ceiling > @detection.threshold
  if is_solvent or is_compound { baseline.raise_to(min(signal, ceiling)) }
  @is_in_dip = not (has_settled or is_compound)
}

// Measures the trend afresh, if this reading is plainly the solvent's.
fn Solvent.update_trend(edit self, baseline: Baseline, reading: Reading, verdict: Verdict) {
  if verdict.is_steady or (not verdict.is_hidden and baseline.height_of(reading.signal) == 0) {
    @trend = drift_between(@trend_from, reading).clamp(-@detection.max_drift, @detection.max_drift)
  }
}

// Moves the baseline toward a signal that has been level since `first`, and remembers what that
// shows of the solvent.
fn Solvent.settle(
  edit self,
  edit baseline: Baseline,
  first: Reading,
  reading: Reading,
  verdict: Verdict,
) {
  proved require reading.volume >= max(@last_seen.volume, @last_settled.volume)
  proved require reading.volume >= first.volume

  // A stretch that falls may be a tail, and a baseline within the noise holds no peak open.
  noise = max_noise(@detection)
  if reading.signal >= first.signal and baseline.height_of(reading.signal) > noise {
    @regain(edit baseline, first, reading)
  }

  higher = max(first.signal, reading.signal)
  has_stepped_down = higher < verdict.assumed
  if verdict.is_steady or has_stepped_down {
    // A stretch that ends a dip may have begun on the last of the recovery, below the solvent.
    seen = if verdict.dip is not none and reading.signal > first.signal { reading } else { first }
    @see(Reading { ..seen, signal: min(seen.signal, baseline.signal()) })
  }

  // The last reading alone proves nothing, since it may be the first of a dip.
  baseline.drop_to(max(reading.signal, @carried_on(first, reading.volume)))
  if baseline.height_of(reading.signal) <= noise {
    @last_settled = Reading { ..reading, signal: higher }
  }
}

// Lifts the baseline toward a signal that has been level since `first`. A dip can leave it too low,
// and creeping alone would never catch a solvent that rises at the full drift. A small compound's
// top is level too, but not for long, so each lift is small, and takes a stretch of its own.
fn Solvent.regain(edit self, edit baseline: Baseline, first: Reading, reading: Reading) {
  proved require reading.volume >= @last_seen.volume and reading.volume >= @last_settled.volume
  proved require reading.volume >= first.volume

  if @lifted_at is some(at) and first.volume < at { return }
  @lifted_at = reading.volume

  // A lift is half the threshold, rounded up where the noise is rounded down. So it brings a signal
  // that's at the threshold to within the noise, and isn't 0 when the threshold is 1.
  lifted = baseline.signal() + @detection.threshold - max_noise(@detection)

  // The dip may have passed for a tail, with the solvent just where it was expected.
  Reading { volume, signal } = reading
  baseline.raise_to(i32(min(lifted, min(signal, @expected_at(volume)))))

  // Or the solvent may have risen more than expected. Only a real dip is worth that risk.
  if @back_up_at is some(up) and up > @last_settled.volume {
    crept = after_drift(baseline.signal(), @detection.max_drift, volume - first.volume)
    baseline.raise_to(min(crept, min(signal, @highest_at(volume))))
  }
}

// Remembers that the solvent was seen at this reading. After a step, its trend is measured from
// there.
fn Solvent.see(edit self, seen: Reading) {
  if not is_level(@last_seen, seen, max_noise(@detection), @detection.max_drift) {
    @trend_from = seen
  }

  @last_seen = seen
}

// Returns where the solvent would be at `volume`, if it had drifted this fast since it was seen.
fn Solvent.drifted(self, drift: Int, volume: Volume) -> Signal {
  proved require volume >= @last_seen.volume and drift.abs() <= @detection.max_drift
  claim result <= @last_seen.signal + @detection.max_drift * (volume - @last_seen.volume) / 1000

  after_drift(@last_seen.signal, drift, volume - @last_seen.volume)
}

// Returns where a signal gets to by `volume`, if it keeps to the solvent's trend.
fn Solvent.carried_on(self, from: Reading, volume: Volume) -> Signal {
  proved require volume >= from.volume
  claim if @trend >= 0 { result >= from.signal }
  claim result >= from.signal - @detection.max_drift * (volume - from.volume) / 1000 - 1

  after_drift(from.signal, @trend, volume - from.volume)
}

// Returns where the solvent would be at `volume` if it had kept to its trend, as far as that's
// still possible.
fn Solvent.expected_at(self, volume: Volume) -> Signal {
  proved require volume >= @last_seen.volume and volume >= @last_settled.volume

  min(@drifted(@trend, volume), @highest_at(volume))
}

// Returns the highest that the solvent could be at `volume`. It may have been found lower since it
// was seen, as when it stood still during a hold.
fn Solvent.highest_at(self, volume: Volume) -> Signal {
  proved require volume >= @last_seen.volume and volume >= @last_settled.volume

  since_settled =
    after_drift(@last_settled.signal, @detection.max_drift, volume - @last_settled.volume)
  min(@drifted(@detection.max_drift, volume), since_settled)
}

// Returns the lowest signal that's taken for solvent. After a long peak, the most that drift could
// do would explain away a real dip, so the fall is also limited to twice the one that was seen
// before.
fn Solvent.lowest_at(self, volume: Volume) -> Signal {
  proved require volume >= @last_seen.volume
  claim result <= @last_seen.signal

  possible = @drifted(-@detection.max_drift, volume)
  likely = @drifted((2 * @trend).clamp(-@detection.max_drift, 0), volume)
  i32(max(Int(possible), likely - max_noise(@detection)))
}
