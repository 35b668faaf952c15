// Finds the peaks in a series of readings. Every volume here is as the detector sees it, before
// the tubing's delay.

import ./baseline { Baseline, Drift, is_level }
import ./units { Height, PositiveVolume, Reading, Signal, Volume }

// What counts as a peak.
pub data Detection {
  // A peak starts when the signal is more than this above the baseline. Make it at least twice the
  // noise, measured from lowest to highest.
  threshold: Height,
  // The most that the baseline can move in a milliliter.
  max_drift: Drift,
  // A peak ends once the signal has been level near the baseline for this many microliters.
  settle_volume: PositiveVolume,
}

// The liquid that passed the detector from `start` up to `end`, which is none until it has ended.
pub data Peak { start: Volume, end: Volume?, top: Reading }

// Returns whether all of the peak passed the detector before the microliter `at`.
pub fn Peak.is_before(self, at: Int) -> Bool { @end is some(end) and end <= at }

pub spec fn are_in_order(peaks: [Peak]) -> Bool {
  (every peak in peaks { not peak.is_before(peak.start) }) and every j in 0..peaks.size {
    every i in 0..j { peaks[i].is_before(peaks[j].start) }
  }
}

pub type PeakFinder {
  detection: Detection,
  pub readonly baseline: Baseline,
  pub readonly latest: Volume,
  // The first reading of the stretch that has been level so far.
  level_from: Reading,
  pub readonly peaks: List<Peak> = [],
}
  claim are_in_order(@peaks)
  claim @level_from.volume <= @latest
  claim every peak in @peaks { peak.start < peak.top.volume <= @latest }
  claim every peak in @peaks {
    if peak.end is some(end) { peak.top.volume <= end <= @latest }
  }

// The first reading is taken to be of solvent alone.
pub fn PeakFinder.new(detection: Detection, first: Reading) -> PeakFinder {
  baseline = Baseline.at(first.signal)
  PeakFinder { detection, baseline, latest: first.volume, level_from: first }
}

pub fn PeakFinder.is_in_peak(self) -> Bool { @peaks.last() is some(peak) and peak.end is none }

pub fn PeakFinder.push(edit self, reading: Reading) {
  proved require reading.volume > @latest
  claim @latest == reading.volume

  // A signal that stands out from the baseline is never passed over.
  claim if @baseline.height_of(reading.signal) > @detection.threshold { @is_in_peak() }

  previous = @latest
  @latest = reading.volume
  settled_from = @track_level(reading)
  @baseline.follow(reading.signal, reading.volume - previous, @detection.max_drift)

  // Between peaks a brief dip is ignored, or the recovery from it would look like a peak. During
  // one, the baseline creeps up as fast as it could be drifting, and the tail brings it back down.
  if @is_in_peak() or settled_from is not none { @baseline.drop_to(reading.signal) }

  height = @baseline.height_of(reading.signal)
  if not @is_in_peak() {
    // The threshold was crossed somewhere since the previous reading, so all of that is collected.
    if height > @detection.threshold {
      @peaks.push(Peak { start: previous, end: none, top: reading })
    }
  } else if settled_from is some(volume) and height <= @detection.noise() {
    @end_peak(volume)
  } else {
    @follow_peak(reading)
  }
}

// The most that the signal may wander while it counts as level.
fn Detection.noise(self) -> Int { @threshold / 2 }

// Each time that the signal has been level for the settling volume, returns where that began.
fn PeakFinder.track_level(edit self, reading: Reading) -> Volume? {
  proved require reading.volume == @latest

  first = @level_from
  is_still_level = is_level(first, reading, @detection.noise(), @detection.max_drift)
  if is_still_level and reading.volume - first.volume < @detection.settle_volume { return none }

  @level_from = reading
  if is_still_level { first.volume } else { none }
}

fn PeakFinder.follow_peak(edit self, reading: Reading) {
  proved require @is_in_peak() and reading.volume == @latest

  edit peak = @peaks[@peaks.size - 1]
  if reading.signal > peak.top.signal { peak.top = reading }
}

fn PeakFinder.end_peak(edit self, at: Volume) {
  proved require @is_in_peak() and at <= @latest

  edit peak = @peaks[@peaks.size - 1]
  peak.end = max(at, peak.top.volume)
}
