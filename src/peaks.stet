// Finds the peaks in a series of readings. Every volume here is as the detector sees it, before
// the tubing's delay.

import ./baseline { Baseline }
import ./detection { Detection }
import ./floors { Floor }
import ./level { LevelStretch, max_noise }
import ./solvent { Sample, Solvent }
import ./units { Reading, Signal, Span, Volume }

// The liquid that passed the detector from `start` up to `end`, which is none until it has ended.
pub data Peak {
  start: Volume,
  end: Volume?,
  // Its highest reading before any valley, once spikes are removed. The baseline hasn't been taken
  // off.
  top: Reading,
  // It was split from the peak before at a valley, so the compounds may be mixed near its start.
  overlaps_previous: Bool = false,
  // A zero ended it, so its compound may have gone on into the waste.
  was_ended_by_zero: Bool = false,
}

pub fn Peak.span(self) -> Span {
  claim every at: Int { result.includes(at) == @includes(at) }

  Span { start: @start, end: @end }
}

// Returns whether all of the peak passed the detector before the microliter `at`.
pub fn Peak.is_before(self, at: Int) -> Bool { @end is some(end) and end <= at }

pub spec fn Peak.includes(self, at: Int) -> Bool {
  match @end {
    some(end) => @start <= at < end
    none => @start <= at
  }
}

pub spec fn are_in_order(peaks: [Peak]) -> Bool {
  (every peak in peaks { not peak.is_before(peak.start) }) and every j in 0..peaks.size {
    every i in 0..j { peaks[i].is_before(peaks[j].start) }
  }
}

// Each of the `earlier` peaks is still in its place. One that had ended is unchanged. An open one
// has the same start, its top has only moved on and up, and it can't have ended before that top.
pub spec fn are_kept(earlier: [Peak], later: [Peak]) -> Bool {
  earlier.size <= later.size and every index, was in earlier {
    now = later[index]
    if was.end is none {
      now.start == was.start
        and now.overlaps_previous == was.overlaps_previous
        and (now.top == was.top
          or (now.top.volume > was.top.volume and now.top.signal > was.top.signal))
        and not now.is_before(now.top.volume - 1)
    } else {
      now == was
    }
  }
}

// Only a zero marks a peak as ended by one. So after any other report, the marks are the old ones.
pub spec fn have_same_zeros(earlier: [Peak], later: [Peak]) -> Bool {
  every index, now in later {
    now.was_ended_by_zero == (index < earlier.size and earlier[index].was_ended_by_zero)
  }
}

// The lowest floor since a peak's top, and the first and last readings that were on it.
type Valley { signal: Signal, from: Volume, to: Volume }

pub type PeakFinder {
  pub readonly detection: Detection,
  pub readonly baseline: Baseline,
  solvent: Solvent,
  pub readonly latest: Reading,
  level_stretch: LevelStretch,
  pub readonly peaks: List<Peak> = [],
  // This is set once the open peak has fallen far enough for a valley.
  valley: Valley? = none,
}
  claim are_in_order(@peaks)
  claim @solvent.detection == @detection
  claim @solvent.last_seen.volume <= @latest.volume
    and @solvent.last_settled.volume <= @latest.volume
  claim every peak in @peaks { peak.start < peak.top.volume <= @latest.volume }
  claim every peak in @peaks {
    if peak.end is some(end) { peak.top.volume <= end }
  }
  claim every peak in @peaks {
    if peak.was_ended_by_zero { peak.end is not none }
  }
  claim if @valley is some(valley) {
    @peaks.last() is some(peak)
      and peak.end is none
      and peak.top.volume < valley.from <= valley.to <= @latest.volume
      and Int(peak.top.signal) - valley.signal >= @detection.valley_depth
  }
  claim every pub method { are_kept(old @peaks, @peaks) }

// The first reading is taken to be of solvent alone.
pub fn PeakFinder.new(detection: Detection, first: Reading) -> PeakFinder {
  baseline = Baseline.at(first.signal)
  solvent = Solvent.new(detection, first)
  PeakFinder { detection, baseline, solvent, latest: first, level_stretch: LevelStretch.new(first) }
}

pub fn PeakFinder.is_in_peak(self) -> Bool { @peaks.last() is some(peak) and peak.end is none }

// No peak ends past the latest reading, so another can follow. Only `cut_off` makes this false.
pub spec fn PeakFinder.can_go_on(self) -> Bool {
  every peak in @peaks {
    if peak.end is some(end) { end <= @latest.volume }
  }
}

// Apart from the peaks that have ended, it's just as if the latest reading had been the first.
pub spec fn PeakFinder.is_zeroed(self) -> Bool {
  fresh = PeakFinder.new(@detection, @latest)
  not @is_in_peak()
    and @baseline == fresh.baseline
    and @solvent == fresh.solvent
    and identical(@level_stretch, fresh.level_stretch)
    and @valley == fresh.valley
}

// Since the start or a zero, nothing has been seen but solvent at this signal.
pub spec fn PeakFinder.rests_at(self, signal: Signal) -> Bool {
  not @is_in_peak()
    and @baseline == Baseline.at(signal)
    and @solvent.rests_at(signal)
    and @level_stretch.rests_at(signal)
}

// Takes a filtered reading, and the floor that ends at it.
pub fn PeakFinder.push(edit self, reading: Reading, floor: Floor) {
  proved require reading.volume > @latest.volume and floor.from <= reading.volume
  proved require @can_go_on()
  claim @latest == reading and @can_go_on()
  claim have_same_zeros(old @peaks, @peaks)
  claim if (old self).rests_at(reading.signal) {
    @rests_at(reading.signal) and @peaks == old @peaks
  }

  // A signal that stands out from the baseline is never passed over.
  claim if @baseline.height_of(reading.signal) > @detection.threshold { @is_in_peak() }

  // Between peaks, the recovery from a dip doesn't start one, unless it overshoots the old baseline
  // by more than the threshold.
  claim if old @solvent.is_in_dip and not (old self).is_in_peak() {
    if (old @baseline).height_of(reading.signal) <= @detection.threshold { @peaks == old @peaks }
  }

  // A peak only starts at a reading that stands out. It overlaps the one before exactly when that
  // was still open, and then it starts where that one ends.
  spec count = (old @peaks).size
  claim if @peaks.size > count {
    peak = @peaks[count]
    @peaks.size == count + 1
      and @baseline.height_of(reading.signal) > @detection.threshold
      and peak.top == reading
      and peak.overlaps_previous == (old self).is_in_peak()
      and if peak.overlaps_previous {
        @peaks[count - 1].end == peak.start
      } else {
        peak.start == old @latest.volume
      }
  }

  // An open peak's top is its highest reading before any valley.
  claim if @is_in_peak() and @peaks.size == count {
    top = (old @peaks)[count - 1].top
    @peaks[count - 1].top
      == if old @valley is none and reading.signal > top.signal { reading } else { top }
  }

  // **Valleys.** Once an open peak has a floor that's `valley_depth` below its top, the lowest such
  // is remembered. It's split exactly when a reading that stands out has risen that far again.
  claim if @is_in_peak() and @peaks.size == count {
    top = @peaks[count - 1].top
    before = (old @valley)?.signal
    is_deep = floor.from > top.volume and Int(top.signal) - floor.signal >= @detection.valley_depth
    @valley?.signal
      == if is_deep { some(min(floor.signal, before else floor.signal)) } else { before }
  }

  claim if (old self).is_in_peak() {
    (@peaks.size > count)
      == (@baseline.height_of(reading.signal) > @detection.threshold
        and old @valley is some(valley)
        and Int(reading.signal) - valley.signal >= @detection.valley_depth)
  }

  claim if @peaks.size > count { @valley is none }

  // **No valley is lost.** It's remembered for as long as its peak is open, whatever the signal
  // does, and the next peak starts in the middle of its floor.
  claim if old @valley is some(valley) and @is_in_peak() {
    if @peaks.size == count {
      @valley is some(now) and now.signal <= valley.signal
    } else {
      @peaks[count].start == (valley.from + valley.to) / 2
    }
  }

  previous = @latest.volume
  @latest = reading
  settled_from = @level_stretch.push(reading, @detection)
  distance = reading.volume - previous
  sample = Sample { reading, distance, settled_from, is_in_peak: @is_in_peak() }
  @solvent.move_baseline(edit @baseline, sample)

  height = @baseline.height_of(reading.signal)
  if not @is_in_peak() {
    // The threshold was crossed somewhere since the previous reading, so all of that is collected.
    if height > @detection.threshold {
      @peaks.push(Peak { start: previous, end: none, top: reading })
    }
  } else if settled_from is some(first) and height <= max_noise(@detection) {
    @end_peak(first.volume)
  } else if @valley_before(reading) is some(volume) {
    @end_peak(volume)
    @peaks.push(Peak { start: volume, end: none, top: reading, overlaps_previous: true })
  } else {
    @follow_peak(reading, floor)
  }
}

// Ends any open peak at the volume `at`, whatever the signal is. No reading may follow.
pub fn PeakFinder.cut_off(edit self, at: Volume) {
  proved require at >= @latest.volume

  if @is_in_peak() { @end_peak(at) }
}

// Takes the latest reading for solvent alone. Any open peak ends there, and all but the peaks is
// forgotten.
pub fn PeakFinder.zero(edit self) {
  if @is_in_peak() {
    @end_peak(@latest.volume)
    @peaks[@peaks.size - 1].was_ended_by_zero = true
  }

  self = PeakFinder { ..PeakFinder.new(@detection, @latest), peaks: replace(edit @peaks, []) }
}

// Returns the middle of the valley's floor, if this reading shows that another peak follows it.
fn PeakFinder.valley_before(self, reading: Reading) -> Volume? {
  valley = try @valley
  has_risen = Int(reading.signal) - valley.signal >= @detection.valley_depth
  stands_out = @baseline.height_of(reading.signal) > @detection.threshold
  if has_risen and stands_out { (valley.from + valley.to) / 2 } else { none }
}

// Keeps the open peak's top and valley up to date.
fn PeakFinder.follow_peak(edit self, reading: Reading, floor: Floor) {
  proved require @is_in_peak()
    and @peaks[@peaks.size - 1].top.volume < reading.volume == @latest.volume
  proved require floor.from <= reading.volume

  // The top only moves until there's a valley. After one, a higher reading is the foot of a
  // compound that has yet to stand out.
  last = @peaks.size - 1
  top = @peaks[last].top
  if @valley is none and reading.signal > top.signal {
    @peaks[last].top = reading
  } else if @valley is some(valley) and floor.signal >= valley.signal {
    if floor.signal == valley.signal { @valley = Valley { ..valley, to: reading.volume } }
  } else if floor.from > top.volume and Int(top.signal) - floor.signal >= @detection.valley_depth {
    @valley = Valley { signal: floor.signal, from: floor.from, to: reading.volume }
  }
}

fn PeakFinder.end_peak(edit self, at: Volume) {
  proved require @is_in_peak()

  @valley = none
  edit peak = @peaks[@peaks.size - 1]
  peak.end = max(at, peak.top.volume)
}
