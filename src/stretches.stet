// Cuts the liquid wherever a peak, a gap or a choice begins, and says which parts are collected.
// Every volume here is as the detector sees it, before the tubing's delay.

import ./choices { Choices }
import ./peaks { Peak, are_in_order }
import ./units { PositiveVolume, Span, Volume }

// Liquid that's all of one choice, and of one peak or one gap, as far as is known.
pub data Stretch {
  span: Span,
  // The most of it that may be ordered into one tube, or none if it goes to the waste.
  tube_size: PositiveVolume?,
}

pub spec fn is_in_peak(at: Int, peaks: [Peak]) -> Bool {
  any peak in peaks { peak.includes(at) }
}

pub spec fn is_collected(at: Int, choices: Choices, peaks: [Peak]) -> Bool {
  choices.has_mode(:collect_all, at)
    or (choices.has_mode(:collect_peaks, at) and is_in_peak(at, peaks))
}

pub spec fn size_for(at: Int, choices: Choices, peaks: [Peak]) -> Int {
  choice = choices.covering(at) else return 0
  if is_in_peak(at, peaks) { choice.peak_size } else { choice.gap_size }
}

// Returns whether two microliters are of one choice, and either of one peak or of none.
pub spec fn are_alike(a: Int, b: Int, choices: Choices, peaks: [Peak]) -> Bool {
  choices.covering(a) == choices.covering(b)
    and every peak in peaks { peak.includes(a) == peak.includes(b) }
}

// Returns the whole stretch that the microliter `at` is in.
pub fn stretch_at(at: Volume, choices: Choices, peaks: [Peak]) -> Stretch {
  proved require are_in_order(peaks)
  claim result.span.includes(at)
  claim every other: Int {
    if result.span.includes(other) {
      are_alike(other, at, choices, peaks)
        and is_collected(other, choices, peaks) == (result.tube_size is not none)
    }
  }

  claim not are_alike(result.span.start - 1, at, choices, peaks)
  claim if result.span.end is some(end) { not are_alike(end, at, choices, peaks) }
  claim if result.tube_size is some(size) { size == size_for(at, choices, peaks) }

  (span, is_peak) = peak_or_gap_at(at, peaks)
  index = choices.index_at(at)
  choice = choices.list[index]
  Stretch {
    span: span.overlap(choices.span_of(index)),
    tube_size: match choice.mode {
      :collect_peaks | :collect_all if is_peak => choice.peak_size
      :collect_all => choice.gap_size
      :collect_peaks | :collect_none => none
    },
  }
}

// Returns where the last of the liquid to be collected ends, of all that came before `volume`.
pub fn last_collected_before(volume: Volume, choices: Choices, peaks: [Peak]) -> Volume? {
  proved require are_in_order(peaks)
  claim if result is some(end) { end <= volume and is_collected(end - 1, choices, peaks) }
  claim every at in (result else 0)..volume { not is_collected(at, choices, peaks) }

  var end = volume
  while end > 0 {
    // Nothing that has been passed over is collected.
    invariant end <= volume and every at in end..volume { not is_collected(at, choices, peaks) }
    decreases end

    stretch = stretch_at(end - 1, choices, peaks)
    if stretch.tube_size is not none { return end }
    end = stretch.span.start
  }

  none
}

// Returns the peak or the gap that the microliter `at` is in, and whether it's a peak.
fn peak_or_gap_at(at: Volume, peaks: [Peak]) -> (Span, Bool) {
  proved require are_in_order(peaks)
  spec span = result.0
  claim span.includes(at) and result.1 == is_in_peak(at, peaks)
  claim every other: Int {
    if span.includes(other) {
      every peak in peaks { peak.includes(other) == peak.includes(at) }
    }
  }

  claim span.start == 0 or any peak in peaks { peak.includes(span.start - 1) != peak.includes(at) }
  claim if span.end is some(end) {
    any peak in peaks { peak.includes(end) != peak.includes(at) }
  }

  next = peaks.partition_point(peak => peak.is_before(at))
  if peaks.get(next) is some(peak) and peak.start <= at { return (peak.span(), true) }

  start = if next == 0 { 0 } else { peaks[next - 1].end else never }
  (Span { start, end: peaks.get(next)?.start }, false)
}
