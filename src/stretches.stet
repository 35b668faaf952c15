// Cuts the liquid wherever a peak, a gap or a choice begins, and says which parts are collected.
// Every volume here is as the detector sees it, before the tubing's delay.

import ./choices { Choices }
import ./peaks { Peak }
import ./units { PositiveVolume, Span, Volume }

// Liquid that's all of one choice, and of one peak or one gap, as far as is known.
pub data Stretch {
  span: Span,
  // The most of it that may be ordered into one tube, or none if it goes to the waste.
  tube_size: PositiveVolume?,
}

// Returns the whole stretch that the microliter `at` is in.
pub fn stretch_at(at: Volume, choices: Choices, peaks: [Peak]) -> Stretch {
  (span, is_peak) = peak_or_gap_at(at, peaks)
  index = choices.index_at(at)
  choice = choices.list[index]
  Stretch {
    span: span.overlap(choices.span_of(index)),
    tube_size: match choice.mode {
      :collect_peaks | :collect_all if is_peak => choice.peak_size
      :collect_all => choice.gap_size
      :collect_peaks | :collect_none => none
    },
  }
}

// Returns where the last of the liquid to be collected ends, of all that came before `volume`.
pub fn last_collected_before(volume: Volume, choices: Choices, peaks: [Peak]) -> Volume? {
  var end = volume
  while end > 0 {
    stretch = stretch_at(end - 1, choices, peaks)
    if stretch.tube_size is not none { return end }
    end = stretch.span.start
  }

  none
}

// Returns the peak or the gap that the microliter `at` is in, and whether it's a peak.
fn peak_or_gap_at(at: Volume, peaks: [Peak]) -> (Span, Bool) {
  next = peaks.partition_point(peak => peak.is_before(at))
  if peaks.get(next) is some(peak) and peak.start <= at { return (peak.span(), true) }

  start = if next == 0 { 0 } else { peaks[next - 1].end else never }
  (Span { start, end: peaks.get(next)?.start }, false)
}
