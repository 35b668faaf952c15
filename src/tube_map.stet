// Works out which peaks are in which tubes. It goes by where the liquid really went, and not by
// what a tube was meant for, so a switch that came late shows up as a mixed tube or a loss.

import ./choices { Choice, Choices }
import ./collector { Collector, Tube }
import ./peaks { Peak, are_in_order }
import ./units { Span, Volume }

// The microliters of one peak that are in a tube. `peak` is an index into the map's peaks.
pub data Share { peak: Int, volume: Int }

// A tube with more than one share is mixed.
pub data MappedTube { tube: Tube, has_overflowed: Bool, shares: List<Share> }

// A peak as the detector saw it, and how many of its microliters went to tubes and to the waste.
// Any others are still in the tubing.
pub data MappedPeak {
  peak: Peak,
  collected: Int,
  wasted: Int,
  // The part of `wasted` that passed the detector under `collect_none`.
  skipped: Int,
}

// A choice, and how many of its microliters went to tubes and to the waste.
pub data MappedChoice { choice: Choice, collected: Int, wasted: Int }

// The tubes are in the order that they were filled, and the peaks and choices in the order that
// they came.
pub data TubeMap {
  pumped: Volume,
  waste: Volume,
  tubes: List<MappedTube>,
  peaks: List<MappedPeak>,
  choices: List<MappedChoice>,
}

// How many microliters of some liquid went to tubes and to the waste.
data Fate { collected: Int, wasted: Int }

// Counts the microliters of a span that leave the outlet between two pumped volumes.
pub spec fn microliters_of(span: Span, from: Int, to: Int, delay: Int) -> Int {
  range_list(from, to).count(at => span.includes(at - delay))
}

// Returns whether the microliter that left the outlet at the pumped volume `at` is in none of
// these.
pub spec fn is_wasted(at: Int, tubes: [Tube]) -> Bool {
  every tube in tubes { not (tube.from <= at < tube.to) }
}

pub fn tube_map(collector: Collector, choices: Choices, peaks: [Peak], delay: Volume) -> TubeMap {
  proved require are_in_order(peaks)

  tubes = collector.tubes.map(tube => MappedTube {
    tube,
    has_overflowed: tube.has_overflowed(),
    shares: shares_in(tube, peaks, delay),
  })

  TubeMap {
    pumped: collector.pumped,
    waste: collector.waste,
    tubes,
    peaks: peaks.map(peak => map_peak(peak, choices, collector, delay)),
    choices: List.filled_by(choices.list.size, index => {
      Fate { collected, wasted } = fate_of(choices.span_of(index), collector, delay)
      MappedChoice { choice: choices.list[index], collected, wasted }
    }),
  }
}

fn shares_in(tube: Tube, peaks: [Peak], delay: Volume) -> List<Share> {
  proved require are_in_order(peaks) and tube.from < tube.to
  claim every share in result {
    0 <= share.peak < peaks.size
      and any at in tube.from..tube.to { peaks[share.peak].includes(at - delay) }
  }

  claim every index, peak in peaks {
    every at in tube.from..tube.to {
      if peak.includes(at - delay) {
        any share in result { share.peak == index }
      }
    }
  }

  claim every share in result {
    share.volume == microliters_of(peaks[share.peak].span(), tube.from, tube.to, delay)
  }

  claim every index in 1..result.size { result[index - 1].peak < result[index].peak }

  (from, to) = (tube.from - delay, tube.to - delay)
  first = peaks.partition_point(peak => peak.is_before(from))
  past_last = peaks.partition_point(peak => peak.start < to)

  // Each of these peaks has its first microliter in the tube, or was under way when it was started.
  prove every index in first..past_last { peaks[index].includes(max(from, peaks[index].start)) }

  List.filled_by(past_last - first, offset => {
    index = first + offset
    Share { peak: index, volume: volume_between(tube.from, tube.to, peaks[index].span(), delay) }
  })
}

fn map_peak(peak: Peak, choices: Choices, collector: Collector, delay: Volume) -> MappedPeak {
  Fate { collected, wasted } = fate_of(peak.span(), collector, delay)
  MappedPeak { peak, collected, wasted, skipped: skipped_of(peak, choices, collector, delay) }
}

// An overrun can put liquid that was under none in a tube, and then it wasn't skipped.
fn skipped_of(peak: Peak, choices: Choices, collector: Collector, delay: Volume) -> Int {
  claim result == range_list(0, collector.pumped).count(at => {
    is_wasted(at, collector.tubes)
      and peak.includes(at - delay)
      and choices.has_mode(:collect_none, at - delay)
  })

  var skipped = 0
  for index in choices.index_at(peak.start)..choices.list.size {
    invariant skipped == range_list(0, collector.pumped).count(at => {
      is_wasted(at, collector.tubes)
        and peak.includes(at - delay)
        and choices.has_mode(:collect_none, at - delay)
        and (index == choices.list.size or at - delay < choices.list[index].from)
    })

    choice = choices.list[index]
    if peak.is_before(choice.from) { break }
    if choice.mode is :collect_none {
      skipped += fate_of(peak.span().overlap(choices.span_of(index)), collector, delay).wasted
    }
  }

  skipped
}

fn fate_of(span: Span, collector: Collector, delay: Volume) -> Fate {
  claim result.collected
    == collector.tubes.sum(tube => microliters_of(span, tube.from, tube.to, delay))
  claim result.collected + result.wasted == microliters_of(span, 0, collector.pumped, delay)
  claim result.wasted == wasted_of(span, collector.tubes, 0, collector.pumped, delay)

  proof rest_is_wasted(span, collector.tubes, collector.pumped, delay)
  tubes = collector.tubes
  first = tubes.partition_point(tube => tube.to <= span.start + delay)
  var collected = 0
  for index in first..tubes.size {
    invariant collected
      == tubes[..index].sum(tube => microliters_of(span, tube.from, tube.to, delay))

    tube = tubes[index]
    if span.end is some(end) and end + delay <= tube.from { break }
    collected += volume_between(tube.from, tube.to, span, delay)
  }

  Fate { collected, wasted: volume_between(0, collector.pumped, span, delay) - collected }
}

// Returns how much of a span left the outlet between two pumped volumes.
fn volume_between(from: Volume, to: Volume, span: Span, delay: Volume) -> Int {
  claim result == microliters_of(span, from, to, delay)

  proof count_is_overlap(span, from, to, delay)
  last = if span.end is some(end) { min(to, end + delay) } else { to }
  max(last - max(from, span.start + delay), 0)
}

// A span's microliters are all in a row, so counting them one by one gives the size of an overlap.
proof fn count_is_overlap(span: Span, from: Int, to: Int, delay: Int) {
  decreases to - from

  spec last = if span.end is some(end) { min(to, end + delay) } else { to }
  claim microliters_of(span, from, to, delay) == max(last - max(from, span.start + delay), 0)

  if from < to { count_is_overlap(span, from, to - 1, delay) }
}

spec fn wasted_of(span: Span, tubes: [Tube], from: Int, to: Int, delay: Int) -> Int {
  range_list(from, to).count(at => is_wasted(at, tubes) and span.includes(at - delay))
}

// Tubes don't overlap, so what's left when their shares are taken away is what's in none of them.
proof fn rest_is_wasted(span: Span, tubes: [Tube], pumped: Int, delay: Int) {
  require every tube in tubes { tube.from < tube.to <= pumped }
  require every j in 0..tubes.size {
    every i in 0..j { tubes[i].to <= tubes[j].from }
  }

  decreases tubes.size
  claim wasted_of(span, tubes, 0, pumped, delay)
    == microliters_of(span, 0, pumped, delay)
      - tubes.sum(tube => microliters_of(span, tube.from, tube.to, delay))

  if tubes.last() is some(last) {
    earlier = tubes[..tubes.size - 1]
    rest_is_wasted(span, earlier, last.from, delay)
    range_list_join(0, last.from, last.to)
    prove wasted_of(span, tubes, 0, last.from, delay)
      == wasted_of(span, earlier, 0, last.from, delay)
    prove wasted_of(span, tubes, last.from, last.to, delay) == 0
    prove wasted_of(span, tubes, last.to, pumped, delay)
      == microliters_of(span, last.to, pumped, delay)
  }
}
