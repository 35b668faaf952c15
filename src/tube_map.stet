// Works out which peaks are in which tubes. It goes by where the liquid really went, and not by
// what a tube was meant for, so a switch that came late shows up as a mixed tube or a loss.

import ./collector { Collector, Tube }
import ./peaks { Peak, are_in_order }
import ./units { Volume }

// The microliters of one peak that are in a tube. `peak` is an index into the map's peaks.
pub data Share { peak: Int, volume: Int }

// A tube with more than one share is mixed.
pub data MappedTube { tube: Tube, has_overflowed: Bool, shares: List<Share> }

// A peak as the detector saw it, and how many of its microliters went to tubes and to the waste.
// Any others are still in the tubing.
pub data MappedPeak { peak: Peak, collected: Int, wasted: Int }

// The tubes are in the order that they were filled, and the peaks in the order that they came.
pub data TubeMap { pumped: Volume, waste: Volume, tubes: List<MappedTube>, peaks: List<MappedPeak> }

// Counts the microliters of a peak that leave the outlet between two pumped volumes.
pub spec fn microliters_of(peak: Peak, from: Int, to: Int, delay: Int) -> Int {
  range_list(from, to).count(at => peak.includes(at - delay))
}

pub fn tube_map(collector: Collector, peaks: [Peak], delay: Volume) -> TubeMap {
  proved require are_in_order(peaks)

  tubes = collector.tubes.map(tube => MappedTube {
    tube,
    has_overflowed: tube.has_overflowed(),
    shares: shares_in(tube, peaks, delay),
  })

  TubeMap {
    pumped: collector.pumped,
    waste: collector.waste,
    tubes,
    peaks: peaks.map(peak => map_peak(peak, collector, delay)),
  }
}

fn shares_in(tube: Tube, peaks: [Peak], delay: Volume) -> List<Share> {
  proved require are_in_order(peaks) and tube.from < tube.to
  claim every share in result {
    0 <= share.peak < peaks.size
      and any at in tube.from..tube.to { peaks[share.peak].includes(at - delay) }
  }

  claim every index, peak in peaks {
    every at in tube.from..tube.to {
      if peak.includes(at - delay) {
        any share in result { share.peak == index }
      }
    }
  }

  claim every share in result {
    share.volume == microliters_of(peaks[share.peak], tube.from, tube.to, delay)
  }

  claim every index in 1..result.size { result[index - 1].peak < result[index].peak }

  (from, to) = (tube.from - delay, tube.to - delay)
  first = peaks.partition_point(peak => peak.is_before(from))
  past_last = peaks.partition_point(peak => peak.start < to)

  // Each of these peaks has its first microliter in the tube, or was under way when it was started.
  prove every index in first..past_last { peaks[index].includes(max(from, peaks[index].start)) }

  List.filled_by(past_last - first, offset => {
    index = first + offset
    Share { peak: index, volume: volume_between(tube.from, tube.to, peaks[index], delay) }
  })
}

fn map_peak(peak: Peak, collector: Collector, delay: Volume) -> MappedPeak {
  claim result.peak == peak
  claim result.collected
    == collector.tubes.sum(tube => microliters_of(peak, tube.from, tube.to, delay))
  claim result.collected + result.wasted == microliters_of(peak, 0, collector.pumped, delay)

  tubes = collector.tubes
  first = tubes.partition_point(tube => tube.to <= peak.start + delay)
  var collected = 0
  for index in first..tubes.size {
    invariant 0 <= collected <= if index == 0 { 0 } else { tubes[index - 1].to }
    invariant collected
      == tubes[..index].sum(tube => microliters_of(peak, tube.from, tube.to, delay))

    tube = tubes[index]
    if peak.is_before(tube.from - delay) { break }
    collected += volume_between(tube.from, tube.to, peak, delay)
  }

  delivered = volume_between(0, collector.pumped, peak, delay)
  MappedPeak { peak, collected, wasted: delivered - collected }
}

// Returns how much of a peak left the outlet between two pumped volumes.
fn volume_between(from: Volume, to: Volume, peak: Peak, delay: Volume) -> Int {
  claim result == microliters_of(peak, from, to, delay)

  proof count_is_overlap(peak, from, to, delay)
  last = if peak.end is some(end) { min(to, end + delay) } else { to }
  max(last - max(from, peak.start + delay), 0)
}

// A peak's microliters are all in a row, so counting them one by one gives the size of an overlap.
proof fn count_is_overlap(peak: Peak, from: Int, to: Int, delay: Int) {
  decreases to - from

  spec last = if peak.end is some(end) { min(to, end + delay) } else { to }
  claim microliters_of(peak, from, to, delay) == max(last - max(from, peak.start + delay), 0)

  if from < to { count_is_overlap(peak, from, to - 1, delay) }
}
