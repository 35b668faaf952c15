// Turns the detector's raw readings into peaks.

import ./detection { Detection }
import ./peaks { Peak, PeakFinder, are_in_order, are_kept }
import ./spikes { SpikeFilter, SpikeWidth }
import ./units { Reading, Signal, Volume }

pub type Detector {
  pub readonly detection: Detection,
  pub readonly filter: SpikeFilter,
  // This starts with the first reading that the filter lets out.
  finder: PeakFinder? = none,
  pub readonly last_read_at: Volume? = none,
}
  claim if @finder is some(finder) { finder.detection == @detection }
  claim if @finder is not none { @filter.raw.size == 2 * @filter.width }
  // Readings reach the finder in order of volume.
  claim every j in 0..@filter.raw.size {
    every i in 0..j { @filter.raw[i].volume < @filter.raw[j].volume }
  }
  claim every reading in @filter.raw { @last_read_at is some(last) and reading.volume <= last }
  claim every past in @filter.floors.filtered {
    @finder is some(finder) and past.volume <= finder.latest.volume
  }
  claim if @finder is some(finder) {
    @last_read_at is some(last)
      and finder.latest.volume <= last
      and every i in @filter.width..@filter.raw.size {
        finder.latest.volume < @filter.raw[i].volume
      }
  }
  claim every pub method { are_kept((old self).peaks(), @peaks()) }

pub fn Detector.new(detection: Detection, spike_width: SpikeWidth) -> Detector {
  Detector { detection, filter: SpikeFilter.new(spike_width) }
}

pub fn Detector.peaks(self) -> [Peak] {
  claim are_in_order(result)

  if @finder is some(finder) { finder.peaks } else { [] }
}

pub fn Detector.is_in_peak(self) -> Bool {
  claim result == any peak in @peaks() { peak.end is none }

  @finder is some(finder) and finder.is_in_peak()
}

pub fn Detector.baseline(self) -> Signal? { @finder?.baseline.signal() }

// Returns the latest reading to have come out of the filter.
pub spec fn Detector.latest_filtered(self) -> Reading? { @finder?.latest }

// No peak has been cut off past that reading, so more can be taken.
pub spec fn Detector.can_go_on(self) -> Bool {
  if @finder is some(finder) { finder.can_go_on() }
}

pub spec fn Detector.is_zeroed(self) -> Bool { @finder is some(finder) and finder.is_zeroed() }

// The finder rests at this signal, and the readings that are yet to be filtered are at it too.
pub spec fn Detector.rests_at(self, signal: Signal) -> Bool {
  @finder is some(finder)
    and finder.rests_at(signal)
    and every i in @filter.width..@filter.raw.size { @filter.raw[i].signal == signal }
}

// Only the first reading at each volume counts. While the pump stands still the detector sees the
// same liquid again and again, and a bubble that's stuck there would outlast the filter.
pub fn Detector.push(edit self, reading: Reading) {
  proved require @can_go_on()

  if @last_read_at is some(last) and reading.volume <= last { return }
  @last_read_at = reading.volume

  (filtered, floor) = @filter.push(reading) else return
  if edit @finder is some(finder) {
    finder.push(filtered, floor)
  } else {
    @finder = PeakFinder.new(@detection, filtered)
  }
}

// Takes the filter's latest reading for solvent alone, or returns false if there hasn't been one.
// The readings that the filter still holds are kept.
pub fn Detector.zero(edit self) -> Bool {
  proved require @can_go_on()

  edit finder = @finder else return false
  finder.zero()
  true
}

// Ends any open peak at the volume `at`. No reading or zero may follow.
pub fn Detector.cut_off(edit self, at: Volume) {
  proved require if @last_read_at is some(last) { last <= at }

  if edit @finder is some(finder) { finder.cut_off(at) }
}
