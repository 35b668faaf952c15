import ./fixtures { usual }

// Reads a signal 10 µL after the last. With no spike filter, each is its own floor.
fn PeakFinder.read_next(edit self, signal: Int) {
  reading = Reading { volume: @latest.volume + 10, signal: i32(signal) }
  @push(reading, Floor { signal: reading.signal, from: reading.volume })
}

// Reads signals that are 10 µL apart, starting at 0.
fn finder_after(signals: [Int], settings: Detection = usual) -> PeakFinder {
  var finder = PeakFinder.new(settings, Reading { volume: 0, signal: i32(signals[0]) })
  for signal in signals[1..] { finder.read_next(signal) }
  finder
}

fn spans(signals: [Int], settings: Detection = usual) -> List<(Volume, Volume?)> {
  finder_after(signals, settings).peaks.map(peak => (peak.start, peak.end))
}

test "a peak runs from the last reading under the threshold to where the signal leveled off" {
  expect finder_after([0, 0, 10, 50, 90, 40, 0, 0, 0]).peaks
    == [Peak { start: 20, end: 60, top: Reading { volume: 40, signal: 90 } }]
}

test "a peak is open until the signal has settled" {
  expect spans([0, 11, 0, 0]) == [(0, none)]
  expect spans([0, 11, 0, 0, 0]) == [(0, 20)]
}

test "noise up to the threshold isn't a peak" { expect spans([0, 10, -10, 10, 0, 9]).is_empty() }

test "the flat top of a saturated detector doesn't end a peak" {
  signals = [0] + List.filled(200, 5000) + [0, 0, 0]
  expect spans(signals, Detection { ..usual, max_drift: 100 }) == [(0, 2010)]
}

test "drift alone isn't a peak, and a peak is found on top of it" {
  (slope, drifting) = (each(1, -1), Detection { ..usual, max_drift: 100 })
  var signals = List.filled_by(500, index => slope * index)
  expect spans(signals, drifting).is_empty()

  for index in 300..340 { signals[index] += 100 }
  expect spans(signals, drifting) == [(2990, 3400)]
  expect finder_after(signals, drifting).baseline.signal() == slope * 499
}

// A rising baseline under a falling tail would give the same signal as this.
test "a low plateau ends once drift in either direction could explain it" {
  signals = List.filled_by(100, index => if 10 <= index < 50 { 60 - index } else { -index })
  expect spans(signals, Detection { ..usual, max_drift: 100 }) == [(90, 350)]
}

test "a baseline that steps up is collected until drift could explain it" {
  finder = finder_after([0] + List.filled(200, 100), Detection { ..usual, max_drift: 100 })
  expect finder.peaks.map(peak => peak.end) == [930] and finder.baseline.signal() == 100
}

test "a baseline that steps down doesn't hide the next peak" {
  expect spans([0, -500, -500, -500, -450, -500, -500, -500]) == [(30, 50)]
}

test "the recovery from a brief dip isn't a peak" {
  expect spans([0, 0, -200, -500, -200, 0, 0, 0]).is_empty()
}

test "overlapping peaks are split at the bottom of the valley" {
  expect finder_after([0, 50, 90, 60, 40, 45, 60, 200, 70, 0, 0, 0]).peaks == [
    Peak { start: 0, end: 40, top: Reading { volume: 20, signal: 90 } },
    Peak { start: 40, end: 90, top: Reading { volume: 70, signal: 200 }, overlaps_previous: true },
  ]
}

test "a flat valley is split in the middle" {
  expect spans([0, 90, 40, 40, 40, 40, 90]) == [(0, 35), (35, none)]
}

test "a valley has to be deep enough on both sides" {
  expect spans([0, 90, 70, 90]) == [(0, 20), (20, none)]
  expect spans([0, 90, 71, 200]) == [(0, none)]
  expect spans([0, 200, 70, 89, 30]) == [(0, none)]
}

test "a shallow dip is passed over for the deep one after it" {
  expect spans([0, 200, 100, 110, 50, 120, 60, 90]) == [(0, 40), (40, 60), (60, none)]
}

test "a ripple under the threshold isn't split off as a peak" {
  expect spans([0, 90, 0, 8, 0, 0, 0], Detection { ..usual, valley_depth: 4 }) == [(0, 40)]
}

test "a valley is forgotten when its peak ends" {
  expect spans([0, 90, 0, 0, 0, 50, 90]) == [(0, 20), (40, none)]
}

test "a peak of any height is split from its neighbors, however many there are" (tops: List<u16>) {
  signals = [0] + tops.flat_map(top => [120 + Int(top), 100])
  peaks = finder_after(signals).peaks
  expect peaks.map(peak => Int(peak.top.signal) - 120) == tops.map(top => Int(top))
  for index, peak in peaks { expect peak.start == 20 * index }
}

type Change = Int where -8 <= it <= 8
type Depth = Int where 1 <= it <= 25

// The signal wanders about the threshold, and then a large compound comes.
test "no peak has a deep valley in it, with a compound on both sides" (
  changes: List<Change>,
  valley_depth: Depth,
) {
  max_drift = each(0, 100, 300)
  settings = Detection { ..usual, valley_depth, max_drift, settle_volume: each(20, 200) }
  var signals: List<Int> = [14]
  for change in changes { signals.push(signals[signals.size - 1] + change) }

  var finder = finder_after([0], settings), in_peak = List<Int>()
  for signal in signals + [500] {
    count = finder.peaks.size
    finder.read_next(signal)
    if finder.peaks.size > count { in_peak.clear() }
    if finder.baseline.height_of(i32(signal)) > settings.threshold {
      for index, low in in_peak {
        expect in_peak[..index].all(high => min(high, signal) - low < valley_depth)
      }
    }

    in_peak.push(signal)
  }
}

// Zeroes at the last of the signals `before`, and goes on reading.
fn zeroed_between(before: [Int], after: [Int], settings: Detection = usual) -> PeakFinder {
  var finder = finder_after(before, settings)
  finder.zero()
  for signal in after { finder.read_next(signal) }
  finder
}

test "a zero ends the open peak at the latest reading, which becomes the baseline" {
  finder = zeroed_between([0, 0, 50, 90, 80], [])
  top = Reading { volume: 30, signal: 90 }
  expect finder.peaks == [Peak { start: 10, end: 40, top, was_ended_by_zero: true }]
  expect finder.baseline.signal() == 80
}

test "a zero leaves a peak that has ended as it was" {
  signals = [0, 90, 0, 0, 0, -7]
  finder = zeroed_between(signals, [])
  expect finder.peaks == finder_after(signals).peaks and finder.baseline.signal() == -7
}

test "a zero in a valley forgets it, so the next peak doesn't overlap" {
  peaks = zeroed_between([0, 90, 40], [55, 200]).peaks
  expect peaks.map(peak => (peak.start, peak.end, peak.overlaps_previous, peak.was_ended_by_zero))
    == [(0, 20, false, true), (20, none, false, false)]
}

test "a zero forgets a dip, and where the solvent was before it" {
  expect zeroed_between([0, 0, -100], [-100, -60]).peaks.map(peak => peak.start) == [30]
}
