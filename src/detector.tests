import ./fixtures { usual }

// Reads signals that are 10 µL apart, each of them `times` times.
fn detector_after(signals: [Signal], times: Int = 1) -> Detector {
  var detector = Detector.new(usual, 1)
  for index, signal in signals {
    for _ in 0..times { detector.push(Reading { volume: 10 * index, signal }) }
  }

  detector
}

test "nothing is known until the filter is full" {
  detector = detector_after([7, 7])
  expect detector.baseline() is none and detector.peaks().is_empty() and not detector.is_in_peak()
}

test "a bubble in the first reading doesn't set the baseline" {
  expect detector_after([900, 7, 7]).baseline() == 7
}

test "a bubble isn't a peak, even if the pump stops while it's in the detector" {
  expect detector_after([0, 0, 0, 900, 0, 0, 0], each(1, 50)).peaks().is_empty()
}

test "a bubble doesn't split a peak, and the filter doesn't move it" {
  detector = detector_after([0, 0, 0, 50, 100, each(0, 900), 150, 200, 200, 90, 0, 0, 0, 0])
  expect detector.peaks().map(peak => (peak.start, peak.end)) == [(20, 100)]
}
