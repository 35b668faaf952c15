// Filters signals that are 10 µL apart.
fn filtered(width: SpikeWidth, signals: [Signal]) -> List<(Int, Signal)> {
  var filter = SpikeFilter.new(width), readings = List<(Int, Signal)>()
  for index, signal in signals {
    if filter.push(Reading { volume: 10 * index, signal }) is some((reading, _)) {
      readings.push((reading.volume, reading.signal))
    }
  }

  readings
}

test "a spike of either sign is removed" {
  expect filtered(1, [5, 5, each(900, -900), 5, 5]) == [(10, 5), (20, 5), (30, 5)]
  expect filtered(2, [5, 5, 900, 900, 5, 5]) == [(20, 5), (30, 5)]
}

test "what lasts longer than a spike is kept" {
  expect filtered(1, [5, 5, 900, 900, 5]) == [(10, 5), (20, 900), (30, 900)]
}

test "a width of 0 passes every reading on at once" {
  expect filtered(0, [5, 900, 5]) == [(0, 5), (10, 900), (20, 5)]
}

test "a flank is neither changed nor moved" (signals: List<Signal>) {
  flank = signals.sorted()
  readings = filtered(2, flank)
  expect readings.size == max(flank.size - 4, 0)
  for index, reading in readings { expect reading == (10 * (index + 2), flank[index + 2]) }
}
