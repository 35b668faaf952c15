import ./choices { Mode }
import ./collector { Rack }
import ./fixtures { peak }

// Maps a run with 30 µL of tubing, whose tubes hold 100 µL and were filled over these spans.
fn map_of(
  spans: [(Volume, Volume)],
  pumped: Volume,
  peaks: [Peak],
  modes: [(Volume, Mode)] = [],
) -> TubeMap {
  var collector = Collector.new()
  expect collector.load_rack(Rack { id: 1, tube_count: 9, capacity: 100 })
  for (from, to) in spans {
    if from > collector.pumped { collector.discard(from) }
    collector.pour(collector.fresh_tube() else panic("no tube"), to)
  }

  if pumped > collector.pumped { collector.discard(pumped) }
  var choices = Choices.new()
  for (from, mode) in modes {
    choices.add(Choice { from, mode, peak_size: 100, gap_size: 100 })
  }

  tube_map(collector, choices, peaks, 30)
}

fn TubeMap.shares(self) -> List<List<(Int, Int)>> {
  @tubes.map(tube => tube.shares.map(share => (share.peak, share.volume)))
}

fn TubeMap.fates(self) -> List<(Int, Int)> { @peaks.map(peak => (peak.collected, peak.wasted)) }

test "tubes that were switched on time hold one peak each" {
  map = map_of([(40, 140), (140, 180), (180, 200)], 300, [peak(10, 150), peak(150, 170)])
  expect map.shares() == [[(0, 100)], [(0, 40)], [(1, 20)]]
  expect map.fates() == [(140, 0), (20, 0)] and map.waste == 140 and map.pumped == 300
}

test "late switches show as a loss, a mixed tube, an overflow and a tube of solvent" {
  map = map_of([(50, 190), (190, 200), (200, 210)], 300, [peak(10, 150), peak(150, 170)])
  expect map.shares() == [[(0, 130), (1, 10)], [(1, 10)], []]
  expect map.fates() == [(130, 10), (20, 0)]
  expect map.tubes.map(tube => tube.has_overflowed) == [true, false, false]
}

test "what's still in the tubing is neither collected nor wasted" {
  map = map_of([(40, 60)], 60, [peak(10, 40), peak(40, none)])
  expect map.shares() == [[(0, 20)]] and map.fates() == [(20, 0), (0, 0)]
}

test "a peak that was missed altogether is still listed" {
  expect map_of([], 300, [peak(10, 20)]).fates() == [(0, 10)]
}

test "choices and skipped volumes go by where the liquid really went" {
  // The first tube overran 5 µL into none, and the second was started 5 µL late.
  modes: List<(Volume, Mode)> = [(20, :collect_none), (40, :collect_all), (60, :collect_none)]
  map = map_of([(40, 55), (75, 90)], 100, [peak(10, 65), peak(65, none)], modes)
  expect map.choices.map(mapped => (mapped.choice.from, mapped.collected, mapped.wasted))
    == [(0, 10, 10), (20, 5, 15), (40, 15, 5), (60, 0, 10)]
  expect map.fates() == [(30, 25), (0, 5)] and map.peaks.map(found => found.skipped) == [20, 5]
}
