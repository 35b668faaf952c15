import ./collector { Rack }
import ./units { Reading }

fn peak(start: Volume, end: Volume?) -> Peak {
  Peak { start, end, top: Reading { volume: start + 1, signal: 100 } }
}

// Maps a run with 30 µL of tubing, whose tubes hold 100 µL and were filled over these spans.
fn map_of(spans: [(Volume, Volume)], pumped: Volume, peaks: [Peak]) -> TubeMap {
  var collector = Collector.new()
  expect collector.load_rack(Rack { id: 1, tube_count: 9, capacity: 100 })
  for (from, to) in spans {
    if from > collector.pumped { collector.discard(from) }
    collector.pour(collector.fresh_tube() else panic("no tube"), to)
  }

  if pumped > collector.pumped { collector.discard(pumped) }
  tube_map(collector, peaks, 30)
}

fn TubeMap.shares(self) -> List<List<(Int, Int)>> {
  @tubes.map(tube => tube.shares.map(share => (share.peak, share.volume)))
}

fn TubeMap.fates(self) -> List<(Int, Int)> { @peaks.map(peak => (peak.collected, peak.wasted)) }

test "tubes that were switched on time hold one peak each" {
  map = map_of([(40, 140), (140, 180), (180, 200)], 300, [peak(10, 150), peak(150, 170)])
  expect map.shares() == [[(0, 100)], [(0, 40)], [(1, 20)]]
  expect map.fates() == [(140, 0), (20, 0)] and map.waste == 140 and map.pumped == 300
}

test "late switches show as a loss, a mixed tube, an overflow and a tube of solvent" {
  map = map_of([(50, 190), (190, 200), (200, 210)], 300, [peak(10, 150), peak(150, 170)])
  expect map.shares() == [[(0, 130), (1, 10)], [(1, 10)], []]
  expect map.fates() == [(130, 10), (20, 0)]
  expect map.tubes.map(tube => tube.has_overflowed) == [true, false, false]
}

test "what's still in the tubing is neither collected nor wasted" {
  map = map_of([(40, 60)], 60, [peak(10, 40), peak(40, none)])
  expect map.shares() == [[(0, 20)]] and map.fates() == [(20, 0), (0, 0)]
}

test "a peak that was missed altogether is still listed" {
  expect map_of([], 300, [peak(10, 20)]).fates() == [(0, 10)]
}
