import ./src/collector { Place }
import ./src/tube_map { Share }
import ./tests/runs { Run, Setup, point }

// These are peaks from 10 to 40 µL and from 40 to 70, which have left the tubing by 150.
const overlapping: List<Int> = [0, 0, 50, 90, 40, 200, 70, 0]

test "overlapping peaks get a tube each, one tubing volume after they were seen" {
  var run = Run(overlapping)
  run.pump_to(150)
  expect run.tubes() == [(45, 75), (75, 105)] and run.places() == ["1-1", "1-2"]
  expect run.director.map().waste == 90 and run.director.baseline() == 0
  expect run.director.map().tubes.map(used => used.shares)
    == [[Share { peak: 0, volume: 30 }], [Share { peak: 1, volume: 30 }]]
}

test "the pump pauses when the tubes run out, and the peak goes on in the next rack" {
  var run = Run(overlapping, Setup { tube_count: 1, capacity: 25 })
  run.pump_toward(150)
  expect run.director.order()
    is Order { pump: :pause_for_tubes, until: 65, tubes_left: 0, outlet: :tube(_), .. }

  run.force_to(68)  // The pump slows down.
  run.director.remove_rack()
  expect run.director.order() is Order { pump: :pause_for_tubes, outlet: :waste, .. }
  run.director.load_rack(2, 9, 100)
  run.pump_to(150)
  expect run.tubes() == [(45, 68), (68, 75), (75, 105)] and run.places() == ["1-1", "2-1", "2-2"]
}

test "a rack that's lifted and put back goes on with the same tube" {
  var run = Run(overlapping)
  run.pump_toward(50)
  run.director.remove_rack()
  run.director.load_rack(1, 99, 100)
  run.pump_to(150)
  expect run.tubes() == [(45, 75), (75, 105)] and run.places() == ["1-1", "1-2"]
}

// The blend rises by 1 for each microliter.
const slow_ramp = Setup { gradient: [point(0, 0), point(10_000, 100)] }

test "the blend is held through overlapping peaks, and then goes on from where it was" {
  var run = Run(overlapping, slow_ramp), blends = List<(Blend, Bool)>()
  for index in 0..12 {
    run.pump_to(10 * index)
    blends.push((run.director.order().blend, run.director.order().is_blend_held))
  }

  expect blends[..2] == [(0, false), (10, false)]
  expect blends[2..9].all(blend => blend == (20, true))
  expect blends[9..] == [(20, false), (30, false), (40, false)]
}

test "ending the run in a peak still collects what's in the tubing" {
  var run = Run(overlapping, slow_ramp)
  run.pump_toward(40)
  run.director.finish()
  run.pump_toward(150)  // These readings come too late to count.
  run.director.finish()
  expect run.director.order() is Order { pump: :finished, outlet: :waste, blend: 20, .. }
  expect run.tubes() == [(45, 75)] and run.places() == ["1-1"] and run.director.map().pumped == 75
}

test "a run that's ending still waits for tubes" {
  var run = Run(overlapping, Setup { tube_count: 0 })
  run.pump_toward(40)
  run.director.finish()
  run.pump_toward(150)
  expect run.director.order() is Order { pump: :pause_for_tubes, until: 45, .. }
}

test "a run with no peak in the tubing is finished at once" {
  var run = Run(overlapping)
  run.pump_toward(each(0, 20, 150))
  run.director.finish()
  expect run.director.order().pump == :finished
}

test "the pump waits for the detector" {
  var run = Run([0])
  expect run.director.order().pump == :pause_for_reading
  run.pump_toward(30)
  expect run.director.order() is Order { pump: :pause_for_reading, until: 30, .. }
  run.director.report_reading(0)
  expect run.director.order() is Order { pump: :run, until: 40, .. }
}

test "a pump that ignores its order is booked where the liquid really went" {
  var run = Run(overlapping)
  run.pump_toward(50)
  run.force_to(500)
  expect run.tubes() == [(45, 500)] and run.places() == ["1-1"]
  expect run.director.order().outlet == :tube(Place { rack: 1, position: 2 })
}

test "a bad report is refused" {
  var run = Run(overlapping)
  run.pump_to(150)
  expect run.director.report_volume(each(149, -1, Int.min_value())) fails :volume_went_back
  expect run.director.report_volume(1_000_000_000_001) fails :volume_too_large
  expect run.director.load_rack(2, 0, 100) fails :unusable_rack
  expect run.director.load_rack(2, 9, 5) fails :unusable_rack
  expect run.director.load_rack(2, 9, Int.max_value()) fails :volume_too_large
  expect run.director.load_rack(1, 1, 100) fails :rack_differs
}

// After this, 60 µL have been pumped, and the order runs until 70.
fn in_a_peak() -> Run {
  var run = Run([0, 0, 50, 100, 50, 0])
  run.pump_to(60)
  run
}

test "a wild volume is refused, and the run goes on from the next true one" {
  var run = in_a_peak()
  before = (run.director.order(), run.director.map())
  expect run.director.order().until == 70
  expect run.director.report_volume(each(4_294_967_295, 1_000_076)) fails :volume_too_large
  expect (run.director.order(), run.director.map()) == before

  run.force_to(70)
  expect run.tubes() == [(45, 70)] and run.places() == ["1-1"]
}

test "a volume that's no more than a liter past the order and the overrun is booked" {
  var run = in_a_peak()
  run.force_to(1_000_075)
  expect run.tubes() == [(45, 1_000_075)] and run.places() == ["1-1"]
  expect run.director.map().tubes[0].has_overflowed
}

// The last order's `until` is where collecting ended, which here is two liters back.
test "a pump that coasts is believed, however long after the last peak the run is ended" {
  var run = Run([0], Setup { max_unread_volume: 2_000_000, interval: 2_000_000, tube_count: 0 })
  run.pump_toward(2_000_000)
  run.director.finish()
  for pumped in [2_000_000, 2_000_005] { run.force_to(pumped) }
  expect run.director.report_volume(2_000_006) fails :volume_too_large
  expect run.director.map().waste == 2_000_005
}
