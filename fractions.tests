import ./src/collector { Place }
import ./src/tube_map { Share }

const settings = Settings {
  plumbing: Plumbing { tubing_volume: 35, overrun_volume: 5 },
  detection: Detection { threshold: 10, valley_depth: 20, max_drift: 0, settle_volume: 20 },
  spike_width: 0,
  max_unread_volume: 10,
}

// The blend rises by 1 for each microliter.
const ramp: List<GradientPoint> = [
  GradientPoint { volume: 0, blend: 0 },
  GradientPoint { volume: 10_000, blend: 10_000 },
]

// Read every 10 µL, these are peaks from 10 to 40 µL and from 40 to 70.
const overlapping: List<Signal> = [0, 0, 50, 90, 40, 200, 70, 0, 0, 0, 0, 0, 0, 0, 0]

fn tube(rack: Int, position: Int) -> Outlet { :tube(Place { rack, position }) }

fn with_rack(tube_count: Int, capacity: Int) -> Director {
  var director = Director.new(settings, ramp)
  director.load_rack(1, tube_count, capacity)
  director
}

// Obeys the orders, with a reading every 10 µL, until it's told to stop or the signals run out.
fn Director.obey(edit self, signals: [Signal]) {
  loop {
    if @collector.pumped % 10 == 0 and signals.get(@collector.pumped / 10) is some(signal) {
      @report_reading(signal)
    }

    order = @order()
    if order.pump is not :run { return }
    @report_volume(order.until)
  }
}

fn Director.filled(self) -> List<(Outlet, Volume, Volume)> {
  @collector.tubes.map(used => (Outlet.tube(used.place), used.from, used.to))
}

test "overlapping peaks get a tube each, one tubing volume after they were seen" {
  var director = with_rack(9, 100)
  director.obey(overlapping)
  expect director.filled() == [(tube(1, 1), 45, 75), (tube(1, 2), 75, 105)]
  expect director.collector.waste == 90 and director.baseline() == 0
  expect director.map().tubes.map(used => used.shares)
    == [[Share { peak: 0, volume: 30 }], [Share { peak: 1, volume: 30 }]]
}

test "the pump pauses when the tubes run out, and the peak goes on in the next rack" {
  var director = with_rack(1, 25)
  director.obey(overlapping)
  expect director.order()
    is Order { pump: :pause_for_tubes, until: 65, tubes_left: 0, outlet: :tube(_), .. }

  director.report_volume(68)  // The pump slows down.
  director.remove_rack()
  expect director.order() is Order { pump: :pause_for_tubes, outlet: :waste, .. }
  director.load_rack(2, 9, 100)
  director.obey(overlapping)
  expect director.filled() == [(tube(1, 1), 45, 68), (tube(2, 1), 68, 75), (tube(2, 2), 75, 105)]
}

test "a rack that's lifted and put back goes on with the same tube" {
  var director = with_rack(9, 100)
  director.obey(overlapping[..5])
  director.remove_rack()
  director.load_rack(1, 9, 100)
  director.obey(overlapping)
  expect director.filled() == [(tube(1, 1), 45, 75), (tube(1, 2), 75, 105)]
}

test "the blend is held through overlapping peaks, and then goes on from where it was" {
  var director = with_rack(9, 100), blends = List<(Blend, Bool)>()
  for index, signal in overlapping[..12] {
    director.report_volume(10 * index)
    director.report_reading(signal)
    blends.push((director.order().blend, director.order().is_blend_held))
  }

  expect blends[..2] == [(0, false), (10, false)]
  expect blends[2..9].all(blend => blend == (20, true))
  expect blends[9..] == [(20, false), (30, false), (40, false)]
}

test "ending the run in a peak still collects what's in the tubing" {
  var director = with_rack(9, 100)
  director.obey(overlapping[..4])
  director.finish()
  director.obey(overlapping)  // These readings come too late to count.
  director.finish()
  expect director.order() is Order { pump: :finished, outlet: :waste, blend: 20, .. }
  expect director.filled() == [(tube(1, 1), 45, 75)] and director.collector.pumped == 75
}

test "a run that's ending still waits for tubes" {
  var director = Director.new(settings, ramp)
  director.obey(overlapping[..4])
  director.finish()
  director.obey([])
  expect director.order() is Order { pump: :pause_for_tubes, until: 45, .. }
}

test "a run with no peak in the tubing is finished at once" {
  var director = with_rack(9, 100)
  director.obey(overlapping[..each(0, 2, overlapping.size)])
  director.finish()
  expect director.order().pump == :finished
}

test "the pump waits for the detector" {
  var director = with_rack(9, 100)
  expect director.order().pump == :pause_for_reading
  director.obey([0, 0, 0])
  expect director.order() is Order { pump: :pause_for_reading, until: 30, .. }
  director.report_reading(0)
  expect director.order() is Order { pump: :run, until: 40, .. }
}

test "a pump that ignores its order is booked where the liquid really went" {
  var director = with_rack(9, 100)
  director.obey(overlapping[..5])
  director.report_volume(500)
  expect director.filled() == [(tube(1, 1), 45, 500)]
  expect director.order().outlet == tube(1, 2)
}

test "a bad report is refused" {
  var director = with_rack(9, 100)
  director.obey(overlapping)
  expect director.report_volume(each(149, -1, Int.min_value())) fails :volume_went_back
  expect director.report_volume(1_000_000_000_001) fails :volume_too_large
  expect director.load_rack(2, 0, 100) fails :unusable_rack
  expect director.load_rack(2, 9, 5) fails :unusable_rack
  expect director.load_rack(2, 9, Int.max_value()) fails :volume_too_large
  expect director.load_rack(1, 1, 100) fails :rack_differs
}

// After these, 60 µL have been pumped, and the order runs until 70.
fn in_a_peak() -> Director {
  var director = with_rack(99, 100)
  for index, signal in [0, 0, 50, 100, 50, 0, 0] {
    if index == 5 { director.report_volume(45) }
    director.report_volume(10 * index)
    director.report_reading(i32(signal))
  }

  director
}

test "a wild volume is refused, and the run goes on from the next true one" {
  var director = in_a_peak()
  before = (director.order(), director.map())
  expect director.order().until == 70
  expect director.report_volume(each(4_294_967_295, 1_000_076)) fails :volume_too_large
  expect (director.order(), director.map()) == before

  director.report_volume(70)
  expect director.filled() == [(tube(1, 1), 45, 70)]
}

test "one that's no more than a liter past the order and the overrun is booked" {
  var director = in_a_peak()
  director.report_volume(1_000_075)
  expect director.filled() == [(tube(1, 1), 45, 1_000_075)]
  expect director.map().tubes[0].has_overflowed
}

// The last order's `until` is where collecting ended, which here is two liters back.
test "a pump that coasts is believed, however long after the last peak the run is ended" {
  var director = Director.new(Settings { ..settings, max_unread_volume: 2_000_000 }, ramp)
  director.report_reading(0)
  director.report_volume(2_000_000)
  director.finish()
  for pumped in [2_000_000, 2_000_005] { director.report_volume(pumped) }
  expect director.report_volume(2_000_006) fails :volume_too_large
  expect director.map().waste == 2_000_005
}
