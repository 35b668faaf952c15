import ./choices { Choice }
import ./collector { Rack }
import ./fixtures { peak }

const plumbing = Plumbing { tubing_volume: 30, overrun_volume: 5 }
const only_peaks = Choices.new()

fn with_tubes(tube_count: Int) -> Collector {
  var collector = Collector.new()
  expect collector.load_rack(Rack { id: 1, tube_count, capacity: 105 })
  collector
}

// Follows the routes up to 1000 µL or a pause, and lists each one's tube (0 for waste) and end.
fn follow(
  edit collector: Collector,
  peaks: [Peak],
  choices: Choices = only_peaks,
) -> List<(Int, Int)> {
  var steps = List<(Int, Int)>()
  loop {
    next = route(collector, choices, peaks, plumbing, 1000)
    if next.until <= collector.pumped { return steps }
    steps.push((next.tube?.place.position else 0, next.until))
    if next.tube is some(tube) {
      collector.pour(tube, next.until)
    } else {
      collector.discard(next.until)
    }
  }
}

test "every switch is one tubing volume after the detector's" {
  var collector = with_tubes(9)
  expect follow(edit collector, [peak(0, 10), peak(100, 150), peak(150, 170)])
    == [(0, 30), (1, 40), (0, 130), (2, 180), (3, 200), (0, 1000)]
}

test "a long peak fills one tube after another, leaving room for the overrun" {
  var collector = with_tubes(9)
  expect follow(edit collector, [peak(100, 350)])
    == [(0, 130), (1, 230), (2, 330), (3, 380), (0, 1000)]
}

test "when the tubes run out, the outlet stays over the last one until it's brimming" {
  var collector = with_tubes(1)
  peaks = [peak(100, none)]
  expect follow(edit collector, peaks) == [(0, 130), (1, 230)]

  held = route(collector, only_peaks, peaks, plumbing, 1000)
  expect held == Route { tube: collector.tubes[0], until: 230, needs_tubes: true }
  collector.pour(collector.tubes[0], 235)
  expect route(collector, only_peaks, peaks, plumbing, 1000)
    == Route { tube: none, until: 235, needs_tubes: true }
}

test "no tubes are needed until a peak reaches the outlet" {
  var collector = Collector.new()
  expect follow(edit collector, [peak(100, 150)]) == [(0, 130)]
  expect route(collector, only_peaks, [peak(100, 150)], plumbing, 1000).needs_tubes
}

test "a valley that's found late is switched at once" {
  var collector = with_tubes(9)
  collector.discard(130)
  collector.pour(collector.fresh_tube() else panic("no tube"), 190)
  expect follow(edit collector, [peak(100, 150), peak(150, 200)]) == [(2, 230), (0, 1000)]
}

test "what was in the tubing at the start goes to waste in the same order as the first gap" {
  var collector = with_tubes(9)
  expect follow(edit collector, []) == [(0, 1000)]
}

fn all_in(peak_size: PositiveVolume, gap_size: PositiveVolume) -> Choices {
  var choices = Choices.new()
  choices.add(Choice { from: 0, mode: :collect_all, peak_size, gap_size })
  choices
}

test "a tube is ordered up to the size for its liquid, and still keeps room for the overrun" {
  var collector = with_tubes(6)
  expect follow(edit collector, [peak(150, 200)], all_in(20, 101))
    == [(0, 30), (1, 130), (2, 180), (3, 200), (4, 220), (5, 230), (6, 330)]
}

test "when the tubes run out in a gap, the last one catches what coasts, even past its size" {
  var collector = with_tubes(1)
  expect follow(edit collector, [], all_in(20, 60)) == [(0, 30), (1, 90)]
  collector.pour(collector.tubes[0], 95)
  expect route(collector, all_in(20, 60), [], plumbing, 1000)
    == Route { tube: collector.tubes[0], until: 95, needs_tubes: true }
}
