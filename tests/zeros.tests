// Has the operator zero the baseline in the middle of a run.

import ../fractions { Order }
import ./runs { Run, Setup }

const filtered = Setup { spike_width: 1 }

fn Run.zero_at(edit self, volume: Int) {
  @pump_to(volume)
  @director.zero()
}

// Lists whether a zero ended each peak.
fn Run.zeroed(self) -> List<Bool> {
  @director.map().peaks.map(found => found.peak.was_ended_by_zero)
}

const step_up: List<Int> = [0, 0, 0, 100]

test "a zero ends a step up, and a second one changes nothing" {
  var run = Run(step_up)
  for _ in 0..each(1, 2) { run.zero_at(100) }
  expect run.director.baseline() == 100 and not run.director.order().is_blend_held

  run.pump_to(300)
  expect run.peaks() == [(20, 100)] and run.zeroed() == [true]
  expect run.tubes() == [(55, 135)] and run.places() == ["1-1"]
  expect run.director.map().waste == 220 and run.gradient_volume() == 230
}

test "with no zero, a step up is collected for good" {
  var run = Run(step_up)
  run.pump_to(300)
  expect run.peaks() == [(20, none)] and run.zeroed() == [false]
  expect run.tubes().size == 3
  expect run.gradient_volume() == 30
}

test "a compound after a zero is measured from the new baseline" {
  var run = Run([0, 0, 0] + List.filled(12, 100) + [150, 190, 140, 100])
  run.zero_at(100)
  run.pump_to(300)
  expect run.peaks() == [(20, 100), (140, 180)] and run.zeroed() == [true, false]
  expect not run.director.map().peaks[1].peak.overlaps_previous
  expect run.tubes() == [(55, 135), (175, 215)] and run.places() == ["1-1", "1-2"]
  expect run.gradient_volume() == 180
}

test "a zero ends the recovery from a dip with a flat bottom" {
  var run = Run([0, 0, 0, -100, -100, -100, -100, 0])
  run.pump_to(120)
  expect run.director.baseline() == -100
  run.director.zero()
  expect run.director.baseline() == 0

  run.pump_to(300)
  expect run.peaks() == [(60, 120)] and run.zeroed() == [true]
  expect run.tubes() == [(95, 155)] and run.places() == ["1-1"]
  expect run.gradient_volume() == 250
}

test "a zero takes the filtered reading, and not a bubble that has just come" {
  var run = Run([0, 0, 0] + List.filled(7, 100) + [5000, 100], filtered)
  run.zero_at(100)
  expect run.director.baseline() == 100

  run.pump_to(300)
  expect run.peaks() == [(20, 90)] and run.zeroed() == [true]
  expect run.tubes() == [(55, 125)] and run.places() == ["1-1"]
  expect run.gradient_volume() == 240
}

const low_compound: List<Int> = [0, 0, 0, -100, -100, -50, -10, -60, -100]

test "a zero lowers the baseline at once, which shows a compound after a step down" {
  var run = Run(low_compound)
  run.zero_at(30)
  expect run.director.baseline() == -100

  run.pump_to(300)
  expect run.peaks() == [(40, 80)] and run.zeroed() == [false]
  expect run.tubes() == [(75, 115)] and run.places() == ["1-1"]
}

test "with no zero, a compound right after a step down passes for part of a dip" {
  var run = Run(low_compound)
  run.pump_to(300)
  expect run.peaks().is_empty()
}

test "after a zero, the pump still waits for a tube for what's in the tubing" {
  var run = Run(step_up, Setup { tube_count: 1, capacity: 40 })
  run.pump_to(90)
  expect run.director.order().pump == :pause_for_tubes
  run.director.zero()
  expect run.director.order() is Order { pump: :pause_for_tubes, is_blend_held: false, .. }

  run.director.load_rack(2, 99, 100)
  run.pump_to(300)
  expect run.peaks() == [(20, 90)] and run.zeroed() == [true]
  expect run.tubes() == [(55, 90), (90, 125)] and run.places() == ["1-1", "2-1"]
  expect run.director.map().peaks.map(found => (found.collected, found.wasted)) == [(70, 0)]
}

test "a zero on a real compound sends the rest of it to waste" {
  var run = Run([0, 0, 50, 90, 40, 0])
  run.zero_at(30)
  run.pump_to(300)
  expect run.peaks() == [(10, 30)] and run.zeroed() == [true]
  expect run.tubes() == [(45, 65)] and run.places() == ["1-1"]
  expect run.director.map().waste == 280
  expect run.director.baseline() == 0 and run.gradient_volume() == 290
}

test "a zero doesn't end a pause for a reading, or stand in for the one that's due" {
  var run = Run(step_up)
  run.pump_to(100)
  run.force_to(110)
  run.director.zero()
  expect run.director.order() is Order { pump: :pause_for_reading, is_blend_held: false, .. }

  run.director.report_reading(150)
  expect run.director.order().pump == :run
  expect run.peaks() == [(20, 100), (100, none)] and run.zeroed() == [true, false]
}

test "a zero is refused until a filtered reading has come" {
  var run = Run([0], filtered)
  expect run.director.zero() fails :no_filtered_reading
  for volume in [0, 10] {
    run.pump_to(volume)
    before = (run.director.order(), run.director.baseline(), run.director.map())
    expect run.director.zero() fails :no_filtered_reading
    expect (run.director.order(), run.director.baseline(), run.director.map()) == before
  }

  run.zero_at(20)
}

test "a zero is refused after `finish`, whether or not a filtered reading has come" {
  var run = Run(each(step_up[..1], step_up[..]), filtered)
  run.pump_to(each(0, 10, 20, 100))
  run.director.finish()
  before = (run.director.order(), run.director.baseline(), run.director.map())
  expect run.director.zero() fails :after_finish
  expect (run.director.order(), run.director.baseline(), run.director.map()) == before
}

// A stretch of readings that changes steadily, after a jump. These make peaks, valleys, dips, steps
// and drift, and the gentle ones make noise.
type Stretch { jump: i8, is_gentle: Bool, slope: Slope, length: Length }
type Slope = Int where -2 <= it <= 2
type Length = Int where 1 <= it <= 12
type Width = Int where 0 <= it <= 2

fn signals_of(stretches: [Stretch], start: Int) -> List<Int> {
  var signals = List<Int>(), signal = start
  for stretch in stretches {
    signal += if stretch.is_gentle { stretch.jump / 16 } else { stretch.jump }
    for _ in 0..stretch.length {
      signal += stretch.slope
      signals.push(signal)
    }
  }

  signals
}

// Returns a run that has just read the last of these stretches, with its filter full.
fn run_through(stretches: [Stretch], spike_width: Width) -> Run {
  setup = Setup { max_drift: each(0, 100, 1000), spike_width, tube_count: 1_000_000 }
  signals = List.filled(2 * spike_width + 1, 0) + signals_of(stretches, 0)
  var run = Run(signals, setup)
  run.pump_to(10 * (signals.size - 1))
  run
}

test "whatever came before, solvent at the zeroed signal goes to waste, and the gradient moves on" (
  before: List<Stretch>,
  spike_width: Width,
) {
  // The last signal repeats, and the zero comes as soon as that's out of the filter.
  var run = run_through(before, spike_width)
  zeroed_at = run.pumped
  run.zero_at(zeroed_at + 10 * spike_width)
  (peaks, zeroed) = (run.peaks(), run.zeroed())
  held_volume = run.pumped - run.gradient_volume()

  run.pump_to(zeroed_at + 500)
  expect run.peaks() == peaks and run.zeroed() == zeroed
  expect run.gradient_volume() == run.pumped - held_volume
  expect run.director.map().tubes.all(mapped => mapped.tube.to <= zeroed_at + 35)
}

test "a zero changes no tube and no peak that has ended, and a second one changes nothing" (
  before: List<Stretch>,
  spike_width: Width,
) {
  var run = run_through(before, spike_width)
  (tubes, places, was) = (run.tubes(), run.places(), run.director.map())
  run.director.zero()
  now = run.director.map()
  expect run.tubes() == tubes and run.places() == places
  expect now.waste == was.waste and now.peaks.size == was.peaks.size
  for index, found in was.peaks {
    if found.peak.end is not none { expect now.peaks[index] == found }
    expect now.peaks[index].peak.was_ended_by_zero == (found.peak.end is none)
  }

  (order, baseline) = (run.director.order(), run.director.baseline())
  run.director.zero()
  expect (run.director.order(), run.director.baseline(), run.director.map())
    == (order, baseline, now)
}

test "after a zero, peaks are found as in a run whose first filtered reading was that one" (
  before: List<Stretch>,
  after: List<Stretch>,
  spike_width: Width,
) {
  var run = run_through(before, spike_width)
  run.director.zero()
  earlier = run.director.map().peaks.size

  // This run gets its first reading so late that it has only just filled its filter by now.
  first = run.signals.size - 1
  run.signals += signals_of(after, run.signals[first])
  var fresh = Run(run.signals, run.setup)
  fresh.force_to(run.pumped - 20 * spike_width)

  for index in first..run.signals.size {
    run.pump_to(10 * index)
    fresh.pump_to(10 * index)
    expect run.director.baseline() == fresh.director.baseline()
    expect run.director.order().is_blend_held == fresh.director.order().is_blend_held
  }

  expect run.director.map().peaks[earlier..].map(found => found.peak)
    == fresh.director.map().peaks.map(found => found.peak)
}
