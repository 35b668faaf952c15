// Has the operator zero the baseline in the middle of a run.

import ../fractions { Director, Order, Settings }
import ../src/gradient { GradientPoint }
import ../src/peaks { Detection }
import ../src/routing { Plumbing }
import ../src/units { Volume }

const settings = Settings {
  plumbing: Plumbing { tubing_volume: 35, overrun_volume: 5 },
  detection: Detection { threshold: 10, valley_depth: 20, max_drift: 0, settle_volume: 20 },
  spike_width: 0,
  max_unread_volume: 10,
}

const filtered = Settings { ..settings, spike_width: 1 }

// The signals are 10 µL apart, and the last one repeats.
type Run { director: Director, settings: Settings, signals: List<Int>, pumped: Int = 0 }

fn Run.new(
  signals: [Int],
  chosen: Settings = settings,
  tube_count: Int = 99,
  capacity: Int = 100,
) -> Run {
  var director = Director.new(chosen, [GradientPoint { volume: 0, blend: 0 }])
  director.load_rack(1, tube_count, capacity)
  Run { director, settings: chosen, signals }
}

// Obeys every order until `volume` has been pumped, and any reading there has been reported.
fn Run.pump_to(edit self, volume: Int) {
  loop {
    if @pumped % 10 == 0 {
      @director.report_reading(i32(@signals[min(@pumped / 10, @signals.size - 1)]))
    }

    if @pumped == volume { return }
    order = @director.order()
    expect order.pump == :run
    @pumped = min(order.until, volume)
    @director.report_volume(@pumped)
  }
}

fn Run.zero_at(edit self, volume: Int) {
  @pump_to(volume)
  @director.zero()
}

// Lists each peak's start and end, and whether a zero ended it.
fn Run.peaks(self) -> List<(Volume, Volume?, Bool)> {
  @director.map().peaks.map(found => {
    (found.peak.start, found.peak.end, found.peak.was_ended_by_zero)
  })
}

fn Run.tubes(self) -> List<Text> {
  @director.map().tubes.map(mapped => {
    tube = mapped.tube
    "{tube.place.rack}-{tube.place.position}: {tube.from} to {tube.to}"
  })
}

fn Run.gradient_volume(self) -> Volume { @director.order().gradient_volume }

const step_up: List<Int> = [0, 0, 0, 100]

test "a zero ends a step up, and a second one changes nothing" {
  var run = Run(step_up)
  for _ in 0..each(1, 2) { run.zero_at(100) }
  expect run.director.baseline() == 100 and not run.director.order().is_blend_held

  run.pump_to(300)
  expect run.peaks() == [(20, 100, true)] and run.tubes() == ["1-1: 55 to 135"]
  expect run.director.map().waste == 220 and run.gradient_volume() == 230
}

test "with no zero, the step is collected for good" {
  var run = Run(step_up)
  run.pump_to(300)
  expect run.peaks() == [(20, none, false)] and run.tubes().size == 3
  expect run.gradient_volume() == 30
}

test "a compound after a zero is measured from the new baseline" {
  var run = Run([0, 0, 0] + List.filled(12, 100) + [150, 190, 140, 100])
  run.zero_at(100)
  run.pump_to(300)
  expect run.peaks() == [(20, 100, true), (140, 180, false)]
  expect not run.director.map().peaks[1].peak.overlaps_previous
  expect run.tubes() == ["1-1: 55 to 135", "1-2: 175 to 215"] and run.gradient_volume() == 180
}

test "a zero ends the recovery from a dip with a flat bottom" {
  var run = Run([0, 0, 0, -100, -100, -100, -100, 0])
  run.pump_to(120)
  expect run.director.baseline() == -100
  run.director.zero()
  expect run.director.baseline() == 0

  run.pump_to(300)
  expect run.peaks() == [(60, 120, true)] and run.tubes() == ["1-1: 95 to 155"]
  expect run.gradient_volume() == 250
}

test "a zero takes the filtered reading, and not a bubble that has just come" {
  var run = Run([0, 0, 0] + List.filled(7, 100) + [5000, 100], filtered)
  run.zero_at(100)
  expect run.director.baseline() == 100

  run.pump_to(300)
  expect run.peaks() == [(20, 90, true)] and run.tubes() == ["1-1: 55 to 125"]
  expect run.gradient_volume() == 240
}

const low_compound: List<Int> = [0, 0, 0, -100, -100, -50, -10, -60, -100]

test "a zero lowers the baseline at once, which shows a compound after a step down" {
  var run = Run(low_compound)
  run.zero_at(30)
  expect run.director.baseline() == -100

  run.pump_to(300)
  expect run.peaks() == [(40, 80, false)] and run.tubes() == ["1-1: 75 to 115"]
}

test "with no zero, that compound passes for part of a dip" {
  var run = Run(low_compound)
  run.pump_to(300)
  expect run.peaks().is_empty()
}

test "after a zero, the pump still waits for a tube for what's in the tubing" {
  var run = Run(step_up, tube_count: 1, capacity: 40)
  run.pump_to(90)
  expect run.director.order().pump == :pause_for_tubes
  run.director.zero()
  expect run.director.order() is Order { pump: :pause_for_tubes, is_blend_held: false, .. }

  run.director.load_rack(2, 99, 100)
  run.pump_to(300)
  expect run.peaks() == [(20, 90, true)] and run.tubes() == ["1-1: 55 to 90", "2-1: 90 to 125"]
  expect run.director.map().peaks.map(found => (found.collected, found.wasted)) == [(70, 0)]
}

test "a zero on a real compound sends the rest of it to waste" {
  var run = Run([0, 0, 50, 90, 40, 0])
  run.zero_at(30)
  run.pump_to(300)
  expect run.peaks() == [(10, 30, true)] and run.tubes() == ["1-1: 45 to 65"]
  expect run.director.map().waste == 280
  expect run.director.baseline() == 0 and run.gradient_volume() == 290
}

test "a zero doesn't end a pause for a reading, or stand in for the one that's due" {
  var run = Run(step_up)
  run.pump_to(100)
  run.director.report_volume(110)
  run.director.zero()
  expect run.director.order() is Order { pump: :pause_for_reading, is_blend_held: false, .. }

  run.director.report_reading(150)
  expect run.director.order().pump == :run
  expect run.peaks() == [(20, 100, true), (100, none, false)]
}

test "a zero is refused until a filtered reading has come" {
  var run = Run([0], filtered)
  expect run.director.zero() fails :no_filtered_reading
  for volume in [0, 10] {
    run.pump_to(volume)
    before = (run.director.order(), run.director.baseline(), run.director.map())
    expect run.director.zero() fails :no_filtered_reading
    expect (run.director.order(), run.director.baseline(), run.director.map()) == before
  }

  run.zero_at(20)
}

test "and after `finish`, whether or not one has come" {
  var run = Run(each(step_up[..1], step_up[..]), filtered)
  run.pump_to(each(0, 10, 20, 100))
  run.director.finish()
  before = (run.director.order(), run.director.baseline(), run.director.map())
  expect run.director.zero() fails :after_finish
  expect (run.director.order(), run.director.baseline(), run.director.map()) == before
}

// A stretch of readings that changes steadily, after a jump. These make peaks, valleys, dips, steps
// and drift, and the gentle ones make noise.
type Stretch { jump: i8, is_gentle: Bool, slope: Slope, length: Length }
type Slope = Int where -2 <= it <= 2
type Length = Int where 1 <= it <= 12
type Width = Int where 0 <= it <= 2

fn signals_of(stretches: [Stretch], start: Int) -> List<Int> {
  var signals = List<Int>(), signal = start
  for stretch in stretches {
    signal += if stretch.is_gentle { stretch.jump / 16 } else { stretch.jump }
    for _ in 0..stretch.length {
      signal += stretch.slope
      signals.push(signal)
    }
  }

  signals
}

// Returns a run that has just read the last of these stretches, with its filter full.
fn run_through(stretches: [Stretch], spike_width: Width) -> Run {
  detection = Detection { ..settings.detection, max_drift: each(0, 100, 1000) }
  signals = List.filled(2 * spike_width + 1, 0) + signals_of(stretches, 0)
  var run = Run(signals, Settings { ..settings, detection, spike_width }, tube_count: 1_000_000)
  run.pump_to(10 * (signals.size - 1))
  run
}

test "whatever came before, solvent at the zeroed level goes to waste, and the gradient moves on" (
  before: List<Stretch>,
  spike_width: Width,
) {
  // The last signal repeats, and the zero comes as soon as that's out of the filter.
  var run = run_through(before, spike_width)
  zeroed_at = run.pumped
  run.zero_at(zeroed_at + 10 * spike_width)
  (peaks, held_volume) = (run.peaks(), run.pumped - run.gradient_volume())

  run.pump_to(zeroed_at + 500)
  expect run.peaks() == peaks and run.gradient_volume() == run.pumped - held_volume
  expect run.director.map().tubes.all(mapped => mapped.tube.to <= zeroed_at + 35)
}

test "a zero changes no tube and no peak that has ended, and a second one changes nothing" (
  before: List<Stretch>,
  spike_width: Width,
) {
  var run = run_through(before, spike_width)
  (tubes, was) = (run.tubes(), run.director.map())
  run.director.zero()
  now = run.director.map()
  expect run.tubes() == tubes and now.waste == was.waste and now.peaks.size == was.peaks.size
  for index, found in was.peaks {
    if found.peak.end is not none { expect now.peaks[index] == found }
    expect now.peaks[index].peak.was_ended_by_zero == (found.peak.end is none)
  }

  (order, baseline) = (run.director.order(), run.director.baseline())
  run.director.zero()
  expect (run.director.order(), run.director.baseline(), run.director.map())
    == (order, baseline, now)
}

test "after a zero, peaks are found as in a run whose first filtered reading was that one" (
  before: List<Stretch>,
  after: List<Stretch>,
  spike_width: Width,
) {
  var run = run_through(before, spike_width)
  run.director.zero()
  earlier = run.director.map().peaks.size

  // This run gets its first reading so late that it has only just filled its filter by now.
  first = run.signals.size - 1
  run.signals += signals_of(after, run.signals[first])
  var fresh = Run(run.signals, run.settings, tube_count: 1_000_000)
  fresh.pumped = run.pumped - 20 * spike_width
  fresh.director.report_volume(fresh.pumped)

  for index in first..run.signals.size {
    run.pump_to(10 * index)
    fresh.pump_to(10 * index)
    expect run.director.baseline() == fresh.director.baseline()
    expect run.director.order().is_blend_held == fresh.director.order().is_blend_held
  }

  expect run.director.map().peaks[earlier..].map(found => found.peak)
    == fresh.director.map().peaks.map(found => found.peak)
}
