// Runs dips below the baseline past the detector, and checks that solvent still goes to waste and
// compounds to tubes.

import ../fractions { Director, Settings }
import ../src/gradient { GradientPoint }
import ../src/peaks { Detection }
import ../src/routing { Plumbing }
import ../src/units { Volume }

type Run { director: Director, interval: Int, pumped: Int = 0 }

fn Run.new(settings: Settings, interval: Int, capacity: Int) -> Run {
  var director = Director.new(settings, [GradientPoint { volume: 0, blend: 0 }])
  director.load_rack(1, 1000, capacity)
  Run { director, interval }
}

// Obeys every order until `volume` has been pumped. The last signal repeats.
fn Run.pump_to(edit self, volume: Int, signals: [Int]) {
  loop {
    index = @pumped / @interval
    if @pumped % @interval == 0 {
      @director.report_reading(i32(signals[min(index, signals.size - 1)]))
    }

    if @pumped == volume { return }
    order = @director.order()
    expect order.pump == :run
    @pumped = min(min(order.until, (index + 1) * @interval), volume)
    @director.report_volume(@pumped)
  }
}

fn Run.spans(self) -> List<(Volume, Volume?)> {
  @director.map().peaks.map(found => (found.peak.start, found.peak.end))
}

// Reads signals that are 10 µL apart, for at least 300 µL. By then the gradient has to be moving.
fn run_of(signals: [Int], max_drift: Int = 0) -> Run {
  settings = Settings {
    plumbing: Plumbing { tubing_volume: 35, overrun_volume: 5 },
    detection: Detection { threshold: 10, valley_depth: 20, max_drift, settle_volume: 20 },
    spike_width: 0,
    max_unread_volume: 10,
  }

  var run = Run(settings, 10, 100)
  run.pump_to(max(300, 10 * (signals.size - 1)), signals)
  expect not run.director.order().is_blend_held
  run
}

fn triangle(volume: Int, from: Int, to: Int, height: Int) -> Int {
  height * max(0, 2 * min(volume - from, to - volume)) / (to - from)
}

test "a solvent front that swings up and down doesn't swallow the compound after it" {
  settings = Settings {
    plumbing: Plumbing { tubing_volume: 600, overrun_volume: 40 },
    detection: Detection {
      threshold: 2000,
      valley_depth: 2000,
      max_drift: each(100, 0),
      settle_volume: 1500,
    },
    spike_width: 2,
    max_unread_volume: 200,
  }

  signals = List.filled_by(2501, index => {
    front = triangle(40 * index, 11_400, 12_600, 36_000)
    dip = triangle(40 * index, 12_600, 13_800, -18_000)
    front + dip + triangle(40 * index, 57_000, 63_000, 750_000)
  })

  var run = Run(settings, 40, 12_000)
  run.pump_to(17_000, signals)
  expect not run.director.order().is_blend_held

  run.pump_to(100_000, signals)
  expect run.spans() is [(11_400, some(0..=14_000)), (57_000, some(63_000))]
  expect run.director.map().tubes.size == 2 and run.director.baseline() == 0
}

test "the recovery from a dip right after a peak isn't a peak" {
  run = run_of([0, 0, 50, 90, 40, -200, -500, -200, 0])
  expect run.spans() is [(10, some(50..=80))] and run.director.baseline() == 0
}

test "nor is it before the peak is known to have ended" {
  run = run_of([0, 0, 50, 90, 40, 0, -200, -500, -200, 0])
  expect run.spans() is [(10, some(50..=90))] and run.director.baseline() == 0
}

test "nor is it between peaks" {
  run = run_of([0, 0, -200, -500, -200, 0])
  expect run.spans().is_empty() and run.director.baseline() == 0
}

test "a compound that rises out of a dip is a peak of its own" {
  run = run_of([0, 0, 50, 90, -200, 0, 60, 120, 60, 0])
  expect run.spans() is [(10, some(_)), (40..=50, some(90))] and run.director.baseline() == 0
}

test "a long bubble splits a peak, and the second part still ends" {
  run = run_of([0, 0, 50, 200, -500, 150, 60, 0])
  expect run.spans() == [(10, 40), (40, 70)] and run.director.baseline() == 0
}

test "a signal that stays level down there is a step, and is followed" {
  run = run_of([0, 0, 50, 90, 40, -500, -500, -500, -500, -450, -500])
  expect run.spans() == [(10, 50), (80, 100)] and run.director.baseline() == -500
}
