// Runs a list of readings past a Director, with a pump that obeys each order exactly.

import ../fractions { Director, Settings }
import ../src/detection { Detection }
import ../src/gradient { GradientPoint }
import ../src/routing { Plumbing }
import ../src/units { Volume }

pub fn point(volume: Volume, percent: Int) -> GradientPoint {
  GradientPoint { volume, blend: 100 * percent }
}

// The settings and the hardware. A test names only what differs from these.
pub data Setup {
  tubing_volume: Int = 35,
  overrun_volume: Int = 5,
  threshold: Int = 10,
  valley_depth: Int = 20,
  max_drift: Int = 0,
  settle_volume: Int = 20,
  spike_width: Int = 0,
  max_unread_volume: Int = 10,
  gradient: List<GradientPoint> = [point(0, 0), point(1000, 100)],
  // The microliters between readings.
  interval: Int = 10,
  // The tubes in rack 1. With 0, the run starts with no rack.
  tube_count: Int = 99,
  capacity: Int = 100,
}

// These are the settings of hosts/c/demo.c.
pub const demo = Setup {
  tubing_volume: 600,
  overrun_volume: 50,
  threshold: 50,
  valley_depth: 60,
  max_drift: 30,
  settle_volume: 400,
  spike_width: 2,
  max_unread_volume: 100,
  interval: 25,
  capacity: 1500,
}

pub fn Setup.settings(self) -> Settings {
  Settings {
    plumbing: Plumbing { tubing_volume: @tubing_volume, overrun_volume: @overrun_volume },
    detection: Detection {
      threshold: @threshold,
      valley_depth: @valley_depth,
      max_drift: @max_drift,
      settle_volume: @settle_volume,
    },
    spike_width: @spike_width,
    max_unread_volume: @max_unread_volume,
  }
}

pub type Run {
  pub director: Director,
  pub readonly setup: Setup,
  // What the detector reads at each interval from 0. The last one goes on repeating.
  pub signals: List<Int>,
  pub readonly pumped: Int = 0,
}

// Returns a run in which nothing has been pumped or read yet.
pub fn Run.new(signals: [Int], setup: Setup = Setup {}) -> Run {
  var director = Director.new(setup.settings(), setup.gradient)
  if setup.tube_count > 0 { director.load_rack(1, setup.tube_count, setup.capacity) }
  Run { director, setup, signals }
}

// Returns a run that has read all of its signals, and gone on until any peak has had time to end
// and leave the tubing.
pub fn Run.through(signals: [Int], setup: Setup = Setup {}) -> Run {
  wait = setup.settle_volume + setup.tubing_volume
  var run = Run(signals, setup)
  run.pump_to(setup.interval * (signals.size + setup.spike_width + wait / setup.interval + 1))
  run
}

// Obeys every order until `volume` has been pumped, and any reading there has been reported.
pub fn Run.pump_to(edit self, volume: Int) {
  @pump_toward(volume)
  expect @pumped == volume
  @report_any_reading()
}

// Obeys every order until one stops the pump, or `volume` has been pumped but not yet read.
pub fn Run.pump_toward(edit self, volume: Int) {
  while @pumped < volume {
    @report_any_reading()
    order = @director.order()
    if order.pump is not :run { return }

    // Where the Director asks for every reading, it's left to its orders to stop the pump for them.
    var stop = min(order.until, volume)
    if @setup.interval < @setup.max_unread_volume {
      stop = min(stop, (@pumped + 1).round_up(@setup.interval))
    }

    @force_to(stop)
  }
}

// Pumps on to `volume` in one go, whatever the order was.
pub fn Run.force_to(edit self, volume: Int) {
  @director.report_volume(volume)
  @pumped = volume
}

fn Run.report_any_reading(edit self) {
  if @pumped % @setup.interval != 0 { return }
  @director.report_reading(i32(@signals[min(@pumped / @setup.interval, @signals.size - 1)]))
}

// Lists each peak's start and end, as the detector saw them.
pub fn Run.peaks(self) -> List<(Volume, Volume?)> {
  @director.map().peaks.map(found => (found.peak.start, found.peak.end))
}

// Lists whether each peak overlaps the one before.
pub fn Run.overlaps(self) -> List<Bool> {
  @director.map().peaks.map(found => found.peak.overlaps_previous)
}

// Lists the pumped volumes between which each tube was filled.
pub fn Run.tubes(self) -> List<(Volume, Volume)> {
  @director.map().tubes.map(mapped => (mapped.tube.from, mapped.tube.to))
}

// Lists each of those tubes' rack and position, as in "1-2".
pub fn Run.places(self) -> List<Text> {
  @director.map().tubes.map(mapped => "{mapped.tube.place.rack}-{mapped.tube.place.position}")
}

pub fn Run.gradient_volume(self) -> Volume { @director.order().gradient_volume }
