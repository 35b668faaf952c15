// Runs a list of readings past a Director, with a pump that obeys each order exactly.

import ../fractions { Director, Settings }
import ../src/gradient { GradientPoint }
import ../src/peaks { Detection }
import ../src/routing { Plumbing }
import ../src/units { Volume }

pub data Setup {
  settings: Settings,
  // The microliters between readings.
  interval: Int,
  capacity: Int,
}

pub const small = Setup {
  settings: Settings {
    plumbing: Plumbing { tubing_volume: 35, overrun_volume: 5 },
    detection: Detection { threshold: 10, valley_depth: 20, max_drift: 0, settle_volume: 20 },
    spike_width: 0,
    max_unread_volume: 10,
  },
  interval: 10,
  capacity: 100,
}

pub const demo = Setup {
  settings: Settings {
    plumbing: Plumbing { tubing_volume: 600, overrun_volume: 50 },
    detection: Detection { threshold: 50, valley_depth: 60, max_drift: 30, settle_volume: 400 },
    spike_width: 2,
    max_unread_volume: 100,
  },
  interval: 25,
  capacity: 1500,
}

// Returns the demo's readings of bell curves, each with a center and a height.
pub fn bells(compounds: [(Int, Int)]) -> List<Int> {
  List.filled_by(400, index => {
    var signal = 0.0
    for (center, height) in compounds {
      widths = F64(demo.interval * index - center) / 300.0
      signal += F64(height) * (-0.5 * widths * widths).exp()
    }

    signal.floor().to_int() else panic("the signal isn't finite")
  })
}

pub type Run { pub readonly director: Director }

// The last signal repeats until any peak has had time to end and leave the tubing.
pub fn Run.new(setup: Setup, signals: [Int]) -> Run {
  Setup { settings, interval, capacity } = setup
  var director = Director.new(settings, [GradientPoint { volume: 0, blend: 0 }]), pumped = 0
  director.load_rack(1, 99, capacity)

  wait = settings.detection.settle_volume + settings.plumbing.tubing_volume
  while pumped <= interval * (signals.size + settings.spike_width) + wait {
    index = pumped / interval
    if pumped % interval == 0 {
      director.report_reading(i32(signals[min(index, signals.size - 1)]))
    }

    order = director.order()
    expect order.pump == :run
    pumped = min(order.until, (index + 1) * interval)
    director.report_volume(pumped)
  }

  Run { director }
}

pub fn Run.peaks(self) -> List<(Volume, Volume?)> {
  @director.map().peaks.map(found => (found.peak.start, found.peak.end))
}

pub fn Run.tubes(self) -> List<(Volume, Volume)> {
  @director.map().tubes.map(mapped => (mapped.tube.from, mapped.tube.to))
}
