// Decides where the liquid at the outlet goes, and for how long.

import ./collector { Collector, Tube }
import ./peaks { Peak }
import ./units { Volume }

pub data Plumbing {
  // The microliters between the detector and the outlet.
  tubing_volume: Volume,
  // How far the pump may run past an order before it's stopped or switched. This much room is left
  // in every tube.
  overrun_volume: Volume,
}

// The liquid goes to `tube`, or else to the waste, up to the pumped volume `until`.
pub data Route { tube: Tube?, until: Int, needs_tubes: Bool = false }

// Returns the route for the next microliter, which never lasts past the pumped volume `limit`.
pub fn route(collector: Collector, peaks: [Peak], plumbing: Plumbing, limit: Int) -> Route {
  (pumped, delay) = (collector.pumped, plumbing.tubing_volume)
  next = peaks.partition_point(peak => peak.is_before(pumped - delay))
  peak = peaks.get(next) else return Route { tube: none, until: limit }

  arrives = peak.start + delay
  if pumped < arrives { return Route { tube: none, until: min(limit, arrives) } }

  tube = tube_for_peak(collector, arrives, plumbing) else return hold(collector, plumbing)
  until = min(limit, full_at(tube, plumbing))
  Route { tube, until: if peak.end is some(end) { min(until, end + delay) } else { until } }
}

// Returns the pumped volume at which a tube is as full as it may be ordered.
fn full_at(tube: Tube, plumbing: Plumbing) -> Int {
  tube.from + tube.capacity - plumbing.overrun_volume
}

// A tube that was started before the peak arrived has something else in it.
fn tube_for_peak(collector: Collector, arrives: Int, plumbing: Plumbing) -> Tube? {
  if collector.current_tube() is some(tube)
      and tube.from >= arrives
      and collector.pumped < full_at(tube, plumbing) {
    return tube
  }

  collector.fresh_tube()
}

// Stops for want of tubes. The outlet stays over a tube that has any room, to catch what comes out
// while the pump slows down.
fn hold(collector: Collector, plumbing: Plumbing) -> Route {
  if collector.current_tube() is some(tube) and tube.volume() < tube.capacity {
    return Route { tube, until: min(collector.pumped, full_at(tube, plumbing)), needs_tubes: true }
  }

  Route { tube: none, until: collector.pumped, needs_tubes: true }
}
