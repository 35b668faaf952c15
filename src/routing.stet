// Decides where the liquid at the outlet goes, and for how long.

import ./choices { Choices }
import ./collector { Collector, Tube }
import ./peaks { Peak, are_in_order }
import ./stretches { stretch_at }
import ./units { PositiveVolume, Volume }

pub data Plumbing {
  // The microliters between the detector and the outlet.
  tubing_volume: Volume,
  // How far the pump may run past an order before it's stopped or switched. This much room is left
  // in every tube.
  overrun_volume: Volume,
}

// The liquid goes to `tube`, or else to the waste, up to the pumped volume `until`.
pub data Route { tube: Tube?, until: Int, needs_tubes: Bool = false }

// Returns the route for the next microliter, which never lasts past the pumped volume `limit`.
pub fn route(
  collector: Collector,
  choices: Choices,
  peaks: [Peak],
  plumbing: Plumbing,
  limit: Int,
) -> Route {
  proved require are_in_order(peaks)

  (pumped, delay) = (collector.pumped, plumbing.tubing_volume)
  stretch = stretch_at(max(pumped - delay, 0), choices, peaks)
  until = if stretch.span.end is some(end) { min(limit, end + delay) } else { limit }
  size = stretch.tube_size else return Route { tube: none, until }

  // What was in the tubing at the start comes out before the first stretch.
  arrives = stretch.span.start + delay
  if pumped < arrives { return Route { tube: none, until: min(limit, arrives) } }

  tube = tube_for(collector, arrives, size, plumbing) else return hold(collector, plumbing)
  Route { tube, until: min(until, filled_at(tube, size, plumbing)) }
}

// Returns the pumped volume at which a tube only has room left for an overrun.
fn full_at(tube: Tube, plumbing: Plumbing) -> Int {
  tube.from + tube.capacity - plumbing.overrun_volume
}

// Returns the pumped volume at which a tube has all that may be ordered of a liquid with this size.
fn filled_at(tube: Tube, size: PositiveVolume, plumbing: Plumbing) -> Int {
  min(tube.from + size, full_at(tube, plumbing))
}

// A tube that was started before the stretch arrived has something else in it.
fn tube_for(collector: Collector, arrives: Int, size: PositiveVolume, plumbing: Plumbing) -> Tube? {
  if collector.current_tube() is some(tube)
      and tube.from >= arrives
      and collector.pumped < filled_at(tube, size, plumbing) {
    return tube
  }

  collector.fresh_tube()
}

// Stops for want of tubes. The outlet stays over a tube that has any room, to catch what comes out
// while the pump slows down.
fn hold(collector: Collector, plumbing: Plumbing) -> Route {
  if collector.current_tube() is some(tube) and tube.volume() < tube.capacity {
    return Route { tube, until: min(collector.pumped, full_at(tube, plumbing)), needs_tubes: true }
  }

  Route { tube: none, until: collector.pumped, needs_tubes: true }
}
