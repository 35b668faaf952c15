// Finds the floors by which a valley's depth is measured, so that bubbles don't make a valley.
//
// Bubbles move the median along a flank, to a neighbor's signal, so two of them can make a valley
// in the filtered readings. They can't spoil `spike_width + 1` raw readings in a row, so those make
// a short floor. A real valley may have bubbles of its own, though, so a long floor of filtered
// readings will do too.

import ./units { Reading, Signal, Volume }

// The signal has been no higher than this since the volume `from`, which is too long to be bubbles.
pub data Floor { signal: Signal, from: Volume }

pub spec fn Floor.is_of(self, readings: [Reading]) -> Bool {
  readings.first()?.volume == @from
    and (every reading in readings { reading.signal <= @signal })
    and any reading in readings { reading.signal == @signal }
}

// Returns how many filtered readings make a long floor. With so many, the window of the middle one
// lies wholly between the two compounds.
pub fn long_floor_size(spike_width: Size) -> Int { 4 * spike_width }

pub type FloorFinder {
  // The latest filtered readings, as many as make a long floor.
  pub readonly filtered: List<Reading> = [],
}

pub fn FloorFinder.new() -> FloorFinder { FloorFinder {} }

// Takes a filtered reading and the window of raw ones around it, and returns the lower of the two
// floors that end at it.
pub fn FloorFinder.push(
  edit self,
  reading: Reading,
  window: [Reading],
  spike_width: Size,
) -> Floor {
  proved require window.size == 2 * spike_width + 1

  long_size = long_floor_size(spike_width)
  @filtered.push(reading)
  if @filtered.size > long_size { _ = @filtered.remove(0) }

  short = floor_of(window[..spike_width + 1])
  if long_size == 0 or @filtered.size < long_size { return short }

  long = floor_of(@filtered)
  if long.signal < short.signal { long } else { short }
}

fn floor_of(readings: [Reading]) -> Floor {
  proved require readings.size > 0
  claim result.is_of(readings)

  highest = readings.max_by(reading => reading.signal) else never
  Floor { signal: highest.signal, from: readings[0].volume }
}
