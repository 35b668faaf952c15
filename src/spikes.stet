// Removes the short spikes that air bubbles cause, with a moving median. Unlike a mean, it leaves a
// peak's flanks exactly where they are.

import ./units { Reading }

// The most readings in a row that a spike may last. Each reading sorts twice that many.
pub type SpikeWidth = Int where 0 <= it <= 1000

pub type SpikeFilter { pub readonly width: SpikeWidth, pub readonly window: List<Reading> = [] }
  claim @window.size <= 2 * @width

pub fn SpikeFilter.new(width: SpikeWidth) -> SpikeFilter { SpikeFilter { width } }

// Takes a reading, and returns the cleaned one from `width` readings ago. That keeps its own
// volume, so the filter's lag doesn't move any switch. It's none until there are enough readings.
pub fn SpikeFilter.push(edit self, reading: Reading) -> Reading? {
  @window.push(reading)
  if @window.size <= 2 * @width { return none }

  signals = @window.map(neighbor => neighbor.signal).sorted()
  cleaned = Reading { volume: @window[@width].volume, signal: signals[@width] }
  _ = @window.remove(0)
  cleaned
}
