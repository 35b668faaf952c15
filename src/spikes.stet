// Removes the short spikes that air bubbles cause, with a moving median. Unlike a mean, it leaves a
// peak's flanks exactly where they are.

import ./units { Reading, Signal }

// The most readings in a row that a spike may last. Each reading sorts twice that many.
pub type SpikeWidth = Int where 0 <= it <= 1000

pub type SpikeFilter { pub readonly width: SpikeWidth, pub readonly window: List<Reading> = [] }
  claim @window.size <= 2 * @width

pub fn SpikeFilter.new(width: SpikeWidth) -> SpikeFilter { SpikeFilter { width } }

// Takes a reading, and returns the cleaned one from `width` readings ago. That keeps its own
// volume, so the filter's lag doesn't move any switch. It's none until there are enough readings.
pub fn SpikeFilter.push(edit self, reading: Reading) -> Reading? {
  spec recent = old @window + [reading]
  claim @width == old @width
  claim (result is none) == (recent.size <= 2 * @width)
  claim @window == if result is none { recent } else { recent[1..] }

  // It has the middle reading's volume, and no more than `width` readings on either side of its
  // signal.
  claim if result is some(cleaned) {
    cleaned.volume == recent[@width].volume
      and recent.count(other => other.signal < cleaned.signal) <= @width
      and recent.count(other => other.signal > cleaned.signal) <= @width
  }

  // So a signal that has lasted since the middle reading comes out as it is, whatever came before.
  claim if result is some(cleaned)
      and every other in recent[@width..] { other.signal == reading.signal } {
    cleaned.signal == reading.signal
  }

  @window.push(reading)
  if @window.size <= 2 * @width { return none }

  signals = @window.map(neighbor => neighbor.signal).sorted()
  cleaned = Reading { volume: @window[@width].volume, signal: signals[@width] }
  proof median_splits(@window, signals, @width)
  prove if every other in @window[@width..] { other.signal == reading.signal } {
    cleaned.signal == reading.signal
  } by {
    prove @window[@width..].count(other => other.signal < cleaned.signal) <= @width
    prove @window[@width..].count(other => other.signal > cleaned.signal) <= @width
  }

  _ = @window.remove(0)
  cleaned
}

// Only the signals before `middle` can be lower than the one there, and only those after it higher.
proof fn median_splits(readings: [Reading], sorted: [Signal], middle: Int) {
  require sorted.is_sorted() and 0 <= middle < sorted.size
  require is_permutation(readings.map(reading => reading.signal), sorted)

  spec median = sorted[middle]
  claim readings.count(reading => reading.signal < median) <= middle
  claim readings.count(reading => reading.signal > median) < sorted.size - middle

  spec signals = readings.map(reading => reading.signal)
  permutation_sum(signals, sorted, signal => Int(signal < median))
  permutation_sum(signals, sorted, signal => Int(signal > median))
  prove readings.count(reading => reading.signal < median)
    == signals.count(signal => signal < median)
  prove readings.count(reading => reading.signal > median)
    == signals.count(signal => signal > median)
  prove signals.count(signal => signal < median) == sorted.count(signal => signal < median)
  prove signals.count(signal => signal > median) == sorted.count(signal => signal > median)
  prove sorted[middle..].count(signal => signal < median) == 0
  prove sorted[..middle + 1].count(signal => signal > median) == 0
}
