// Removes the short spikes that air bubbles cause, with a moving median. Unlike a mean, it leaves a
// peak's flanks exactly where they are.

import ./units { Reading, Signal, Volume }

// The most readings in a row that a spike may last. Each reading sorts twice that many.
pub type SpikeWidth = Int where 0 <= it <= 1000

// The signal has been no higher than this since the volume `from`, which is too long to be bubbles.
pub data Floor { signal: Signal, from: Volume }

pub type SpikeFilter {
  pub readonly width: SpikeWidth,
  pub readonly window: List<Reading> = [],
  // The latest cleaned readings.
  pub readonly history: List<Reading> = [],
}
  claim @window.size <= 2 * @width and @history.size <= 4 * @width

pub fn SpikeFilter.new(width: SpikeWidth) -> SpikeFilter { SpikeFilter { width } }

// Takes a reading, and returns the cleaned one from `width` readings ago, and the lowest floor that
// ends there. It keeps its own volume, so the filter's lag doesn't move any switch. The result is
// none until there are enough readings.
pub fn SpikeFilter.push(edit self, reading: Reading) -> (Reading, Floor)? {
  spec recent = old @window + [reading]
  claim @width == old @width
  claim (result is none) == (recent.size <= 2 * @width)
  claim @window == if result is none { recent } else { recent[1..] }

  // It has the middle reading's volume, and no more than `width` readings on either side of its
  // signal.
  claim if result is some((cleaned, _)) {
    cleaned.volume == recent[@width].volume
      and recent.count(other => other.signal < cleaned.signal) <= @width
      and recent.count(other => other.signal > cleaned.signal) <= @width
  }

  // So a signal that has lasted since the middle reading comes out as it is, whatever came before.
  claim if result is some((cleaned, _))
      and every other in recent[@width..] { other.signal == reading.signal } {
    cleaned.signal == reading.signal
  }

  claim if result is some((cleaned, _)) {
    @history == (old @history + [cleaned])[max(0, (old @history).size + 1 - 4 * @width)..]
  } else {
    @history == old @history
  }

  // The floor is the highest of the last `width + 1` readings up to the middle one, unless the
  // highest of the last `4 * width` cleaned ones is lower.
  claim if result is some((_, floor)) {
    raw = recent[..@width + 1]
    is_lower = any other in raw {
      every past in @history { past.signal < other.signal }
    }

    floor.is_of(if @history.size == 4 * @width > 0 and is_lower { @history } else { raw })
  }

  @window.push(reading)
  if @window.size <= 2 * @width { return none }

  signals = @window.map(neighbor => neighbor.signal).sorted()
  cleaned = Reading { volume: @window[@width].volume, signal: signals[@width] }
  proof median_splits(@window, signals, @width)
  prove if every other in @window[@width..] { other.signal == reading.signal } {
    cleaned.signal == reading.signal
  } by {
    prove @window[@width..].count(other => other.signal < cleaned.signal) <= @width
    prove @window[@width..].count(other => other.signal > cleaned.signal) <= @width
  }

  // Bubbles move the median along a flank, to a neighbor's signal, so two of them can make a valley
  // in the cleaned readings. They can't spoil `width + 1` readings in a row. A real valley may have
  // bubbles of its own, though, so `4 * width` cleaned ones will do too. The readings for the
  // middle one of those lie wholly between the two compounds.
  var floor = floor_of(@window[..@width + 1])
  @history.push(cleaned)
  if @history.size > 4 * @width { _ = @history.remove(0) }
  if @history.size == 4 * @width > 0 {
    long_floor = floor_of(@history)
    if long_floor.signal < floor.signal { floor = long_floor }
  }

  _ = @window.remove(0)
  (cleaned, floor)
}

spec fn Floor.is_of(self, readings: [Reading]) -> Bool {
  readings.first()?.volume == @from
    and (every reading in readings { reading.signal <= @signal })
    and any reading in readings { reading.signal == @signal }
}

fn floor_of(readings: [Reading]) -> Floor {
  proved require readings.size > 0
  claim result.is_of(readings)

  highest = readings.max_by(reading => reading.signal) else never
  Floor { signal: highest.signal, from: readings[0].volume }
}

// Only the signals before `middle` can be lower than the one there, and only those after it higher.
proof fn median_splits(readings: [Reading], sorted: [Signal], middle: Int) {
  require sorted.is_sorted() and 0 <= middle < sorted.size
  require is_permutation(readings.map(reading => reading.signal), sorted)

  spec median = sorted[middle]
  claim readings.count(reading => reading.signal < median) <= middle
  claim readings.count(reading => reading.signal > median) < sorted.size - middle

  spec signals = readings.map(reading => reading.signal)
  permutation_sum(signals, sorted, signal => Int(signal < median))
  permutation_sum(signals, sorted, signal => Int(signal > median))
  prove readings.count(reading => reading.signal < median)
    == signals.count(signal => signal < median)
  prove readings.count(reading => reading.signal > median)
    == signals.count(signal => signal > median)
  prove signals.count(signal => signal < median) == sorted.count(signal => signal < median)
  prove signals.count(signal => signal > median) == sorted.count(signal => signal > median)
  prove sorted[middle..].count(signal => signal < median) == 0
  prove sorted[..middle + 1].count(signal => signal > median) == 0
}
