// Removes the short spikes that air bubbles cause, with a moving median. Unlike a mean, it leaves a
// peak's flanks exactly where they are. The median alone can't tell bubbles from a valley, so each
// filtered reading comes out with a floor, which floors.stet finds.

import ./floors { Floor, FloorFinder, long_floor_size }
import ./units { Reading, Signal }

// How many readings spikes may spoil, of any `2 * width + 1` in a row. Each reading sorts that
// whole window.
pub type SpikeWidth = Int where 0 <= it <= 1000

pub type SpikeFilter {
  pub readonly width: SpikeWidth,
  // The latest readings as they were reported. With the next one, they make a whole window.
  pub readonly raw: List<Reading> = [],
  pub readonly floors: FloorFinder = FloorFinder.new(),
}
  claim @raw.size <= 2 * @width and @floors.filtered.size <= long_floor_size(@width)

pub fn SpikeFilter.new(width: SpikeWidth) -> SpikeFilter { SpikeFilter { width } }

// Takes a reading, and returns the filtered one from `width` readings ago, and the lowest floor
// that ends there. It keeps its own volume, so the filter's lag doesn't move any switch. The result
// is none until there are enough readings.
pub fn SpikeFilter.push(edit self, reading: Reading) -> (Reading, Floor)? {
  spec recent = old @raw + [reading]
  claim @width == old @width
  claim (result is none) == (recent.size <= 2 * @width)
  claim @raw == if result is none { recent } else { recent[1..] }

  // It has the middle reading's volume, and no more than `width` readings on either side of its
  // signal.
  claim if result is some((filtered, _)) {
    filtered.volume == recent[@width].volume
      and recent.count(other => other.signal < filtered.signal) <= @width
      and recent.count(other => other.signal > filtered.signal) <= @width
  }

  // So a signal that has lasted since the middle reading comes out as it is, whatever came before.
  claim if result is some((filtered, _))
      and every other in recent[@width..] { other.signal == reading.signal } {
    filtered.signal == reading.signal
  }

  // The latest filtered readings are kept, as many as make a long floor.
  spec long_size = 4 * (old @width)
  spec earlier = old @floors.filtered
  claim if result is some((filtered, _)) {
    @floors.filtered == (earlier + [filtered])[max(0, earlier.size + 1 - long_size)..]
  } else {
    @floors.filtered == earlier
  }

  // The floor is the highest of the last `width + 1` raw readings up to the middle one, unless the
  // highest of a long floor's filtered ones is lower.
  claim if result is some((_, floor)) {
    (short, long) = (recent[..@width + 1], @floors.filtered)
    is_lower = any other in short {
      every past in long { past.signal < other.signal }
    }

    floor.is_of(if long.size == long_size > 0 and is_lower { long } else { short })
  }

  @raw.push(reading)
  if @raw.size <= 2 * @width { return none }

  filtered = median_of(@raw, @width)
  floor = @floors.push(filtered, @raw, @width)
  _ = @raw.remove(0)
  (filtered, floor)
}

// Returns the median of a window's signals, at its middle reading's volume.
fn median_of(window: [Reading], width: SpikeWidth) -> Reading {
  proved require window.size == 2 * width + 1
  claim result.volume == window[width].volume
  claim window.count(other => other.signal < result.signal) <= width
  claim window.count(other => other.signal > result.signal) <= width

  spec last = window[2 * width].signal
  claim if every other in window[width..] { other.signal == last } { result.signal == last }

  signals = window.map(neighbor => neighbor.signal).sorted()
  median = signals[width]
  proof median_splits(window, signals, width)
  prove if every other in window[width..] { other.signal == last } { median == last } by {
    prove window[width..].count(other => other.signal < median) <= width
    prove window[width..].count(other => other.signal > median) <= width
  }

  Reading { volume: window[width].volume, signal: median }
}

// Only the signals before `middle` can be lower than the one there, and only those after it higher.
proof fn median_splits(readings: [Reading], sorted: [Signal], middle: Int) {
  require sorted.is_sorted() and 0 <= middle < sorted.size
  require is_permutation(readings.map(reading => reading.signal), sorted)

  spec median = sorted[middle]
  claim readings.count(reading => reading.signal < median) <= middle
  claim readings.count(reading => reading.signal > median) < sorted.size - middle

  spec signals = readings.map(reading => reading.signal)
  permutation_sum(signals, sorted, signal => Int(signal < median))
  permutation_sum(signals, sorted, signal => Int(signal > median))
  prove readings.count(reading => reading.signal < median)
    == signals.count(signal => signal < median)
  prove readings.count(reading => reading.signal > median)
    == signals.count(signal => signal > median)
  prove signals.count(signal => signal < median) == sorted.count(signal => signal < median)
  prove signals.count(signal => signal > median) == sorted.count(signal => signal > median)
  prove sorted[middle..].count(signal => signal < median) == 0
  prove sorted[..middle + 1].count(signal => signal > median) == 0
}
