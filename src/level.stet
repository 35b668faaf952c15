// Says what it means for the signal to be level, and when it has been for the settling volume.
//
// Two readings are level with each other if noise and drift explain the change between them. A
// stretch is level if every two of its readings are, so where it starts doesn't matter.

import ./baseline { Drift, parts_per_unit }
import ./detection { Detection }
import ./units { Reading, Signal }

// Returns the largest change of signal that's put down to noise.
pub fn max_noise(detection: Detection) -> Int { detection.threshold / 2 }

// Returns whether `noise` and drift are enough to explain the change between two readings.
pub fn is_level(first: Reading, last: Reading, noise: Int, max_drift: Drift) -> Bool {
  change = (Int(last.signal) - first.signal).abs()
  (i128(change) - noise) * parts_per_unit <= i128(max_drift) * (last.volume - first.volume)
}

pub type LevelStretch {
  // The latest readings that are all level with each other, as far back as the settling volume.
  readings: Deque<Reading>,
  // These find the last reading that a new one has risen too far from, and fallen too far from.
  lows: Extremes,
  highs: Extremes,
}

pub fn LevelStretch.new(first: Reading) -> LevelStretch {
  LevelStretch {
    readings: Deque.of([first]),
    lows: Extremes { sign: 1, readings: Deque.of([first]) },
    highs: Extremes { sign: -1, readings: Deque.of([first]) },
  }
}

pub spec fn LevelStretch.rests_at(self, signal: Signal) -> Bool {
  every reading in @readings { reading.signal == signal }
}

// If the signal has been level for the settling volume up to this reading, returns the last reading
// from that far back.
pub fn LevelStretch.push(edit self, reading: Reading, detection: Detection) -> Reading? {
  claim if result is some(first) { first.volume <= reading.volume - detection.settle_volume }
  claim if (old self).rests_at(reading.signal) {
    @rests_at(reading.signal) and (result?.signal else reading.signal) == reading.signal
  }

  from = max(@lows.push(reading, detection), @highs.push(reading, detection))
  while @readings.first() is some(first) and first.volume < from { @readings.pop_front() }
  @readings.push_back(reading)

  settled_by = reading.volume - detection.settle_volume
  while @readings.get(1) is some(second) and second.volume <= settled_by { @readings.pop_front() }

  first = @readings[0]
  if first.volume <= settled_by { first } else { none }
}

// This is 1 when looking for a rise. A fall is a rise of the signal turned upside down, by -1.
type Sign = Int where -1 <= it <= 1

// Finds the last reading that a new one has risen too far from, without comparing it with them all.
// That's the last whose offset is more than the noise below the new one's.
//
// So a reading can be forgotten once a later one has an offset that's as low. Whatever rises too
// far from the earlier does so from the later as well, and only the last one matters. The readings
// that are left have rising offsets, so those that are too low are all at the front.
type Extremes { sign: Sign, readings: Deque<Reading> }

// Takes a reading, and returns the least volume from which a level stretch could now start. That's
// 0 unless this reading has moved it.
fn Extremes.push(edit self, reading: Reading, detection: Detection) -> Int {
  offset = offset_of(reading, @sign, detection)

  // No later stretch can reach back to one that's too low, so it's forgotten too.
  var from = 0
  while @readings.first() is some(first)
      and offset - offset_of(first, @sign, detection) > max_noise(detection) * parts_per_unit {
    from = first.volume + 1
    @readings.pop_front()
  }

  while @readings.last() is some(last) and offset_of(last, @sign, detection) >= offset {
    @readings.pop_back()
  }

  @readings.push_back(reading)
  from
}

// Returns a reading's signal less the most that drift could have added since the run began, in a
// baseline's parts. That takes drift out of the rule in `is_level`, since these two say the same:
//
//     last.signal - first.signal <= noise + max_drift * (last.volume - first.volume)
//     (last.signal - max_drift * last.volume) - (first.signal - max_drift * first.volume) <= noise
fn offset_of(reading: Reading, sign: Sign, detection: Detection) -> i128 {
  i128(sign) * reading.signal * parts_per_unit - i128(detection.max_drift) * reading.volume
}
