// Says when the signal has been level for the settling volume. A stretch is level if noise and
// drift explain the change between any two of its readings, so where it starts doesn't matter.

import ./baseline { parts_per_unit }
import ./peaks { Detection }
import ./units { Reading, Signal }

pub type LevelStretch {
  // The latest readings that are all level with each other, as far back as the settling volume.
  readings: Deque<Reading>,
  // These save comparing each new reading with all of those.
  lows: Extremes,
  highs: Extremes,
}

pub fn LevelStretch.new(first: Reading) -> LevelStretch {
  LevelStretch {
    readings: Deque.of([first]),
    lows: Extremes { sign: 1, readings: Deque.of([first]) },
    highs: Extremes { sign: -1, readings: Deque.of([first]) },
  }
}

pub spec fn LevelStretch.rests_at(self, signal: Signal) -> Bool {
  every reading in @readings { reading.signal == signal }
}

// If the signal has been level for the settling volume up to this reading, returns the last reading
// from that far back.
pub fn LevelStretch.push(edit self, reading: Reading, detection: Detection) -> Reading? {
  claim if result is some(first) { first.volume <= reading.volume - detection.settle_volume }
  claim if (old self).rests_at(reading.signal) {
    @rests_at(reading.signal) and (result?.signal else reading.signal) == reading.signal
  }

  from = max(@lows.push(reading, detection), @highs.push(reading, detection))
  while @readings.first() is some(first) and first.volume < from { @readings.pop_front() }
  @readings.push_back(reading)

  settled_by = reading.volume - detection.settle_volume
  while @readings.get(1) is some(second) and second.volume <= settled_by { @readings.pop_front() }

  first = @readings[0]
  if first.volume <= settled_by { first } else { none }
}

type Sign = Int where -1 <= it <= 1

// The readings that the signal has stayed above since, by more than drift explains, or with a sign
// of -1, below. If a new reading is too far that way from an earlier one, it's too far from one of
// these that's no earlier.
type Extremes { sign: Sign, readings: Deque<Reading> }

// Takes a reading, and returns a volume that's just past the last one that it's too far from, or 0.
fn Extremes.push(edit self, reading: Reading, detection: Detection) -> Int {
  offset = offset_of(reading, @sign, detection)
  var from = 0
  while @readings.first() is some(first)
      and offset - offset_of(first, @sign, detection) > detection.noise() * parts_per_unit {
    from = first.volume + 1
    @readings.pop_front()
  }

  while @readings.last() is some(last) and offset_of(last, @sign, detection) >= offset {
    @readings.pop_back()
  }

  @readings.push_back(reading)
  from
}

// Returns how far a reading is past the most that drift could have taken a signal of 0 that way
// since the run began, in a baseline's parts.
fn offset_of(reading: Reading, sign: Sign, detection: Detection) -> i128 {
  i128(sign) * reading.signal * parts_per_unit - i128(detection.max_drift) * reading.volume
}
