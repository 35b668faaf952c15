test "a change is level if noise and drift explain it" {
  (first, sign) = (Reading { volume: 1000, signal: 0 }, each(1, -1))
  expect is_level(first, Reading { volume: 3000, signal: i32(sign * 25) }, 5, 10)
  expect not is_level(first, Reading { volume: 3000, signal: i32(sign * 26) }, 5, 10)
}

// A slow model of LevelStretch, which works its answer out afresh from all of the readings.
fn settled_from(readings: [Reading], detection: Detection) -> Reading? {
  settled_by = readings[readings.size - 1].volume - detection.settle_volume
  stretch = readings[(try readings.find_last_where(reading => reading.volume <= settled_by))..]
  for index, later in stretch {
    for earlier in stretch[..index] {
      if not is_level(earlier, later, detection.threshold / 2, detection.max_drift) { return none }
    }
  }

  stretch[0]
}

type Distance = Int where 1 <= it <= 15
type Change = Int where -4 <= it <= 4

test "a stretch is level exactly when every two of its readings are" (
  steps: List<(Distance, Change)>,
) {
  (max_drift, settle_volume) = (each(0, 70, 300), each(1, 20, 60))
  detection = Detection { threshold: 10, valley_depth: 20, max_drift, settle_volume }
  var latest = Reading { volume: 0, signal: 0 }
  var stretch = LevelStretch.new(latest), readings: List<Reading> = [latest]
  for (distance, change) in steps {
    latest = Reading { volume: latest.volume + distance, signal: i32(latest.signal + change) }
    readings.push(latest)
    expect stretch.push(latest, detection) == settled_from(readings, detection)
  }
}
