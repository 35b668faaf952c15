test "drift is followed exactly, up or down, even when each step is under one unit" {
  direction = each(1, -1)
  var baseline = Baseline.at(0)
  for step in 1..=1000 { baseline.follow(i32(direction * step / 10), 10, 100) }
  expect baseline.signal() == direction * 100
}

test "a jump is only followed at the speed of drift" {
  var baseline = Baseline.at(100)
  for _ in 0..200 { baseline.follow(5000, 10, 3) }
  expect baseline.signal() == 106 and baseline.height_of(5000) == 4894
  baseline.follow(-5000, 1000, 3)
  expect baseline.signal() == 103
}

test "the baseline drops to a lower signal, and not to a higher one" {
  var baseline = Baseline.at(100)
  baseline.drop_to(101)
  expect baseline.signal() == 100
  baseline.drop_to(-40)
  expect baseline.signal() == -40
}

test "the widest swing over the longest distance doesn't overflow" {
  var baseline = Baseline.at(-2_147_483_648)
  baseline.follow(2_147_483_647, 1_000_000_000_000, 1 << 32)
  expect baseline.signal() == 2_147_483_647
}

test "the baseline is raised to a higher signal, and not to a lower one" {
  var baseline = Baseline.at(100)
  baseline.raise_to(99)
  expect baseline.signal() == 100
  baseline.raise_to(140)
  expect baseline.signal() == 140
}

test "drift is measured and carried on for each milliliter, as far as a signal can go" {
  (first, sign) = (Reading { volume: 1000, signal: 5 }, each(1, -1))
  expect drift_between(first, Reading { volume: 3000, signal: i32(5 + sign * 60) }) == sign * 30
  expect drift_between(first, first) == 0
  expect after_drift(5, sign * 30, 2000) == i32(5 + sign * 60)
  expect after_drift(5, -(1 << 32), 1_000_000_000_000) == i32.min_value()
}

test "a signal that drifts is rounded down, and stops at the top of its range" {
  expect after_drift(5, 30, 50) == 6 and after_drift(5, -30, 50) == 3
  expect after_drift(5, 1 << 32, 1_000_000_000_000) == i32.max_value()
}
