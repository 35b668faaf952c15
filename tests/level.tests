// Checks that a signal which has been level for the settling volume counts as level.

import ./runs { Run, Setup }

fn settling_in(settle_volume: Int) -> Setup { Setup { settle_volume, capacity: 1000 } }

test "a step down is followed though the reading before it was nearly as low" {
  step = [-494] + List.filled(9, -499) + List.filled(10, -500)
  run = Run.through(List.filled(12, 0) + step + [-450, -300, -450, -500], settling_in(100))
  expect run.peaks() == [(310, 350)] and run.director.map().peaks[0].wasted == 0
}

test "a short settling volume finds a step down, though the reading before was nearly as low" {
  run = Run.through([0, 0, 0, -494, -499, -500, -500, -450, -300, -450, -500])
  expect run.peaks() == [(60, 100)] and run.tubes() == [(95, 135)]
}

test "a peak ends though its last reading was nearly as low as the solvent" {
  gap = List.filled(9, 1) + List.filled(10, 0)
  run = Run.through(List.filled(12, 0) + [15, 6] + gap + [100, 500, 100, 0], settling_in(100))
  expect run.peaks() == [(110, 140), (320, 360)] and run.tubes() == [(145, 240), (355, 460)]
}

// How far a reading is above the floor of a level stretch, which is at most half the threshold.
type Noise = Int where 0 <= it <= 5

// The same for one that comes before the stretch, and may or may not be level with it.
type Offset = Int where -12 <= it <= 12

type Offsets = List<Offset> where it.size <= 12
type Stretch = List<Noise> where 2 <= it.size <= 12

// The stretch lasts for just the settling volume, and a compound follows at once.
fn expect_level(start: [Int], before: Offsets, stretch: Stretch, floor: Int) {
  setup = Setup { ..settling_in(10 * (stretch.size - 1)), max_drift: each(0, 100) }
  signals = start + before.map(offset => floor + offset) + stretch.map(noise => floor + noise)

  run = Run.through(signals + [floor + 200, floor], setup)
  last = run.director.map().peaks.last()?.peak else panic("there's no peak")
  expect last.start == 10 * (signals.size - 1) and not last.overlaps_previous
}

test "whatever came just before, a level stretch below the baseline is a step down" (
  before: Offsets,
  stretch: Stretch,
) {
  // What comes before is too short to be a step of its own.
  expect_level(each([0, 0], [0, 900]), before.first_items(stretch.size - 1), stretch, -500)
}

test "whatever came just before, a level stretch at the baseline ends a peak" (
  before: Offsets,
  stretch: Stretch,
) {
  expect_level([0, 900], before.map(offset => offset.abs()), stretch, 0)
}

test "a dip that moves by more than half the threshold is never a step" (bottom: Offsets) {
  for index in 2..bottom.size {
    stretch = bottom[index - 2..=index]
    if stretch.all(a => stretch.all(b => a - b <= 5)) { return }
  }

  run = Run.through([0, 0] + bottom.map(offset => offset - 500) + [0])
  expect run.peaks().is_empty() and run.director.baseline() == 0
}
