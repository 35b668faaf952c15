// Checks that a signal which has been level for the settling volume counts as level.

import ./runs { Run, Setup, small }

fn settling_in(volume: Int) -> Setup {
  var setup = Setup { ..small, capacity: 1000 }
  setup.settings.detection.settle_volume = volume
  setup
}

test "a step down is followed though the reading before it was nearly as low" {
  step = [-494] + List.filled(9, -499) + List.filled(10, -500)
  run = Run(settling_in(100), List.filled(12, 0) + step + [-450, -300, -450, -500])
  expect run.peaks() == [(310, 350)] and run.director.map().peaks[0].wasted == 0
}

test "and so it is with a short settling volume" {
  run = Run(small, [0, 0, 0, -494, -499, -500, -500, -450, -300, -450, -500])
  expect run.peaks() == [(60, 100)] and run.tubes() == [(95, 135)]
}

test "a peak ends though its last reading was nearly as low as the solvent" {
  gap = List.filled(9, 1) + List.filled(10, 0)
  run = Run(settling_in(100), List.filled(12, 0) + [15, 6] + gap + [100, 500, 100, 0])
  expect run.peaks() == [(110, 140), (320, 360)] and run.tubes() == [(145, 175), (355, 395)]
}
