// Checks that a valley between two compounds splits them.

import ./runs { Run, bells, demo, small }

fn Run.overlaps(self) -> List<Bool> {
  @director.map().peaks.map(found => found.peak.overlaps_previous)
}

test "a valley splits two compounds, though the second passes the first's top before it stands out" {
  var setup = small
  setup.settings.detection.valley_depth = 6
  setup.settings.detection.max_drift = 100

  run = Run(setup, [0, 0, 12, 7, 1, 9, 13, 100, 500, 100, 0])
  expect run.peaks() == [(10, 40), (40, 100)] and run.overlaps() == [false, true]
  expect run.tubes() == [(45, 75), (75, 135)]
}

test "a small bell and a large one after it get tubes of their own" {
  var setup = demo
  settle_volume = each(1500, 400)
  setup.settings.detection.threshold = 100
  setup.settings.detection.settle_volume = settle_volume

  run = Run(setup, bells([(4000, 140), (5400, 2000)]))
  expect run.peaks() is [(3825, some(3975..=4487)), (4487..=5000, some(_))]
  if settle_volume == 1500 { expect run.peaks() is [(_, some(4487)), (4487, _)] }
  expect run.director.map().tubes.all(mapped => mapped.shares.size <= 1)
}
