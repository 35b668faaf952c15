import ./fixtures { usual }

test "a baseline that's too low is lifted by half the threshold, rounded up" {
  (threshold, lift) = each((1, 1), (10, 5), (11, 6))
  first = Reading { volume: 0, signal: 100 }
  var solvent = Solvent.new(Detection { ..usual, threshold }, first), baseline = Baseline.at(0)

  reading = Reading { ..first, volume: 20 }
  sample = Sample { reading, distance: 10, settled_from: first, is_in_peak: true }
  solvent.move_baseline(edit baseline, sample)
  expect baseline.signal() == lift
}
