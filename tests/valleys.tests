// Checks that a valley between two compounds splits them, and that bubbles don't split one.

import random
import ./runs { Run, Setup, demo }

// Returns the demo's readings of bell curves, each with a center and a height.
fn bells(compounds: [(Int, Int)]) -> List<Int> {
  List.filled_by(400, index => {
    var signal = 0.0
    for (center, height) in compounds {
      widths = F64(demo.interval * index - center) / 300.0
      signal += F64(height) * (-0.5 * widths * widths).exp()
    }

    signal.floor().to_int() else panic("the signal isn't finite")
  })
}

test "a valley splits two compounds, though the second tops the first before it stands out" {
  setup = Setup { valley_depth: 6, max_drift: 100 }
  run = Run.through([0, 0, 12, 7, 1, 9, 13, 100, 500, 100, 0], setup)
  expect run.peaks() == [(10, 40), (40, 100)] and run.overlaps() == [false, true]
  expect run.tubes() == [(45, 75), (75, 135)]
}

test "a small bell and a large one after it get tubes of their own" {
  settle_volume = each(1500, 400)
  setup = Setup { ..demo, threshold: 100, settle_volume }
  run = Run.through(bells([(4000, 140), (5400, 2000)]), setup)
  expect run.peaks() is [(3825, some(3975..=4487)), (4487..=5000, some(_))]
  if settle_volume == 1500 { expect run.peaks() is [(_, some(4487)), (4487, _)] }
  expect run.director.map().tubes.all(mapped => mapped.shares.size <= 1)
}

test "two bubbles beside a compound's top don't split it" {
  signals: List<Int> = [0, 0, 0, 100, 200, 5000, 380, 400, 380, 5000, 200, 100, 0]
  run = Run.through(signals, Setup { spike_width: 1 })
  expect run.peaks() == [(20, 120)]
}

test "a real valley splits two compounds when spikes are filtered" {
  signals: List<Int> = [0, 0, 0, 100, 300, 300, 200, 100, 100, 200, 300, 300, 100, 0]
  run = Run.through(signals, Setup { spike_width: 1 })
  expect run.peaks() == [(20, 75), (75, 130)]
}

test "bubbles on a bell's flank don't split it" {
  var signals = bells([(4000, 2500)])
  signals[3600 / demo.interval] += 9000
  signals[3725 / demo.interval] -= 9000
  expect Run.through(signals, demo).peaks().size == 1
}

test "bubbles on both sides of a bell's top don't split it" {
  var signals = bells([(4000, 50_000)])
  for volume in [3900, 3925, 4050, 4075] { signals[volume / demo.interval] += 9000 }
  expect Run.through(signals, demo).peaks().size == 1
}

type Width = Int where 1 <= it <= 3

// Adds bubbles of both signs at random, often as many as the spike width allows.
fn with_bubbles(signals: [Int], spike_width: Width, edit rng: random.Rng) -> List<Int> {
  var spoiled = List<Int>(), is_bubble = List<Bool>()
  for signal in signals {
    has_room = is_bubble.last_items(2 * spike_width).count(was => was) < spike_width
    is_bubble.push(has_room and rng.below(2) == 0)
    bubble = if rng.below(2) == 0 { 9000 } else { -9000 }
    spoiled.push(if is_bubble[is_bubble.size - 1] { signal + bubble } else { signal })
  }

  spoiled
}

// Runs these between stretches of solvent. No peak has time to end among them.
fn run_with_bubbles(signals: [Int], spike_width: Width, edit rng: random.Rng) -> Run {
  setup = Setup { spike_width, settle_volume: 1000 }
  solvent = List.filled(3 * spike_width, 0)
  Run.through(with_bubbles(solvent + signals + solvent, spike_width, edit rng) + [0], setup)
}

type Flank = List<u8> where it.size <= 12

test "no bubbles within the spike width split a compound of any shape" (
  front: Flank,
  back: Flank,
  spike_width: Width,
  seed: u32,
) {
  var rng = random.new(seed)
  compound = (front.sorted() + back.sorted().reversed()).map(height => 10 * Int(height))
  for _ in 0..20 {
    expect run_with_bubbles(compound, spike_width, edit rng).peaks().size <= 1
  }
}

test "no bubbles within the spike width hide a long valley" (spike_width: Width, seed: u32) {
  var rng = random.new(seed)
  (top, floor) = (List.filled(2 * spike_width + 1, 300), List.filled(6 * spike_width, 280))
  for _ in 0..20 {
    run = run_with_bubbles(top + floor + top, spike_width, edit rng)
    expect run.overlaps() == [false, true]
  }
}

test "with no bubbles, a valley only has to be longer than a spike" {
  spike_width = each(0..=4)
  (top, floor) = (List.filled(spike_width + 1, 300), List.filled(spike_width + each(1..=3), 280))
  signals = List.filled(2 * spike_width + 1, 0) + top + floor + top
  middle = 10 * (signals.size - top.size) - 5 * (floor.size + 1)

  run = Run.through(signals + floor + top + [0], Setup { spike_width })
  expect run.overlaps() == [false, true, true] and run.peaks()[1].0 == middle
}
