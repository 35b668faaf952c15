// Runs made-up mixtures past a noisy, drifting detector, and judges the result as a chemist would,
// by how much of each compound is in its tubes and how pure it is.

import random
import ../fractions { Director, Settings }
import ../src/gradient { GradientPoint }
import ../src/peaks { Detection }
import ../src/routing { Plumbing }
import ../src/tube_map { TubeMap }

const tubing_volume = 600
const reading_interval = 25
const run_volume = 30_000

const settings = Settings {
  plumbing: Plumbing { tubing_volume, overrun_volume: 0 },
  detection: Detection { threshold: 50, valley_depth: 60, max_drift: 30, settle_volume: 400 },
  spike_width: 2,
  max_unread_volume: reading_interval,
}

// A compound that passes the detector in a bell curve.
type Compound { center: Int, width: Int, height: Int }

fn Compound.signal_at(self, volume: Int) -> F64 {
  F64(@height) * (-0.5 * (F64(volume - @center) / F64(@width)).powi(2)).exp()
}

// Returns how much left the outlet between two pumped volumes.
fn Compound.amount(self, from: Int, to: Int) -> F64 {
  var amount = 0.0
  for volume in from..to by 5 { amount += @signal_at(volume - tubing_volume) }
  amount
}

fn Compound.amount_in_peak(self, map: TubeMap, peak: Int) -> F64 {
  var amount = 0.0
  for mapped in map.tubes {
    if mapped.shares.any(share => share.peak == peak) {
      amount += @amount(mapped.tube.from, mapped.tube.to)
    }
  }

  amount
}

// The racks are small, so they often run out in the middle of a peak. A dip is a bell curve with a
// negative height.
fn purify(mixture: [Compound], edit rng: random.Rng, dips: [Compound] = []) -> TubeMap {
  var director = Director.new(settings, [GradientPoint { volume: 0, blend: 0 }])
  var pumped = 0, racks = 0
  (drift, bubble_interval) = (rng.below(61) - 30, reading_interval * (20 + rng.below(100)))

  loop {
    if pumped >= run_volume { director.finish() }
    order = director.order()
    match order.pump {
      :finished => return director.map()
      :run => {
        pumped = order.until
        director.report_volume(pumped)
      }
      :pause_for_tubes => {
        racks += 1
        director.load_rack(racks, 3, 1000)
      }
      :pause_for_reading => {
        var signal = F64(drift * pumped / 1000 + rng.below(21) - 10)
        for compound in mixture { signal += compound.signal_at(pumped) }
        for dip in dips { signal += dip.signal_at(pumped) }
        if pumped % bubble_interval == 0 { signal += F64(rng.below(20_000) - 10_000) }
        director.report_reading(i32(signal.to_int() else panic("the signal isn't finite")))
      }
    }
  }
}

// Expects a peak for each compound, whose tubes have this much of it and are this pure.
fn expect_separated(mixture: [Compound], map: TubeMap, at_least: F64) {
  expect map.peaks.size == mixture.size
  expect map.tubes.all(mapped => mapped.shares.size <= 1 and not mapped.has_overflowed)

  for peak, compound in mixture {
    recovered = compound.amount_in_peak(map, peak)
    var everything = 0.0
    for other in mixture { everything += other.amount_in_peak(map, peak) }

    expect recovered >= at_least * compound.amount(0, run_volume)
    expect recovered >= at_least * everything
  }
}

test "solvent with noise, drift and bubbles uses no tubes" (seed: u32) {
  var rng = random.new(seed)
  expect purify([], edit rng).tubes.is_empty()
}

test "compounds that come out apart are each recovered" (seed: u32) {
  var rng = random.new(seed)
  mixture = [5000, 14_000, 23_000].map(center => {
    Compound { center, width: 200 + rng.below(400), height: 2000 + rng.below(50_000) }
  })

  map = purify(mixture, edit rng)
  expect_separated(mixture, map, 0.98)
  expect map.peaks.all(found => not found.peak.overlaps_previous and found.wasted == 0)
  expect map.waste > run_volume / 2
}

test "compounds that overlap are split at their valleys" (seed: u32) {
  var rng = random.new(seed)
  mixture = [8000, 9600, 11_200].map(center => {
    Compound { center, width: 400, height: 3000 + rng.below(3000) }
  })

  map = purify(mixture, edit rng)
  expect_separated(mixture, map, 0.9)
  expect map.peaks.map(found => found.peak.overlaps_previous) == [false, true, true]
}

fn expect_separated_despite_dips(seed: u32) {
  var rng = random.new(seed)
  mixture = [6000, 14_000, 22_000].map(center => {
    Compound { center, width: 200 + rng.below(200), height: 2000 + rng.below(50_000) }
  })

  dips = mixture.map(compound => {
    offset = (4 * compound.width + rng.below(1500)) * if rng.below(3) == 0 { -1 } else { 1 }
    Compound { center: compound.center + offset, width: 150, height: -1000 - rng.below(5000) }
  })

  map = purify(mixture, edit rng, dips)
  expect_separated(mixture, map, 0.98)
  expect map.waste > run_volume / 2
}

test "a dip before or after each compound makes no difference" (seed: u32) {
  expect_separated_despite_dips(seed)
}

test "nor does it when the solvent rises about as fast as it may" {
  expect_separated_despite_dips(each(229_519_650, 229_521_942))
}
