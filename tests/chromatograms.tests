// Runs made-up mixtures past a noisy, drifting detector, and judges the result as a chemist would,
// by how much of each compound is in its tubes and how pure it is.

import random
import ../fractions { Director, Settings }
import ../src/detection { Detection }
import ../src/gradient { GradientPoint }
import ../src/routing { Plumbing }
import ../src/tube_map { TubeMap }

const tubing_volume = 600
const reading_interval = 25
const run_volume = 30_000

const settings = Settings {
  plumbing: Plumbing { tubing_volume, overrun_volume: 0 },
  detection: Detection { threshold: 50, valley_depth: 60, max_drift: 30, settle_volume: 400 },
  spike_width: 2,
  max_unread_volume: reading_interval,
}

const ramp: List<GradientPoint> = [
  GradientPoint { volume: 0, blend: 0 },
  GradientPoint { volume: run_volume, blend: 10_000 },
]

// A compound that passes the detector in a bell curve. If it has a `tail`, its back falls no faster
// than by a factor of e in that many microliters.
type Compound { center: Int, width: Int, height: Int, tail: Int? = none }

fn Compound.signal_at(self, volume: Int) -> F64 {
  widths = F64(volume - @center) / F64(@width)
  bell_widths = if @tail is some(tail) { min(widths, F64(@width) / F64(tail)) } else { widths }
  F64(@height) * (bell_widths * (0.5 * bell_widths - widths)).exp()
}

// Returns how much left the outlet between two pumped volumes.
fn Compound.amount(self, from: Int, to: Int) -> F64 {
  var amount = 0.0
  for volume in from..to by 5 { amount += @signal_at(volume - tubing_volume) }
  amount
}

fn Compound.amount_in_peak(self, map: TubeMap, peak: Int) -> F64 {
  var amount = 0.0
  for mapped in map.tubes {
    if mapped.shares.any(share => share.peak == peak) {
      amount += @amount(mapped.tube.from, mapped.tube.to)
    }
  }

  amount
}

// What else shapes the detector's signal, beside noise, drift and bubbles.
type Conditions {
  // A dip is a bell curve with a negative height.
  dips: List<Compound> = [],
  // The detector saturates here.
  full_scale: Int = 1_000_000,
  // The solvent's change of signal in a milliliter. It's drawn at random unless this is set.
  drift: Int? = none,
  // If this is set, the solvent doesn't drift by itself. Its signal follows the blend that was
  // ordered this many microliters earlier, and so it stands still for as long as each hold lasts.
  dwell_volume: Int? = none,
  step: Step? = none,
}

// The solvent's signal jumps at the volume `at`, and the operator zeroes at `zero_at`.
type Step { at: Int, height: Int, zero_at: Int }

// Returns the solvent's signal at the latest reading, given the blend that was ordered at each.
// Either way it changes by `drift` in a milliliter while the gradient is moving.
fn Conditions.solvent(self, drift: Int, blends: [Int]) -> Int {
  latest = blends.size - 1
  dwell_volume = @dwell_volume else return drift * latest * reading_interval / 1000
  blend = blends[max(0, latest - dwell_volume / reading_interval)]
  drift * blend * run_volume / 10_000 / 1000
}

// The racks are small, so they often run out in the middle of a peak.
fn purify(
  mixture: [Compound],
  edit rng: random.Rng,
  conditions: Conditions = Conditions {},
) -> TubeMap {
  var director = Director.new(settings, ramp)
  var pumped = 0, racks = 0, blends = List<Int>()
  drift = conditions.drift else (rng.below(61) - 30)
  bubble_interval = reading_interval * (20 + rng.below(100))

  loop {
    if pumped >= run_volume { director.finish() }
    order = director.order()
    match order.pump {
      :finished => return director.map()
      :run => {
        pumped = order.until
        director.report_volume(pumped)
      }
      :pause_for_tubes => {
        racks += 1
        director.load_rack(racks, 3, 1000)
      }
      :pause_for_reading => {
        blends.push(order.blend)
        var signal = F64(conditions.solvent(drift, blends) + rng.below(21) - 10)
        for compound in mixture { signal += compound.signal_at(pumped) }
        for dip in conditions.dips { signal += dip.signal_at(pumped) }
        if conditions.step is some(step) and pumped >= step.at { signal += F64(step.height) }
        if pumped % bubble_interval == 0 { signal += F64(rng.below(20_000) - 10_000) }
        signal = min(signal, F64(conditions.full_scale))
        director.report_reading(i32(signal.to_int() else panic("the signal isn't finite")))
        if conditions.step?.zero_at == pumped { director.zero() }
      }
    }
  }
}

// Expects a peak for each compound, whose tubes have this much of it and are this pure.
fn expect_separated(mixture: [Compound], map: TubeMap, at_least: F64) {
  expect map.peaks.size == mixture.size
  expect map.tubes.all(mapped => mapped.shares.size <= 1 and not mapped.has_overflowed)

  for peak, compound in mixture {
    recovered = compound.amount_in_peak(map, peak)
    var everything = 0.0
    for other in mixture { everything += other.amount_in_peak(map, peak) }

    expect recovered >= at_least * compound.amount(0, run_volume)
    expect recovered >= at_least * everything
  }
}

test "solvent with noise, drift and bubbles uses no tubes" (seed: u32) {
  var rng = random.new(seed)
  expect purify([], edit rng).tubes.is_empty()
}

fn expect_apart_recovered(seed: u32, conditions: Conditions = Conditions {}) {
  var rng = random.new(seed)
  mixture = [5000, 14_000, 23_000].map(center => {
    Compound { center, width: 200 + rng.below(400), height: 2000 + rng.below(50_000) }
  })

  map = purify(mixture, edit rng, conditions)
  expect_separated(mixture, map, 0.98)
  expect map.peaks.all(found => not found.peak.overlaps_previous and found.wasted == 0)
  expect map.waste > run_volume / 2
}

test "compounds that come out apart are each recovered" (seed: u32) { expect_apart_recovered(seed) }

fn expect_overlaps_split(seed: u32, conditions: Conditions = Conditions {}) {
  var rng = random.new(seed)
  mixture = [8000, 9600, 11_200].map(center => {
    Compound { center, width: 400, height: 3000 + rng.below(3000) }
  })

  map = purify(mixture, edit rng, conditions)
  expect_separated(mixture, map, 0.9)
  expect map.peaks.map(found => found.peak.overlaps_previous) == [false, true, true]
}

test "compounds that overlap are split at their valleys" (seed: u32) { expect_overlaps_split(seed) }

fn tailing(center: Int, edit rng: random.Rng) -> Compound {
  width = 200 + rng.below(200)
  Compound { center, width, height: 2000 + rng.below(50_000), tail: width + rng.below(500) }
}

// A tail counts as level once it falls by no more than this in the settling volume: half of the
// threshold, the noise's range, the drift that's allowed, and the solvent's own drift against it.
// What's left by then is at most 6% of the lowest and longest of these compounds.
const level_fall = 25.0 + 20.0 + 12.0 + 12.0

fn expect_tails_collected(seed: u32, conditions: Conditions = Conditions {}) {
  var rng = random.new(seed)
  mixture = [3000, 12_000, 21_000].map(center => tailing(center, edit rng))

  map = purify(mixture, edit rng, conditions)
  expect_separated(mixture, map, 0.94)
  expect map.peaks.all(found => not found.peak.overlaps_previous and found.wasted == 0)
  for index, compound in mixture {
    end = map.peaks[index].peak.end else panic("the run has ended")
    expect compound.signal_at(end) - compound.signal_at(end + 400) <= level_fall
    expect compound.amount_in_peak(map, index) >= 0.99 * compound.amount(0, end + tubing_volume)

    // The peak doesn't go on long after the tail is lost in the noise.
    expect compound.signal_at(end - 1000) > 1.0
  }
}

test "a tailing compound is one peak, which goes on until its tail is level" (seed: u32) {
  expect_tails_collected(seed)
}

test "a tailing compound is one peak, though the last few percent of its tail pass for drift" {
  expect_tails_collected(each(16, 1268))
}

fn expect_split_from_tail(seed: u32) {
  var rng = random.new(seed)
  large = Compound { center: 5000, width: 300, height: 20_000 + rng.below(30_000), tail: 800 }
  small = Compound { center: 9000 + rng.below(1000), width: 200, height: 1500 + rng.below(1500) }

  map = purify([large, small], edit rng)
  [first, second] = map.peaks.map(found => found.peak) else panic("expected two peaks")
  for index, compound in [large, small] {
    expect compound.amount_in_peak(map, index) >= 0.98 * compound.amount(0, run_volume)
  }

  // They overlap, unless the small one's foot has made the tail level first.
  end = first.end else panic("the run has ended")
  fall = [large, small].map(compound => compound.signal_at(end) - compound.signal_at(end + 400))
  expect if second.overlaps_previous {
    second.start == end
  } else {
    (fall[0] + fall[1]).abs() <= level_fall
  }
}

test "a small compound on a large one's tail is split from it" (seed: u32) {
  expect_split_from_tail(seed)
}

test "a small compound is split from a large one's tail when the valley's floor is level" {
  expect_split_from_tail(51_205)
}

fn expect_flat_tops_kept(seed: u32, conditions: Conditions = Conditions {}) {
  var rng = random.new(seed)
  mixture = [4000, 13_000, 22_000].map(center => {
    width = 200 + rng.below(400)
    Compound { center, width, height: 5000 + rng.below(500_000), tail: 1 + rng.below(width) }
  })

  map = purify(mixture, edit rng, Conditions { ..conditions, full_scale: 2500 })
  expect_separated(mixture, map, 0.99)
  expect map.peaks.all(found => found.peak.top.signal == 2500 and found.wasted == 0)
  expect map.peaks.all(found => not found.peak.overlaps_previous)
}

test "a compound that saturates the detector is one peak, flat top and all" (seed: u32) {
  expect_flat_tops_kept(seed)
}

test "saturated peaks are split only if their valley is on the scale" (seed: u32) {
  var rng = random.new(seed)
  (full_scale, peak_count) = each((8000, 2), (2500, 1))
  mixture = [8000, 10_000].map(center => Compound { center, width: 400, height: 50_000 })

  map = purify(mixture, edit rng, Conditions { full_scale })
  expect map.peaks.size == peak_count
  for index, compound in mixture {
    peak = min(index, peak_count - 1)
    expect compound.amount_in_peak(map, peak) >= 0.98 * compound.amount(0, run_volume)
  }
}

fn purify_with_dips(seed: u32, conditions: Conditions) -> (List<Compound>, TubeMap) {
  var rng = random.new(seed)
  mixture: List<Compound> = [6000, 14_000, 22_000].map(center => {
    Compound { center, width: 200 + rng.below(200), height: 2000 + rng.below(50_000) }
  })

  dips = mixture.map(compound => {
    offset = (4 * compound.width + rng.below(1500)) * if rng.below(3) == 0 { -1 } else { 1 }
    Compound { center: compound.center + offset, width: 150, height: -1000 - rng.below(5000) }
  })

  (mixture, purify(mixture, edit rng, Conditions { ..conditions, dips }))
}

fn expect_separated_despite_dips(seed: u32, conditions: Conditions = Conditions {}) {
  (mixture, map) = purify_with_dips(seed, conditions)
  expect_separated(mixture, map, 0.98)
  expect map.waste > run_volume / 2
}

test "a dip before or after each compound makes no difference" (seed: u32) {
  expect_separated_despite_dips(seed)
}

test "dips beside compounds make no difference when the solvent rises about as fast as it may" {
  expect_separated_despite_dips(each(229_519_650, 229_521_942))
}

// The baseline lags behind such a solvent, and few of the drawn runs have one.
test "dips beside compounds make no difference in many runs at the very limit of drift" {
  expect_separated_despite_dips(u32(each(0..150)), Conditions { drift: each(30, -30) })
}

test "the last of one dip's recovery isn't taken for a step, which would spoil the next dip" {
  expect_separated_despite_dips(244_111_538)
}

type Dwell = Int where 0 <= it <= 2000

test "a solvent that follows the blend uses no tubes" (seed: u32, dwell_volume: Dwell) {
  var rng = random.new(seed)
  expect purify([], edit rng, Conditions { dwell_volume }).tubes.is_empty()
}

test "peaks of every shape are found on a solvent that stands still during holds" (
  seed: u32,
  dwell_volume: Dwell,
) {
  conditions = Conditions { dwell_volume }
  expect_apart_recovered(seed, conditions)
  expect_overlaps_split(seed, conditions)
  expect_tails_collected(seed, conditions)
  expect_flat_tops_kept(seed, conditions)
}

test "dips beside compounds make no difference on a solvent that follows the blend" (seed: u32) {
  expect_separated_despite_dips(seed, Conditions { dwell_volume: each(0, 1000) })
}

// With a long dwell, the solvent goes on rising under a peak, faster than its average so far. So it
// can come back from a dip above where it was expected, and that's collected as a step up. Returns
// how many such steps there were.
fn expect_only_steps_added(seed: u32, conditions: Conditions) -> Int {
  (mixture, map) = purify_with_dips(seed, conditions)
  var found = 0
  for index, mapped in map.peaks {
    peak = mapped.peak
    if mixture.get(found) is some(compound)
        and not peak.is_before(compound.center)
        and peak.start < compound.center {
      expect compound.amount_in_peak(map, index) >= 0.98 * compound.amount(0, run_volume)
      found += 1
    } else {
      // Its own hold stops the solvent within the dwell volume, and the baseline then catches up.
      expect peak.is_before(peak.start + 4000)
    }
  }

  expect found == mixture.size
  map.peaks.size - found
}

test "with any dwell, a dip costs no compound, and its recovery isn't collected for long" (
  seed: u32,
  dwell_volume: Dwell,
) {
  _ = expect_only_steps_added(seed, Conditions { dwell_volume })
  _ = expect_only_steps_added(seed, Conditions { dwell_volume, drift: 30 })
}

test "a recovery that's higher than expected is collected as a step" {
  (seed, steps) = each((226, 1), (79, 0))
  expect expect_only_steps_added(u32(seed), Conditions { dwell_volume: 2000, drift: 30 }) == steps
}

// Puts a dip on the end of a long peak or soon after it, and a small compound right out of the dip.
// Returns that compound and the map.
fn purify_after_long_peak(seed: u32, dwell_volume: Int?, height: Int) -> (Compound, TubeMap) {
  var rng = random.new(seed)
  large = Compound { center: 10_000, width: 600 + rng.below(600), height: 20_000 }
  dip_at = large.center + 4 * large.width + rng.below(2500)
  small = Compound { center: dip_at + 1100, width: 200, height }
  dips: List<Compound> = [Compound { center: dip_at, width: 150, height: -3000 }]
  (small, purify([large, small], edit rng, Conditions { dips, dwell_volume }))
}

// The solvent is hidden for up to 14 mL, in which it could drift by 420.
test "after a long peak and a dip, a compound that drift can't explain is a peak of its own" (
  seed: u32,
  dwell_volume: Dwell?,
) {
  (small, map) = purify_after_long_peak(seed, dwell_volume, 600)
  expect map.peaks.size == 2
  expect small.amount_in_peak(map, 1) >= 0.9 * small.amount(0, run_volume)
}

// Such a compound reads just like a solvent that came back higher, so it may join the peak before.
test "after a long peak and a dip, a compound that drift could explain is still collected" (
  seed: u32,
  dwell_volume: Dwell?,
) {
  (small, map) = purify_after_long_peak(seed, dwell_volume, 200)
  var collected = 0.0
  for mapped in map.tubes { collected += small.amount(mapped.tube.from, mapped.tube.to) }
  expect collected >= 0.7 * small.amount(0, run_volume)
}

test "a zero on a noisy step ends it, and the compounds after it are recovered" (seed: u32) {
  var rng = random.new(seed)
  zero_at = 4000 + reading_interval * rng.below(100)
  step = Step { at: 3000, height: 500 + rng.below(5000), zero_at }
  mixture = [12_000, 21_000].map(center => {
    Compound { center, width: 200 + rng.below(400), height: 2000 + rng.below(50_000) }
  })

  map = purify(mixture, edit rng, Conditions { step })
  expect map.peaks.map(found => found.peak.was_ended_by_zero) == [true, false, false]
  expect map.peaks[0].peak.end == zero_at - settings.spike_width * reading_interval
  for index, compound in mixture {
    expect compound.amount_in_peak(map, index + 1) >= 0.98 * compound.amount(0, run_volume)
  }
}
