// Runs dips below the baseline past the detector, and checks that solvent still goes to waste and
// compounds to tubes.

import ./runs { Run, Setup }

// Reads signals that are 10 µL apart, for at least 300 µL. By then the gradient has to be moving.
fn run_of(signals: [Int], max_drift: Int = 0) -> Run {
  var run = Run(signals, Setup { max_drift, tube_count: 1000 })
  run.pump_to(max(300, 10 * (signals.size - 1)))
  expect not run.director.order().is_blend_held
  run
}

fn triangle(volume: Int, from: Int, to: Int, height: Int) -> Int {
  height * max(0, 2 * min(volume - from, to - volume)) / (to - from)
}

test "a solvent front that swings up and down doesn't swallow the compound after it" {
  setup = Setup {
    tubing_volume: 600,
    overrun_volume: 40,
    threshold: 2000,
    valley_depth: 2000,
    max_drift: each(100, 0),
    settle_volume: 1500,
    spike_width: 2,
    max_unread_volume: 200,
    interval: 40,
    capacity: 12_000,
  }

  signals = List.filled_by(2501, index => {
    front = triangle(40 * index, 11_400, 12_600, 36_000)
    dip = triangle(40 * index, 12_600, 13_800, -18_000)
    front + dip + triangle(40 * index, 57_000, 63_000, 750_000)
  })

  var run = Run(signals, setup)
  run.pump_to(17_000)
  expect not run.director.order().is_blend_held

  run.pump_to(100_000)
  expect run.peaks() is [(11_400, some(0..=14_000)), (57_000, some(63_000))]
  expect run.director.map().tubes.size == 2 and run.director.baseline() == 0
}

test "the recovery from a dip right after a peak isn't a peak" {
  run = run_of([0, 0, 50, 90, 40, -200, -500, -200, 0])
  expect run.peaks() is [(10, some(50..=80))] and run.director.baseline() == 0
}

test "the recovery from a dip isn't a peak before the last one is known to have ended" {
  run = run_of([0, 0, 50, 90, 40, 0, -200, -500, -200, 0])
  expect run.peaks() is [(10, some(50..=90))] and run.director.baseline() == 0
}

test "the recovery from a dip between peaks isn't a peak" {
  run = run_of([0, 0, -200, -500, -200, 0])
  expect run.peaks().is_empty() and run.director.baseline() == 0
}

test "the recovery from a dip whose first reading completes a level stretch isn't a peak" {
  run = run_of([0, 0, 0, 0, -24, 0], 1000)
  expect run.peaks().is_empty() and run.director.baseline() == 0
}

test "a shallow dip doesn't leave the baseline so low that the next peak never ends" {
  run = run_of([0, 0, -3, 0, -8, 0, 0, 50, 90, 40, 0])
  expect run.peaks() == [(60, 100)]
}

test "a compound that rises out of a dip is a peak of its own" {
  run = run_of([0, 0, 50, 90, -200, 0, 60, 120, 60, 0])
  expect run.peaks() is [(10, some(_)), (40..=50, some(90))] and run.director.baseline() == 0
}

test "a long bubble splits a peak, and the second part still ends" {
  run = run_of([0, 0, 50, 200, -500, 150, 60, 0])
  expect run.peaks() == [(10, 40), (40, 70)] and run.director.baseline() == 0
}

test "a signal that stays level below the baseline is a step down, and is followed" {
  run = run_of([0, 0, 50, 90, 40, -500, -500, -500, -500, -450, -500])
  expect run.peaks() == [(10, 50), (80, 100)] and run.director.baseline() == -500
}

test "the recovery from a level dip is a step up, and is collected until drift could explain it" {
  run = run_of([0, 0, -100, -100, -100] + List.filled(100, 0), 100)
  expect run.peaks() is [(40, some(900..=1000))] and run.director.baseline() == 0
}

test "after a long peak, even a dip that drift could explain is only a dip" {
  depth = each(8, 30, 200, 500)
  run = run_of([0, 0] + List.filled(200, 5000) + [-depth] + List.filled(6, 0), 100)
  expect run.peaks() == [(10, 2030)] and run.director.baseline() == 0
}

test "after a long peak and a dip, even a compound that drift could explain is a peak" {
  run = run_of([0, 0] + List.filled(200, 5000) + [-500] + List.filled(20, 60) + [0, 0, 0], 100)
  expect run.peaks() == [(10, 2020), (2020, 2230)]
}

test "a bubble doesn't keep a peak open if the solvent begins to rise under it" {
  signals = [0, 0] + List.filled(100, 5000) + [-500, 5000, 0, 0, 0]
  run = run_of(List.filled_by(signals.size, at => signals[at] + max(0, at - 2)), 100)
  expect run.peaks() == [(10, 1020), (1020, 1040)]
}

// The dip's bottom is above where the solvent was before the peak, so it passes for the tail.
test "a shallow dip at the end of a long peak on a rising solvent doesn't keep a peak open" {
  signals = List.filled(20, 0) + List.filled(100, 5000) + [-50] + List.filled(30, 0)
  run = run_of(List.filled_by(signals.size, at => signals[at] + at), 100)
  expect run.peaks() == [(190, 1200), (1200, 1380)]
  expect run.director.baseline() is some(145..=150)  // It's within the noise of the solvent.
}

// The solvent rises with the gradient, so the hold under the long peak keeps it at 100.
test "once a peak has ended, a dip doesn't send a compound to waste on a solvent that stood still" {
  gap = each(3..8)
  above = List.filled(200, 5000) + List.filled(gap, 0) + [-500, 30, 60, 30] + List.filled(6, 0)
  run = run_of(List.filled_by(101, at => at) + above.map(signal => 100 + signal), 100)
  expect run.peaks() == [(1000, 3010), (3010 + 10 * gap, 3050 + 10 * gap)]
  expect run.director.map().peaks[1].collected == 40
}

test "a small compound's level top isn't taken for a solvent that went on rising under a peak" {
  above = List.filled(200, 5000) + [0] + List.filled(10, 60) + List.filled(6, 0)
  run = run_of(List.filled_by(101, at => at) + above.map(signal => 100 + signal), 100)
  expect run.peaks() == [(1000, 3010), (3010, 3120)]
}

test "a dip in a second peak doesn't bring back a falling solvent's signal from before the first" {
  first = List.filled(100, 0) + List.filled(200, 5000) + [0, 0, 0]
  signals = first + [500, 900, -500, 30, 60, 30] + List.filled(4, 0)
  run = run_of(List.filled_by(signals.size, at => signals[at] - at), 100)
  expect run.peaks() == [(990, 3000), (3020, 3050), (3050, 3090)]
}

// The solvent comes back 20 above where it was expected, which could be a small compound.
test "the recovery from a dip isn't collected for long if the solvent has turned to rising" {
  signals = List.filled_by(200, at => (at - 100).abs() + triangle(at, 110, 130, -1000))
  expect run_of(signals, 100).peaks() is [(1290, some(1300..=1500))]
}

test "two dips with a short recovery between them aren't a step" {
  expect run_of([0, 0, 0, -5, -16, -5, 0, -12, 0], 100).peaks().is_empty()
}

test "a compound right out of a second dip is caught from its first reading" {
  signals = [0, 0, 0, 31, 42, 53, 42, 31, 0, 0, -1, -12, -23, -34, -23, -12, -1, 0]
  run = run_of(signals + [-11, -22, -33, -22, -11, 34, 48, 34, 0], 100)
  expect run.peaks() == [(20, 80), (220, 260)]
}

test "tailing peaks on a drifting solvent, with no dip, end where their tails level off" {
  (drift, ends) = each((1, [540, 760, 1330]), (0, [470, 690, 1250]), (-1, [490, 710, 1280]))
  var signals = List.filled_by(200, at => drift * at)
  for (start, height) in [(10, 4000), (60, 90), (100, 900)] {
    var rest = height
    for at in start..signals.size {
      signals[at] += rest
      rest = rest * 7 / 8
    }
  }

  expect run_of(signals, 100).peaks() == [(90, ends[0]), (590, ends[1]), (990, ends[2])]
}

type Gap = Int where 0 <= it <= 6
type Length = Int where 1 <= it <= 40

// This is too steep for any part of a swing to count as level.
type Slope = Int where 11 <= it <= 200
type Edge = Int where 0 <= it <= 5

// A triangle that takes `length` readings to get to its tip, and as many to get back.
type Swing { slope: Slope, length: Length }

fn Swing.signals(self, sign: Int) -> List<Int> {
  List.filled_by(2 * @length - 1, index => sign * @slope * min(index + 1, 2 * @length - 1 - index))
}

// It's high enough to have a valley beside it.
fn Swing.peak(self) -> List<Int> { @signals(1).map(signal => signal + 20) }

// `gap` readings of solvent, and then a dip, whose first and last readings may pass for noise.
type Dip { gap: Gap, edge: Edge, swing: Swing }

fn Dip.signals(self) -> List<Int> {
  edge = List.filled(min(@edge, 1), -@edge)
  List.filled(@gap, 0) + edge + @swing.signals(-1).map(signal => signal - @edge) + edge
}

type Compound { gap: Gap, swing: Swing }

// What passes the detector. Each part is optional but the dip, so it comes in every kind of place.
type Trace { lead: Gap, before: Swing?, dip: Dip, second_dip: Swing?, after: Compound? }

// Expects one peak for each compound, with all of that compound in it and none of another, and that
// the baseline ends up on the solvent. That changes by `drift` with each reading.
fn Trace.expect_separated(self, max_drift: Int, drift: Int, scale: Int) {
  var signals = List.filled(3 + @lead, 0), compounds = List<(Int, Int)>()
  if @before is some(swing) {
    compounds.push((signals.size, signals.size + swing.peak().size))
    signals += swing.peak()
  }

  signals += @dip.signals()
  if @second_dip is some(swing) { signals += [0] + swing.signals(-1) }
  if @after is some(compound) {
    signals += List.filled(compound.gap, 0)
    compounds.push((signals.size, signals.size + compound.swing.peak().size))
    signals += compound.swing.peak()
  }

  // The gradient has to be moving as soon as the solvent has been back for the settling volume.
  signals += List.filled(max(4, 31 - signals.size), 0)
  run = run_of(List.filled_by(signals.size, at => scale * signals[at] + drift * at), max_drift)

  map = run.director.map()
  expect map.peaks.size == compounds.size
  for index, (from, to) in compounds {
    peak = map.peaks[index].peak
    expect peak.start < 10 * from and peak.end is some(end) and end >= 10 * (to - 1)
  }

  expect run.director.baseline() == i32(drift * (signals.size - 1))
}

test "wherever a dip comes, the compounds are the only peaks" (trace: Trace) {
  trace.expect_separated(max_drift: 0, drift: 0, scale: 1)
}

test "wherever a dip comes, the compounds are the only peaks when drift is allowed" (trace: Trace) {
  trace.expect_separated(max_drift: 100, drift: 0, scale: 1)
}

// The signals are larger here, since a small dip or compound could be the solvent's own drift.
test "wherever a dip comes, the compounds are the only peaks at the full drift" (trace: Trace) {
  trace.expect_separated(max_drift: 100, drift: each(1, -1), scale: 100)
}

test "a step down of any size is followed, on a drifting solvent too" (lead: Gap, before: Swing?) {
  (drift, step) = (each(0, 1, -1), each(1..=30))
  var signals = List.filled(3 + lead, 0)
  if before is some(swing) { signals += swing.peak().map(signal => 100 * signal) }
  signals += List.filled(30, -step)

  run = run_of(List.filled_by(signals.size, at => signals[at] + drift * at), 100)
  expect run.peaks().size == if before is none { 0 } else { 1 }
  expect run.director.baseline() == i32(drift * (signals.size - 1) - step)
}

// Unlike a Swing, this may be so shallow that it passes for level, or for the solvent's own drift.
type Depth = Int where 1 <= it <= 150

test "a dip of any depth between peaks changes no peak" (lead: Gap, depth: Depth, gap: Gap) {
  max_drift = each(0, 100, 1000, 5000)
  before = List.filled(3 + lead, 0)
  after = List.filled(1 + gap, 0) + [5000, 9000, 4000] + List.filled(4, 0)

  run = run_of(before + [-depth] + after, max_drift)
  expect run.peaks() == run_of(before + [0] + after, max_drift).peaks()
}

// A dip that passes for a tail may be followed by a short peak of solvent, since a small compound
// would begin the same way. It has to end at a rate of half the threshold in each settling volume.
test "after a dip of any depth, the gradient soon moves on, and the next compound is its own peak" (
  lead: Gap,
  length: Length,
  gap: Gap,
  depth: Depth,
) {
  (max_drift, drift) = each((0, 0), (100, 0), (100, 1), (100, -1), (1000, 9), (1000, -9))
  var signals = List.filled(10 + lead, 0) + List.filled(4 * length, 9000) + List.filled(gap, 0)
  signals += [-depth] + List.filled(2 * depth.ceil_div(5) + 6, 0)
  start = 10 * (signals.size - 1)
  signals += [5000, 9000, 4000] + List.filled(20, 0)

  run = run_of(List.filled_by(signals.size, at => signals[at] + drift * at), max_drift)
  peaks = run.director.map().peaks.map(found => found.peak)
  expect peaks.size is 2..=3
  last = peaks[peaks.size - 1]
  expect last.start == start and last.end == start + 40 and not last.overlaps_previous
}

// A recovery that's higher than expected may be collected too, for about as long as the solvent was
// hidden.
test "after a dip on a solvent that changes its drift, the next compound is a peak of its own" (
  lead: Length,
  before: Swing?,
  gap: Gap,
  dip: Swing,
) {
  (first_drift, second_drift) = (each(-1, 0, 1), each(-1, 0, 1))
  var signals = List.filled(40 + lead, 0)
  if before is some(swing) { signals += swing.peak().map(signal => 100 * signal) }
  signals += List.filled(gap, 0) + dip.signals(-100)
  signals += List.filled(signals.size, 0)
  start = 10 * (signals.size - 1)
  signals += [5000, 9000, 4000] + List.filled(20, 0)

  for at, edit signal in signals {
    signal += first_drift * min(at, 40) + second_drift * max(at - 40, 0)
  }

  last = run_of(signals, 100).director.map().peaks.last()?.peak else panic("there's no peak")
  expect last.start == start and last.end == start + 40 and not last.overlaps_previous
}
