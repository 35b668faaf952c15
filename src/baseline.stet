// Follows the signal that the solvent alone gives, as it drifts.

import ./units { Reading, Signal, Volume }

// A change of signal for each milliliter that's pumped.
pub type Drift = Int where 0 <= it <= 1 << 32

// A baseline is kept in parts, which are thousandths of a signal unit. So a drift for each
// milliliter is also the parts for each microliter, and nothing is rounded away between close
// readings.
pub const parts_per_unit = 1000

// These are the ends of a signal's range.
const min_parts = -(1 << 31) * parts_per_unit
const max_parts = ((1 << 31) - 1) * parts_per_unit

type Parts = Int where min_parts <= it <= max_parts

pub type Baseline { pub readonly parts: Parts }

pub fn Baseline.at(signal: Signal) -> Baseline { Baseline { parts: Int(signal) * parts_per_unit } }

pub fn Baseline.signal(self) -> Signal {
  claim 1000 * result <= @parts < 1000 * (result + 1)

  i32(@parts.floor_div(parts_per_unit))
}

// Returns how far a signal is above the baseline, which is negative if it's below.
pub fn Baseline.height_of(self, signal: Signal) -> Int {
  claim @signal() + result == signal

  Int(signal) - @signal()
}

// Moves toward a signal that was read `distance` after the one before, but no faster than the
// solvent can drift. Whatever is faster is left standing out from the baseline.
pub fn Baseline.follow(edit self, signal: Signal, distance: Volume, max_drift: Drift) {
  // A peak is never mistaken for drift by more than the drift that's allowed.
  claim (@parts - old @parts).abs() <= max_drift * distance

  claim @has_followed(old self, signal, max_drift * distance)

  target = Int(signal) * parts_per_unit
  reach = i128(max_drift) * distance
  @parts = Int(i128(target).clamp(@parts - reach, @parts + reach))
}

// The baseline has moved toward the signal and not past it, and only stopped short after all of
// `reach`.
pub spec fn Baseline.has_followed(self, before: Baseline, signal: Int, reach: Int) -> Bool {
  min(before.parts, 1000 * signal) <= @parts <= max(before.parts, 1000 * signal)
    and (@parts == 1000 * signal or (@parts - before.parts).abs() == reach)
}

// Moves straight down to a signal, if that's below the baseline.
pub fn Baseline.drop_to(edit self, signal: Signal) {
  @parts = min(@parts, Int(signal) * parts_per_unit)
}

// Moves straight up to a signal, if that's above the baseline.
pub fn Baseline.raise_to(edit self, signal: Signal) {
  @parts = max(@parts, Int(signal) * parts_per_unit)
}

// Returns where a signal gets to in `distance`, if it changes by `drift` for each milliliter.
// That's rounded down, and stops at the ends of a signal's range.
pub fn after_drift(signal: Signal, drift: Int, distance: Volume) -> Signal {
  proved require drift.abs() <= 1 << 32

  parts = i128(signal) * parts_per_unit + i128(drift) * distance
  Baseline { parts: Int(parts.clamp(min_parts, max_parts)) }.signal()
}

// Returns the change of signal for each milliliter, which is 0 unless `last` came after `first`.
pub fn drift_between(first: Reading, last: Reading) -> Int {
  if last.volume <= first.volume { return 0 }
  (Int(last.signal) - first.signal) * parts_per_unit / (last.volume - first.volume)
}
