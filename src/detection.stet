// The settings by which peaks are told from the solvent, and from each other.

import ./baseline { Drift }
import ./units { Height, PositiveVolume }

// What counts as a peak.
pub data Detection {
  // A peak starts when the signal is more than this above the baseline. Make it at least twice the
  // noise, measured from lowest to highest.
  threshold: Height,
  // Two peaks are split where the signal falls by this much and then rises by this much, unless
  // that's too brief for `spike_width`. Make it more than the noise.
  valley_depth: Height,
  // The most that the baseline can move in a milliliter.
  max_drift: Drift,
  // A peak ends once the signal has been level near the baseline for this many microliters.
  settle_volume: PositiveVolume,
}
