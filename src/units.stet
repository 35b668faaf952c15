// The units that the library measures in.

// A million liters, which is beyond any run, and keeps sums of volumes far from overflow.
export const max_volume = 1_000_000_000_000

// Microliters. A point in a run is named by the volume that had been pumped by then.
pub type Volume = Int where 0 <= it <= max_volume
pub type PositiveVolume = Int where 1 <= it <= max_volume
