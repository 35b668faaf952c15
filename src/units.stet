// The units that the library measures in.

// A million liters, which is beyond any run, and keeps sums of volumes far from overflow.
export const max_volume = 1_000_000_000_000

// Microliters. A point in a run is named by the volume that had been pumped by then.
pub type Volume = Int where 0 <= it <= max_volume
pub type PositiveVolume = Int where 1 <= it <= max_volume

// The detector's signal, in whatever unit the caller likes, such as micro-absorbance units.
pub type Signal = i32

// A difference between two signals.
pub type Height = Int where 1 <= it <= 1 << 32

// The signal of the liquid that was in the detector when `volume` had been pumped.
pub data Reading { volume: Volume, signal: Signal }

// The liquid that passed the detector from `start` up to `end`, or from `start` on if that's none.
pub data Span { start: Volume, end: Volume? }

pub spec fn Span.includes(self, at: Int) -> Bool {
  @start <= at and not (@end is some(end) and end <= at)
}

// Returns the liquid that's in both spans. If there isn't any, its end isn't after its start.
pub fn Span.overlap(self, other: Span) -> Span {
  start = max(@start, other.start)
  end = @end else return Span { start, end: other.end }
  Span { start, end: min(end, other.end else end) }
}
