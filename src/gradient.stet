// The program by which the solvent blend changes during a run.

import ./units { Volume }

// The share of the strong solvent, in hundredths of a percent.
pub type Blend = Int where 0 <= it <= 10_000

// The blend moves in a straight line from each point to the next, and two points at one volume
// make a step. What's pumped during a peak doesn't count toward `volume`.
pub data GradientPoint { volume: Volume, blend: Blend }

pub type BadGradient = empty | out_of_order

pub type Gradient { points: List<GradientPoint> }
  claim @points.size > 0

pub fn Gradient.new(points: [GradientPoint]) -> Gradient fails BadGradient {
  if points.is_empty() { fail :empty }
  if not points.map(point => point.volume).is_sorted() { fail :out_of_order }
  Gradient { points }
}

// Before the first point and after the last, the blend is that point's.
pub fn Gradient.blend_at(self, volume: Volume) -> Blend {
  next = @points.partition_point(point => point.volume <= volume)
  if next == 0 { return @points[0].blend }

  from = @points[next - 1]
  to = @points.get(next) else return from.blend
  from.blend + (to.blend - from.blend) * (volume - from.volume) / (to.volume - from.volume)
}
