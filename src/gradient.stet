// The program by which the solvent blend changes during a run.

import ./units { Volume }

// The share of the strong solvent, in hundredths of a percent.
pub type Blend = Int where 0 <= it <= 10_000

// The blend moves in a straight line from each point to the next, and two points at one volume
// make a step. What's pumped during a peak doesn't count toward `volume`.
pub data GradientPoint { volume: Volume, blend: Blend }

pub type BadGradient = empty | out_of_order

pub type Gradient { pub readonly points: List<GradientPoint> }
  claim @points.size > 0 and are_sorted(@points)

pub spec fn are_sorted(points: [GradientPoint]) -> Bool {
  every j in 0..points.size {
    every i in 0..j { points[i].volume <= points[j].volume }
  }
}

// Returns whether `blend` is the gradient's at `volume`. Between two points it's on the line from
// one to the other, rounded toward the first.
pub spec fn Gradient.passes_through(self, volume: Int, blend: Int) -> Bool {
  (first, last) = (@points[0], @points[@points.size - 1])
  if volume < first.volume { return blend == first.blend }
  if volume >= last.volume { return blend == last.blend }

  any index in 1..@points.size {
    (from, to) = (@points[index - 1], @points[index])
    span = to.volume - from.volume
    moved = (blend - from.blend).abs()
    from.volume <= volume < to.volume
      and min(from.blend, to.blend) <= blend <= max(from.blend, to.blend)
      and moved * span
        <= (to.blend - from.blend).abs() * (volume - from.volume)
        < (moved + 1) * span
  }
}

pub fn Gradient.new(points: [GradientPoint]) -> Gradient fails BadGradient {
  claim succeeds == (points.size > 0 and are_sorted(points))
  claim if succeeds { result.points == points }

  if points.is_empty() { fail :empty }
  if not points.map(point => point.volume).is_sorted() { fail :out_of_order }
  Gradient { points }
}

// Before the first point and after the last, the blend is that point's.
pub fn Gradient.blend_at(self, volume: Volume) -> Blend {
  claim @passes_through(volume, result)

  next = @points.partition_point(point => point.volume <= volume)
  if next == 0 { return @points[0].blend }

  from = @points[next - 1]
  to = @points.get(next) else return from.blend
  from.blend + (to.blend - from.blend) * (volume - from.volume) / (to.volume - from.volume)
}
