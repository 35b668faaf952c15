fn point(volume: Volume, blend: Blend) -> GradientPoint { GradientPoint { volume, blend } }

test "the blend ramps up, steps, ramps down, and then stays" {
  gradient = Gradient.new([point(100, 500), point(200, 1500), point(200, 9000), point(300, 8000)])
  expect [0, 100, 150, 199, 200, 250, 300, 999].map(volume => gradient.blend_at(volume))
    == [500, 500, 1000, 1490, 9000, 8500, 8000, 8000]
}

test "a single point is a constant blend" (volume: Volume, only: GradientPoint) {
  expect Gradient.new([only]).blend_at(volume) == only.blend
}

test "the longest ramp doesn't overflow" {
  gradient = Gradient.new([point(0, 0), point(1_000_000_000_000, 10_000)])
  expect gradient.blend_at(999_999_999_999) == 9999
}

test "a gradient needs points, in order" {
  expect Gradient.new([]) fails :empty
  expect Gradient.new([point(2, 0), point(1, 0)]) fails :out_of_order
}
