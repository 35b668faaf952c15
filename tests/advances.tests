// Has the operator jump ahead in the gradient.

import ../fractions { Order }
import ../src/choices { Mode }
import ../src/gradient { Blend }
import ../src/units { Volume, max_volume }
import ./runs { Run, Setup, point }

const flat: List<Int> = [0]

// This is found from 100 to 160 µL, and the blend is held from 110 to 180.
const compound: List<Int> = List.filled(11, 0) + [50, 90, 100, 90, 40, 0]

fn Run.advance_at(edit self, pumped: Int, gradient_volume: Int) {
  @pump_to(pumped)
  @director.advance(gradient_volume)
}

// Returns the gradient's volume and the blend.
fn Run.gradient(self) -> (Volume, Blend) {
  order = @director.order()
  (order.gradient_volume, order.blend)
}

test "at an advance the gradient jumps, and goes on from there" {
  var run = Run(flat)
  run.advance_at(100, 600)
  expect run.gradient() == (600, 6000)
  run.pump_to(300)
  expect run.gradient() == (800, 8000) and run.director.map().waste == 300
}

test "a compound after an advance is collected as ever, with the blend held" {
  var run = Run(compound)
  run.advance_at(50, 500)
  run.pump_to(300)
  expect run.peaks() == [(100, 160)] and run.tubes() == [(135, 195)]
  expect run.places() == ["1-1"]
  expect run.gradient() == (680, 6800)
}

test "an advance is in the gradient's volume, and may be less than has been pumped" {
  var run = Run(compound)
  run.pump_to(250)
  expect run.gradient() == (180, 1800)
  run.director.advance(200)
  run.pump_to(300)
  expect run.gradient() == (250, 2500)
}

test "an advance needs no reading, and may land on a step or past the last point" {
  setup = Setup { gradient: [point(0, 10), point(500, 20), point(500, 80), point(700, 90)] }
  var run = Run(flat, setup)
  run.director.advance(500)
  expect run.director.order() is Order { blend: 8000, pump: :pause_for_reading, .. }
  run.advance_at(100, 5000)
  run.pump_to(300)
  expect run.gradient() == (5200, 9000)
}

test "an advance needs no rack, and doesn't end a pause for tubes" {
  var run = Run(compound)
  run.pump_to(180)
  run.director.remove_rack()
  run.director.advance(700)
  expect run.director.order() is Order { blend: 7000, pump: :pause_for_tubes, .. }
}

test "under all, an advance starts no tube" {
  var run = Run(flat)
  run.pump_to(0)
  run.director.choose(Int(Mode.collect_all), 500, 500)
  run.advance_at(60, 900)
  run.pump_to(300)
  expect run.tubes() == [(35, 130), (130, 225), (225, 300)] and run.gradient() == (1140, 10_000)
}

test "an advance can't go back or too far, and after `finish` that reason wins" {
  var run = Run(flat)
  run.pump_to(100)
  before = (run.director.order(), run.director.map())
  expect run.director.advance(each(99, -1)) fails :volume_went_back
  expect run.director.advance(1_000_000_000_001) fails :volume_too_large
  run.director.advance(100)
  expect (run.director.order(), run.director.map()) == before

  run.director.advance(400)
  advanced = (run.director.order(), run.director.map())
  expect run.director.advance(300) fails :volume_went_back
  expect (run.director.order(), run.director.map()) == advanced

  run.pump_to(150)
  run.director.finish()
  expect run.gradient() == (450, 4500)
  ended = (run.director.order(), run.director.map())
  expect run.director.advance(each(0, 450, 500, max_volume + 1)) fails :after_finish
  expect (run.director.order(), run.director.map()) == ended
}

test "the gradient stops at a million liters, and the run goes on" {
  var run = Run(flat)
  run.advance_at(100, each(999_999_999_990, max_volume))
  run.pump_to(300)
  expect run.gradient() == (1_000_000_000_000, 10_000) and run.director.order().pump == :run
}

test "an advance that would change the blend during a peak is refused until the peak is over" {
  var run = Run(compound)
  run.pump_to(each(110, 135, 179))
  held = (run.director.order(), run.director.map())
  expect run.director.advance(each(111, 600, max_volume)) fails :peak_holds_blend
  expect run.director.advance(109) fails :volume_went_back
  expect run.director.advance(max_volume + 1) fails :volume_too_large
  run.director.advance(110)
  expect (run.director.order(), run.director.map()) == held

  run.pump_to(180)
  expect run.gradient() == (110, 1100)
  run.director.advance(600)
  expect run.gradient() == (600, 6000)
}

test "an advance that keeps the blend is accepted during a peak, and the hold goes on" {
  var run = Run(compound, Setup { gradient: [point(0, 10), point(500, 10), point(1000, 60)] })
  run.advance_at(130, 500)
  expect run.director.advance(501) fails :peak_holds_blend
  run.pump_to(180)
  expect run.gradient() == (500, 1000)
  run.pump_to(300)
  expect run.gradient() == (620, 2200) and run.tubes() == [(135, 195)]
}

test "a solvent that absorbs shows the jump as a step up, which holds the blend until a zero" {
  var run = Run(List.filled(11, 0) + [80])
  run.advance_at(50, 600)
  run.pump_to(200)
  expect run.peaks() == [(100, none)] and run.gradient() == (660, 6600)
  expect run.director.advance(900) fails :peak_holds_blend

  run.director.zero()
  run.director.advance(900)
  run.pump_to(300)
  expect run.tubes() == [(135, 230), (230, 235)] and run.gradient() == (1000, 10_000)
}
