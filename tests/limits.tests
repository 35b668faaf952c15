// Shows the limits that README.md warns of, so that none of them moves unnoticed.

import ../fractions { Order }
import ../src/collector { Place }
import ../src/tube_map { Share }
import ./runs { Run, Setup, point }

const three_compounds: List<Int> = [
  900, 700, 500, 300, 200, 400, 600, 400, 200, 100, 300, 500, 300, 100, 0,
]

test "a run that starts in a compound loses it, and those that overlap it" {
  var run = Run(three_compounds)
  run.pump_to(300)
  expect run.peaks().is_empty() and run.tubes().is_empty() and run.director.baseline() == 0
}

test "a run that starts in plain solvent finds three overlapping compounds" {
  var run = Run([0, 0] + three_compounds)
  run.pump_to(300)
  expect run.peaks() == [(10, 60), (60, 110), (110, 160)] and run.overlaps() == [false, true, true]
  expect run.tubes() == [(45, 95), (95, 145), (145, 195)]
}

test "a zero can't see a new signal until the pump has run" {
  var run = Run([0, 0, 0, 60])
  run.pump_to(20)
  for _ in 0..50 { run.director.report_reading(60) }
  run.director.zero()
  expect run.director.baseline() == 0

  run.pump_to(30)
  expect run.peaks() == [(20, none)] and run.director.order().is_blend_held
  run.director.zero()
  expect run.director.baseline() == 60

  run.pump_to(300)
  expect run.peaks() == [(20, 30)] and run.tubes() == [(55, 65)] and run.places() == ["1-1"]
}

// The first reading of this compound comes out of the spike filter at 80 µL.
fn late_compound_ended_at(volume: Int) -> Run {
  var run = Run([0, 0, 0, 0, 0, 0, 500, 900], Setup { spike_width: 2 })
  run.pump_to(volume)
  run.director.finish()
  run
}

test "`finish` misses a compound that's still in the spike filter" {
  run = late_compound_ended_at(70)
  expect run.director.order().pump == :finished
  expect run.peaks().is_empty() and run.tubes().is_empty()
}

test "`finish` collects a compound that has just come out of the spike filter" {
  var run = late_compound_ended_at(80)
  run.pump_toward(300)
  expect run.director.order().pump == :finished and run.pumped == 115
  expect run.peaks() == [(50, 80)] and run.tubes() == [(85, 115)] and run.places() == ["1-1"]
}

test "an advance can change the blend in a peak's front, until the peak is noticed" {
  var run = Run(List.filled(11, 0) + [50, 90, 100, 90, 40, 0], Setup { spike_width: 2 })
  is_noticed = each(false, true)
  if is_noticed {
    run.pump_to(130)
    expect run.director.advance(900) fails :peak_holds_blend
    expect run.director.order().blend == 1300
  } else {
    run.pump_to(120)
    expect run.director.order().blend == 1200
    run.director.advance(900)
    expect run.director.order().blend == 9000
  }

  run.pump_to(300)
  expect run.peaks() == [(100, 160)] and run.tubes() == [(135, 200)] and run.places() == ["1-1"]
}

test "what the pump coasts in a pause for tubes can put the next peak in a pure tube" {
  var run = Run([0, 0, 50, 100, 40, 100, 150, 100], Setup { tube_count: 1, capacity: 1000 })
  run.pump_toward(300)
  expect run.pumped == 75 and run.director.order().pump == :pause_for_tubes
  expect run.director.order().outlet == :tube(Place { rack: 1, position: 1 })

  run.force_to(80)
  expect run.tubes() == [(45, 80)]
  expect run.director.map().tubes[0].shares
    == [Share { peak: 0, volume: 30 }, Share { peak: 1, volume: 5 }]
}

test "a wash that's shorter than the most unread volume can be missed" {
  wash = [point(0, 10), point(100, 10), point(100, 90), point(900, 90), point(900, 10)]
  var run = Run([0], Setup { max_unread_volume: 1000, gradient: wash })
  run.pump_to(0)
  expect run.director.order() is Order { pump: :run, outlet: :waste, blend: 1000, until: 1000, .. }

  run.force_to(1000)
  expect run.director.order()
    is Order { pump: :pause_for_reading, blend: 1000, gradient_volume: 1000, .. }
}

// The solvent falls by `fall` in every 20 µL.
fn after_shallow_dip(fall: Int) -> Run {
  heights = List.filled(20, 0) + List.filled(200, 5000) + [-80] + List.filled(80, 0)
  signals = List.filled_by(heights.size, index => heights[index] - fall * index / 2)
  var run = Run(signals, Setup { max_drift: 100 })
  run.pump_to(3000)
  run
}

test "on a flat solvent, the recovery from a shallow dip at a peak's end isn't a peak" {
  expect after_shallow_dip(fall: 0).peaks() == [(190, 2210)]
}

test "on a falling solvent, the recovery from a shallow dip at a peak's end can be collected" {
  run = after_shallow_dip(fall: 1)
  expect run.peaks() == [(190, 2200), (2200, 2680)] and run.overlaps() == [false, true]
}

test "a compound is lost if it comes before a step down has been level, also after an advance" {
  var run = Run([0, 0, 0, -500, -450, -200, -100, -200, -450, -500])
  run.pump_to(10)
  if each(false, true) { run.director.advance(900) }
  run.pump_to(300)
  expect run.peaks().is_empty() and run.tubes().is_empty() and run.director.baseline() == -500
}
