// Has the operator choose what is collected, and how finely.

import ../fractions { Order }
import ../src/choices { Choice, Mode }
import ../src/collector { Place }
import ../src/units { Volume, max_volume }
import ./runs { Run, Setup }

fn Run.choose_at(edit self, volume: Int, mode: Mode, peak_size: Int, gap_size: Int) {
  @pump_to(volume)
  @director.choose(Int(mode), peak_size, gap_size)
}

fn Run.finish_at(edit self, volume: Int) {
  @pump_to(volume)
  @director.finish()
}

fn Run.expect_finished_at(edit self, volume: Int) {
  @pump_to(volume)
  expect @director.order() is Order { pump: :finished, outlet: :waste, .. }
}

// Lists how many microliters of peaks each tube has.
fn Run.shares(self) -> List<Int> {
  @director.map().tubes.map(mapped => mapped.shares.sum(share => share.volume))
}

// Lists each peak's collected, wasted and skipped volumes.
fn Run.fates(self) -> List<(Int, Int, Int)> {
  @director.map().peaks.map(found => (found.collected, found.wasted, found.skipped))
}

// Lists where each choice was made, and its volumes in tubes and in the waste.
fn Run.choices(self) -> List<(Volume, Int, Int)> {
  @director.map().choices.map(mapped => (mapped.choice.from, mapped.collected, mapped.wasted))
}

const flat: List<Int> = [0]

// This is found from 100 to 160 µL.
const one_peak: List<Int> = List.filled(11, 0) + [50, 90, 100, 90, 40, 0]

test "with no choice, just the peak is collected" {
  var run = Run(one_peak)
  run.pump_to(300)
  expect run.peaks() == [(100, 160)] and run.tubes() == [(135, 195)]
  expect run.gradient_volume() == 230
  expect run.director.map().choices.map(mapped => mapped.choice)
    == [Choice { from: 0, mode: :collect_peaks, peak_size: max_volume, gap_size: max_volume }]
}

test "under all, a peak and the gaps beside it get tubes of their own sizes" {
  var run = Run(one_peak)
  run.choose_at(0, :collect_all, 20, 500)
  run.pump_to(300)
  expect run.tubes()
    == [(35, 130), (130, 135), (135, 155), (155, 175), (175, 195), (195, 290), (290, 300)]
  expect run.shares() == [0, 0, 20, 20, 20, 0, 0]
  expect run.director.map().waste == 35 and run.gradient_volume() == 230
  expect run.choices() == [(0, 265, 0)]
  expect run.director.map().choices[0].choice
    == Choice { from: 0, mode: :collect_all, peak_size: 20, gap_size: 500 }
}

test "several choices can be in the tubing, and a repeated or replaced one starts no tube" {
  var run = Run(flat)
  run.choose_at(50, :collect_all, 40, 40)
  run.choose_at(80, :collect_all, 40, 40)
  run.choose_at(100, :collect_none, 1, 1)
  run.choose_at(100, :collect_all, 40, 40)
  run.choose_at(140, :collect_peaks, 40, 40)
  run.choose_at(150, :collect_all, 40, 40)
  run.choose_at(160, :collect_peaks, 40, 40)
  run.pump_to(300)
  expect run.tubes() == [(85, 125), (125, 165), (165, 175), (185, 195)]
  expect run.gradient_volume() == 300
  expect run.choices() == [(0, 0, 50), (50, 90, 0), (140, 0, 10), (150, 10, 0), (160, 0, 105)]
}

fn with_front_skipped(tube_count: Int) -> Run {
  var run = Run(one_peak, Setup { tube_count })
  run.choose_at(0, :collect_none, 500, 500)
  run.choose_at(130, :collect_peaks, 500, 500)
  run
}

test "under none, a peak needs no tube, and the blend is still held for it" {
  var run = with_front_skipped(0)
  run.pump_to(165)
  expect run.director.order().pump == :pause_for_tubes
  run.director.load_rack(1, 99, 100)
  run.pump_to(300)
  expect run.tubes() == [(165, 195)] and run.gradient_volume() == 230
  expect run.fates() == [(30, 30, 30)]
}

test "an overrun out of none loses more of the peak" {
  var run = with_front_skipped(99)
  run.pump_to(160)
  expect run.director.order() is Order { outlet: :waste, until: 165, .. }
  run.force_to(170)
  run.pump_to(300)
  expect run.tubes() == [(170, 195)] and run.fates() == [(25, 35, 30)]
}

test "a gap with no tube pauses the pump, and is flushed out when the run is ended" {
  var run = Run(flat, Setup { tube_count: 2 })
  run.choose_at(0, :collect_all, 500, 60)
  run.pump_to(155)
  order = run.director.order()
  expect order.pump == :pause_for_tubes and not order.is_blend_held
  expect order.outlet == :tube(Place { rack: 1, position: 2 })

  run.director.load_rack(2, 99, 100)
  run.finish_at(200)
  run.finish_at(220)  // A second `finish` takes in no more liquid.
  run.expect_finished_at(235)
  expect run.tubes() == [(35, 95), (95, 155), (155, 215), (215, 235)]
  expect run.places() == ["1-1", "1-2", "2-1", "2-2"]
  expect run.gradient_volume() == 200 and run.director.map().waste == 35
}

test "under all, a tubing that's too short loses none of a peak" {
  var run = Run(one_peak, Setup { tubing_volume: 5 })
  run.choose_at(0, :collect_all, 500, 500)
  run.pump_to(300)
  expect run.tubes() == [(5, 100), (100, 110), (110, 180), (180, 275), (275, 300)]
  expect run.shares() == [0, 5, 55, 0, 0] and run.fates() == [(60, 0, 0)]
}

test "under all, a mistaken zero loses none of a compound" {
  var run = Run([0, 0, 50, 90, 40, 0])
  run.choose_at(0, :collect_all, 500, 500)
  run.pump_to(30)
  run.director.zero()
  run.pump_to(300)
  expect run.peaks() == [(10, 30)] and run.director.map().peaks[0].peak.was_ended_by_zero
  expect run.tubes() == [(35, 45), (45, 65), (65, 160), (160, 255), (255, 300)]
  expect run.shares() == [0, 20, 0, 0, 0] and run.gradient_volume() == 290
}

test "a run that's ended doesn't wait for the part of a peak that's under none" {
  var run = Run(one_peak)
  run.choose_at(120, :collect_peaks, 15, 15)
  run.choose_at(140, :collect_none, 15, 15)
  run.finish_at(150)
  run.expect_finished_at(175)
  expect run.peaks() == [(100, 150)] and run.tubes() == [(135, 155), (155, 170), (170, 175)]
  expect run.fates() == [(40, 0, 0)]
}

test "a run that's ended doesn't wait for a choice of all that no liquid came under" {
  var run = Run(flat, Setup { tube_count: 0 })
  ended_at = each(0, 50)
  run.choose_at(ended_at, :collect_all, 500, 500)
  run.director.finish()
  run.expect_finished_at(ended_at)
  run.force_to(200)
  run.expect_finished_at(200)
}

test "a choice is refused for a bad size or mode, and after `finish` that reason wins" {
  var run = Run(flat)
  run.pump_to(0)
  before = (run.director.order(), run.director.map())
  expect run.director.choose(Int(Mode.collect_all), 0, 50) fails :unusable_size
  expect run.director.choose(Int(Mode.collect_peaks), 50, 1_000_000_000_001) fails :unusable_size
  expect run.director.choose(Int(Mode.collect_none), 50, 0) fails :unusable_size
  expect run.director.choose(each(-1, 3), each(0, 50), 50) fails :unknown_mode
  expect (run.director.order(), run.director.map()) == before

  run.finish_at(50)
  run.expect_finished_at(50)
  ended = (run.director.order(), run.director.map())
  expect run.director.choose(each(Int(Mode.collect_all), 3), each(0, 50), 50) fails :after_finish
  expect (run.director.order(), run.director.map()) == ended
  expect run.choices() == [(0, 0, 15)]
}

test "a size can be as little as a microliter, or as much as a million liters" {
  var run = Run(flat)
  run.choose_at(0, :collect_all, max_volume, 1)
  run.pump_to(37)
  expect run.tubes() == [(35, 36), (36, 37)]
}
