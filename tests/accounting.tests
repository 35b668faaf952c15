// Drives a Director with reports in any order, and compares its map with a record that the test
// keeps of every single microliter.

import random
import ../fractions { Director, Settings }
import ../src/collector { Outlet }
import ../src/gradient { GradientPoint }
import ../src/peaks { Detection, Peak }
import ../src/routing { Plumbing }
import ../src/tube_map { TubeMap }

type Small = Int where 0 <= it <= 3

type Step =
  | pump(Small, Small)
  | overrun(Small)
  | run_away(Small)
  | load(Small)
  | unload
  | zero
  | finish

const overrun_volume = 3
const capacity = 12

type Lab {
  director: Director,
  // Where each microliter went.
  drops: List<Outlet> = [],
  has_run_away: Bool = false,
}

fn Lab.new(tubing_volume: Int, spike_width: Int) -> Lab {
  settings = Settings {
    plumbing: Plumbing { tubing_volume, overrun_volume },
    detection: Detection { threshold: 10, valley_depth: 20, max_drift: 500, settle_volume: 4 },
    spike_width,
    max_unread_volume: 6,
  }

  var director = Director.new(settings, [GradientPoint { volume: 0, blend: 0 }])
  director.load_rack(0, 3, capacity)
  director.report_reading(0)
  Lab { director }
}

fn Lab.pump_to(edit self, pumped: Int) {
  outlet = @director.order().outlet
  while @drops.size < pumped { @drops.push(outlet) }
  @director.report_volume(@drops.size)
}

fn Lab.take_step(edit self, step: Step) {
  until = @director.order().until
  match step {
    :pump(distance, signal) => {
      // Several readings, so that a short list of steps gets through a few peaks.
      for _ in 0..3 {
        @pump_to(min(@drops.size + 1 + distance, @director.order().until))
        @director.report_reading(i32(50 * signal))
      }
    }
    :overrun(extra) => @pump_to(until + extra)
    :run_away(extra) => {
      @has_run_away = true
      @pump_to(until + 10 * extra)
    }
    :load(id) => @director.load_rack(id, 3, capacity)
    :unload => @director.remove_rack()
    :zero => @director.zero() catch :no_filtered_reading | :after_finish {}
    :finish => @director.finish()
  }
}

// Counts the microliters of a peak that went to an outlet that `is_wanted`.
fn Lab.volume_of(self, peak: Peak, tubing_volume: Int, is_wanted: fn(Outlet) -> Bool) -> Int {
  var count = 0
  for seen_at in peak.start..(peak.end else @drops.size) {
    if @drops.get(seen_at + tubing_volume) is some(outlet) and is_wanted(outlet) { count += 1 }
  }

  count
}

fn Lab.check(self, map: TubeMap, tubing_volume: Int) {
  expect map.pumped == @drops.size and map.waste == @drops.count(outlet => outlet is :waste)
  expect map.waste + map.tubes.sum(mapped => mapped.tube.to - mapped.tube.from) == @drops.size

  for mapped in map.tubes {
    here = Outlet.tube(mapped.tube.place)
    volume = @drops.count(outlet => outlet == here)
    expect @drops[mapped.tube.from..mapped.tube.to] == List.filled(volume, here)
    expect mapped.has_overflowed == (volume > capacity)
    expect @has_run_away or not mapped.has_overflowed

    var shares = List<(Int, Int)>()
    for index, found in map.peaks {
      share = @volume_of(found.peak, tubing_volume, outlet => outlet == here)
      if share > 0 { shares.push((index, share)) }
    }

    expect mapped.shares.map(share => (share.peak, share.volume)) == shares
  }

  for found in map.peaks {
    expect found.collected == @volume_of(found.peak, tubing_volume, outlet => outlet is :tube(_))
    expect found.wasted == @volume_of(found.peak, tubing_volume, outlet => outlet is :waste)
  }
}

test "the map agrees with every microliter" (tubing: Small, is_filtered: Bool, steps: List<Step>) {
  var lab = Lab(7 * tubing, if is_filtered { 1 } else { 0 })
  for step in steps {
    lab.take_step(step)
    lab.check(lab.director.map(), 7 * tubing)
  }
}

test "and so it does in a long run through many racks" (tubing: Small, seed: u32) {
  var lab = Lab(7 * tubing, 0), rng = random.new(seed)
  has_zeros = each(false, true)
  for step in 1..=60 {
    lab.take_step(:pump(rng.below(4), rng.below(4)))
    if has_zeros and rng.below(4) == 0 { lab.take_step(:zero) }
    lab.take_step(:overrun(rng.below(4)))
    if lab.director.order().pump is :pause_for_tubes { lab.director.load_rack(step, 3, capacity) }
  }

  lab.check(lab.director.map(), 7 * tubing)
}
