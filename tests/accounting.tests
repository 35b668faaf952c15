// Drives a Director with reports in any order, and compares its orders and its map with a record
// that the test keeps of every single microliter.

import random
import ../fractions { Director, Order, Refusal, Settings }
import ../src/choices { Mode }
import ../src/collector { Outlet, Place }
import ../src/detection { Detection }
import ../src/gradient { GradientPoint }
import ../src/peaks { Peak }
import ../src/routing { Plumbing }
import ../src/tube_map { TubeMap }
import ../src/units { max_volume }

type Small = Int where 0 <= it <= 3

type Step =
  | pump(Small, Small)
  | overrun(Small)
  | run_away(Small)
  | miscount
  | load(Small)
  | unload
  | zero
  | choose(Mode, Small, Small)
  | advance(Small)
  | finish

const overrun_volume = 3
const capacity = 12

// The last two are more than a tube may be ordered.
const sizes = [1, 4, 10, max_volume]

// How far an advance tries to move the gradient.
const jumps = [-1, 0, 30, max_volume - 40]

// The blend is constant at first, so that some advances don't change it.
const ramp: List<GradientPoint> = [
  GradientPoint { volume: 50, blend: 0 },
  GradientPoint { volume: 10_050, blend: 10_000 },
]

fn blend_at(gradient_volume: Int) -> Int { (gradient_volume - 50).clamp(0, 10_000) }

type Wish { mode: Mode, peak_size: Int, gap_size: Int }

type Lab {
  director: Director,
  tubing_volume: Int,
  rack: Int? = 0,
  // Every choice that was accepted and its volume, with the replaced and repeated ones too.
  wishes: List<(Int, Wish)> = [
    (0, Wish { mode: :collect_peaks, peak_size: max_volume, gap_size: max_volume }),
  ],
  ended_at: Int? = none,
  gradient_volume: Int = 0,
  // Where each microliter went.
  drops: List<Outlet> = [],
  has_run_away: Bool = false,
}

fn Lab.new(tubing_volume: Int, spike_width: Int) -> Lab {
  settings = Settings {
    plumbing: Plumbing { tubing_volume, overrun_volume },
    detection: Detection { threshold: 10, valley_depth: 20, max_drift: 500, settle_volume: 4 },
    spike_width,
    max_unread_volume: 6,
  }

  var director = Director.new(settings, ramp)
  director.load_rack(0, 3, capacity)
  director.report_reading(0)
  Lab { director, tubing_volume }
}

fn Lab.pump_to(edit self, pumped: Int) {
  @check_order()
  outlet = @director.order().outlet
  is_held = @ended_at is not none or @is_in_peak()
  while @drops.size < pumped {
    @drops.push(outlet)
    if not is_held and @gradient_volume < max_volume { @gradient_volume += 1 }
  }

  @director.report_volume(@drops.size)
}

fn Lab.take_step(edit self, step: Step) {
  until = @director.order().until
  match step {
    :pump(distance, signal) => {
      // Several readings, so that a short list of steps gets through a few peaks.
      for _ in 0..3 {
        @pump_to(min(@drops.size + 1 + distance, @director.order().until))
        @director.report_reading(i32(50 * signal))
      }
    }
    :overrun(extra) => @pump_to(until + extra)
    :run_away(extra) => {
      @has_run_away = true
      @pump_to(until + 10 * extra)
    }
    :miscount => @miscount(until + overrun_volume + 1_000_000)
    :load(id) => @load(id)
    :unload => {
      @director.remove_rack()
      @rack = none
    }
    :zero => @director.zero() catch :no_filtered_reading | :after_finish {}
    :choose(mode, peak, gap) => {
      @director.choose(Int(mode), sizes[peak], sizes[gap]) catch :after_finish { return }
      @wishes.push((@drops.size, Wish { mode, peak_size: sizes[peak], gap_size: sizes[gap] }))
    }
    :advance(jump) => @advance(@gradient_volume + jumps[jump])
    :finish => {
      @director.finish()
      @ended_at = @ended_at else @drops.size
    }
  }
}

// Only a copy of the Director is told the highest volume that it has to believe.
fn Lab.miscount(edit self, highest: Int) {
  var believer = copy @director
  believer.report_volume(highest)
  expect believer.map().pumped == highest
  for wild in [highest + 1, 4_294_967_295] {
    expect @director.report_volume(wild) fails :volume_too_large
  }
}

fn Lab.load(edit self, id: Int) {
  @director.load_rack(id, 3, capacity)
  @rack = id
}

fn Lab.is_in_peak(self) -> Bool { @director.map().peaks.any(found => found.peak.end is none) }

fn Lab.refusal_of_advance(self, to: Int) -> Refusal? {
  if @ended_at is not none { return :after_finish }
  if to < @gradient_volume { return :volume_went_back }
  if to > max_volume { return :volume_too_large }
  if @is_in_peak() and blend_at(to) != blend_at(@gradient_volume) { return :peak_holds_blend }
  none
}

fn Lab.advance(edit self, to: Int) {
  expected = @refusal_of_advance(to)
  @director.advance(to) catch refusal {
    expect expected == refusal
    return
  }

  expect expected is none
  @gradient_volume = to
}

// What a microliter is, as far as is known. It's in a gap if `peak` is none.
type Liquid { wish: Wish?, peak: Int? }

fn Lab.wish_at(self, seen_at: Int) -> Wish? { @wishes.last_where(made => made.0 <= seen_at)?.1 }

// Describes the microliter that leaves the outlet at the pumped volume `at`.
fn Lab.liquid(self, map: TubeMap, at: Int) -> Liquid {
  seen_at = at - @tubing_volume
  peak = map.peaks.find_where(found => {
    found.peak.start <= seen_at < (found.peak.end else max_volume)
  })

  Liquid { wish: @wish_at(seen_at), peak }
}

// Returns the size for that microliter, if it's to be collected.
fn Lab.size_for(self, map: TubeMap, at: Int) -> Int? {
  if @ended_at is some(end) and at - @tubing_volume >= end { return none }
  liquid = @liquid(map, at)
  wish = try liquid.wish
  if wish.mode is :collect_none { return none }
  if liquid.peak is not none { return wish.peak_size }
  if wish.mode is :collect_all { wish.gap_size } else { none }
}

fn Lab.volume_in(self, outlet: Outlet) -> Int { @drops.count(other => other == outlet) }

// Returns the tube that got the last microliter, if its rack is there.
fn Lab.last_tube(self) -> Outlet? {
  last = try @drops.last()
  if last is :tube(place) and place.rack == @rack { last } else { none }
}

// Returns whether a tube that was started at `from` may be ordered the microliter `at`.
fn Lab.fits(self, map: TubeMap, from: Int, at: Int) -> Bool {
  size = @size_for(map, at) else return false
  for earlier in from..at {
    if @liquid(map, earlier) != @liquid(map, at) { return false }
  }

  at - from < min(size, capacity - overrun_volume)
}

// Returns where the next microliter belongs, or none if it needs a tube and there isn't one.
fn Lab.next_outlet(self, map: TubeMap) -> Outlet? {
  at = @drops.size
  if @size_for(map, at) is none { return :waste }
  if @last_tube() is some(tube) and @fits(map, at - @volume_in(tube), at) { return tube }

  rack = try @rack
  [1, 2, 3]
    .map(position => Outlet.tube(Place { rack, position }))
    .first_where(tube => not @drops.has(tube))
}

fn Lab.check_order(self) {
  (order, map, pumped) = (@director.order(), @director.map(), @drops.size)
  tubing = List.filled_by(@tubing_volume, offset => @size_for(map, pumped + offset))
  is_over = @ended_at is not none and tubing.all(size => size is none)
  expect (order.pump is :finished) == is_over
  expect order.gradient_volume == @gradient_volume and order.blend == blend_at(@gradient_volume)

  next = @next_outlet(map)
  expect (order.pump is :pause_for_tubes) == (next is none)
  catcher = if @last_tube() is some(tube) and @volume_in(tube) < capacity { tube } else { :waste }
  expect order.outlet == (next else catcher)

  for at in pumped..order.until {
    if order.outlet is :waste {
      expect @size_for(map, at) is none
    } else {
      expect @fits(map, pumped - @volume_in(order.outlet), at)
    }
  }
}

// A choice is listed wherever the wish differs from that for the microliter before.
fn Lab.check_choices(self, map: TubeMap) {
  var listed = List<(Int, Wish?, Int, Int)>()
  for seen_at in 0..=@drops.size {
    wish = @wish_at(seen_at)
    if wish != @wish_at(seen_at - 1) { listed.push((seen_at, wish, 0, 0)) }
    outlet = @drops.get(seen_at + @tubing_volume) else continue
    edit counts = listed[listed.size - 1]
    if outlet is :waste { counts.3 += 1 } else { counts.2 += 1 }
  }

  expect listed == map.choices.map(mapped => {
    choice = mapped.choice
    wish = Wish { mode: choice.mode, peak_size: choice.peak_size, gap_size: choice.gap_size }
    (Int(choice.from), some(wish), mapped.collected, mapped.wasted)
  })

  var skipped = List.filled(map.peaks.size, 0)
  for at, outlet in @drops {
    if outlet is :tube(_) { continue }
    liquid = @liquid(map, at)
    if liquid.peak is some(index) and liquid.wish?.mode == :collect_none { skipped[index] += 1 }
  }

  expect map.peaks.map(found => found.skipped) == skipped
}

// Counts the microliters of a peak that went to an outlet that `is_wanted`.
fn Lab.volume_of(self, peak: Peak, tubing_volume: Int, is_wanted: fn(Outlet) -> Bool) -> Int {
  var count = 0
  for seen_at in peak.start..(peak.end else @drops.size) {
    if @drops.get(seen_at + tubing_volume) is some(outlet) and is_wanted(outlet) { count += 1 }
  }

  count
}

fn Lab.check(self, map: TubeMap, tubing_volume: Int) {
  expect map.pumped == @drops.size and map.waste == @drops.count(outlet => outlet is :waste)
  expect map.waste + map.tubes.sum(mapped => mapped.tube.to - mapped.tube.from) == @drops.size

  for mapped in map.tubes {
    here = Outlet.tube(mapped.tube.place)
    volume = @drops.count(outlet => outlet == here)
    expect @drops[mapped.tube.from..mapped.tube.to] == List.filled(volume, here)
    expect mapped.has_overflowed == (volume > capacity)
    expect @has_run_away or not mapped.has_overflowed

    var shares = List<(Int, Int)>()
    for index, found in map.peaks {
      share = @volume_of(found.peak, tubing_volume, outlet => outlet == here)
      if share > 0 { shares.push((index, share)) }
    }

    expect mapped.shares.map(share => (share.peak, share.volume)) == shares
  }

  for found in map.peaks {
    expect found.collected == @volume_of(found.peak, tubing_volume, outlet => outlet is :tube(_))
    expect found.wasted == @volume_of(found.peak, tubing_volume, outlet => outlet is :waste)
  }

  @check_choices(map)
  @check_order()
}

test "the map agrees with every microliter" (tubing: Small, is_filtered: Bool, steps: List<Step>) {
  var lab = Lab(7 * tubing, if is_filtered { 1 } else { 0 })
  for step in steps {
    lab.take_step(step)
    lab.check(lab.director.map(), 7 * tubing)
  }
}

test "the map agrees with every microliter in a long run through many racks" (
  tubing: Small,
  seed: u32,
) {
  var lab = Lab(7 * tubing, 0), rng = random.new(seed)
  has_zeros = each(false, true)
  for step in 1..=60 {
    lab.take_step(:pump(rng.below(4), rng.below(4)))
    if has_zeros and rng.below(4) == 0 { lab.take_step(:zero) }
    lab.take_step(:overrun(rng.below(4)))
    if lab.director.order().pump is :pause_for_tubes { lab.load(step) }
  }

  lab.check(lab.director.map(), 7 * tubing)
}

test "the map agrees with every microliter after many choices and a flush" (
  tubing: Small,
  seed: u32,
) {
  var lab = Lab(7 * tubing, 0), rng = random.new(seed), racks = 0
  ended_at = 50 + rng.below(100)
  while lab.director.order().pump is not :finished {
    for _ in 0..rng.below(3) {
      lab.take_step(:choose(Mode.all[rng.below(3)], rng.below(4), rng.below(4)))
    }

    lab.take_step(:pump(rng.below(4), rng.below(2) * rng.below(4)))
    if rng.below(8) == 0 { lab.take_step(:zero) }
    if rng.below(4) == 0 { lab.take_step(:overrun(rng.below(4))) }
    if lab.drops.size >= ended_at { lab.take_step(:finish) }
    if lab.director.order().pump is :pause_for_tubes {
      racks += 1
      lab.load(racks)
    }
  }

  lab.check(lab.director.map(), 7 * tubing)
}

test "advances change nothing but the gradient's volume and the blend" (tubing: Small, seed: u32) {
  var advanced = Lab(7 * tubing, 0), plain = Lab(7 * tubing, 0), rng = random.new(seed)
  for round in 1..=40 {
    var steps: List<Step> = [:pump(rng.below(4), rng.below(2) * rng.below(4))]
    if rng.below(4) == 0 { steps.push(:zero) }
    if rng.below(4) == 0 {
      steps.push(:choose(Mode.all[rng.below(3)], rng.below(4), rng.below(4)))
    }

    if rng.below(4) == 0 { steps.push(:overrun(rng.below(4))) }
    if round == 35 { steps.push(:finish) }

    for step in steps {
      plain.take_step(step)
      advanced.take_step(step)
      advanced.take_step(:advance(rng.below(4)))
      advanced.check_order()

      order = advanced.director.order()
      expect order == Order {
        ..plain.director.order(),
        gradient_volume: order.gradient_volume,
        blend: order.blend,
      }

      expect advanced.director.baseline() == plain.director.baseline()
    }

    if plain.director.order().pump is :pause_for_tubes {
      plain.load(round)
      advanced.load(round)
    }
  }

  expect advanced.director.map() == plain.director.map()
}
