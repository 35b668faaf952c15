// Directs a fraction collector. The program that owns the hardware reports the pumped volume, the
// detector's readings, rack changes and the operator's zeros, choices and advances, and after each
// round of reports it asks for a new order.

import ./src/choices { Choice, Choices, Mode }
import ./src/collector { Collector, Outlet, Rack, Tube }
import ./src/detection { Detection }
import ./src/detector { Detector }
import ./src/gradient { BadGradient, Blend, Gradient, GradientPoint, are_sorted }
import ./src/peaks { Peak, are_kept, have_same_zeros }
import ./src/routing { Plumbing, Route, route }
import ./src/spikes { SpikeWidth }
import ./src/stretches { are_alike, is_collected, is_in_peak, last_collected_before, size_for }
import ./src/tube_map { TubeMap, is_wasted, microliters_of, tube_map }
import ./src/units { PositiveVolume, Reading, Signal, Volume, max_volume }

// A panic would lose the record of what's in the tubes.
must not panic

// How far a pump may seem to have run away before it's the counter that's taken to be wrong.
const max_runaway = 1_000_000

pub data Settings {
  plumbing: Plumbing,
  detection: Detection,
  // Spikes are filtered out if they spoil at most this many of any `2 * spike_width + 1` readings
  // in a row. They then make no valley, but can still move where a peak starts, ends or is cut, and
  // can hide a short valley. A valley only splits a peak if it's deep enough for `spike_width + 1`
  // readings in a row, or, once they're filtered, for `4 * spike_width`. Peaks are noticed this
  // many readings later.
  spike_width: SpikeWidth,
  // The most microliters that may be pumped without a reading, so that a dead detector pauses the
  // run and doesn't send it all to the waste.
  max_unread_volume: PositiveVolume,
}

// Every case but `run` means that the pump has to stand still.
pub type Pump = run | pause_for_tubes | pause_for_reading | finished

// What the hardware has to do from the last reported volume on.
pub data Order {
  outlet: Outlet,
  pump: Pump,
  // The pumped volume at which this order runs out. Report the volume again by then.
  until: Int,
  blend: Blend,
  is_blend_held: Bool,
  // How far the gradient has got. It moves on by what's pumped outside holds, jumps at an advance,
  // and stops at `max_volume`.
  gradient_volume: Volume,
  // The fresh tubes in the rack, including one that this order is about to start.
  tubes_left: Int,
}

// Why a report was refused. Nothing has changed, and the run can go on.
pub type Refusal =
  | volume_went_back
  // It's over `max_volume`, or is a pumped volume that's too far past the order to be believed.
  | volume_too_large
  // A rack has to have a tube, and its tubes have to hold more than the overrun volume.
  | unusable_rack
  // The rack was here before, and now lacks the tubes that were filled then.
  | rack_differs
  // A zero has to wait for the first `2 * spike_width + 1` readings.
  | no_filtered_reading
  // A zero, a choice or an advance came after `finish`.
  | after_finish
  // A choice's sizes have to be from 1 to `max_volume`.
  | unusable_size
  // A choice's mode has to be the number of a Mode.
  | unknown_mode
  // An advance would have changed the blend during a peak. Send it again once the hold is over.
  | peak_holds_blend

// The run was ended at the pumped volume `at`. The last liquid to be collected had passed the
// detector by `collected_until`, which is none if there was never any.
data Ending { at: Volume, collected_until: Volume? }

spec fn Ending.is_exact(self, choices: Choices, peaks: [Peak]) -> Bool {
  (if @collected_until is some(end) { end <= @at and is_collected(end - 1, choices, peaks) })
    and every at in (@collected_until else 0)..@at { not is_collected(at, choices, peaks) }
}

// What the outlet and the pump have to do next.
data Plan {
  route: Route,
  pump: Pump,
  // The furthest that the pump is believed to get, apart from its overrun.
  believed_until: Int,
}

// One run of a column, starting at a pumped volume of 0, with no rack.
pub type Director {
  settings: Settings,
  gradient: Gradient,
  detector: Detector,
  collector: Collector,
  choices: Choices,
  gradient_volume: Volume = 0,
  // This is set by `finish`, and is all that says whether the run has been ended.
  ending: Ending? = none,
}
  claim @detector.detection == @settings.detection
    and @detector.filter.width == @settings.spike_width
  claim if @detector.last_read_at is some(last) { last <= @collector.pumped }
  claim if @collector.rack is some(rack) { rack.capacity > @settings.plumbing.overrun_volume }
  claim @choices.latest().from <= @collector.pumped
  claim if @ending is none { @detector.can_go_on() }
  claim if @ending is some(ending) {
    ending.at <= @collector.pumped and every peak in @detector.peaks() { peak.is_before(ending.at) }
  }
  claim if @ending is some(ending) { ending.is_exact(@choices, @detector.peaks()) }

// Each report claims what it leaves alone, and the rules that all reports keep. A `claim every
// method` would be shorter, but the C header lists one as not proved even when it is. So it's
// test/header.sh that makes sure that no report goes without them.

export fn Director.new(settings: Settings, gradient: [GradientPoint]) -> Director
    fails BadGradient {
  claim succeeds == (gradient.size > 0 and are_sorted(gradient))
  claim if succeeds {
    result.settings == settings
      and result.gradient.points == gradient
      and result.gradient_volume == 0
  }

  claim if succeeds {
    result.collector.pumped == 0 and result.collector.rack is none
  }

  claim if succeeds {
    result.detector.peaks().is_empty() and result.baseline() is none
  }

  claim if succeeds {
    result.detector.last_read_at is none and result.ending is none
  }

  claim if succeeds {
    result.choices.list
      == [Choice { from: 0, mode: :collect_peaks, peak_size: max_volume, gap_size: max_volume }]
  }

  detector = Detector.new(settings.detection, settings.spike_width)
  Director {
    settings,
    gradient: Gradient.new(gradient),
    detector,
    collector: Collector.new(),
    choices: Choices.new(),
  }
}

// Reports the microliters that have been pumped since the run began. The new liquid is booked to
// the outlet of the standing order, so report this first whenever the pump has moved. The standing
// order is what `order` would return now, so ask for it and obey it between any two volumes.
// A volume that's more than a liter past that order's `until` plus `overrun_volume` is refused as
// too large, unless it's within `overrun_volume` of the volume at `finish`.
export fn Director.report_volume(edit self, pumped: Int) fails Refusal {
  // **No wild volume.** One that's more than a liter past the order and the overrun is refused,
  // unless a pump that stopped at `finish` could have coasted there.
  spec order = (old self).order()
  spec overrun = (old @settings).plumbing.overrun_volume
  spec could_coast = old @ending is some(ending) and pumped <= ending.at + overrun
  spec is_wild = pumped > order.until + overrun + 1_000_000 and not could_coast
  claim succeeds == (old @collector.pumped <= pumped <= max_volume and not is_wild)
  claim (fails :volume_went_back) == (pumped < old @collector.pumped)
  claim (fails :volume_too_large)
    == (pumped >= old @collector.pumped and (pumped > max_volume or is_wild))

  claim if fails { identical(self, old self) }
  claim identical(self, Director {
    ..old self,
    collector: @collector,
    gradient_volume: @gradient_volume,
  })

  claim @collector.rack == old @collector.rack
  claim @keeps_blend_steady(old self)
  claim @keeps_peaks(old self)
  claim @gradient_volume >= old @gradient_volume

  // **Accounting.** The new liquid is added to the outlet that was ordered, and to no other.
  spec added = pumped - old @collector.pumped
  claim if succeeds { @collector.pumped == pumped }
  claim if succeeds {
    every outlet: Outlet {
      @collector.volume_in(outlet)
        == (old @collector).volume_in(outlet) + if outlet == order.outlet { added } else { 0 }
    }
  }

  // The record of when each tube was filled isn't rewritten, and the ordered one's runs up to now.
  claim every tube in @collector.tubes {
    if succeeds and added > 0 and order.outlet == :tube(tube.place) {
      tube.to == pumped
    } else {
      (old @collector.tubes).has(tube)
    }
  }

  // **No overflow,** as long as the pump overruns its orders by no more than was promised.
  claim if pumped <= order.until + overrun {
    if (old @collector).nothing_overflowed() { @collector.nothing_overflowed() }
  }

  // The gradient moves on with the pump, except while it's held, and stops at `max_volume`.
  spec moved = if order.is_blend_held { 0 } else { added }
  claim if succeeds {
    @gradient_volume == min(order.gradient_volume + moved, max_volume)
  }

  if pumped < @collector.pumped { fail :volume_went_back }
  to = Volume.of(pumped) else fail :volume_too_large
  plan = @plan()
  if to - @settings.plumbing.overrun_volume > plan.believed_until { fail :volume_too_large }
  if to == @collector.pumped { return }

  if not @is_blend_held() {
    @gradient_volume = min(@gradient_volume + to - @collector.pumped, max_volume)
  }

  if plan.route.tube is some(tube) { @collector.pour(tube, to) } else { @collector.discard(to) }
}

// Reports the detector's signal at the last reported volume. Only the first one there counts.
export fn Director.report_reading(edit self, signal: Signal) {
  claim identical(self, Director { ..old self, detector: @detector })
  claim @keeps_blend_steady(old self)
  claim @keeps_peaks(old self)
  claim @gradient_volume >= old @gradient_volume

  // The reading is noted at the pumped volume, and doesn't end the run. Once the run has been
  // ended, or there's a reading at this volume, it changes nothing.
  spec counts = old @ending is none and old @detector.last_read_at != old @collector.pumped
  claim if counts {
    @detector.last_read_at == @collector.pumped and @ending is none
  } else {
    identical(self, old self)
  }

  // **Nothing is passed over.** If this reading and the `2 * spike_width` before it all stand out
  // from the baseline by more than the threshold, a peak is open.
  spec earlier = old @detector.filter.raw
  spec is_filter_full = earlier.size == 2 * (old @settings).spike_width
  claim if counts and is_filter_full { @baseline() is not none }
  claim if counts and is_filter_full and @baseline() is some(baseline) {
    limit = baseline + @settings.detection.threshold
    if signal > limit and every reading in earlier { reading.signal > limit } {
      @detector.is_in_peak()
    }
  }

  // Those are the latest readings that counted.
  spec recent = earlier + [Reading { volume: old @collector.pumped, signal }]
  claim if counts {
    @detector.filter.raw == recent[max(0, recent.size - 2 * @settings.spike_width)..]
  }

  // The filtered reading that a zero would take is their median, at the middle one's volume.
  spec width = (old @settings).spike_width
  claim if counts and is_filter_full {
    @detector.latest_filtered() is some(filtered)
      and filtered.volume == recent[width].volume
      and recent.count(other => other.signal < filtered.signal) <= width
      and recent.count(other => other.signal > filtered.signal) <= width
  } else {
    @detector.latest_filtered() == (old @detector).latest_filtered()
  }

  claim have_same_zeros((old @detector).peaks(), @detector.peaks())

  // Solvent that stays at a zero's signal starts no peak and no hold, however long it goes on.
  claim if counts and (old @detector).rests_at(signal) {
    @detector.rests_at(signal)
      and @detector.peaks() == (old @detector).peaks()
      and not @order().is_blend_held
  }

  if @ending is not none { return }
  @detector.push(Reading { volume: @collector.pumped, signal })
}

// Reports that the latest reading to have come out of the spike filter is plain solvent. That's the
// one from `spike_width` readings ago. It becomes the baseline, any open peak ends at its volume,
// and peaks are then found as if the run had begun with it. If it was really a compound's, the rest
// of that compound is taken for a gap, and goes to waste unless all is being collected.
export fn Director.zero(edit self) fails Refusal {
  claim (fails :after_finish) == (old @ending is not none)
  claim (fails :no_filtered_reading) == (old @ending is none and (old self).baseline() is none)
  claim succeeds == (old @ending is none and (old self).baseline() is not none)
  claim if fails { identical(self, old self) }
  claim identical(self, Director { ..old self, detector: @detector })
  claim @keeps_blend_steady(old self)
  claim @keeps_peaks(old self)
  claim @gradient_volume >= old @gradient_volume

  // The baseline is the filtered reading's signal, and an open peak ends at its volume. No other
  // peak changes.
  claim if succeeds {
    (old @detector).latest_filtered() is some(filtered)
      and @baseline() == filtered.signal
      and @detector.peaks() == (old @detector).peaks().map(peak => {
        if peak.end is none {
          Peak { ..peak, end: filtered.volume, was_ended_by_zero: true }
        } else {
          peak
        }
      })
  }

  claim if succeeds { not @order().is_blend_held }

  // It isn't a reading, and the filter keeps the ones that it holds.
  claim @detector.last_read_at == old @detector.last_read_at
    and @detector.filter.raw == old @detector.filter.raw
    and @detector.latest_filtered() == (old @detector).latest_filtered()

  // Dips, drift and valleys are forgotten, so a second zero changes nothing.
  claim if succeeds { @detector.is_zeroed() }
  claim if (old @detector).is_zeroed() { identical(self, old self) }

  // **A way out.** Whatever came before, if the readings since the filtered one have its signal,
  // the detector rests there. `report_reading` claims that more of the same keeps it so.
  spec held = (old @detector).filter.raw[(old @settings).spike_width..]
  claim if succeeds and @baseline() is some(signal) {
    if every reading in held { reading.signal == signal } { @detector.rests_at(signal) }
  }

  if @ending is not none { fail :after_finish }
  if not @detector.zero() { fail :no_filtered_reading }
}

// Reports what to collect of the liquid that passes the detector from the last reported volume
// until the next choice. `mode` is one of Mode's constants. A tube is ordered at most `peak_size`
// microliters of a peak, or `gap_size` of the liquid before, between or after peaks. This replaces
// any choice that was made at the same volume, and one that repeats the choice in force changes
// nothing.
export fn Director.choose(edit self, mode: Int, peak_size: Int, gap_size: Int) fails Refusal {
  spec is_open = old @ending is none
  spec is_mode = 0 <= mode < Mode.all.size
  spec are_sizes = 1 <= peak_size <= max_volume and 1 <= gap_size <= max_volume
  claim succeeds == (is_open and is_mode and are_sizes)
  claim (fails :after_finish) == not is_open
  claim (fails :unknown_mode) == (is_open and not is_mode)
  claim (fails :unusable_size) == (is_open and is_mode and not are_sizes)
  claim if fails { identical(self, old self) }
  claim identical(self, Director { ..old self, choices: @choices })
  claim @keeps_blend_steady(old self)
  claim @keeps_peaks(old self)
  claim @gradient_volume >= old @gradient_volume

  // All liquid from here on is under a choice with this mode and these sizes.
  spec pumped = old @collector.pumped
  claim every at: Int {
    if succeeds and at >= pumped {
      @choices.covering(at) is some(choice)
        and Int(choice.mode) == mode
        and choice.peak_size == peak_size
        and choice.gap_size == gap_size
    }
  }

  // It's a new one, made here, unless it repeats the choice for the microliter before. Either way,
  // no trace is left of one that was made here earlier.
  spec earlier = (old @choices).list.filter(choice => choice.from < pumped)
  claim if succeeds {
    latest = @choices.latest()
    if earlier.last() is some(previous) and latest.repeats(previous) {
      @choices.list == earlier
    } else {
      @choices.list == earlier + [latest] and latest.from == pumped
    }
  }

  // **Nothing is redirected.** What has passed the detector stays under the choice that it had, and
  // so the outlet and the pump go on as they were, unless there's no tubing.
  claim every at: Int {
    if at < pumped { @choices.covering(at) == (old @choices).covering(at) }
  }

  claim if @settings.plumbing.tubing_volume > 0 {
    @order().outlet == (old self).order().outlet and @order().pump == (old self).order().pump
  }

  // The mode is a plain number, since a bad value of the type Mode would abort the C program.
  if @ending is not none { fail :after_finish }
  @choices.add(Choice {
    from: @collector.pumped,
    mode: Mode.all.get(mode) else fail :unknown_mode,
    peak_size: PositiveVolume.of(peak_size) else fail :unusable_size,
    gap_size: PositiveVolume.of(gap_size) else fail :unusable_size,
  })
}

// Reports that the gradient is to jump ahead to `gradient_volume`, and go on from there. That's in
// the gradient's own volume, as its points and the order give it, and not in pumped volume. During
// a peak it's refused if it would change the blend.
export fn Director.advance(edit self, gradient_volume: Int) fails Refusal {
  spec before = (old self).order()
  spec is_open = old @ending is none
  spec is_in_range = before.gradient_volume <= gradient_volume <= max_volume
  spec breaks_hold = (old @detector).is_in_peak()
    and Volume.of(gradient_volume) is some(volume)
    and (old @gradient).blend_at(volume) != before.blend
  claim succeeds == (is_open and is_in_range and not breaks_hold)
  claim (fails :after_finish) == not is_open
  claim (fails :volume_went_back) == (is_open and gradient_volume < before.gradient_volume)
  claim (fails :volume_too_large) == (is_open and gradient_volume > max_volume)
  claim (fails :peak_holds_blend) == (is_open and is_in_range and breaks_hold)
  claim if fails { identical(self, old self) }
  claim identical(self, Director { ..old self, gradient_volume: @gradient_volume })
  claim @keeps_blend_steady(old self)
  claim @keeps_peaks(old self)
  claim @gradient_volume >= old @gradient_volume

  // The next order has the gradient at that volume, with the blend that it has there.
  claim if succeeds {
    @order().gradient_volume == gradient_volume
      and @gradient.passes_through(gradient_volume, @order().blend)
  }

  if @ending is not none { fail :after_finish }
  if gradient_volume < @gradient_volume { fail :volume_went_back }
  to = Volume.of(gradient_volume) else fail :volume_too_large
  if @is_blend_held() and @gradient.blend_at(to) != @gradient.blend_at(@gradient_volume) {
    fail :peak_holds_blend
  }

  @gradient_volume = to
}

// Reports that a rack is now under the outlet, in place of any other. Each of its tubes holds
// `capacity` microliters. If the `id` has been here before, the tubes that were used stay used.
export fn Director.load_rack(edit self, id: Int, tube_count: Int, capacity: Int) fails Refusal {
  claim if fails { identical(self, old self) }
  claim identical(self, Director { ..old self, collector: @collector })
  claim @collector.tubes == old @collector.tubes and @collector.waste == old @collector.waste
  claim @keeps_blend_steady(old self)
  claim @keeps_peaks(old self)
  claim @gradient_volume >= old @gradient_volume
  claim if succeeds {
    @collector.rack is some(rack)
      and rack.id == id
      and rack.tube_count == tube_count
      and rack.capacity == capacity
  }

  // A usable rack is accepted, unless it has been here before and no longer has one of the tubes
  // that were filled then, at the same size.
  spec is_usable = tube_count >= 1 and capacity > (old @settings).plumbing.overrun_volume
  spec has_its_tubes = every tube in old @collector.tubes {
    if tube.place.rack == id {
      tube.place.position <= tube_count and tube.capacity == capacity
    }
  }

  claim succeeds == (is_usable and capacity <= max_volume and has_its_tubes)
  claim (fails :unusable_rack) == not is_usable
  claim (fails :volume_too_large) == (is_usable and capacity > max_volume)
  claim (fails :rack_differs) == (is_usable and capacity <= max_volume and not has_its_tubes)

  if tube_count < 1 or capacity <= @settings.plumbing.overrun_volume { fail :unusable_rack }
  rack = Rack { id, tube_count, capacity: PositiveVolume.of(capacity) else fail :volume_too_large }
  if not @collector.load_rack(rack) { fail :rack_differs }
}

// Reports that there's no rack under the outlet.
export fn Director.remove_rack(edit self) {
  claim @collector.rack is none
  claim identical(self, Director { ..old self, collector: @collector })
  claim @collector.tubes == old @collector.tubes and @collector.waste == old @collector.waste
  claim @keeps_blend_steady(old self)
  claim @keeps_peaks(old self)
  claim @gradient_volume >= old @gradient_volume

  @collector.remove_rack()
}

// Ends the run with the liquid that has passed the detector so far. Keep following the orders until
// one says `finished`, since some that's to be collected may still be in the tubing.
export fn Director.finish(edit self) {
  claim identical(self, Director { ..old self, detector: @detector, ending: @ending })
  claim @keeps_blend_steady(old self)
  claim @keeps_peaks(old self)
  claim @gradient_volume >= old @gradient_volume

  // Only the first call counts.
  claim if old @ending is not none {
    identical(self, old self)
  } else {
    @ending?.at == @collector.pumped
  }

  // An open peak is cut off at the pumped volume, so all of it that's in the tubing is still a
  // peak.
  claim @ending is not none
  claim @detector.peaks() == (old @detector).peaks().map(peak => {
    if peak.end is none { Peak { ..peak, end: @collector.pumped } } else { peak }
  })

  if @ending is not none { return }
  at = @collector.pumped
  @detector.cut_off(at)
  @ending = Ending { at, collected_until: last_collected_before(at, @choices, @detector.peaks()) }
}

// Returns what the hardware has to do now. Any report can change it.
export fn Director.order(self) -> Order {
  spec pumped = @collector.pumped
  spec peaks = @detector.peaks()

  claim (result.pump is :run) == (result.until > pumped)
  claim result.is_blend_held == (@detector.is_in_peak() or @ending is not none)

  // The blend is the gradient's, as far as that has got.
  claim result.gradient_volume == @gradient_volume
  claim @gradient.passes_through(result.gradient_volume, result.blend)

  // **Offset.** A microliter is ordered into a tube exactly when it was to be collected as it
  // passed the detector, one tubing volume earlier.
  claim every at in pumped..result.until { (result.outlet is :tube(_)) == @is_wanted(at) }

  // **No loss.** Nothing that came under all before `finish` is ordered to the waste, and nor is
  // any of a peak, unless it came under none.
  spec delay = @settings.plumbing.tubing_volume
  claim every at in pumped..result.until {
    if result.outlet is :waste and @choices.has_mode(:collect_all, at - delay) {
      @ending is some(ending) and at - delay >= ending.at
    }
  }

  claim every at in pumped..result.until {
    if result.outlet is :waste and is_in_peak(at - delay, peaks) {
      @choices.has_mode(:collect_none, at - delay)
    }
  }

  // **No mixing.** All that's in that tube, and all that's ordered into it, is of one choice, and
  // of one peak or one gap. It's no more than the size for that liquid.
  spec started_at = pumped - @collector.volume_in(result.outlet)
  spec size = size_for(pumped - delay, @choices, peaks)
  claim if result.pump is :run and result.outlet is :tube(_) {
    every at in started_at..result.until { @is_like_next(at) }
  }

  claim if result.pump is :run and result.outlet is :tube(_) { result.until - started_at <= size }

  // An order for the waste isn't cut short. It lasts until the pump has to stop, or until liquid
  // comes that's to be collected, or that's unlike the run's liquid before it.
  claim if result.pump is :run and result.outlet is :waste and result.until < @pump_limit() {
    seen_at = result.until - delay
    @is_wanted(result.until)
      or (seen_at > 0 and not are_alike(seen_at - 1, seen_at, @choices, peaks))
  }

  // The tube is one that's really under the outlet.
  claim if result.outlet is :tube(place) {
    @collector.rack is some(rack)
      and place.rack == rack.id
      and 1 <= place.position <= rack.tube_count
  }

  // **No tube is wasted.** Liquid that's like all that's in the tube stays there until the tube has
  // its size, or only the room for an overrun is left.
  spec overrun = @settings.plumbing.overrun_volume
  claim if @tube_in_use() is some(tube)
      and tube.to - tube.from < min(size, tube.capacity - overrun) {
    if @is_wanted(pumped) and every at in tube.from..pumped { @is_like_next(at) } {
      result.outlet == :tube(tube.place) and result.pump is not :pause_for_tubes
    }
  }

  // **Coasting.** What comes out as the pump stops goes where it would if the pump ran. If there's
  // no tube for it, the last one catches it, unless that's brimming.
  claim if result.pump is not :pause_for_tubes { (result.outlet is :tube(_)) == @is_wanted(pumped) }

  claim if result.pump is :pause_for_tubes {
    if @tube_in_use() is some(tube) and tube.to - tube.from < tube.capacity {
      result.outlet == :tube(tube.place)
        and result.until == min(pumped, tube.from + tube.capacity - overrun)
    } else {
      result.outlet is :waste
    }
  }

  // The tubes that are left are all of the rack's that haven't had any liquid.
  claim result.tubes_left == match @collector.rack {
    some(rack) => rack.tube_count - @collector.tubes.count(tube => tube.place.rack == rack.id)
    none => 0
  }

  // **No blind pumping.** The pump is never told to run before the first reading, or further than
  // `max_unread_volume` past the last. After `finish`, it only runs to flush out what's to be
  // collected.
  claim if result.pump is :run and @ending is none {
    @detector.last_read_at is some(last) and result.until <= last + @settings.max_unread_volume
  }

  claim if result.pump is :run and @ending is some(ending) {
    any at in result.until - 1..ending.at + delay { @is_wanted(at) }
  }

  // The pump is never paused without a reason.
  claim if result.pump is :pause_for_tubes { result.tubes_left == 0 and @is_wanted(pumped) }

  // After `finish` a reading changes nothing, so a pause for one would never end.
  claim if result.pump is :pause_for_reading {
    @ending is none
      and not (@detector.last_read_at is some(last) and pumped - last < @settings.max_unread_volume)
  }

  // A run that has been ended goes on exactly until nothing to be collected is left in the tubing.
  claim (result.pump is :finished)
    == (@ending is some(ending) and every at in pumped..ending.at + delay { not @is_wanted(at) })

  plan = @plan()
  Order {
    outlet: if plan.route.tube is some(tube) { :tube(tube.place) } else { :waste },
    pump: plan.pump,
    until: plan.route.until,
    blend: @gradient.blend_at(@gradient_volume),
    is_blend_held: @is_blend_held(),
    gradient_volume: @gradient_volume,
    tubes_left: @collector.tubes_left(),
  }
}

// Returns the map of tubes to peaks, as it stands. It can be asked for at any time.
export fn Director.map(self) -> TubeMap {
  spec peaks = @detector.peaks()

  claim result.pumped == @collector.pumped and result.waste == @collector.waste
  claim result.tubes.map(mapped => mapped.tube) == @collector.tubes
  claim result.peaks.map(mapped => mapped.peak) == peaks
  claim every mapped in result.tubes {
    mapped.has_overflowed == (mapped.tube.to - mapped.tube.from > mapped.tube.capacity)
  }

  // **True map.** A tube lists every peak that it got a microliter of, and no other.
  claim every mapped in result.tubes {
    every index, peak in peaks {
      every at in mapped.tube.from..mapped.tube.to {
        if @is_at_outlet(peak, at) {
          any share in mapped.shares { share.peak == index }
        }
      }
    }
  }

  claim every mapped in result.tubes {
    every share in mapped.shares {
      0 <= share.peak < peaks.size
        and any at in mapped.tube.from..mapped.tube.to { @is_at_outlet(peaks[share.peak], at) }
    }
  }

  // **True volumes.** A tube lists a peak once, with as many microliters as it got of it. A peak's
  // `collected` is what all of the tubes got, and `wasted` is the rest of what has left the outlet.
  spec delay = @settings.plumbing.tubing_volume
  claim every mapped in result.tubes {
    every index in 1..mapped.shares.size {
      mapped.shares[index - 1].peak < mapped.shares[index].peak
    }
  }

  claim every mapped in result.tubes {
    every share in mapped.shares {
      share.volume
        == microliters_of(peaks[share.peak].span(), mapped.tube.from, mapped.tube.to, delay)
    }
  }

  claim every found in result.peaks {
    found.collected
      == @collector.tubes.sum(tube => microliters_of(found.peak.span(), tube.from, tube.to, delay))
  }

  claim every found in result.peaks {
    found.collected + found.wasted == microliters_of(found.peak.span(), 0, result.pumped, delay)
  }

  // A peak's `skipped` is what came under none and is in no tube.
  claim every found in result.peaks {
    found.skipped == range_list(0, result.pumped).count(at => {
      is_wasted(at, @collector.tubes)
        and @is_at_outlet(found.peak, at)
        and @choices.has_mode(:collect_none, at - delay)
    })
  }

  // Each choice is listed, with what the tubes and the waste got of the liquid under it.
  claim result.choices.map(mapped => mapped.choice) == @choices.list
  claim every mapped in result.choices {
    mapped.collected == range_list(0, result.pumped).count(at => {
      not is_wasted(at, @collector.tubes) and @choices.covering(at - delay) == mapped.choice
    })
  }

  claim every mapped in result.choices {
    mapped.wasted == range_list(0, result.pumped).count(at => {
      is_wasted(at, @collector.tubes) and @choices.covering(at - delay) == mapped.choice
    })
  }

  tube_map(@collector, @choices, @detector.peaks(), @settings.plumbing.tubing_volume)
}

// Returns the signal that's now taken to be the solvent's, once there have been enough readings.
export fn Director.baseline(self) -> Signal? { @detector.baseline() }

// Returns whether the microliter that leaves the outlet at the pumped volume `at` is of this peak.
spec fn Director.is_at_outlet(self, peak: Peak, at: Int) -> Bool {
  peak.includes(at - @settings.plumbing.tubing_volume)
}

// Returns whether the microliter that leaves the outlet at the pumped volume `at` is to be
// collected.
spec fn Director.is_wanted(self, at: Int) -> Bool {
  seen_at = at - @settings.plumbing.tubing_volume
  is_collected(seen_at, @choices, @detector.peaks())
    and not (@ending is some(ending) and seen_at >= ending.at)
}

// Returns whether that microliter and the next to leave are of one choice, and of one peak or none.
spec fn Director.is_like_next(self, at: Int) -> Bool {
  delay = @settings.plumbing.tubing_volume
  are_alike(at - delay, @collector.pumped - delay, @choices, @detector.peaks())
}

// Returns the pumped volume at which another reading is due, or at which the run is finished.
spec fn Director.pump_limit(self) -> Int {
  if @ending is some(ending) {
    end = ending.collected_until else return 0
    return end + @settings.plumbing.tubing_volume
  }

  last_read_at = @detector.last_read_at else return 0
  last_read_at + @settings.max_unread_volume
}

// Returns the tube that got the latest microliter, if its rack is still there.
spec fn Director.tube_in_use(self) -> Tube? {
  if @collector.tubes.last() is some(tube)
      and tube.to == @collector.pumped
      and @collector.rack is some(rack)
      and rack.id == tube.place.rack {
    tube
  } else {
    none
  }
}

// **Steady blend.** No report changes the blend if it finds the detector in a peak, or leaves it in
// one.
spec fn Director.keeps_blend_steady(self, before: Director) -> Bool {
  if before.detector.is_in_peak() or @detector.is_in_peak() {
    @order().blend == before.order().blend
  }
}

// **Peaks are kept.** A peak that has been found stays found, and never changes once it has ended.
spec fn Director.keeps_peaks(self, before: Director) -> Bool {
  are_kept(before.detector.peaks(), @detector.peaks())
}

// Returns whether two runs are in the same state, apart from how far their gradients have got.
pub spec fn Director.is_twin_of(self, other: Director) -> Bool {
  identical(self, Director { ..other, gradient_volume: @gradient_volume })
}

// The hold follows the detector and not the outlet, since the blend can't affect liquid that has
// already left the column. Once the run has been ended, a peak could be passing unseen.
fn Director.is_blend_held(self) -> Bool { @detector.is_in_peak() or @ending is not none }

fn Director.plan(self) -> Plan {
  if @ending is some(ending) { @plan_after_finish(ending) } else { @plan_before_finish() }
}

// The pump runs until another reading is due. The first is due at once.
fn Director.plan_before_finish(self) -> Plan {
  due_at = if @detector.last_read_at is some(last) { last + @settings.max_unread_volume } else { 0 }
  next = @route_until(due_at)
  pump = if @collector.pumped < due_at { Pump.run } else { :pause_for_reading }
  Plan {
    route: next,
    pump: if next.needs_tubes { :pause_for_tubes } else { pump },
    believed_until: next.until + max_runaway,
  }
}

// The pump needs no more readings, and only runs to flush out what's to be collected.
fn Director.plan_after_finish(self, ending: Ending) -> Plan {
  flushed_at = ending.collected_until.map(end => end + @settings.plumbing.tubing_volume)
  (next, pump) = if flushed_at is some(end) and @collector.pumped < end {
    flush = @route_until(end)
    (flush, if flush.needs_tubes { Pump.pause_for_tubes } else { :run })
  } else {
    // Whatever the last choice was, nothing more is collected. The order stays where collecting
    // ended, or at the start of the run.
    (Route { tube: none, until: flushed_at else 0 }, Pump.finished)
  }

  // The order can have run out liters before `finish`, but what the pump coasts then still has to
  // be booked.
  Plan { route: next, pump, believed_until: max(next.until + max_runaway, ending.at) }
}

fn Director.route_until(self, limit: Int) -> Route {
  route(@collector, @choices, @detector.peaks(), @settings.plumbing, limit)
}
