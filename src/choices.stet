// Keeps the operator's choices of what is collected. Every volume here is as the detector sees it,
// before the tubing's delay.

import ./units { PositiveVolume, Span, Volume, max_volume }

// What goes to tubes. The rest goes to the waste.
pub type Mode = collect_peaks | collect_all | collect_none

// What to do with the liquid that passes the detector from the volume `from` until the next choice.
pub data Choice {
  from: Volume,
  mode: Mode,
  // The most microliters of a peak that are ordered into one tube.
  peak_size: PositiveVolume,
  // The same for a gap, which is the liquid before, between or after peaks.
  gap_size: PositiveVolume,
}

// A run starts with this choice.
pub const first_choice = Choice {
  from: 0,
  mode: :collect_peaks,
  peak_size: max_volume,
  gap_size: max_volume,
}

pub fn Choice.repeats(self, other: Choice) -> Bool {
  claim result == (Choice { ..self, from: other.from } == other)

  @mode == other.mode and @peak_size == other.peak_size and @gap_size == other.gap_size
}

pub type Choices { pub readonly list: List<Choice> }
  // All of the liquid from 0 on is under exactly one choice.
  claim @list.size > 0 and @list[0].from == 0
  claim every j in 0..@list.size {
    every i in 0..j { @list[i].from < @list[j].from }
  }
  claim every i in 1..@list.size { not @list[i].repeats(@list[i - 1]) }

pub fn Choices.new() -> Choices { Choices { list: [first_choice] } }

// Returns the choice that the microliter `at` is under. What was in the tubing at the start has
// none.
pub spec fn Choices.covering(self, at: Int) -> Choice? {
  @list.last_where(choice => choice.from <= at)
}

pub spec fn Choices.has_mode(self, mode: Mode, at: Int) -> Bool { @covering(at)?.mode == mode }

pub fn Choices.latest(self) -> Choice { @list[@list.size - 1] }

// Adds a choice, in place of any that was made at the same volume. One that repeats the choice
// before it isn't kept, so that it starts no fresh tube.
pub fn Choices.add(edit self, choice: Choice) {
  proved require choice.from >= @latest().from

  if @latest().from == choice.from { _ = @list.pop() }
  if @list.last() is some(previous) and choice.repeats(previous) { return }
  @list.push(choice)
}

// Returns the index of the choice that the microliter `at` is under.
pub fn Choices.index_at(self, at: Volume) -> Int {
  claim 0 <= result < @list.size and @covering(at) == @list[result]

  @list.partition_point(choice => choice.from <= at) - 1
}

// Returns the liquid that the choice with this index covers.
pub fn Choices.span_of(self, index: Int) -> Span {
  proved require 0 <= index < @list.size
  claim every at: Int { result.includes(at) == (@covering(at) == @list[index]) }

  Span { start: @list[index].from, end: @list.get(index + 1)?.from }
}
