import ./choices { Choice, Mode }
import ./fixtures { peak }

// Each choice has a peak size of 20 and a gap size of 70.
fn chosen(modes: [(Volume, Mode)]) -> Choices {
  var choices = Choices.new()
  for (from, mode) in modes {
    choices.add(Choice { from, mode, peak_size: 20, gap_size: 70 })
  }

  choices
}

// Lists the start and the tube size (0 for waste) of each stretch, and checks both of its ends.
fn stretches(choices: Choices, peaks: [Peak]) -> List<(Int, Int)> {
  var found = List<(Int, Int)>(), at: Volume = 0
  loop {
    stretch = stretch_at(at, choices, peaks)
    found.push((stretch.span.start, stretch.tube_size else 0))
    at = stretch.span.end else return found
    expect stretch_at(at - 1, choices, peaks) == stretch
  }
}

test "each mode collects its own liquid, at the size for a peak or a gap" {
  peaks = [peak(10, 30), peak(30, 40), peak(60, none)]
  expect stretches(chosen([(0, :collect_peaks)]), peaks)
    == [(0, 0), (10, 20), (30, 20), (40, 0), (60, 20)]
  expect stretches(chosen([(0, :collect_all)]), peaks)
    == [(0, 70), (10, 20), (30, 20), (40, 70), (60, 20)]
  expect stretches(chosen([(0, :collect_none)]), peaks).all(((_, size)) => size == 0)
}

test "a choice cuts a peak or a gap" {
  choices = chosen([(0, :collect_none), (20, :collect_peaks), (50, :collect_all)])
  expect stretches(choices, [peak(10, 30)]) == [(0, 0), (10, 0), (20, 20), (30, 0), (50, 70)]
}

test "the last liquid to be collected can be several choices back" {
  choices = chosen([(20, :collect_none), (50, :collect_peaks), (80, :collect_all)])
  peaks = [peak(10, 30), peak(40, 50)]
  expect last_collected_before(each(0, 10), choices, peaks) is none
  expect last_collected_before(each(20, 45, 80), choices, peaks) == 20
  expect last_collected_before(81, choices, peaks) == 81
}
