fn choice(from: Volume, mode: Mode, peak_size: Int = 40, gap_size: Int = 40) -> Choice {
  Choice { from, mode, peak_size, gap_size }
}

fn after(made: [Choice]) -> Choices {
  var choices = Choices.new()
  for next in made { choices.add(next) }
  choices
}

test "a choice covers the liquid from its volume until the next" {
  choices = after([choice(50, :collect_all), choice(51, :collect_none)])
  expect [0, 49, 50, 51, max_volume].map(at => choices.index_at(at)) == [0, 0, 1, 2, 2]
  expect choices.span_of(1) == Span { start: 50, end: 51 }
  expect choices.span_of(2) == Span { start: 51, end: none }
}

test "a later choice at the same volume replaces the earlier, even the first" {
  expect after([choice(0, :collect_all)]).list == [choice(0, :collect_all)]
  expect after([choice(50, :collect_all), choice(50, :collect_none)]).list
    == [first_choice, choice(50, :collect_none)]
}

test "a repeat changes nothing, even in place of another choice" {
  all = choice(50, :collect_all)
  expect after([all, Choice { ..all, from: each(50, 80) }]).list == [first_choice, all]
  expect after([all, choice(80, :collect_none), Choice { ..all, from: 80 }]).list
    == [first_choice, all]
}

test "a choice that differs in just one size isn't a repeat, though its mode doesn't use it" {
  changed = each(choice(80, :collect_none, peak_size: 41), choice(80, :collect_none, gap_size: 41))
  expect after([choice(50, :collect_none), changed]).latest() == changed
}
