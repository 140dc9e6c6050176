fn after(change: Edit<Int>, start: Int, end: Int) -> Text {
  span = Span(start, end)
  if change.removes(span) { return "removed" }
  "{change.shift_all([span])[0]}"
}

test "a replacement removes, trims, stretches or moves a span, whatever the choice" {
  change = Edit(Span(4, 8), 10, each(Growth.all))
  expect [(4, 4), (4, 6), (5, 7), (6, 6), (6, 8)].all(((a, b)) => after(change, a, b) == "removed")
  expect after(change, 4, 8) == "4..10"
  expect after(change, 2, 8) == "2..10" and after(change, 4, 9) == "4..11"
  expect after(change, 2, 6) == "2..4" and after(change, 6, 9) == "10..11"
  expect after(change, 2, 4) == "2..4" and after(change, 3, 3) == "3..3"
  expect after(change, 8, 9) == "10..11" and after(change, 8, 8) == "10..10"
}

test "a deletion removes an identical span too" {
  change = Edit(Span(4, 8), 4, each(Growth.all))
  expect after(change, 4, 8) == "removed"
  expect after(change, 2, 8) == "2..4" and after(change, 8, 8) == "4..4"
}

test "an insertion's text goes to the spans that were chosen" {
  (growth, expected) = each(
    (Growth.ending_there, "0..13 0..8 8..13 8..8"),
    (Growth.starting_there, "0..13 0..5 5..13 5..5"),
    (Growth.neither, "0..13 0..5 8..13 8..8"),
  )
  change = Edit(Span(5, 5), 8, growth)
  expect [(0, 10), (0, 5), (5, 10), (5, 5)].map(((a, b)) => after(change, a, b)).join(" ")
    == expected
}

test "a new end that's before the start, or holds a NaN, is refused" {
  nan = 0.0 / 0.0
  expect Edit(Span(3, 4), 2, :neither) fails :bad_end
  expect Edit(Span(3.0, 4.0), nan, :neither) fails :bad_end
  expect Edit(Span((1, 0.0), (1, 4.0)), (2, nan), :neither) fails :bad_end
}

test "each refusal says what was wrong" {
  expect "{EditRefusal.bad_end}" == "the edit's new end is before its start, or is a NaN"
  expect "{EditRefusal.out_of_range}" == "the edit would move a position out of range"
  expect "{EditRefusal.bad_answers}"
    == "the edit's function didn't keep positions in order and beyond the new end"
}
