fn small_spans() -> List<Span<Int>> {
  var all = List<Span<Int>>()
  for end in 0..=5 {
    for start in 0..=end { all.push(Span { start, end }) }
  }

  all
}

fn points_of(span: Span<Int>) -> Set<Int> {
  var points = Set<Int>()
  for point in span.start..span.end { points.add(point) }
  points
}

test "a span has its start but not its end" {
  span = Span(2, 5)
  expect [1, 2, 4, 5].map(point => span.has(point)) == [false, true, true, false]
  expect not Span(2, 2).has(2)
  expect "{span}" == "2..5"
}

test "ends that are out of order are refused" {
  nan = 0.0 / 0.0
  expect Span(5, 2) fails OutOfOrder {}
  expect Span(nan, 1.0) fails OutOfOrder {}
  expect Span(1.0, nan) fails OutOfOrder {}
  expect Span((1, nan), (2, 0.0)) fails OutOfOrder {}
  expect Span((1, 0.0), (2, nan)) fails OutOfOrder {}
}

test "enclosing and crossing mean what they do for sets of points" {
  for a in small_spans() {
    for b in small_spans() {
      in_a = points_of(a)
      in_b = points_of(b)
      expect a.crosses(b)
        == (in_a.has_any(in_b) and not in_a.has_all(in_b) and not in_b.has_all(in_a))
      if not b.is_empty() { expect a.encloses(b) == in_a.has_all(in_b) }
    }
  }
}

test "an empty span is inside the spans that have its position, and its twins" {
  marker = Span(3, 3)
  for span in small_spans() {
    expect span.encloses(marker) == (span.has(3) or span == marker)
  }
}
