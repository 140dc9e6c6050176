// Short sequences of different calls, where one has to build on what another left.
import spans { Entry, Span, Spans }
import ./samples { arrivals_of, listed, shape_of, spans_of }

test "a span that's trimmed in place to its child stays outside it" {
  var all = spans_of([("inner", 0, 3), ("outer", 0, 5), ("tail", 8, 9)])
  expect all.follow_edit(Span(3, 7), 7).is_empty()
  expect listed(all.entries()) == "outer 0..3, inner 0..3, tail 8..9"
  expect shape_of(all) == "outer(inner) tail" and arrivals_of(all) == [0, 1, 2]
}

test "appends keep the arrivals that an edit traded" {
  var all = spans_of([("name", 0, 4), ("call", 0, 6)])
  _ = all.follow_edit(Span(4, 6), 4)
  all.follow_append("call", 7)
  expect listed(all.entries()) == "call 0..7, name 0..4" and shape_of(all) == "call(name)"
  all.follow_append("name", 5)
  expect listed(all.entries()) == "call 0..8, name 0..5" and arrivals_of(all) == [0, 1]
}

test "a span that an edit removed comes back as a new arrival, and a refusal uses none" {
  var all = spans_of([("a", 0, 2), ("b", 2, 4)])
  expect all.insert("c", Span(1, 3)) fails :crosses(Entry { key: "a", .. })
  expect listed(all.follow_edit(Span(0, 2), 0)) == "a 0..2"
  expect listed(all.entries()) == "b 0..2" and arrivals_of(all) == [1]
  all.insert("a", Span(0, 2))
  expect shape_of(all) == "b(a)" and arrivals_of(all) == [1, 2]
}

test "an insertion between two cut pieces goes to neither" {
  var all = spans_of([("a", 0, 5)])
  expect listed(all.insert_cut(Span(3, 8), number => "x{number}")) == "x0 3..5, x1 5..8"
  _ = all.remove("a")
  _ = all.follow_edit(Span(5, 5), 7)
  expect listed(all.roots()) == "x0 3..5, x1 7..10" and all.chain_at(6).is_empty()
}

test "a function is asked about just one of the two zeros" {
  var all = Spans<Text, F64>.new(), asked = List<F64>()
  all.insert("a", Span(-1.0, 0.0))
  all.insert("b", Span(-0.0, 1.0))
  _ = all.follow_edit_by(Span(-2.0, -2.0), -1.5, position => {
    asked.push(position)
    position + 0.5
  })

  expect asked == [-1.0, 0.0, 1.0]
  expect listed(all.entries()) == "a -0.5..0.5, b 0.5..1.5"
}

test "a span that fills its type's range can be typed over, but can't grow" {
  var all = Spans<Text, i8>.new()
  all.insert("a", Span<i8>.new(-128, 126))
  all.follow_append("a", 127)
  full = all.entries()
  expect listed(full) == "a -128..127"
  expect all.follow_edit(Span<i8>.new(0, 1), 1).is_empty() and all.entries() == full
  expect all.follow_edit(Span<i8>.new(0, 1), 2) fails :out_of_range
  expect all.entries() == full
}
