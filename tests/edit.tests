import spans { Entry, Growth, Span, Spans }
import ./samples { shape_of, spans_of }

fn listed<P: Ordered + Copy + Owned + Shown>(entries: [Entry<Text, P>]) -> Text {
  entries.map(entry => "{entry.key} {entry.span}").join(", ")
}

fn arrivals_of(all: Spans<Text, Int>) -> List<Int> { all.entries().map(entry => entry.arrival) }

fn three_parts() -> Spans<Text, Int> {
  spans_of([("doc", 0, 20), ("a", 2, 6), ("b", 6, 10), ("c", 12, 18)])
}

fn two_halves() -> Spans<Text, Int> {
  spans_of([("doc", 0, 10), ("a", 0, 5), ("b", 5, 10), ("mark", 5, 5)])
}

test "a span that's replaced becomes the new text" {
  var all = three_parts()
  expect all.follow_edit(Span(6, 10), 13, each(Growth.all)).is_empty()
  expect listed(all.entries()) == "doc 0..23, a 2..6, b 6..13, c 15..21"
}

test "a span that's deleted is removed" {
  var all = three_parts()
  expect listed(all.follow_edit(Span(6, 10), 6)) == "b 6..10"
  expect listed(all.entries()) == "doc 0..16, a 2..6, c 8..14"
}

test "enclosed spans are removed, and crossed ones keep their part outside" {
  var all = spans_of([
    ("doc", 0, 20),
    ("a", 2, 6),
    ("b", 6, 10),
    ("word", 7, 9),
    ("mark", 10, 10),
    ("c", 12, 18),
  ])
  expect listed(all.follow_edit(Span(4, 14), 7)) == "b 6..10, word 7..9, mark 10..10"
  expect listed(all.entries()) == "doc 0..13, a 2..4, c 7..11"
  expect listed(all.chain_at(5)) == "doc 0..13"
  all.insert("b", Span(4, 7))
}

test "the caller chooses who gets an insertion" {
  (growth, expected) = each(
    (Growth.ending_there, "doc 0..13, a 0..8, b 8..13, mark 8..8"),
    (Growth.starting_there, "doc 0..13, a 0..5, b 5..13, mark 5..5"),
    (Growth.neither, "doc 0..13, a 0..5, b 8..13, mark 8..8"),
  )
  var all = two_halves()
  expect all.follow_edit(Span(5, 5), 8, growth).is_empty()
  expect listed(all.entries()) == expected and all.parent("mark")?.key == "b"
}

test "an insertion at the very end only goes to the spans there if they're chosen" {
  var all = two_halves()
  _ = all.follow_edit(Span(10, 10), 12, :neither)
  _ = all.follow_edit(Span(10, 10), 12)
  expect all.entries() == two_halves().entries()
  _ = all.follow_edit(Span(10, 10), 12, :ending_there)
  expect listed(all.entries()) == "doc 0..12, a 0..5, b 5..12, mark 5..5"
}

test "spans that become identical trade arrivals, and keep their nesting" {
  var all = spans_of([("name", 0, 4), ("call", 0, 6), ("other", 8, 9)])
  _ = all.follow_edit(Span(4, 6), 4)
  expect listed(all.entries()) == "call 0..4, name 0..4, other 6..7"
  expect arrivals_of(all) == [0, 1, 2]
  all.insert("next", Span(0, 4))
  expect shape_of(all) == "call(name(next)) other"
}

test "several groups can trade at once, on both sides of an edit" {
  var all = spans_of([
    ("d", 0, 3),
    ("z", 7, 9),
    ("c", 0, 4),
    ("y", 6, 9),
    ("e", 0, 3),
    ("b", 0, 5),
    ("x", 5, 9),
  ])
  _ = all.follow_edit(Span(3, 7), 4)
  expect shape_of(all) == "b(c(d(e))) x(y(z))"
  expect arrivals_of(all) == [0, 2, 4, 5, 1, 3, 6]
}

test "a refused edit changes nothing" {
  largest = Int.max_value()
  var all = spans_of([("a", 0, 5), ("b", 10, largest)])
  before = all.entries()
  expect all.follow_edit(Span(1, 3), 4) fails :out_of_range
  expect all.follow_edit(Span(0, 6), 7) fails :out_of_range
  expect all.follow_edit(Span(3, 4), 2) fails :bad_end
  expect all.entries() == before and all.get("a") == before[0]
  _ = all.follow_edit(Span(1, 3), 2)
  expect listed(all.entries()) == "a 0..4, b 9..{largest - 1}"
}

test "an edit may move positions further than an Int can say" {
  (least, largest) = (Int.min_value(), Int.max_value())
  var all = spans_of([("a", least + 1, least + 2)])
  _ = all.follow_edit(Span(least, least), largest - 2)
  expect all.get("a")?.span == Span(largest - 1, largest)
  _ = all.follow_edit(Span(least, largest - 1), least)
  expect all.get("a")?.span == Span(least, least + 1)
  _ = all.follow_edit(Span(least, least + 1), largest)
  expect all.get("a")?.span == Span(least, largest)
}

test "each type of integer has its own range" {
  var bytes = Spans<Text, u8>.new()
  bytes.insert("a", Span<u8>.new(10, 254))
  _ = bytes.follow_edit(Span<u8>.new(0, 0), 1)
  expect bytes.follow_edit(Span<u8>.new(0, 0), 1) fails :out_of_range
  _ = bytes.follow_edit(Span<u8>.new(0, 11), 0)
  expect listed(bytes.entries()) == "a 0..244"

  var offsets = Spans<Text, u64>.new()
  offsets.insert("a", Span<u64>.new(0, 2))
  _ = offsets.follow_edit(Span<u64>.new(1, 1), u64.max_value() - 1)
  expect offsets.get("a")?.span.end == u64.max_value()
  expect offsets.follow_edit(Span<u64>.new(1, 1), 2) fails :out_of_range
}
