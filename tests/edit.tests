import spans { Growth, Span, Spans }
import ./positions { Place }
import ./samples { NoSuchLine, arrivals_of, listed, shape_of, spans_of }

fn three_parts() -> Spans<Text, Int> {
  spans_of([("doc", 0, 20), ("a", 2, 6), ("b", 6, 10), ("c", 12, 18)])
}

fn two_halves() -> Spans<Text, Int> {
  spans_of([("doc", 0, 10), ("a", 0, 5), ("b", 5, 10), ("mark", 5, 5)])
}

test "a span that's replaced becomes the new text" {
  var all = three_parts()
  expect all.follow_edit(Span(6, 10), 13, each(Growth.all)).is_empty()
  expect listed(all.entries()) == "doc 0..23, a 2..6, b 6..13, c 15..21"
}

test "a span that's deleted is removed" {
  var all = three_parts()
  expect listed(all.follow_edit(Span(6, 10), 6)) == "b 6..10"
  expect listed(all.entries()) == "doc 0..16, a 2..6, c 8..14"
}

test "enclosed spans are removed, and crossed ones keep their part outside" {
  var all = spans_of([
    ("doc", 0, 20),
    ("a", 2, 6),
    ("b", 6, 10),
    ("word", 7, 9),
    ("mark", 10, 10),
    ("c", 12, 18),
  ])
  expect listed(all.follow_edit(Span(4, 14), 7)) == "b 6..10, word 7..9, mark 10..10"
  expect listed(all.entries()) == "doc 0..13, a 2..4, c 7..11"
  expect listed(all.chain_at(5)) == "doc 0..13"
  all.insert("b", Span(4, 7))
}

test "the caller chooses who gets an insertion" {
  (growth, expected) = each(
    (Growth.ending_there, "doc 0..13, a 0..8, b 8..13, mark 8..8"),
    (Growth.starting_there, "doc 0..13, a 0..5, b 5..13, mark 5..5"),
    (Growth.neither, "doc 0..13, a 0..5, b 8..13, mark 8..8"),
  )
  var all = two_halves()
  expect all.follow_edit(Span(5, 5), 8, growth).is_empty()
  expect listed(all.entries()) == expected and all.parent("mark")?.key == "b"
}

test "an insertion at the very end only goes to the spans there if they're chosen" {
  var all = two_halves()
  _ = all.follow_edit(Span(10, 10), 12, :neither)
  _ = all.follow_edit(Span(10, 10), 12)
  expect all.entries() == two_halves().entries()
  _ = all.follow_edit(Span(10, 10), 12, :ending_there)
  expect listed(all.entries()) == "doc 0..12, a 0..5, b 5..12, mark 5..5"
}

test "spans that become identical trade arrivals, and keep their nesting" {
  var all = spans_of([("name", 0, 4), ("call", 0, 6), ("other", 8, 9)])
  _ = all.follow_edit(Span(4, 6), 4)
  expect listed(all.entries()) == "call 0..4, name 0..4, other 6..7"
  expect arrivals_of(all) == [0, 1, 2]
  all.insert("next", Span(0, 4))
  expect shape_of(all) == "call(name(next)) other"
}

test "several groups can trade at once, on both sides of an edit" {
  var all = spans_of([
    ("d", 0, 3),
    ("z", 7, 9),
    ("c", 0, 4),
    ("y", 6, 9),
    ("e", 0, 3),
    ("b", 0, 5),
    ("x", 5, 9),
  ])
  _ = all.follow_edit(Span(3, 7), 4)
  expect shape_of(all) == "b(c(d(e))) x(y(z))"
  expect arrivals_of(all) == [0, 2, 4, 5, 1, 3, 6]
}

test "an edit that keeps its end still removes, trims and trades arrivals" {
  var all = spans_of([("inner", 6, 10), ("outer", 4, 10), ("word", 3, 4), ("tail", 12, 14)])
  expect listed(all.follow_edit(Span(3, 6), 6)) == "word 3..4"
  expect listed(all.entries()) == "outer 6..10, inner 6..10, tail 12..14"
  expect shape_of(all) == "outer(inner) tail" and arrivals_of(all) == [0, 1, 3]
}

test "a refused edit changes nothing" {
  largest = Int.max_value()
  var all = spans_of([("a", 0, 5), ("b", 10, largest)])
  before = all.entries()
  expect all.follow_edit(Span(1, 3), 4) fails :out_of_range
  expect all.follow_edit(Span(0, 6), 7) fails :out_of_range
  expect all.follow_edit(Span(3, 4), 2) fails :bad_end
  expect all.entries() == before and all.get("a") == before[0]
  _ = all.follow_edit(Span(1, 3), 2)
  expect listed(all.entries()) == "a 0..4, b 9..{largest - 1}"
}

test "an edit may move positions further than an Int can say" {
  (least, largest) = (Int.min_value(), Int.max_value())
  var all = spans_of([("a", least + 1, least + 2)])
  _ = all.follow_edit(Span(least, least), largest - 2)
  expect all.get("a")?.span == Span(largest - 1, largest)
  _ = all.follow_edit(Span(least, largest - 1), least)
  expect all.get("a")?.span == Span(least, least + 1)
  _ = all.follow_edit(Span(least, least + 1), largest)
  expect all.get("a")?.span == Span(least, largest)
}

test "each type of integer has its own range" {
  var bytes = Spans<Text, u8>.new()
  bytes.insert("a", Span<u8>.new(10, 254))
  _ = bytes.follow_edit(Span<u8>.new(0, 0), 1)
  expect bytes.follow_edit(Span<u8>.new(0, 0), 1) fails :out_of_range
  _ = bytes.follow_edit(Span<u8>.new(0, 11), 0)
  expect listed(bytes.entries()) == "a 0..244"

  var offsets = Spans<Text, u64>.new()
  offsets.insert("a", Span<u64>.new(0, 2))
  _ = offsets.follow_edit(Span<u64>.new(1, 1), u64.max_value() - 1)
  expect offsets.get("a")?.span.end == u64.max_value()
  expect offsets.follow_edit(Span<u64>.new(1, 1), 2) fails :out_of_range
}

fn three_lines() -> Spans<Text, Place> {
  var all = Spans<Text, Place>.new()
  all.insert("first", Span((1, 0), (1, 8)))
  all.insert("word", Span((2, 5), (2, 9)))
  all.insert("last", Span((3, 0), (3, 4)))
  all
}

fn after_joining(place: Place) -> Place {
  (line, column) = place
  if line == 2 { (1, column + 3) } else { (line - 1, column) }
}

test "a function moves lines and columns" {
  var all = three_lines()
  expect all.follow_edit_by(Span((1, 4), (2, 3)), (1, 6), after_joining).is_empty()
  expect listed(all.entries()) == "first (1, 0)..(1, 4), word (1, 8)..(1, 12), last (2, 0)..(2, 4)"
}

test "a function's bad answers are refused, and its failure is passed on" {
  var all = three_lines()
  joined = Span((1, 4), (2, 3))
  expect all.follow_edit_by(joined, (1, 6), _ => (1, 9)) fails :bad_answers
  expect all.follow_edit_by(joined, (1, 6), place => {
    if place.0 == 3 { fail NoSuchLine {} }
    after_joining(place)
  }) fails NoSuchLine {}

  expect all.follow_edit_by(joined, (1, 6), place => {
    if place.0 == 3 { fail NoSuchLine {} }
    (0, 0)
  }) fails NoSuchLine {}

  expect all.follow_edit_by(joined, (1, 3), _ => fail NoSuchLine {}) fails :bad_end
  expect all.entries() == three_lines().entries()
}

test "answers have to be distinct, in order and beyond the new end, even across spans" {
  var all = spans_of([("gone", 0, 1), ("a", 3, 4), ("b", 5, 6)])
  before = all.entries()
  answers = each([2, 4, 5, 6], [1, 4, 5, 6], [3, 4, 4, 6], [3, 5, 4, 6], [7, 8, 3, 4], [3, 4, 5, 5])
  expect all.follow_edit_by(Span(0, 2), 2, position => answers[position - 3]) fails :bad_answers
  expect all.entries() == before and all.has("gone")
}

test "an answer that holds a NaN is refused" {
  nan = 0.0 / 0.0
  var times = Spans<Text, F64>.new()
  times.insert("a", Span(0.0, 5.0))
  expect times.follow_edit_by(Span(1.0, 2.0), 3.0, _ => nan) fails :bad_answers
  expect times.follow_edit_by(Span(1.0, 2.0), nan, time => time) fails :bad_end
  expect listed(times.entries()) == "a 0..5"

  var pages = Spans<Text, (Int, F64)>.new()
  pages.insert("a", Span((1, 0.0), (2, 0.0)))
  expect pages.follow_edit_by(Span((1, 1.0), (1, 2.0)), (1, 1.0), _ => (2, nan)) fails :bad_answers
}

test "a function is asked once about each later position, and about no other" {
  var all = spans_of([("doc", 0, 9), ("a", 1, 4), ("b", 4, 7), ("mark", 7, 7), ("c", 7, 9)])
  var asked = List<Int>()
  _ = all.follow_edit_by(Span(2, 4), 2, position => {
    asked.push(position)
    10 * asked.size
  })

  expect asked == [7, 9]
  expect listed(all.entries()) == "doc 0..20, a 1..2, b 2..10, c 10..20, mark 10..10"
}

test "a function is asked about each later position, even if the edit keeps its end" {
  var all = spans_of([("a", 0, 2), ("b", 4, 6)]), asked = List<Int>()
  _ = all.follow_edit_by(Span(0, 1), 1, position => {
    asked.push(position)
    position + 10
  })

  expect asked == [2, 4, 6]
  expect listed(all.entries()) == "a 0..12, b 14..16"
}

test "spans are found by their keys after an edit, however scattered their arrivals are" {
  var all = spans_of([("gone", 0, 1), ("a", 2, 4)])
  for _ in 0..each(0..40) {
    all.insert("passing", Span(0, 0))
    _ = all.remove("passing")
  }

  all.insert("b", Span(4, 6))
  expect listed(all.follow_edit(Span(0, 2), 1)) == "gone 0..1"
  expect all.get("a")?.span == Span(1, 3) and all.get("b")?.span == Span(3, 5)
}
