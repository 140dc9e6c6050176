import spans { Span, Spans, UnknownKey }
import ./positions { Place }
import ./samples { NoSuchLine, arrivals_of, keys_of, listed, shape_of, spans_of }

fn sentence_with_link() -> Spans<Text, Int> {
  spans_of([("doc", 0, 20), ("sentence", 2, 10), ("link", 6, 10), ("next", 10, 15)])
}

test "a full stop goes to the sentence, and not to the link that ends it" {
  var all = sentence_with_link()
  all.follow_append("sentence", 13)
  expect listed(all.entries()) == "doc 0..23, sentence 2..13, link 6..10, next 13..18"
  expect keys_of(all.chain_at(11)) == "doc sentence"
}

test "a span's text goes to the spans above it too, even those that end where it did" {
  var all = sentence_with_link()
  all.follow_append("link", 13)
  expect listed(all.entries()) == "doc 0..23, sentence 2..13, link 6..13, next 13..18"
}

test "an append may add nothing, and is refused for its key before its end" {
  var all = sentence_with_link()
  all.follow_append("sentence", 10)
  expect all.entries() == sentence_with_link().entries()
  expect all.follow_append("sentence", 9) fails :bad_end
  expect all.follow_append("nobody", 9) fails UnknownKey {}
  expect all.entries() == sentence_with_link().entries()
}

test "a placeholder can be filled in" {
  var all = spans_of([("call", 0, 8), ("name", 0, 4), ("slot", 4, 4), ("rest", 6, 7)])
  all.follow_append("slot", 9)
  expect listed(all.entries()) == "call 0..13, name 0..4, slot 4..9, rest 11..12"
}

test "the spans that start at the old end move along" {
  var all = spans_of([("a", 0, 5), ("b", 5, 9), ("mark", 5, 5)])
  all.follow_append("a", 7)
  expect listed(all.entries()) == "a 0..7, b 7..11, mark 7..7"
}

test "a span that starts at a placeholder is above it, and so keeps its start" {
  var all = spans_of([("a", 0, 5), ("b", 5, 9), ("mark", 5, 5)])
  all.follow_append("mark", 7)
  expect listed(all.entries()) == "a 0..5, b 5..11, mark 5..7"
}

test "a placeholder's text goes to the span that starts there, and not to one that ends there" {
  var all = spans_of([("first", 0, 5), ("slot", 5, 5), ("second", 5, 9)])
  all.follow_append("slot", 7)
  expect listed(all.entries()) == "first 0..5, second 5..11, slot 5..7"
  expect shape_of(all) == "first second(slot)"
}

test "of identical spans, the inner one stays as it is" {
  var all = spans_of([("outer", 2, 6), ("inner", 2, 6)])
  all.follow_append("outer", 8)
  expect listed(all.entries()) == "outer 2..8, inner 2..6" and arrivals_of(all) == [0, 1]
}

test "of identical placeholders, the outer ones are filled too" {
  var all = spans_of([("outer", 3, 3), ("slot", 3, 3), ("inner", 3, 3)])
  all.follow_append("slot", 5)
  expect listed(all.entries()) == "outer 3..5, slot 3..5, inner 3..3"
  expect shape_of(all) == "outer(slot(inner))" and arrivals_of(all) == [0, 1, 2]
}

test "an append that would move a position out of range changes nothing" {
  var all = spans_of([("a", 0, 5), ("b", 10, Int.max_value())])
  before = all.entries()
  expect all.follow_append("a", 6) fails :out_of_range
  expect all.entries() == before and all.get("a") == before[0]
}

test "an append may reach the end of its type's range, from any distance" {
  (least, largest) = (Int.min_value(), Int.max_value())
  var all = spans_of([("slot", least, least), ("next", least + 1, least + 1)])
  all.follow_append("slot", largest - 1)
  expect listed(all.entries()) == "slot {least}..{largest - 1}, next {largest}..{largest}"

  var bytes = Spans<Text, u8>.new()
  bytes.insert("line", Span<u8>.new(0, 10))
  bytes.insert("word", Span<u8>.new(0, 4))
  expect bytes.follow_append("word", 250) fails :out_of_range
  bytes.follow_append("word", 249)
  expect listed(bytes.entries()) == "line 0..255, word 0..249"
}

fn two_lines() -> Spans<Text, Place> {
  var all = Spans<Text, Place>.new()
  all.insert("first", Span((1, 0), (1, 8)))
  all.insert("word", Span((1, 5), (1, 8)))
  all.insert("last", Span((2, 0), (2, 4)))
  all
}

test "a function moves the lines after an append" {
  var all = two_lines()
  all.follow_append_by("first", (2, 3), ((line, column)) => (line + 1, column))
  expect listed(all.entries()) == "first (1, 0)..(2, 3), word (1, 5)..(1, 8), last (3, 0)..(3, 4)"
}

test "an append's bad answers are refused, and its function's failure is passed on" {
  var all = two_lines()
  expect all.follow_append_by("first", (2, 3), place => place) fails :bad_answers
  expect all.follow_append_by("first", (2, 3), _ => fail NoSuchLine {}) fails NoSuchLine {}
  expect all.follow_append_by("first", (1, 7), _ => fail NoSuchLine {}) fails :bad_end
  expect all.follow_append_by("nobody", (1, 7), _ => fail NoSuchLine {}) fails UnknownKey {}
  expect all.entries() == two_lines().entries()
}

test "an append refuses a NaN, as its end or as an answer" {
  nan = 0.0 / 0.0
  var times = Spans<Text, F64>.new()
  times.insert("run", Span(0.0, 5.0))
  times.insert("setup", Span(0.0, 2.0))
  expect times.follow_append_by("setup", nan, time => time) fails :bad_end
  expect times.follow_append_by("setup", 3.0, _ => nan) fails :bad_answers
  expect listed(times.entries()) == "run 0..5, setup 0..2"
}

test "an append's function is asked once about each later position, even if no text is added" {
  var all = spans_of([("doc", 0, 9), ("a", 1, 4), ("b", 4, 7), ("mark", 7, 7), ("c", 7, 9)])
  var asked = List<Int>()
  all.follow_append_by("a", 4, position => {
    asked.push(position)
    10 * asked.size
  })

  expect asked == [7, 9]
  expect listed(all.entries()) == "doc 0..20, a 1..4, b 4..10, c 10..20, mark 10..10"
}
