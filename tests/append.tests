import spans { Span, Spans, UnknownKey }
import ./samples { arrivals_of, keys_of, listed, shape_of, spans_of }

fn sentence_with_link() -> Spans<Text, Int> {
  spans_of([("doc", 0, 20), ("sentence", 2, 10), ("link", 6, 10), ("next", 10, 15)])
}

test "a full stop goes to the sentence, and not to the link that ends it" {
  var all = sentence_with_link()
  all.follow_append("sentence", 13)
  expect listed(all.entries()) == "doc 0..23, sentence 2..13, link 6..10, next 13..18"
  expect keys_of(all.chain_at(11)) == "doc sentence"
}

test "a span's text goes to the spans above it too, even those that end where it did" {
  var all = sentence_with_link()
  all.follow_append("link", 13)
  expect listed(all.entries()) == "doc 0..23, sentence 2..13, link 6..13, next 13..18"
}

test "an append may add nothing, and is refused for its key before its end" {
  var all = sentence_with_link()
  all.follow_append("sentence", 10)
  expect all.entries() == sentence_with_link().entries()
  expect all.follow_append("sentence", 9) fails :bad_end
  expect all.follow_append("nobody", 9) fails UnknownKey {}
  expect all.entries() == sentence_with_link().entries()
}

test "a placeholder can be filled in" {
  var all = spans_of([("call", 0, 8), ("name", 0, 4), ("slot", 4, 4), ("rest", 6, 7)])
  all.follow_append("slot", 9)
  expect listed(all.entries()) == "call 0..13, name 0..4, slot 4..9, rest 11..12"
}

test "the spans that start at the old end move along" {
  var all = spans_of([("a", 0, 5), ("b", 5, 9), ("mark", 5, 5)])
  all.follow_append("a", 7)
  expect listed(all.entries()) == "a 0..7, b 7..11, mark 7..7"
}

test "a span that starts at a placeholder is above it, and so keeps its start" {
  var all = spans_of([("a", 0, 5), ("b", 5, 9), ("mark", 5, 5)])
  all.follow_append("mark", 7)
  expect listed(all.entries()) == "a 0..5, b 5..11, mark 5..7"
}

test "of identical spans, the inner one stays as it is" {
  var all = spans_of([("outer", 2, 6), ("inner", 2, 6)])
  all.follow_append("outer", 8)
  expect listed(all.entries()) == "outer 2..8, inner 2..6" and arrivals_of(all) == [0, 1]
}

test "of identical placeholders, the outer ones are filled too" {
  var all = spans_of([("outer", 3, 3), ("slot", 3, 3), ("inner", 3, 3)])
  all.follow_append("slot", 5)
  expect listed(all.entries()) == "outer 3..5, slot 3..5, inner 3..3"
  expect shape_of(all) == "outer(slot(inner))" and arrivals_of(all) == [0, 1, 2]
}

test "an append that would move a position out of range changes nothing" {
  var all = spans_of([("a", 0, 5), ("b", 10, Int.max_value())])
  before = all.entries()
  expect all.follow_append("a", 6) fails :out_of_range
  expect all.entries() == before and all.get("a") == before[0]
}

test "an append may reach the end of its type's range, from any distance" {
  (least, largest) = (Int.min_value(), Int.max_value())
  var all = spans_of([("slot", least, least), ("next", least + 1, least + 1)])
  all.follow_append("slot", largest - 1)
  expect listed(all.entries()) == "slot {least}..{largest - 1}, next {largest}..{largest}"

  var bytes = Spans<Text, u8>.new()
  bytes.insert("line", Span<u8>.new(0, 10))
  bytes.insert("word", Span<u8>.new(0, 4))
  expect bytes.follow_append("word", 250) fails :out_of_range
  bytes.follow_append("word", 249)
  expect listed(bytes.entries()) == "line 0..255, word 0..249"
}
