import spans { Span, Spans }
import ./samples { keys_of, shape_of, spans_of }

fn two_chapters() -> Spans<Text, Int> {
  spans_of([("one", 0, 10), ("para", 2, 6), ("note", 11, 13), ("two", 15, 30), ("quote", 18, 25)])
}

test "a span is cut at the edges of those that it crosses, and nowhere else" {
  var book = two_chapters()
  stored = book.insert_cut(Span(4, 20), number => "x{number}")
  expect keys_of(stored) == "x0 x1 x2 x3 x4"
  expect "{stored.map(entry => entry.span)}" == "[4..6, 6..10, 10..15, 15..18, 18..20]"
  expect shape_of(book) == "one(para(x0) x1) x2(note) two(x3 quote(x4))"
}

test "a span that fits is one piece, even if it's empty" {
  span = each(Span(0, 30), Span(2, 6), Span(4, 4), Span(40, 50))
  expect two_chapters().pieces_of(span) == [span]
}

test "crossed spans that share an edge make one cut between them" {
  all = spans_of([("a", 0, 5), ("twin", 0, 5), ("tail", 2, 5), ("b", 5, 9), ("head", 5, 8)])
  expect all.pieces_of(Span(3, 7)) == [Span(3, 5), Span(5, 7)]
}

test "every stored span can force a cut of its own, at either end" {
  all = spans_of([("a", 1, 9), ("b", 2, 8), ("c", 3, 7)])
  expect "{all.pieces_of(Span(5, 10))}" == "[5..7, 7..8, 8..9, 9..10]"
  expect "{all.pieces_of(Span(0, 5))}" == "[0..1, 1..2, 2..3, 3..5]"
}

test "a piece that's identical to a stored span goes inside it" {
  var all = spans_of([("a", 0, 5), ("tail", 3, 5)])
  _ = all.insert_cut(Span(3, 8), number => "x{number}")
  expect shape_of(all) == "a(tail(x0)) x1"
}

test "a key that's in use or repeated stores no piece" {
  var book = two_chapters()
  before = book.entries()
  expect book.insert_cut(Span(4, 20), n => if n == 4 { "two" } else { "x{n}" }) fails :key_in_use(
    "two"
  )
  expect book.insert_cut(Span(4, 20), n => "x{n % 3}") fails :key_in_use("x0")
  expect book.entries() == before and book.size() == 5
}

data OutOfKeys {}

test "a failure to make a key is passed on, and stores no piece" {
  var book = two_chapters(), spare: List<Text> = ["x", "y"]
  before = book.entries()
  expect book.insert_cut(Span(4, 20), _ => spare.pop() else fail OutOfKeys {}) fails OutOfKeys {}
  expect book.entries() == before and book.size() == 5
}
