import spans { Entry, Span }
import ./samples { keys_of, spans_of }

test "spans may nest, touch, share an end or be identical" {
  all = spans_of([("b", 5, 9), ("a", 0, 5), ("a2", 3, 5), ("all", 0, 9), ("twin", 0, 5)])
  expect keys_of(all.entries()) == "all a twin a2 b"
  expect all.size() == 5 and all.has("a") and not all.has("c")
  expect all.get("a2")?.span == Span(3, 5) and all.get("c") is none
}

test "a span that would cross another is refused, and the refusal names it" {
  var all = spans_of([("file", 0, 100), ("f", 10, 20), ("g", 30, 40)])
  before = all.entries()
  expect all.insert("x", Span(15, 25)) fails :crosses(Entry { key: "f", .. })
  expect all.insert("x", Span(25, 35)) fails :crosses(Entry { key: "g", .. })
  expect all.insert("x", Span(10, 101)) fails :crosses(Entry { key: "file", .. })
  expect all.entries() == before and not all.has("x")
}

test "of several crossed spans, the one that's named is the innermost at the start" {
  all = spans_of([("outer", 0, 8), ("inner", 2, 6), ("next", 10, 20), ("deep", 12, 18)])
  expect all.crossed_by(Span(4, 15))?.key == "inner"
  expect all.crossed_by(Span(9, 15))?.key == "deep"
  expect all.crossed_by(Span(0, 20)) is none
}

test "a key can't be used twice" {
  var all = spans_of([("f", 10, 20)])
  expect all.insert("f", Span(30, 40)) fails :key_in_use("f")
  expect all.insert("f", Span(15, 25)) fails :key_in_use("f")
  expect all.get("f")?.span == Span(10, 20) and all.size() == 1
}

test "a refusal can be shown" {
  var all = spans_of([("f", 10, 20)]), messages = List<Text>()
  for key in ["f", "g"] {
    all.insert(key, Span(15, 25)) catch spans.Refusal(e) { messages.push("{e}") }
  }

  expect messages == ["the key f is in use", "the span would cross f at 10..20"]
}
