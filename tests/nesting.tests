import spans { Span, UnknownKey }
import ./samples { keys_of, shape_of, spans_of }

test "a new span goes under the smallest one around it, and adopts those inside it" {
  var all =
    spans_of([("file", 0, 100), ("c", 50, 60), ("a", 10, 20), ("b", 20, 30), ("a1", 12, 14)])
  expect shape_of(all) == "file(a(a1) b c)"
  all.insert("class", Span(10, 40))
  expect shape_of(all) == "file(class(a(a1) b) c)"
  expect all.parent("class")?.key == "file" and all.parent("a")?.key == "class"
  expect all.parent("a1")?.key == "a" and all.parent("file") is none
}

test "the nesting is the same in every order of discovery" {
  var waiting: List<(Str, Int, Int)> = [
    ("p", 0, 9),
    ("a", 0, 4),
    ("b", 4, 9),
    ("b1", 6, 9),
    ("q", 9, 12),
  ]
  var rows = List<(Str, Int, Int)>()
  for pick in [each(0..5), each(0..4), each(0..3), each(0..2), 0] {
    rows.push(waiting.remove(pick))
  }

  expect shape_of(spans_of(rows)) == "p(a b(b1)) q"
}

test "identical spans nest by arrival, whatever their keys" {
  all = spans_of([("inner", 2, 3), ("z", 0, 9), ("a", 0, 9), ("m", 0, 9)])
  expect shape_of(all) == "z(a(m(inner)))"
}

test "an empty span nests where its position does" {
  all = spans_of([("mark", 5, 5), ("end", 9, 9), ("a", 0, 5), ("b", 5, 9), ("twin", 5, 5)])
  expect shape_of(all) == "a b(mark(twin)) end"
}

test "an unknown key isn't mistaken for an outermost or childless span" {
  all = spans_of([("a", 0, 5)])
  expect all.parent("b") fails UnknownKey {}
  expect all.children("b") fails UnknownKey {}
}

test "an empty collection has nothing to find" {
  all = spans_of([])
  expect keys_of(all.roots()) == "" and all.entries().is_empty() and all.size() == 0
  expect all.innermost_at(0) is none and all.smallest_covering(Span(0, 1)) is none
}

test "inserting the entries in order rebuilds the same nesting" {
  all = spans_of([("inner", 2, 3), ("z", 0, 9), ("a", 0, 9), ("mark", 9, 9)])
  var rebuilt = spans_of([])
  for entry in all.entries() { rebuilt.insert(entry.key, entry.span) }
  expect rebuilt.outline().map(((depth, entry)) => "{depth}{entry.key}").join(" ")
    == "0z 1a 2inner 0mark"
}
