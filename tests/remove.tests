import spans { Span }
import ./samples { shape_of, spans_of }

test "a removed span's children take its place, in order" {
  var all = spans_of([("p", 0, 9), ("a", 0, 1), ("b", 2, 6), ("c", 7, 9), ("y", 4, 6), ("x", 2, 4)])
  expect shape_of(all) == "p(a b(x y) c)"
  expect all.remove("b")?.span == Span(2, 6)
  expect shape_of(all) == "p(a x y c)"
  _ = all.remove("p")
  expect shape_of(all) == "a x y c"
}

test "removing an unknown key changes nothing" {
  var all = spans_of([("a", 0, 5)])
  expect all.remove("b") is none and shape_of(all) == "a"
}

test "a removed span no longer blocks its key or the spans that crossed it" {
  var all = spans_of([("a", 0, 5)])
  _ = all.remove("a")
  all.insert("a", Span(3, 8))
  expect all.innermost_at(1) is none and all.innermost_at(4)?.key == "a"
}

test "an identical span that's inserted again is the latest arrival" {
  var all = spans_of([("a", 0, 5), ("b", 0, 5), ("c", 0, 5)])
  _ = all.remove("a")
  all.insert("a", Span(0, 5))
  expect shape_of(all) == "b(c(a))"
}
