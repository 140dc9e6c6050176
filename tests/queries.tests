import spans { Span, Spans }
import ./positions { Verse }
import ./samples { keys_of, spans_of }

fn source_file() -> Spans<Text, Int> {
  spans_of([("loop", 12, 18), ("g", 20, 30), ("file", 0, 50), ("f", 10, 20), ("body", 12, 18)])
}

test "a point's chain runs from the outermost span to the innermost" {
  file = source_file()
  expect keys_of(file.chain_at(12)) == "file f loop body"
  expect keys_of(file.chain_at(18)) == "file f"
  expect keys_of(file.chain_at(20)) == "file g"
  expect file.chain_at(-1).is_empty() and file.chain_at(50).is_empty()
}

test "the innermost span is the last of the chain" {
  file = source_file()
  point = each(-1..52)
  expect file.innermost_at(point) == file.chain_at(point).last()
}

test "a selection is covered by the smallest span that holds all of it" {
  file = source_file()
  expect file.smallest_covering(Span(13, 15))?.key == "body"
  expect file.smallest_covering(Span(10, 20))?.key == "f"
  expect file.smallest_covering(Span(19, 21))?.key == "file"
  expect file.smallest_covering(Span(40, 51)) is none
}

test "an empty selection is covered by the span that has its position" {
  expect source_file().smallest_covering(Span(20, 20))?.key == "g"
  expect source_file().smallest_covering(Span(50, 50)) is none
}

test "an empty span has no point, but covers a selection identical to it" {
  all = spans_of([("marker", 5, 5), ("phase", 0, 9)])
  expect keys_of(all.chain_at(5)) == "phase"
  expect all.smallest_covering(Span(5, 5))?.key == "marker"
}

test "positions can be lines and columns" {
  var code = Spans<Text, (Int, Int)>.new()
  code.insert("call", Span((2, 4), (2, 30)))
  code.insert("block", Span((1, 20), (3, 1)))
  expect code.innermost_at((2, 10))?.key == "call" and code.innermost_at((2, 99))?.key == "block"
}

test "positions can be text" {
  var volumes = Spans<Int, Text>.new()
  volumes.insert(2, Span("cab", "cat"))
  volumes.insert(1, Span("a", "m"))
  expect volumes.chain_at("car").map(entry => entry.key) == [1, 2]
}

test "positions can be floats, and a NaN is in no span" {
  var phases = Spans<Text, F64>.new()
  phases.insert("always", Span(-F64.infinity(), F64.infinity()))
  phases.insert("before", Span(-1.5, -0.0))
  phases.insert("after", Span(0.0, 1.5))
  expect phases.innermost_at(-0.0)?.key == "after"
  expect phases.innermost_at(0.0 / 0.0) is none and phases.chain_at(0.0 / 0.0).is_empty()
}

test "positions can be the least and greatest of their type" {
  (least, greatest) = (Int.min_value(), Int.max_value())
  all = spans_of([("top", greatest - 1, greatest), ("all", least, greatest)])
  expect keys_of(all.chain_at(least)) == "all" and keys_of(all.chain_at(greatest - 1)) == "all top"
}

test "positions can be times" {
  start = Moment.epoch()
  var phases = Spans<Text, Moment>.new()
  phases.insert("load", Span(start, start + 2s))
  pieces = phases.insert_cut(Span(start + 1s, start + 5s), number => "draw {number}")
  expect pieces.map(entry => entry.span.end - entry.span.start) == [1s, 3s]
  expect phases.chain_at(start + 1500ms).map(entry => entry.key) == ["load", "draw 0"]
}

test "positions can be the user's own records" {
  var passages = Spans<Text, Verse>.new()
  passages.insert("flood", Span(Verse { chapter: 6, number: 9 }, Verse { chapter: 9, number: 18 }))
  expect passages.innermost_at(Verse { chapter: 7, number: 1 })?.key == "flood"
}

test "the two zeros are one position" {
  var all = Spans<Text, F64>.new()
  all.insert("first", Span(0.0, 1.0))
  all.insert("twin", Span(-0.0, 1.0))
  all.insert("before", Span(-1.0, 0.0))
  all.insert("mark", Span(0.0, -0.0))
  expect all.outline().map(((depth, entry)) => "{depth}{entry.key}").join(" ")
    == "0before 0first 1twin 2mark"
  expect all.remove("first") is not none and all.parent("twin") is none
}

test "a point that holds a NaN is in the spans that are around it whatever that part is" {
  var all = Spans<Text, (Int, F64)>.new()
  all.insert("pages", Span((0, 0.0), (2, 0.0)))
  all.insert("ends there", Span((0, 0.5), (1, 0.5)))
  all.insert("starts there", Span((1, 0.5), (2, 0.0)))
  expect all.chain_at((1, 0.0 / 0.0)).map(entry => entry.key) == ["pages"]
  expect all.innermost_at((1, 0.0 / 0.0))?.key == "pages"
}
