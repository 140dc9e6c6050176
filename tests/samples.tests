// What the example tests share.
import spans { Entry, Span, Spans }

// A failure of the caller's own, for a function that moves positions.
pub data NoSuchLine {}

// Inserts the rows in the order given.
pub fn spans_of(rows: [(Str, Int, Int)]) -> Spans<Text, Int> {
  var all = Spans<Text, Int>.new()
  for (key, start, end) in rows { all.insert(key, Span(start, end)) }
  all
}

pub fn keys_of(entries: [Entry<Text, Int>]) -> Text { entries.map(entry => entry.key).join(" ") }

pub fn listed<P: Ordered + Copy + Owned + Shown>(entries: [Entry<Text, P>]) -> Text {
  entries.map(entry => "{entry.key} {entry.span}").join(", ")
}

pub fn arrivals_of(all: Spans<Text, Int>) -> List<Int> { all.entries().map(entry => entry.arrival) }

// Writes out the whole nesting, as in "file(f(loop) g)".
pub fn shape_of(all: Spans<Text, Int>) -> Text { shape_of_siblings(all, all.roots()) }

fn shape_of_siblings(all: Spans<Text, Int>, siblings: [Entry<Text, Int>]) -> Text {
  var shapes = List<Text>()
  for entry in siblings {
    inside = shape_of_siblings(all, all.children(entry.key))
    shapes.push(if inside.is_empty() { entry.key } else { "{entry.key}({inside})" })
  }

  shapes.join(" ")
}
