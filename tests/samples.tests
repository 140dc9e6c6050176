// What the example tests share.
import spans { Entry, Span, Spans }

// Inserts the rows in the order given.
pub fn spans_of(rows: [(Str, Int, Int)]) -> Spans<Text, Int> {
  var all = Spans<Text, Int>.new()
  for (key, start, end) in rows { all.insert(key, Span(start, end)) }
  all
}

pub fn keys_of(entries: [Entry<Text, Int>]) -> Text { entries.map(entry => entry.key).join(" ") }
