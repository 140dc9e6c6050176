// Times edits and appends among 100,000 spans, in the shapes that are hardest for them, and checks
// the answers.
import random
import spans { Growth, Span, Spans }
import ./timing { ends_in_row, key_of, print_time, shuffled_spans, time_of }

const count = 100_000
const limit = 100ms

fn spans_by(ends_of: fn(Int) -> (Int, Int)) -> Spans<Text, Int> {
  shuffled_spans(count, key_of, ends_of)
}

// The best try is what counts. The other scripts can keep every core busy for a minute or two,
// which makes an edit several times slower, so this keeps trying until they've had time to end.
fn timed<K: Key + Copy + Owned, E>(
  label: Str,
  all: Spans<K, Int>,
  work: fn(edit Spans<K, Int>) -> Bool fails E,
) fails E {
  deadline = Clock.monotonic() + 4m
  var best = 1h, tries = 0
  while tries < 5 or (best >= limit and Clock.monotonic() < deadline) {
    tries += 1
    var edited = copy all
    best = min(best, time_of(label, () => work(edit edited)))
  }

  print_time(label, best)
  if best >= limit { panic("too slow: {label}") }
}

fn innermost_end<K: Key + Copy + Owned>(all: Spans<K, Int>, point: Int) -> Int? {
  all.innermost_at(point)?.span.end
}

// Comparing every span would take much of the limit, so this looks at one in a hundred.
fn is_like(all: Spans<Text, Int>, before: Spans<Text, Int>) -> Bool {
  for n in 0..count by 100 {
    if all.get(key_of(n)) != before.get(key_of(n)) { return false }
  }

  all.size() == before.size()
}

// Types a character and deletes it again, 1,000 times. That can't be done within the limit if each
// edit so much as looks at the earlier spans.
fn type_at(edit all: Spans<Text, Int>, at: Int) -> Bool {
  for _ in 0..1000 {
    _ = all.follow_edit(Span(at, at), at + 1)
    _ = all.follow_edit(Span(at, at + 1), at)
  }

  all.size() == count
}

// Types 2,000 characters at the end of a span. As above, there's no time to look at the others.
fn type_into(edit all: Spans<Text, Int>, key: Text) -> Bool {
  end = all.get(key)?.span.end else return false
  for typed in 1..=2000 { all.follow_append(key, end + typed) }
  all.innermost_at(end + 1999)?.key == key
}

fn side_by_side() {
  row = spans_by(ends_in_row)
  time_every_move("side by side", row, key_of)
  timed("side by side: delete them all", row, all => {
    all.follow_edit(Span(0, 2 * count), 0).size == count
  })

  timed("side by side: 2,000 edits near the end", row, all => type_at(edit all, 2 * count - 5))
  timed("side by side: 2,000 appends near the end", row, all => {
    type_into(edit all, key_of(count - 3))
  })
}

// These edits keep their end and change no span. There's no time to look at the spans that follow.
fn edits_that_change_nothing() {
  row = spans_by(ends_in_row)
  timed("side by side: type over the start 2,000 times", row, all => {
    for _ in 0..2000 { _ = all.follow_edit(Span(0, 1), 1) }
    is_like(all, row)
  })

  timed("side by side: 2,000 empty edits at the start", row, all => {
    for _ in 0..2000 { _ = all.follow_edit(Span(0, 0), 0) }
    is_like(all, row)
  })

  timed("side by side: 2,000 empty appends to the first", row, all => {
    for _ in 0..2000 { all.follow_append(key_of(0), 2) }
    is_like(all, row)
  })
}

// These edits keep their end too, but they trim and remove a few spans that are put there for them.
// Whatever shape the others have, and wherever an edit falls, there's no time to look at those.
// Each of the others starts and ends at a multiple of 4, up to `last`.
fn edits_that_change_a_few(label: Str, ends_of: fn(Int) -> (Int, Int)) {
  last = 8 * count
  others = spans_by(n => {
    (start, end) = ends_of(n)
    (4 * start, 4 * end)
  })

  timed("{label}: 4,000 edits in place", others, all => {
    var rng = random.new(2)
    for _ in 0..500 {
      key = key_of(rng.below(count))
      span = copy all.get(key)?.span else return false
      all.follow_append(key, span.end)
      _ = all.follow_edit(Span(span.start, span.start), span.start, Growth.all[rng.below(3)])
      _ = all.follow_edit(Span(span.end, span.end), span.end, Growth.all[rng.below(3)])

      at = span.start
      all.insert("word", Span(at + 1, at + 3))
      _ = all.follow_edit(Span(at + 2, at + 4), at + 4)
      if all.get("word")?.span != Span(at + 1, at + 2) { return false }
      if all.follow_edit(Span(at + 1, at + 3), at + 3).size != 1 { return false }
      if not span.is_empty() { _ = all.follow_edit(Span(at, at + 1), at + 1) }

      // This is trimmed to where the others may start, and then to where they may end.
      all.insert("page", Span(-2, last + 2))
      _ = all.follow_edit(Span(-3, 0), 0)
      _ = all.remove("page")
      all.insert("page", Span(-2, last + 2))
      _ = all.follow_edit(Span(last, last + 3), last + 3)
      if all.remove("page")?.span != Span(-2, last) { return false }
    }

    is_like(all, others)
  })
}

fn nested() {
  nest = spans_by(n => (n, 2 * count - n))
  timed("nested: insert at the start", nest, all => {
    all.follow_edit(Span(0, 0), 1).is_empty() and innermost_end(all, count) == count + 2
  })

  timed("nested: append to the innermost", nest, all => {
    all.follow_append(key_of(count - 1), count + 2)
    innermost_end(all, count + 1) == count + 2 and innermost_end(all, 2 * count) == 2 * count + 1
  })

  ending_together = spans_by(n => (n, count))
  timed("ending together: make them all identical", ending_together, all => {
    all.follow_edit(Span(0, count - 1), 0).is_empty() and all.innermost_at(0)?.arrival == count - 1
  })

  timed(
    "ending together: 2,000 edits at their end",
    ending_together,
    all => type_at(edit all, count),
  )

  timed("ending together: 2,000 appends to the outermost", ending_together, all => {
    type_into(edit all, key_of(0))
  })

  timed("ending together: 2,000 appends to a slot there", ending_together, all => {
    all.insert("slot", Span(count, count))
    type_into(edit all, "slot")
  })

  placeholders = spans_by(_ => (0, 0))
  outermost = placeholders.roots()[0].key
  timed("all empty: 2,000 appends to the outermost", placeholders, all => {
    type_into(edit all, outermost)
  })
}

fn path_of(n: Int) -> List<Text> { List.filled_by(8, part => "part {part} of {n}") }

fn with_large_keys<K: Key + Copy + Owned>(label: Str, key_for: fn(Int) -> K) {
  var row = shuffled_spans(count, key_for, ends_in_row)
  time_every_move(label, row, key_for)

  // After this the arrival numbers are scattered, as they are in a long session.
  var rng = random.new(3)
  for _ in 0..4 * count {
    entry = row.remove(key_for(rng.below(count / 2) * 2)) else panic("every key is in use")
    row.insert(entry.key, entry.span) catch _ { panic("a span fits where it was") }
  }

  time_every_move("{label}, long used", row, key_for)
}

// Makes each call that moves spans, on a row of them, and deletes at several places.
fn time_every_move<K: Key + Copy + Owned>(label: Str, row: Spans<K, Int>, key_for: fn(Int) -> K) {
  (first, last) = (key_for(0), key_for(count - 1))
  timed("{label}: insert at the start", row, all => {
    all.follow_edit(Span(0, 0), 1).is_empty()
      and all.get(first)?.span == Span(1, 3)
      and all.get(last)?.span == Span(199_999, 200_001)
      and innermost_end(all, 200_000) == 200_001
  })

  timed("{label}: append to the first", row, all => {
    all.follow_append(first, 3)
    all.get(first)?.span == Span(0, 3)
      and all.get(last)?.span == Span(199_999, 200_001)
      and innermost_end(all, 2) == 3
      and innermost_end(all, 200_000) == 200_001
  })

  timed("{label}: insert by a function", row, all => {
    all.follow_edit_by(Span(0, 0), 1, position => position + 1).is_empty()
      and all.get(last)?.span.end == 200_001
  })

  timed("{label}: append by a function", row, all => {
    all.follow_append_by(first, 3, position => position + 1)
    all.get(last)?.span.end == 200_001
  })

  for percent in [0, 50, 80] {
    at = 2 * count * percent / 100
    timed("{label}: delete {percent}% of the way in", row, all => {
      all.follow_edit(Span(at, at + 3), at).size == 1 and all.get(last)?.span.end == 199_997
    })
  }
}

fn main() {
  side_by_side()
  edits_that_change_nothing()
  edits_that_change_a_few("side by side", ends_in_row)
  edits_that_change_a_few("nested", n => (n, 2 * count - n))
  edits_that_change_a_few("starting together", n => (0, count + n + 1))
  edits_that_change_a_few("ending together", n => (n, 2 * count))
  edits_that_change_a_few("identical", _ => (0, 2 * count))
  edits_that_change_a_few("all empty", _ => (0, 0))
  nested()
  with_large_keys("paths", path_of)
  with_large_keys("500 bytes", n => "{n}".pad_start(500, '.'))
}
