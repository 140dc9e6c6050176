// Times edits of 100,000 spans in the shapes that are hardest for them, and checks the answers.
import random
import spans { Span, Spans }

const count = 100_000
const limit = 100ms

// The spans arrive in random order, so that neighbors aren't near each other in memory.
fn spans_by(ends_of: fn(Int) -> (Int, Int)) -> Spans<Text, Int> {
  var numbers = List.filled_by(count, n => Int(n)), rng = random.new(1)
  rng.shuffle(edit numbers)
  var all = Spans<Text, Int>.new()
  for n in numbers {
    (start, end) = ends_of(n)
    all.insert("a region of the document, number {n}", Span(start, end))
  }

  all
}

// The best try is what counts. The other scripts can keep every core busy for a minute or two,
// which makes an edit several times slower, so this keeps trying until they've had time to end.
fn timed<E>(label: Str, all: Spans<Text, Int>, work: fn(edit Spans<Text, Int>) -> Bool fails E)
    fails E {
  deadline = Clock.monotonic() + 4m
  var best = 1h, tries = 0
  while tries < 5 or (best >= limit and Clock.monotonic() < deadline) {
    tries += 1
    var edited = copy all
    start = Clock.monotonic()
    if not work(edit edited) { panic("wrong answer: {label}") }
    best = min(best, Clock.monotonic() - start)
  }

  Console.print("{label.pad_end(50)}{best.ms()} ms")
  if best >= limit { panic("too slow: {label}") }
}

fn innermost_end(all: Spans<Text, Int>, point: Int) -> Int? { all.innermost_at(point)?.span.end }

// Types a character and deletes it again, 1,000 times. That can't be done within the limit if each
// edit so much as looks at the earlier spans.
fn type_at(edit all: Spans<Text, Int>, at: Int) -> Bool {
  for _ in 0..1000 {
    _ = all.follow_edit(Span(at, at), at + 1)
    _ = all.follow_edit(Span(at, at + 1), at)
  }

  all.size() == count
}

fn side_by_side() {
  row = spans_by(n => (2 * n, 2 * n + 2))
  timed("side by side: insert at the start", row, all => {
    all.follow_edit(Span(0, 0), 1).is_empty() and innermost_end(all, 2 * count) == 2 * count + 1
  })

  timed("side by side: delete them all", row, all => {
    all.follow_edit(Span(0, 2 * count), 0).size == count
  })

  timed("side by side: 2,000 edits near the end", row, all => type_at(edit all, 2 * count - 5))
}

fn nested() {
  nest = spans_by(n => (n, 2 * count - n))
  timed("nested: insert at the start", nest, all => {
    all.follow_edit(Span(0, 0), 1).is_empty() and innermost_end(all, count) == count + 2
  })

  ending_together = spans_by(n => (n, count))
  timed("ending together: make them all identical", ending_together, all => {
    all.follow_edit(Span(0, count - 1), 0).is_empty() and all.innermost_at(0)?.arrival == count - 1
  })

  timed(
    "ending together: 2,000 edits at their end",
    ending_together,
    all => type_at(edit all, count),
  )
}

fn main() {
  side_by_side()
  nested()
}
