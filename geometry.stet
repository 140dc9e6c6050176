// Spans, and how two of them can lie. Nothing here knows about keys or collections.

// The positions from start up to end, including start but not end. They can be numbers, times,
// text, tuples such as (line, column), or records that say they're Ordered.
pub type Span<P: Ordered + Copy + Owned> { pub readonly start: P, pub readonly end: P }
  // The ends are in order, and neither holds a NaN.
  claim @start <= @end and @start == @start and @end == @end

Span is Equal

Span<P: Ordered + Copy + Owned + Shown> is Shown {
  fn text(self) -> Text { "{@start}..{@end}" }
}

// A span's end came before its start, or one of them was a NaN.
pub data OutOfOrder {}

OutOfOrder is Shown {
  fn text(self) -> Text { "a span's ends are out of order" }
}

pub fn Span.new(take start: P, take end: P) -> Span<P> fails OutOfOrder {
  claim never panics
  claim succeeds == (start <= end and start == start and end == end)
  claim if succeeds { result.start == start and result.end == end }

  // A tuple that holds a NaN can be less than another, but it never equals itself.
  if not (start <= end and start == start and end == end) { fail OutOfOrder {} }
  Span { start, end }
}

pub fn Span.is_empty(self) -> Bool { @start == @end }

pub fn Span.has(self, point: P) -> Bool { @start <= point and point < @end }

// Whether other fits inside this span, as an identical one does. An empty span is inside the spans
// that have its position, and so isn't inside one that ends there.
pub fn Span.encloses(self, other: Span<P>) -> Bool {
  @start <= other.start and not other.outlasts(self)
}

// Whether the two partly overlap: they share a position, and each has one that the other lacks.
pub fn Span.crosses(self, other: Span<P>) -> Bool {
  (@start < other.start and other.start < @end and @end < other.end)
    or (other.start < @start and @start < other.end and other.end < @end)
}

// Whether this span ends after other does. An empty span counts as ending just past its position.
internal fn Span.outlasts(self, other: Span<P>) -> Bool {
  other.end < @end or (other.end == @end and @is_empty() and not other.is_empty())
}

// Whether this span starts later than other, or starts with it and is shorter, or there's no other.
internal fn Span.comes_after(self, other: Span<P>?) -> Bool {
  earlier = other else return true
  earlier.start < @start or (earlier.start == @start and @end < earlier.end)
}

// Returns the empty span at this one's end.
internal fn Span.at_end(self) -> Span<P> { Span { start: @end, end: @end } }

// A `require` would stop the build of a user whose type has too few values for any point to lie
// inside a span, since the compiler refuses a guard that could never pass.
internal fn Span.split_at(self, point: P) -> (Span<P>, Span<P>) {
  is_inside = @start < point and point < @end and point == point  // So it holds no NaN.
  if not is_inside { panic("a span is split at a point inside it") }
  (Span { start: @start, end: point }, Span { start: point, end: @end })
}
