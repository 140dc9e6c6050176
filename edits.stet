// What an edit of the text does to one span. Nothing here knows about keys or collections.

import ./geometry { Span }

// Which spans get an insertion's text, besides those that run across it. Empty spans never do.
pub type Growth = ending_there | starting_there | neither

// Why an edit changed nothing.
pub type EditRefusal =
  | bad_end       // The new end is before the replaced span's start, or is a NaN.
  | out_of_range  // A stored position would move past the largest that its type has.
  | bad_answers   // The function gave a NaN, or didn't keep positions in order and beyond the end.

EditRefusal is Shown {
  fn text(self) -> Text {
    match self {
      :bad_end => "the edit's new end is before its start, or is a NaN"
      :out_of_range => "the edit would move a position out of range"
      :bad_answers => "the edit's function didn't keep positions in order and beyond the new end"
    }
  }
}

// The positions that an edit can move without being told how.
pub trait Integer {
  widened(self) -> i128
  narrowed(wide: i128) -> Self?
}

pub Int is Integer {
  fn widened(self) -> i128 { i128(self) }
  fn narrowed(wide: i128) -> Int? { Int.of(wide) }
}

pub i8 is Integer {
  fn widened(self) -> i128 { i128(self) }
  fn narrowed(wide: i128) -> i8? { i8.of(wide) }
}

pub i16 is Integer {
  fn widened(self) -> i128 { i128(self) }
  fn narrowed(wide: i128) -> i16? { i16.of(wide) }
}

pub i32 is Integer {
  fn widened(self) -> i128 { i128(self) }
  fn narrowed(wide: i128) -> i32? { i32.of(wide) }
}

pub u8 is Integer {
  fn widened(self) -> i128 { i128(self) }
  fn narrowed(wide: i128) -> u8? { u8.of(wide) }
}

pub u16 is Integer {
  fn widened(self) -> i128 { i128(self) }
  fn narrowed(wide: i128) -> u16? { u16.of(wide) }
}

pub u32 is Integer {
  fn widened(self) -> i128 { i128(self) }
  fn narrowed(wide: i128) -> u32? { u32.of(wide) }
}

pub u64 is Integer {
  fn widened(self) -> i128 { i128(self) }
  fn narrowed(wide: i128) -> u64? { u64.of(wide) }
}

// The text in `replaced` gives way to new text, which runs from the same start up to new_end.
pub type Edit<P: Ordered + Copy + Owned> {
  pub readonly replaced: Span<P>,
  pub readonly new_end: P,
  growth: Growth,
}

pub fn Edit.new(take replaced: Span<P>, take new_end: P, growth: Growth) -> Edit<P> {
  // A tuple that holds a NaN can be greater than another, but it never equals itself.
  if not (replaced.start <= new_end and new_end == new_end) { fail EditRefusal.bad_end }
  Edit { replaced, new_end, growth }
}

pub fn Edit.removes(self, span: Span<P>) -> Bool {
  if @replaced.is_empty() { return false }
  if span == @replaced { @new_end == @replaced.start } else { @replaced.encloses(span) }
}

// Returns what becomes of a span that isn't removed. `later` moves the positions beyond the
// replaced span's end, and has to keep them in order and beyond the new end.
pub fn Edit.move<P: Ordered + Copy + Owned, E>(
  self,
  span: Span<P>,
  later: fn(P) -> P fails E,
) -> Span<P> fails E {
  start = if @replaced.end < span.start { later(span.start) } else { @move_start(span.start) }
  end = if span.is_empty() {
    start
  } else if @replaced.end < span.end {
    later(span.end)
  } else {
    @move_end(span.end)
  }

  Span(start, end) catch _ { ends_swapped() }
}

// Moves a later position as far as the replaced span's end moves. That distance may not fit in a
// P, even if the answer does.
pub fn Edit.shift<P: Ordered + Copy + Owned + Integer>(self, position: P) -> P {
  moved = position.widened() - @replaced.end.widened() + @new_end.widened()
  P.narrowed(moved) else fail EditRefusal.out_of_range
}

// What a caller's function said about the positions beyond a replaced span's end. It's asked once
// about each, so spans that share a position still do, whatever the function is like.
pub type Answers<P: Ordered + Copy + Owned> { asked: List<P>, given: List<P> }

// Asks about these spans' later positions, in rising order.
pub fn Edit.ask<P: Ordered + Copy + Owned, E>(
  self,
  spans: [Span<P>],
  new_position: fn(P) -> P fails E,
) -> Answers<P> fails EditRefusal | E {
  var asked = spans.map(span => span.start) + spans.map(span => span.end)
  asked.retain(position => @replaced.end < position)
  asked.sort()
  asked.dedup()
  given = asked.map(new_position)
  for at, answer in given {
    previous = if at == 0 { @new_end } else { given[at - 1] }
    if not (previous < answer and answer == answer) { fail EditRefusal.bad_answers }
  }

  Answers { asked, given }
}

// The position has to be one that was asked about.
pub fn Answers.given_for(self, position: P) -> P {
  @given[@asked.partition_point(asked => asked < position)]
}

// These two are for positions up to the replaced span's end.
fn Edit.move_start(self, start: P) -> P {
  stays = start < @replaced.start or (start == @replaced.start and @grows(:starting_there))
  if stays { start } else { @new_end }
}

pub fn Edit.move_end(self, end: P) -> P {
  if end == @replaced.end and @grows(:ending_there) { @new_end } else { min(end, @replaced.start) }
}

// Whether a span that encloses the replaced one, and shares this edge with it, gets the new text.
fn Edit.grows(self, edge: Growth) -> Bool { not @replaced.is_empty() or @growth == edge }

internal fn ends_swapped() -> never { panic("an edit put a span's ends out of order") }
