// What an edit of the text does to one span. Nothing here knows about keys or collections.

import ./geometry { Span }

// Which spans get an insertion's text, besides those that run across it. Empty spans never do.
pub type Growth = ending_there | starting_there | neither

// Why an edit changed nothing.
pub type EditRefusal =
  | bad_end       // The new end is before the replaced span's start, or is a NaN.
  | out_of_range  // A stored position would move past the largest that its type has.
  | bad_answers   // The function gave a NaN, or didn't keep positions in order and beyond the end.

EditRefusal is Shown {
  fn text(self) -> Text {
    match self {
      :bad_end => "the edit's new end is before its start, or is a NaN"
      :out_of_range => "the edit would move a position out of range"
      :bad_answers => "the edit's function didn't keep positions in order and beyond the new end"
    }
  }
}

// The positions that an edit can move without being told how.
pub trait Integer {
  widened(self) -> i128
  narrowed(wide: i128) -> Self?
}

pub Int is Integer {
  fn widened(self) -> i128 { i128(self) }
  fn narrowed(wide: i128) -> Int? { Int.of(wide) }
}

pub i8 is Integer {
  fn widened(self) -> i128 { i128(self) }
  fn narrowed(wide: i128) -> i8? { i8.of(wide) }
}

pub i16 is Integer {
  fn widened(self) -> i128 { i128(self) }
  fn narrowed(wide: i128) -> i16? { i16.of(wide) }
}

pub i32 is Integer {
  fn widened(self) -> i128 { i128(self) }
  fn narrowed(wide: i128) -> i32? { i32.of(wide) }
}

pub u8 is Integer {
  fn widened(self) -> i128 { i128(self) }
  fn narrowed(wide: i128) -> u8? { u8.of(wide) }
}

pub u16 is Integer {
  fn widened(self) -> i128 { i128(self) }
  fn narrowed(wide: i128) -> u16? { u16.of(wide) }
}

pub u32 is Integer {
  fn widened(self) -> i128 { i128(self) }
  fn narrowed(wide: i128) -> u32? { u32.of(wide) }
}

pub u64 is Integer {
  fn widened(self) -> i128 { i128(self) }
  fn narrowed(wide: i128) -> u64? { u64.of(wide) }
}

// The text in `replaced` gives way to new text, which runs from the same start up to new_end. The
// positions beyond the replaced span's end are called later ones.
pub data Edit<P: Ordered + Copy + Owned> {
  replaced: Span<P>,
  new_end: P,
  growth: Growth,
  // Whether the end and all later positions are known to stay where they are. That's never so if a
  // caller's function moves them.
  is_in_place: Bool = false,
}

pub fn Edit.new(take replaced: Span<P>, take new_end: P, growth: Growth) -> Edit<P> {
  // A tuple that holds a NaN can be greater than another, but it never equals itself.
  if not (replaced.start <= new_end and new_end == new_end) { fail EditRefusal.bad_end }
  Edit { replaced, new_end, growth }
}

// Returns an edit whose later positions move just as far as its end does.
pub fn Edit.shifting(take replaced: Span<P>, take new_end: P, growth: Growth) -> Edit<P> {
  is_in_place = new_end == replaced.end
  Edit { ..Edit(replaced, new_end, growth), is_in_place }
}

pub fn Edit.removes(self, span: Span<P>) -> Bool {
  if @replaced.is_empty() { return false }
  if span == @replaced { @new_end == @replaced.start } else { @replaced.encloses(span) }
}

// Returns what becomes of spans that aren't removed, if later positions move as far as the replaced
// span's end does.
pub fn Edit.shift_all<P: Ordered + Copy + Owned + Integer>(
  self,
  spans: [Span<P>],
) -> List<Span<P>> {
  spec is_ready = @has_good_end() and @keeps_all(spans)

  claim before ends_swapped() { not is_ready }
  claim if is_ready {
    fails == any span in spans { @overflows(span.end) }
  }

  claim if fails { fails :out_of_range }
  claim if succeeds { result.size == spans.size }
  claim if is_ready and succeeds { @turns_all(spans, result) }
  claim if is_ready and succeeds {
    every at, span in spans { @shifts_ends(span, result[at]) }
  }

  spans.map(span => @move(span, position => @shift(position)))
}

// The distance may not fit in a P, even if the answer does.
fn Edit.shift<P: Ordered + Copy + Owned + Integer>(self, position: P) -> P {
  moved = position.widened() - @replaced.end.widened() + @new_end.widened()
  P.narrowed(moved) else fail EditRefusal.out_of_range
}

// Returns what becomes of spans that aren't removed, if a function moves the later positions. It's
// asked once about each, so spans that share a position still do, whatever the function is like.
pub fn Edit.move_all<P: Ordered + Copy + Owned, E>(
  self,
  spans: [Span<P>],
  new_position: fn(P) -> P fails E,
) -> List<Span<P>> fails EditRefusal | E {
  spec is_ready = @has_good_end() and not @is_in_place and @keeps_all(spans)
  spec answers_well = @is_answered_well(new_position, position => @is_later_in(spans, position))

  claim before ends_swapped() { not is_ready }
  claim if succeeds { result.size == spans.size }
  claim if is_ready and succeeds { @turns_all(spans, result) }
  claim if is_consistent(new_position) { succeeds == answers_well }
  claim if is_ready and succeeds {
    every at, span in spans { @gives_ends_answers(new_position, span, result[at]) }
  }

  asked = @later_positions(spans)
  prove every position in asked { @is_later_in(spans, position) }
  answers = asked.map(new_position)
  prove if answers_well {
    every j in 0..asked.size {
      every i in 0..j + 1 { @accepts(asked[i], answers[i], asked[j], answers[j]) }
    }
  }

  prove if answers_well {
    rise(answers) and every answer in answers { @new_end < answer and answer == answer }
  }

  if not rise_beyond(@new_end, answers) { fail EditRefusal.bad_answers }
  prove @are_answers_for(spans, asked, answers)
  prove every position: P {
    every at in 0..asked.size {
      if is_consistent(new_position) and asked[at] == position {
        new_position(position) returns answer and answer == answers[at]
      }
    }
  }

  prove every at in 0..asked.size { new_position(asked[at]) == answers[at] }
  @move_all_to(spans, asked, answers)
}

// Moves each position that was asked about to the answer at its index.
fn Edit.move_all_to(self, spans: [Span<P>], asked: [P], answers: [P]) -> List<Span<P>> {
  spec is_ready = @has_good_end() and not @is_in_place and @keeps_all(spans)

  require asked.size == answers.size
  claim before ends_swapped() { not (is_ready and @are_answers_for(spans, asked, answers)) }
  claim result.size == spans.size
  claim if is_ready and @are_answers_for(spans, asked, answers) {
    every at, span in spans {
      @turns(span, result[at])
        and @is_answered(span.start, result[at].start, asked, answers)
        and @is_answered(span.end, result[at].end, asked, answers)
    }
  }

  claim if is_ready and @are_answers_for(spans, asked, answers) { @turns_all(spans, result) }

  spans.map(span => @move(span, position => answers[index_of(position, asked)]))
}

// Returns the positions that are beyond the replaced span's end, once each and in rising order.
fn Edit.later_positions(self, spans: [Span<P>]) -> List<P> {
  claim rise(result)
  claim every position: P { result.has(position) == @is_later_in(spans, position) }

  var positions = spans.map(span => span.start) + spans.map(span => span.end)
  positions.retain(position => @replaced.end < position)
  prove every position: P { positions.has(position) == @is_later_in(spans, position) }
  positions.sort()
  prove every position: P { positions.has(position) == @is_later_in(spans, position) }
  positions.dedup()

  // A release needs these steps if its positions are tuples that hold a float.
  prove every at in 1..positions.size { positions[at - 1] < positions[at] }
  proof rise_if_neighbors_do(positions)
  positions
}

fn rise_beyond<P: Ordered + Copy + Owned>(floor: P, positions: [P]) -> Bool {
  claim result
    == (rise(positions)
      and every position in positions { floor < position and position == position })

  for at, position in positions {
    invariant rise(positions[..at])
      and every i in 0..at { floor < positions[i] and positions[i] == positions[i] }

    previous = if at == 0 { floor } else { positions[at - 1] }
    if not (previous < position and position == position) { return false }
  }

  true
}

fn index_of<P: Ordered + Copy + Owned>(position: P, rising: [P]) -> Int {
  claim if rise(rising) and rising.has(position) {
    0 <= result < rising.size and rising[result] == position
  }

  rising.partition_point(other => other < position)
}

// `later` moves the positions beyond the replaced span's end, and has to keep them in order and
// beyond the new end.
fn Edit.move<P: Ordered + Copy + Owned, E>(
  self,
  span: Span<P>,
  later: fn(P) -> P fails E,
) -> Span<P> fails E {
  start = if @replaced.end < span.start { later(span.start) } else { @move_start(span.start) }
  end = if span.is_empty() {
    start
  } else if @replaced.end < span.end {
    later(span.end)
  } else {
    @move_end(span.end)
  }

  Span(start, end) catch _ { ends_swapped() }
}

// These two are for positions up to the replaced span's end.
fn Edit.move_start(self, start: P) -> P {
  stays = start < @replaced.start or (start == @replaced.start and @grows(:starting_there))
  if stays { start } else { @new_end }
}

pub fn Edit.move_end(self, end: P) -> P {
  if end == @replaced.end and @grows(:ending_there) { @new_end } else { min(end, @replaced.start) }
}

// Whether a span that encloses the replaced one, and shares this edge with it, gets the new text.
fn Edit.grows(self, edge: Growth) -> Bool { not @replaced.is_empty() or @growth == edge }

internal fn ends_swapped() -> never { panic("an edit put a span's ends out of order") }

// The claims about edits are written in terms of these definitions, which follow README.md and call
// none of the code above.

pub spec fn Edit.has_good_end(self) -> Bool {
  @replaced.start <= @new_end
    and @new_end == @new_end
    and if @is_in_place { @new_end == @replaced.end }
}

pub spec fn Edit.drops(self, span: Span<P>) -> Bool {
  not @replaced.is_empty()
    and @replaced.encloses(span)
    and (span != @replaced or @new_end == @replaced.start)
}

// Whether the edit turns a span that it doesn't drop into `now`. Of a position beyond the replaced
// span's end, this only says that it stays beyond the new end, or where it is if the edit is in
// place.
pub spec fn Edit.turns(self, was: Span<P>, now: Span<P>) -> Bool {
  at = @replaced.start
  keeps_start = now.start == was.start
  start_follows = @follows(was.start, now.start)
  end_follows = @follows(was.end, now.end)
  if was.is_empty() != now.is_empty() { return false }
  if @replaced.is_empty() {
    if was.start < at and was.end == at and @growth == :ending_there {
      return keeps_start and end_follows
    }

    if was.start == at and @growth == :starting_there {
      return keeps_start and (was.is_empty() or end_follows)
    }
  } else {
    if was.encloses(@replaced) { return keeps_start and end_follows }
    if was.crosses(@replaced) and was.start < at { return keeps_start and now.end == at }
    if was.crosses(@replaced) { return now.start == @new_end and end_follows }
  }

  if at <= was.start { return start_follows and end_follows }
  if was.end <= at { now == was } else { keeps_start and end_follows }
}

// Whether a span crosses the replaced one, and `outside` is the part of it that doesn't overlap.
pub spec fn Edit.trims(self, span: Span<P>, outside: Span<P>) -> Bool {
  span.crosses(@replaced)
    and if span.start < @replaced.start {
      outside.start == span.start and outside.end == @replaced.start
    } else {
      outside.start == @replaced.end and outside.end == span.end
    }
}

pub spec fn Edit.follows(self, was: P, now: P) -> Bool {
  if was == @replaced.end { return now == @new_end }
  @new_end < now and if @is_in_place { now == was }
}

pub spec fn Edit.keeps_all(self, spans: [Span<P>]) -> Bool {
  every span in spans { not @drops(span) }
}

// Whether the edit turns each span into the one at its index, and keeps later positions in order.
pub spec fn Edit.turns_all(self, spans: [Span<P>], new_spans: [Span<P>]) -> Bool {
  spans.size == new_spans.size and every i in 0..spans.size {
    @turns(spans[i], new_spans[i]) and every j in 0..spans.size {
      @keeps_later_order(spans[i], new_spans[i], spans[j], new_spans[j])
    }
  }
}

// Whether the positions of two spans that are beyond the replaced span's end compare as they did.
pub spec fn Edit.keeps_later_order(
  self,
  a: Span<P>,
  new_a: Span<P>,
  b: Span<P>,
  new_b: Span<P>,
) -> Bool {
  @compare_alike(a.start, new_a.start, b.start, new_b.start)
    and @compare_alike(a.start, new_a.start, b.end, new_b.end)
    and @compare_alike(a.end, new_a.end, b.start, new_b.start)
    and @compare_alike(a.end, new_a.end, b.end, new_b.end)
}

spec fn Edit.compare_alike(self, a: P, new_a: P, b: P, new_b: P) -> Bool {
  if @replaced.end < a and @replaced.end < b {
    (a < b) == (new_a < new_b) and (b < a) == (new_b < new_a)
  }
}

// Whether the first span still encloses the second if it did, and still lies before it if it did.
pub spec fn lie_alike<P: Ordered + Copy + Owned>(
  a: Span<P>,
  new_a: Span<P>,
  b: Span<P>,
  new_b: Span<P>,
) -> Bool {
  (if a.encloses(b) { new_a.encloses(new_b) })
    and if a.end <= b.start and a.start < b.start {
      new_a.end <= new_b.start and new_a.start < new_b.start
    }
}

// Whether a position that's beyond the replaced span's end has moved just as far as that did.
pub spec fn Edit.shifts<P: Ordered + Copy + Owned + Integer>(self, was: P, now: P) -> Bool {
  if @replaced.end < was {
    now.widened() - was.widened() == @new_end.widened() - @replaced.end.widened()
  }
}

pub spec fn Edit.shifts_ends<P: Ordered + Copy + Owned + Integer>(
  self,
  was: Span<P>,
  now: Span<P>,
) -> Bool {
  @shifts(was.start, now.start) and @shifts(was.end, now.end)
}

// Whether a position would move to a number that its type doesn't have.
pub spec fn Edit.overflows<P: Ordered + Copy + Owned + Integer>(self, position: P) -> Bool {
  @replaced.end < position and not any now: P { @shifts(position, now) }
}

// Whether a span starts or ends at a position that's beyond the replaced span's end.
pub spec fn Edit.is_later_in(self, spans: [Span<P>], position: P) -> Bool {
  @replaced.end < position and any span in spans { span.start == position or span.end == position }
}

// Whether a function answers `now` for a position, or for one that's equal to it, as -0.0 is to
// 0.0.
spec fn is_answer<P: Ordered + Copy + Owned, E>(
  new_position: fn(P) -> P fails E,
  was: P,
  now: P,
) -> Bool {
  (new_position(was) returns answer and answer == now) or any same: P {
    same == was and new_position(same) returns other and other == now
  }
}

// Whether each of a span's ends that's beyond the replaced span's end gets a function's answer.
pub spec fn Edit.gives_ends_answers<P: Ordered + Copy + Owned, E>(
  self,
  new_position: fn(P) -> P fails E,
  was: Span<P>,
  now: Span<P>,
) -> Bool {
  (if @replaced.end < was.start { is_answer(new_position, was.start, now.start) })
    and if @replaced.end < was.end { is_answer(new_position, was.end, now.end) }
}

// Whether a function treats equal positions alike, even those that it can tell apart.
pub spec fn is_consistent<P: Ordered + Copy + Owned, E>(new_position: fn(P) -> P fails E) -> Bool {
  every a: P {
    every b: P {
      if a == b and new_position(a) returns new_a {
        new_position(b) returns new_b and (new_a == new_b or identical(new_a, new_b))
      }
    }
  }
}

// Whether a function has an answer that the edit accepts for every position that it's asked about.
pub spec fn Edit.is_answered_well<P: Ordered + Copy + Owned, E>(
  self,
  new_position: fn(P) -> P fails E,
  is_asked: fn(P) -> Bool,
) -> Bool {
  every a: P {
    every b: P {
      if is_asked(a) and is_asked(b) {
        new_position(a) returns new_a
          and new_position(b) returns new_b
          and @accepts(a, new_a, b, new_b)
      }
    }
  }
}

// Whether a function may give these answers for two later positions, which may be the same one.
spec fn Edit.accepts(self, a: P, new_a: P, b: P, new_b: P) -> Bool {
  @new_end < new_a and new_a == new_a and if a < b { new_a < new_b }
}

// Whether `asked` has every later position, in order, and `answers` has good answers for them.
spec fn Edit.are_answers_for(self, spans: [Span<P>], asked: [P], answers: [P]) -> Bool {
  rise(asked)
    and rise(answers)
    and (every answer in answers { @new_end < answer and answer == answer })
    and every span in spans {
      (if @replaced.end < span.start { asked.has(span.start) })
        and if @replaced.end < span.end { asked.has(span.end) }
    }
}

// Whether a position, if it's a later one, has moved to its answer.
spec fn Edit.is_answered(self, was: P, now: P, asked: [P], answers: [P]) -> Bool {
  if @replaced.end < was {
    any at in 0..min(asked.size, answers.size) { asked[at] == was and answers[at] == now }
  }
}

spec fn rise<P: Ordered + Copy + Owned>(positions: [P]) -> Bool {
  every j in 0..positions.size {
    every i in 0..j { positions[i] < positions[j] }
  }
}

proof fn rise_if_neighbors_do<P: Ordered + Copy + Owned>(positions: [P]) {
  require every at in 1..positions.size { positions[at - 1] < positions[at] }
  claim rise(positions)

  if positions.size > 1 { rise_if_neighbors_do(positions[..positions.size - 1]) }
}

// Two spans that an edit keeps lie as they did.
pub proof fn Edit.keeps_lie(self, a: Span<P>, new_a: Span<P>, b: Span<P>, new_b: Span<P>) {
  require @has_good_end() and not @drops(a) and not @drops(b) and not a.crosses(b)
  require @turns(a, new_a) and @turns(b, new_b) and @keeps_later_order(a, new_a, b, new_b)
  claim lie_alike(a, new_a, b, new_b) and lie_alike(b, new_b, a, new_a)
}

// If they do, and the first came before the second, it still does or they've become identical.
pub proof fn alike_keeps_order<P: Ordered + Copy + Owned>(
  a: Span<P>,
  new_a: Span<P>,
  b: Span<P>,
  new_b: Span<P>,
) {
  require not a.comes_after(b) and not a.crosses(b) and lie_alike(a, new_a, b, new_b)
  claim not new_a.comes_after(new_b)
}
