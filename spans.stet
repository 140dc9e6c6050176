// A collection of keyed spans that nest or stay apart, such as code regions, document sections or
// timed phases. They can be inserted in any order. Each goes under the smallest span that encloses
// it, and adopts those that it encloses.

pub module

// A `must` line, a `proved require` or a claim about every value of Spans would have each user's
// release redo these proofs for their own type of position. That fails for some, and so stops their
// build. So claims begin with `if @is_valid()`, and test/importer.sh checks that users owe nothing.
//
// `never panics` leaves out "deep recursion", since it can't see how much stack a caller has left,
// but Tree.stays_shallow proves that the tree has at most 113 levels.

part queries, following, appending, rewriting

import ./edits { Edit, Integer }
import ./geometry
import ./search_tree { Query, Stub, Tree }

pub type Span<P: Ordered + Copy + Owned> = geometry.Span<P>
pub type OutOfOrder = geometry.OutOfOrder
pub type Entry<K: Key + Copy + Owned, P: Ordered + Copy + Owned> = search_tree.Entry<K, P>
pub type Growth = edits.Growth
pub type EditRefusal = edits.EditRefusal

// Spans over positions of type P, each under its own key of type K.
pub type Spans<K: Key + Copy + Owned, P: Ordered + Copy + Owned> {
  by_key: Map<K, Entry<K, P>>,
  tree: Tree<K, P>,
  next_arrival: Int,
}
  claim every pub method {
    if (old self).is_valid() { @is_valid() }
  }

// Why nothing was inserted. The entry is a stored one that the new span partly overlaps.
pub type Refusal<K: Key + Copy + Owned, P: Ordered + Copy + Owned> =
  | key_in_use(K)
  | crosses(Entry<K, P>)

Refusal<K: Key + Copy + Owned + Shown, P: Ordered + Copy + Owned + Shown> is Shown {
  fn text(self) -> Text {
    match self {
      :key_in_use(key) => "the key {key} is in use"
      :crosses(entry) => "the span would cross {entry.key} at {entry.span}"
    }
  }
}

// There's no span with the key that was asked about.
pub data UnknownKey {}

UnknownKey is Shown {
  fn text(self) -> Text { "no span has that key" }
}

pub fn Spans.new() -> Spans<K, P> {
  claim terminates
  claim never panics
  claim every key: K { result.get(key) is none }
  claim result.size() == 0 and result.is_valid()

  Spans { by_key: Map(), tree: :empty, next_arrival: 0 }
}

pub fn Spans.size(self) -> Size {
  claim terminates
  claim never panics

  @by_key.size
}

pub fn Spans.has(self, key: K) -> Bool {
  claim terminates
  claim never panics
  claim result == (@get(key) is not none)

  @by_key.has(key)
}

pub fn Spans.get(self, key: K) -> read Entry<K, P>? {
  from self
  claim terminates
  claim never panics
  claim if @is_valid() {
    every entry: Entry<K, P> { (result == entry) == (entry.key == key and @holds(entry)) }
  }

  @by_key.get(key)
}

// Stores a span, unless its key is in use or it would cross another. If there are identical spans,
// it goes inside them.
pub fn Spans.insert(edit self, take key: K, take span: Span<P>) fails Refusal<K, P> {
  spec was_valid = (old self).is_valid()

  claim terminates
  claim never panics except ["deep recursion", out_of_arrivals, search_tree.broken]
  claim before search_tree.broken(_) { not was_valid }
  claim if was_valid {
    succeeds == (not (old self).has(old key) and (old self).fits(old span))
  }

  claim if fails :key_in_use(used) { used == old key and @has(used) }
  claim if was_valid and fails :crosses(entry) {
    not @has(old key) and @is_named_for(old span, entry)
  }

  claim if fails { identical(self, old self) }
  claim if succeeds { @get(old key)?.span == old span }
  claim if was_valid and succeeds { @get(old key) is some(entry) and (old self).is_before(entry) }
  claim every other: K { other == old key or @get(other) == (old self).get(other) }
  claim if succeeds { @size() == (old self).size() + 1 }

  if @has(key) { fail :key_in_use(key) }
  if @crossed_by(span) is some(crossed) { fail :crosses(crossed) }

  added = Entry { key, span, arrival: @next_arrival }
  @next_arrival = @next_arrival.checked_add(1) else out_of_arrivals()
  proof if was_valid { @tree.stays_shallow() }
  @tree.insert(added)
  @by_key[key] = added
}

// At a billion inserts a second, this is 292 years away.
internal fn out_of_arrivals() -> never { panic("a collection has had 2^63 inserts") }

// Stores a span as the pieces that pieces_of gives, and returns their entries in order. key_for is
// called once for each piece, with its number, from 0. If a key is in use or is given twice, this
// fails with :key_in_use, names the first such key, and stores nothing.
pub fn Spans.insert_cut<K: Key + Copy + Owned, P: Ordered + Copy + Owned, E>(
  edit self,
  span: Span<P>,
  key_for: fn(Int) -> K fails E,
) -> List<Entry<K, P>> fails Refusal<K, P> | E {
  spec was_valid = (old self).is_valid()

  claim before search_tree.broken(_) { not was_valid }
  claim if was_valid and fails { identical(self, old self) }
  claim if was_valid and succeeds {
    result.map(entry => entry.span) == (old self).pieces_of(span)
  }

  claim if was_valid and succeeds {
    every entry in result {
      not (old self).has(entry.key) and (old self).is_before(entry)
    }
  }

  claim if was_valid and succeeds {
    every entry: Entry<K, P> {
      @holds(entry) == ((old self).holds(entry) or result.has(entry))
    }
  }

  claim if succeeds { @size() == (old self).size() + result.size }

  pieces = @pieces_of(span)
  var keys = List<K>()
  for number in 0..pieces.size { keys.push(key_for(number)) }
  if @first_taken(keys) is some(key) { fail Refusal<K, P>.key_in_use(key) }

  var stored = List<Entry<K, P>>()
  for number, piece in pieces {
    invariant stored.size == number and @size() == (old self).size() + number
    invariant if was_valid { @is_valid() }
    invariant if was_valid {
      every at, entry in stored {
        entry.key == keys[at] and entry.span == pieces[at] and (old self).is_before(entry)
      }
    }

    invariant if was_valid {
      every entry: Entry<K, P> {
        @holds(entry) == ((old self).holds(entry) or stored.has(entry))
      }
    }

    invariant if was_valid {
      every at in number..pieces.size { not @has(keys[at]) and @fits(pieces[at]) }
    }

    // This can't be refused, since the keys are free and the pieces fit.
    @insert(keys[number], piece)
    stored.push(@by_key[keys[number]])
  }

  stored
}

// Cuts a span into the fewest pieces that cross nothing, and returns them in order without storing
// them. There's a cut wherever a span that it crosses starts or ends inside it.
pub fn Spans.pieces_of(self, span: Span<P>) -> List<Span<P>> {
  claim terminates
  claim never panics except ["deep recursion"]
  claim cover_exactly(result, span) and are_apart(result)
  claim if @is_valid() {
    every piece in result { @fits(piece) }
  }

  claim if @is_valid() {
    every piece in result { piece.start == span.start or @forces_cut(span, piece.start) }
  }

  // Each cut leaves a stored span behind, so neither loop needs more passes than there are spans.
  // They count their passes so that a user's `must terminate` can see that they end.
  var leading = List<Span<P>>(), rest = span
  for cuts in 0..@size() {
    invariant if @is_valid() {
      cuts + @by_key.values().count(entry => rest.start < entry.span.end) <= @size()
    }

    invariant cover_exactly(leading + [rest], span) and are_apart(leading + [rest])
    invariant if @is_valid() {
      every piece in leading { @fits(piece) }
    }

    invariant if @is_valid() {
      every piece in leading + [rest] {
        piece.start == span.start or @forces_cut(span, piece.start)
      }
    }

    crossed = @crossed_at_start(rest) else break
    (piece, remainder) = rest.split_at(crossed.span.end)
    leading.push(piece)
    rest = remainder
  }

  var trailing = List<Span<P>>()
  for cuts in 0..@size() {
    spec so_far = leading + [rest] + trailing.reversed()

    invariant if @is_valid() {
      cuts + @by_key.values().count(entry => entry.span.start < rest.end) <= @size()
    }

    invariant cover_exactly(so_far, span) and are_apart(so_far)
    invariant if @is_valid() {
      every piece in trailing { @fits(piece) }
    }

    invariant if @is_valid() {
      every piece in so_far { piece.start == span.start or @forces_cut(span, piece.start) }
    }

    invariant every entry: Entry<K, P> {
      if @is_valid() and @holds(entry) {
        not entry.span.start < rest.start < entry.span.end < rest.end
      }
    }

    invariant span.start <= rest.start and rest.end <= span.end
    invariant every entry: Entry<K, P> {
      if @is_valid() and @holds(entry) and entry.span.start < rest.end < entry.span.end {
        rest.end == span.end or span.end < entry.span.end
      }
    }

    crossed = @crossed_at_end(rest) else break
    prove if @is_valid() { @holds(crossed) and crossed.span.crosses(span) }
    prove if @is_valid() { @forces_cut(span, crossed.span.start) }
    (remainder, piece) = rest.split_at(crossed.span.start)
    trailing.push(piece)
    rest = remainder
  }

  leading + [rest] + trailing.reversed()
}

// Removes a span and returns it, or returns none if no span has this key. Its children take its
// place among its parent's.
pub fn Spans.remove(edit self, key: K) -> Entry<K, P>? {
  spec was_valid = (old self).is_valid()

  claim terminates
  claim never panics except ["deep recursion", search_tree.broken]
  claim before search_tree.broken(_) { not was_valid }
  claim result == (old self).get(key) and @get(key) is none
  claim every other: K { other == key or @get(other) == (old self).get(other) }
  claim @size() == (old self).size() - Int(result is not none)

  proof if was_valid { @tree.stays_shallow() }
  entry = try @by_key.swap_remove(key)
  @tree.remove(entry)
  entry
}

// Makes the spans follow an edit of the text under them, in which `replaced` gives way to new text
// that ends at new_end. Later positions move as far as the replaced span's end did. If the replaced
// span is empty, growth says who gets the new text. Returns the removed spans, in outline order.
pub fn Spans.follow_edit<K: Key + Copy + Owned, P: Ordered + Copy + Owned + Integer>(
  edit self,
  replaced: Span<P>,
  new_end: P,
  growth: Growth = :neither,
) -> List<Entry<K, P>> fails EditRefusal {
  spec was_valid = (old self).is_valid()
  spec wanted = Edit<P> { replaced, new_end, growth }

  claim terminates
  claim never panics except ["deep recursion", search_tree.broken, edits.ends_swapped]
  claim before search_tree.broken(_) { not was_valid }
  claim before edits.ends_swapped() { not was_valid }
  claim (fails :bad_end) == not wanted.has_good_end()
  claim if was_valid and wanted.has_good_end() {
    if (any entry: Entry<K, P> { (old self).holds(entry) and wanted.overflows(entry.span.end) }) {
      fails :out_of_range
    } else {
      succeeds
    }
  }

  claim if fails { identical(self, old self) }
  claim if was_valid and succeeds { @has_followed(old self, wanted) }
  claim if was_valid and succeeds { @nests_like(old self) and @has_arrivals_of(old self) }
  claim if was_valid and succeeds { (old self).are_dropped_by(wanted, result) }
  claim if was_valid and succeeds {
    every key: K {
      if (old self).get(key) is some(was) and @get(key) is some(now) {
        wanted.shifts(was.span.start, now.span.start) and wanted.shifts(was.span.end, now.span.end)
      }
    }
  }

  change = Edit(replaced, new_end, growth)
  (removed, kept) = if new_end == replaced.end {
    @reached_in_place_by(change)
  } else {
    @reached_by(change)
  }

  prove every position: P {
    if new_end == replaced.end { wanted.shifts(position, position) }
  }

  prove every entry: Entry<K, P> {
    if was_valid and @holds(entry) and wanted.overflows(entry.span.end) {
      kept.map(stub => stub.span).has(entry.span)
    }
  }

  spans = change.shift_all(kept.map(entry => entry.span))
  prove if was_valid { @is_outcome_of(change, removed, kept, spans) }
  @store(removed, kept, spans, change)
  removed
}

// Does what follow_edit does, for any type of position. new_position is asked once about each
// stored position beyond the replaced span's end, in rising order. Its answers have to rise too,
// starting beyond new_end. Of positions that are equal but can be told apart, such as 0.0 and -0.0,
// just one is asked about, so the claim about when this fails needs it to treat those alike.
pub fn Spans.follow_edit_by<K: Key + Copy + Owned, P: Ordered + Copy + Owned, E>(
  edit self,
  replaced: Span<P>,
  new_end: P,
  new_position: fn(P) -> P fails E,
  growth: Growth = :neither,
) -> List<Entry<K, P>> fails EditRefusal | E {
  spec was_valid = (old self).is_valid()
  spec wanted = Edit<P> { replaced, new_end, growth }
  spec is_consistent = every a: P {
    every b: P {
      if a == b and new_position(a) returns new_a {
        new_position(b) returns new_b and (new_a == new_b or identical(new_a, new_b))
      }
    }
  }

  claim before search_tree.broken(_) { not was_valid }
  claim before edits.ends_swapped() { not was_valid }
  claim if is_consistent and was_valid and wanted.has_good_end() {
    succeeds == every a: P {
      every b: P {
        if (old self).has_later(replaced, a) and (old self).has_later(replaced, b) {
          new_position(a) returns new_a
            and new_position(b) returns new_b
            and wanted.accepts(a, new_a, b, new_b)
        }
      }
    }
  }

  claim if fails { identical(self, old self) }
  claim if was_valid and succeeds { @has_followed(old self, wanted) }
  claim if was_valid and succeeds { @nests_like(old self) and @has_arrivals_of(old self) }
  claim if was_valid and succeeds { (old self).are_dropped_by(wanted, result) }
  claim if was_valid and succeeds {
    every key: K {
      if (old self).get(key) is some(was) and @get(key) is some(now) {
        (if replaced.end < was.span.start {
          edits.is_answer(new_position, was.span.start, now.span.start)
        })
          and if replaced.end < was.span.end {
            edits.is_answer(new_position, was.span.end, now.span.end)
          }
      }
    }
  }

  change = Edit(replaced, new_end, growth)
  (removed, kept) = @reached_by(change)
  proof if was_valid { @later_positions_are_kept(change, kept) }
  spans = change.move_all(kept.map(entry => entry.span), new_position)
  proof if was_valid { @reach_is_enough(change, removed, kept, spans) }
  @store(removed, kept, spans, change)
  removed
}

// Makes the spans follow an insertion at the end of one of them, which now ends at new_end. The new
// text goes to that span and those above it, and to none inside it. Later positions move as far as
// its end did.
pub fn Spans.follow_append<K: Key + Copy + Owned, P: Ordered + Copy + Owned + Integer>(
  edit self,
  key: K,
  new_end: P,
) fails UnknownKey | EditRefusal {
  spec was_valid = (old self).is_valid()

  claim terminates
  claim never panics except ["deep recursion", search_tree.broken, edits.ends_swapped]
  claim before search_tree.broken(_) { not was_valid }
  claim before edits.ends_swapped() { not was_valid }
  claim (fails UnknownKey {}) == not (old self).has(key)
  claim if (old self).get(key) is some(target) {
    (fails :bad_end) == not insertion_after(target, new_end).has_good_end()
  }

  claim if was_valid and (old self).get(key) is some(target) {
    wanted = insertion_after(target, new_end)
    if wanted.has_good_end() {
      if (any entry: Entry<K, P> { (old self).holds(entry) and wanted.overflows(entry.span.end) }) {
        fails :out_of_range
      } else {
        succeeds
      }
    }
  }

  claim if fails { identical(self, old self) }
  claim if was_valid and succeeds and (old self).get(key) is some(target) {
    @has_appended(old self, target, new_end)
  }

  claim if was_valid and succeeds { @nests_like(old self) }
  claim if was_valid and succeeds and (old self).get(key) is some(target) {
    wanted = insertion_after(target, new_end)
    every other: K {
      if (old self).get(other) is some(was) and @get(other) is some(now) {
        wanted.shifts(was.span.start, now.span.start) and wanted.shifts(was.span.end, now.span.end)
      }
    }
  }

  named = @get(key) else fail UnknownKey {}
  change = Edit(named.span.at_end(), new_end, :ending_there)
  prove every position: P {
    if new_end == named.span.end { not insertion_after(named, new_end).overflows(position) }
  } by {
    prove insertion_after(named, new_end).shifts(position, position)
  }

  if new_end == named.span.end { return }
  reached = @reached_by_append(named)
  prove every entry: Entry<K, P> {
    if was_valid and @holds(entry) and named.span.end < entry.span.end {
      @with_keys(reached).has(entry) and reached.map(stub => stub.span).has(entry.span)
    }
  }

  prove if was_valid {
    every at, stub in reached {
      @holds(@with_keys(reached)[at]) and @with_keys(reached)[at].span == stub.span
    }
  }

  spans = change.shift_all(reached.map(entry => entry.span))
  prove if was_valid { @can_append(named, new_end, reached, spans) }
  @store_append(named, reached, spans, new_end)
}

// Does what follow_append does, for any type of position. new_position is asked as it is by
// follow_edit_by, about the stored positions beyond the named span's end.
pub fn Spans.follow_append_by<K: Key + Copy + Owned, P: Ordered + Copy + Owned, E>(
  edit self,
  key: K,
  new_end: P,
  new_position: fn(P) -> P fails E,
) fails UnknownKey | EditRefusal | E {
  spec was_valid = (old self).is_valid()
  spec is_consistent = every a: P {
    every b: P {
      if a == b and new_position(a) returns new_a {
        new_position(b) returns new_b and (new_a == new_b or identical(new_a, new_b))
      }
    }
  }

  claim before search_tree.broken(_) { not was_valid }
  claim before edits.ends_swapped() { not was_valid }
  claim if is_consistent and was_valid and (old self).get(key) is some(target) {
    wanted = insertion_after(target, new_end)
    if wanted.has_good_end() {
      succeeds == every a: P {
        every b: P {
          if (old self).has_later(target.span, a) and (old self).has_later(target.span, b) {
            new_position(a) returns new_a
              and new_position(b) returns new_b
              and wanted.accepts(a, new_a, b, new_b)
          }
        }
      }
    }
  }

  claim if fails { identical(self, old self) }
  claim if was_valid and succeeds {
    (old self).get(key) is some(target) and @has_appended(old self, target, new_end)
  }

  claim if was_valid and succeeds { @nests_like(old self) }
  claim if was_valid and succeeds and (old self).get(key) is some(target) {
    every other: K {
      if (old self).get(other) is some(was) and @get(other) is some(now) {
        (if target.span.end < was.span.start {
          edits.is_answer(new_position, was.span.start, now.span.start)
        })
          and if target.span.end < was.span.end {
            edits.is_answer(new_position, was.span.end, now.span.end)
          }
      }
    }
  }

  named = @get(key) else fail UnknownKey {}
  change = Edit(named.span.at_end(), new_end, :ending_there)
  reached = @reached_by_append(named)
  proof if was_valid { @later_positions_are_kept(change, reached) }
  spans = change.move_all(reached.map(entry => entry.span), new_position)
  prove if was_valid { @can_append(named, new_end, reached, spans) }
  @store_append(named, reached, spans, new_end)
}

// Returns a stored span that this one partly overlaps, if there is any. Of several, it's the
// innermost that's crossed at this one's start, or else the innermost at its end.
pub fn Spans.crossed_by(self, span: Span<P>) -> read Entry<K, P>? {
  from self
  claim terminates
  claim never panics except ["deep recursion"]
  claim if @is_valid() { (result is none) == @fits(span) }
  claim if @is_valid() and result is some(entry) { @is_named_for(span, entry) }

  @crossed_at_start(span) else @crossed_at_end(span)
}

// The spans that run across a position all nest, so if any ends too soon, the innermost does.
fn Spans.crossed_at_start(self, span: Span<P>) -> read Entry<K, P>? {
  from self

  entry = try @tree.last_match(:across(span.start))
  if entry.span.end < span.end { entry } else { none }
}

fn Spans.crossed_at_end(self, span: Span<P>) -> read Entry<K, P>? {
  from self

  entry = try @tree.last_match(:across(span.end))
  if span.start < entry.span.start { entry } else { none }
}

// Returns the first of these keys that's in use, or that repeats an earlier one.
fn Spans.first_taken(self, keys: [K]) -> K? {
  claim (result is none) == @are_free(keys)
  claim if result is some(key) { @is_first_taken(keys, key) }

  var seen = Set<K>()
  for at, key in keys {
    invariant every other: K { seen.has(other) == keys[..at].has(other) }

    if @has(key) or seen.has(key) { return key }
    seen.add(key)
  }

  none
}

// The claims above are written in terms of these definitions.

// This is true of every collection, since `new` makes it so and each edit keeps it. A proof that's
// handed a collection has to ask for it.
pub spec fn Spans.is_valid(self) -> Bool {
  @nests() and @has_distinct_arrivals() and @map_and_tree_agree()
}

// No two stored spans partly overlap.
spec fn Spans.nests(self) -> Bool {
  every a: Entry<K, P> {
    every b: Entry<K, P> {
      if @holds(a) and @holds(b) { not a.span.crosses(b.span) }
    }
  }
}

// No two share an arrival, so of two identical spans, one is always inside the other.
spec fn Spans.has_distinct_arrivals(self) -> Bool {
  every a: Entry<K, P> {
    every b: Entry<K, P> {
      if @holds(a) and @holds(b) and a != b { a.arrival != b.arrival }
    }
  }
}

spec fn Spans.map_and_tree_agree(self) -> Bool {
  @tree.is_valid()
    and @tree.count() == @by_key.size
    and (every entry: Entry<K, P> { @tree.has(entry) == @holds(entry) })
    and every key, entry in @by_key { entry.key == key and entry.arrival < @next_arrival }
}

// Whether this very entry is stored.
pub spec fn Spans.holds(self, entry: Entry<K, P>) -> Bool { @by_key.get(entry.key) == entry }

// Whether a span crosses none that's stored.
pub spec fn Spans.fits(self, span: Span<P>) -> Bool {
  every entry: Entry<K, P> {
    if @holds(entry) { not entry.span.crosses(span) }
  }
}

// Whether a span crosses this stored one, and it's the one to name: the innermost of those that are
// crossed at the span's start, or if there are none, the innermost of the rest.
pub spec fn Spans.is_named_for(self, span: Span<P>, named: Entry<K, P>) -> Bool {
  @holds(named) and named.span.crosses(span) and every other: Entry<K, P> {
    if @holds(other) and other.span.crosses(span) and other != named {
      if other.span.has(span.start) == named.span.has(span.start) {
        other.is_above(named)
      } else {
        named.span.has(span.start)
      }
    }
  }
}

// Whether everything that's stored arrived before this entry.
pub spec fn Spans.is_before(self, later: Entry<K, P>) -> Bool {
  every entry: Entry<K, P> {
    if @holds(entry) { entry.arrival < later.arrival }
  }
}

// Whether these keys are all different, and none is in use.
pub spec fn Spans.are_free(self, keys: [K]) -> Bool {
  every j in 0..keys.size {
    not @has(keys[j]) and every i in 0..j { keys[i] != keys[j] }
  }
}

// Whether this is the first of the keys that's in use, or that repeats an earlier one.
pub spec fn Spans.is_first_taken(self, keys: [K], key: K) -> Bool {
  any at in 0..keys.size {
    keys[at] == key and @are_free(keys[..at]) and (@has(key) or keys[..at].has(key))
  }
}

// Whether a stored span that this one crosses starts or ends at a position.
pub spec fn Spans.forces_cut(self, span: Span<P>, position: P) -> Bool {
  any entry: Entry<K, P> {
    @holds(entry)
      and entry.span.crosses(span)
      and (entry.span.start == position or entry.span.end == position)
  }
}

// Whether the pieces run from a span's start to its end, each starting where the last one ended.
pub spec fn cover_exactly<P: Ordered + Copy + Owned>(pieces: [Span<P>], span: Span<P>) -> Bool {
  pieces.size > 0
    and pieces[0].start == span.start
    and pieces[pieces.size - 1].end == span.end
    and (every at in 1..pieces.size { pieces[at - 1].end == pieces[at].start })
    and (pieces.size == 1 or every piece in pieces { not piece.is_empty() })
}

// Whether each piece ends before any later one starts.
pub spec fn are_apart<P: Ordered + Copy + Owned>(pieces: [Span<P>]) -> Bool {
  every j in 0..pieces.size {
    every i in 0..j { pieces[i].end <= pieces[j].start }
  }
}
