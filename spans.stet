// A collection of keyed spans that nest or stay apart, such as code regions, document sections or
// timed phases. They can be inserted in any order. Each goes under the smallest span that encloses
// it, and adopts those that it encloses.

pub module

// A `must` line, a `proved require` or a claim about every value of Spans would have each user's
// release redo these proofs for their own type of position. That fails for some, and so stops their
// build. So claims begin with `if @is_valid()`, and test/importer.sh checks that users owe nothing.
//
// `never panics` leaves out "deep recursion", since it can't see how much stack a caller has left,
// but Tree.stays_shallow proves that the tree has at most 113 levels.

part queries, storing, cutting, following, reaching, trading, appending, rewriting

import ./edits { Edit, Integer }
import ./geometry
import ./search_tree { Query, Stub, Tree }

pub type Span<P: Ordered + Copy + Owned> = geometry.Span<P>
pub type OutOfOrder = geometry.OutOfOrder
pub type Entry<K: Key + Copy + Owned, P: Ordered + Copy + Owned> = search_tree.Entry<K, P>
pub type Growth = edits.Growth
pub type EditRefusal = edits.EditRefusal

// Spans over positions of type P, each under its own key of type K.
pub type Spans<K: Key + Copy + Owned, P: Ordered + Copy + Owned> {
  by_key: Map<K, Entry<K, P>>,
  tree: Tree<K, P>,
  next_arrival: Int,
}
  claim every pub method {
    if (old self).is_valid() { @is_valid() }
  }

// Why nothing was inserted. The entry is a stored one that the new span partly overlaps.
pub type Refusal<K: Key + Copy + Owned, P: Ordered + Copy + Owned> =
  | key_in_use(K)
  | crosses(Entry<K, P>)

Refusal<K: Key + Copy + Owned + Shown, P: Ordered + Copy + Owned + Shown> is Shown {
  fn text(self) -> Text {
    match self {
      :key_in_use(key) => "the key {key} is in use"
      :crosses(entry) => "the span would cross {entry.key} at {entry.span}"
    }
  }
}

// There's no span with the key that was asked about.
pub data UnknownKey {}

UnknownKey is Shown {
  fn text(self) -> Text { "no span has that key" }
}

pub fn Spans.new() -> Spans<K, P> {
  claim terminates
  claim never panics
  claim every key: K { result.get(key) is none }
  claim result.size() == 0 and result.is_valid()

  Spans { by_key: Map(), tree: :empty, next_arrival: 0 }
}

pub fn Spans.size(self) -> Size {
  claim terminates
  claim never panics

  @by_key.size
}

pub fn Spans.has(self, key: K) -> Bool {
  claim terminates
  claim never panics
  claim result == (@get(key) is not none)

  @by_key.has(key)
}

pub fn Spans.get(self, key: K) -> read Entry<K, P>? {
  from self
  claim terminates
  claim never panics
  claim if @is_valid() {
    every entry: Entry<K, P> { (result == entry) == (entry.key == key and @holds(entry)) }
  }

  @by_key.get(key)
}

// Makes the spans follow an edit of the text under them, in which `replaced` gives way to new text
// that ends at new_end. Later positions move as far as the replaced span's end did. If the replaced
// span is empty, growth says who gets the new text. Returns the removed spans, in outline order.
pub fn Spans.follow_edit<K: Key + Copy + Owned, P: Ordered + Copy + Owned + Integer>(
  edit self,
  replaced: Span<P>,
  new_end: P,
  growth: Growth = :neither,
) -> List<Entry<K, P>> fails EditRefusal {
  spec was_valid = (old self).is_valid()
  spec wanted = Edit<P> { replaced, new_end, growth }

  claim terminates
  claim never panics except ["deep recursion", search_tree.broken, edits.ends_swapped]
  claim before search_tree.broken(_) { not was_valid }
  claim before edits.ends_swapped() { not was_valid }
  claim (fails :bad_end) == not wanted.has_good_end()
  claim if was_valid and wanted.has_good_end() {
    if (any entry: Entry<K, P> { (old self).holds(entry) and wanted.overflows(entry.span.end) }) {
      fails :out_of_range
    } else {
      succeeds
    }
  }

  claim if fails { identical(self, old self) }
  claim if was_valid and succeeds { @has_followed(old self, wanted) }
  claim if was_valid and succeeds { @nests_like(old self) and @has_arrivals_of(old self) }
  claim if was_valid and succeeds { (old self).are_dropped_by(wanted, result) }
  claim if was_valid and succeeds {
    every key: K {
      if (old self).get(key) is some(was) and @get(key) is some(now) {
        wanted.shifts(was.span.start, now.span.start) and wanted.shifts(was.span.end, now.span.end)
      }
    }
  }

  change = Edit(replaced, new_end, growth)
  (removed, kept) = if new_end == replaced.end {
    @reached_in_place_by(change)
  } else {
    @reached_by(change)
  }

  prove every position: P {
    if new_end == replaced.end { wanted.shifts(position, position) }
  }

  prove every entry: Entry<K, P> {
    if was_valid and @holds(entry) and wanted.overflows(entry.span.end) {
      kept.map(stub => stub.span).has(entry.span)
    }
  }

  spans = change.shift_all(kept.map(entry => entry.span))
  prove if was_valid { @is_outcome_of(change, removed, kept, spans) }
  @store(removed, kept, spans, change)
  removed
}

// Does what follow_edit does, for any type of position. new_position is asked once about each
// stored position beyond the replaced span's end, in rising order. Its answers have to rise too,
// starting beyond new_end. Of positions that are equal but can be told apart, such as 0.0 and -0.0,
// just one is asked about, so the claim about when this fails needs it to treat those alike.
pub fn Spans.follow_edit_by<K: Key + Copy + Owned, P: Ordered + Copy + Owned, E>(
  edit self,
  replaced: Span<P>,
  new_end: P,
  new_position: fn(P) -> P fails E,
  growth: Growth = :neither,
) -> List<Entry<K, P>> fails EditRefusal | E {
  spec was_valid = (old self).is_valid()
  spec wanted = Edit<P> { replaced, new_end, growth }
  spec is_consistent = every a: P {
    every b: P {
      if a == b and new_position(a) returns new_a {
        new_position(b) returns new_b and (new_a == new_b or identical(new_a, new_b))
      }
    }
  }

  claim before search_tree.broken(_) { not was_valid }
  claim before edits.ends_swapped() { not was_valid }
  claim if is_consistent and was_valid and wanted.has_good_end() {
    succeeds == every a: P {
      every b: P {
        if (old self).has_later(replaced, a) and (old self).has_later(replaced, b) {
          new_position(a) returns new_a
            and new_position(b) returns new_b
            and wanted.accepts(a, new_a, b, new_b)
        }
      }
    }
  }

  claim if fails { identical(self, old self) }
  claim if was_valid and succeeds { @has_followed(old self, wanted) }
  claim if was_valid and succeeds { @nests_like(old self) and @has_arrivals_of(old self) }
  claim if was_valid and succeeds { (old self).are_dropped_by(wanted, result) }
  claim if was_valid and succeeds {
    every key: K {
      if (old self).get(key) is some(was) and @get(key) is some(now) {
        (if replaced.end < was.span.start {
          edits.is_answer(new_position, was.span.start, now.span.start)
        })
          and if replaced.end < was.span.end {
            edits.is_answer(new_position, was.span.end, now.span.end)
          }
      }
    }
  }

  change = Edit(replaced, new_end, growth)
  (removed, kept) = @reached_by(change)
  proof if was_valid { @later_positions_are_kept(change, kept) }
  spans = change.move_all(kept.map(entry => entry.span), new_position)
  proof if was_valid { @reach_is_enough(change, removed, kept, spans) }
  @store(removed, kept, spans, change)
  removed
}

// Makes the spans follow an insertion at the end of one of them, which now ends at new_end. The new
// text goes to that span and those above it, and to none inside it. Later positions move as far as
// its end did.
pub fn Spans.follow_append<K: Key + Copy + Owned, P: Ordered + Copy + Owned + Integer>(
  edit self,
  key: K,
  new_end: P,
) fails UnknownKey | EditRefusal {
  spec was_valid = (old self).is_valid()

  claim terminates
  claim never panics except ["deep recursion", search_tree.broken, edits.ends_swapped]
  claim before search_tree.broken(_) { not was_valid }
  claim before edits.ends_swapped() { not was_valid }
  claim (fails UnknownKey {}) == not (old self).has(key)
  claim if (old self).get(key) is some(target) {
    (fails :bad_end) == not insertion_after(target, new_end).has_good_end()
  }

  claim if was_valid and (old self).get(key) is some(target) {
    wanted = insertion_after(target, new_end)
    if wanted.has_good_end() {
      if (any entry: Entry<K, P> { (old self).holds(entry) and wanted.overflows(entry.span.end) }) {
        fails :out_of_range
      } else {
        succeeds
      }
    }
  }

  claim if fails { identical(self, old self) }
  claim if was_valid and succeeds and (old self).get(key) is some(target) {
    @has_appended(old self, target, new_end)
  }

  claim if was_valid and succeeds { @nests_like(old self) }
  claim if was_valid and succeeds and (old self).get(key) is some(target) {
    wanted = insertion_after(target, new_end)
    every other: K {
      if (old self).get(other) is some(was) and @get(other) is some(now) {
        wanted.shifts(was.span.start, now.span.start) and wanted.shifts(was.span.end, now.span.end)
      }
    }
  }

  named = @get(key) else fail UnknownKey {}
  change = Edit(named.span.at_end(), new_end, :ending_there)
  prove every position: P {
    if new_end == named.span.end { not insertion_after(named, new_end).overflows(position) }
  } by {
    prove insertion_after(named, new_end).shifts(position, position)
  }

  if new_end == named.span.end { return }
  reached = @reached_by_append(named)
  prove every entry: Entry<K, P> {
    if was_valid and @holds(entry) and named.span.end < entry.span.end {
      @with_keys(reached).has(entry) and reached.map(stub => stub.span).has(entry.span)
    }
  }

  prove if was_valid {
    every at, stub in reached {
      @holds(@with_keys(reached)[at]) and @with_keys(reached)[at].span == stub.span
    }
  }

  spans = change.shift_all(reached.map(entry => entry.span))
  prove if was_valid { @can_append(named, new_end, reached, spans) }
  @store_append(named, reached, spans, new_end)
}

// Does what follow_append does, for any type of position. new_position is asked as it is by
// follow_edit_by, about the stored positions beyond the named span's end.
pub fn Spans.follow_append_by<K: Key + Copy + Owned, P: Ordered + Copy + Owned, E>(
  edit self,
  key: K,
  new_end: P,
  new_position: fn(P) -> P fails E,
) fails UnknownKey | EditRefusal | E {
  spec was_valid = (old self).is_valid()
  spec is_consistent = every a: P {
    every b: P {
      if a == b and new_position(a) returns new_a {
        new_position(b) returns new_b and (new_a == new_b or identical(new_a, new_b))
      }
    }
  }

  claim before search_tree.broken(_) { not was_valid }
  claim before edits.ends_swapped() { not was_valid }
  claim if is_consistent and was_valid and (old self).get(key) is some(target) {
    wanted = insertion_after(target, new_end)
    if wanted.has_good_end() {
      succeeds == every a: P {
        every b: P {
          if (old self).has_later(target.span, a) and (old self).has_later(target.span, b) {
            new_position(a) returns new_a
              and new_position(b) returns new_b
              and wanted.accepts(a, new_a, b, new_b)
          }
        }
      }
    }
  }

  claim if fails { identical(self, old self) }
  claim if was_valid and succeeds {
    (old self).get(key) is some(target) and @has_appended(old self, target, new_end)
  }

  claim if was_valid and succeeds { @nests_like(old self) }
  claim if was_valid and succeeds and (old self).get(key) is some(target) {
    every other: K {
      if (old self).get(other) is some(was) and @get(other) is some(now) {
        (if target.span.end < was.span.start {
          edits.is_answer(new_position, was.span.start, now.span.start)
        })
          and if target.span.end < was.span.end {
            edits.is_answer(new_position, was.span.end, now.span.end)
          }
      }
    }
  }

  named = @get(key) else fail UnknownKey {}
  change = Edit(named.span.at_end(), new_end, :ending_there)
  reached = @reached_by_append(named)
  proof if was_valid { @later_positions_are_kept(change, reached) }
  spans = change.move_all(reached.map(entry => entry.span), new_position)
  prove if was_valid { @can_append(named, new_end, reached, spans) }
  @store_append(named, reached, spans, new_end)
}

// The claims above are written in terms of these definitions.

// This is true of every collection, since `new` makes it so and each edit keeps it. A proof that's
// handed a collection has to ask for it.
pub spec fn Spans.is_valid(self) -> Bool {
  @nests() and @has_distinct_arrivals() and @map_and_tree_agree()
}

// No two stored spans partly overlap.
spec fn Spans.nests(self) -> Bool {
  every a: Entry<K, P> {
    every b: Entry<K, P> {
      if @holds(a) and @holds(b) { not a.span.crosses(b.span) }
    }
  }
}

// No two share an arrival, so of two identical spans, one is always inside the other.
spec fn Spans.has_distinct_arrivals(self) -> Bool {
  every a: Entry<K, P> {
    every b: Entry<K, P> {
      if @holds(a) and @holds(b) and a != b { a.arrival != b.arrival }
    }
  }
}

spec fn Spans.map_and_tree_agree(self) -> Bool {
  @tree.is_valid()
    and @tree.count() == @by_key.size
    and (every entry: Entry<K, P> { @tree.has(entry) == @holds(entry) })
    and every key, entry in @by_key { entry.key == key and entry.arrival < @next_arrival }
}

// Whether this very entry is stored.
pub spec fn Spans.holds(self, entry: Entry<K, P>) -> Bool { @by_key.get(entry.key) == entry }
