// A collection of keyed spans that nest or stay apart, such as code regions, document sections or
// timed phases. They can be inserted in any order. Each goes under the smallest span that encloses
// it, and adopts those that it encloses.

pub module

// A `must` line, a `proved require` or a claim about every value of Spans would have each user's
// release redo these proofs for their own type of position. That fails for some, and so stops their
// build. So claims begin with `if @is_valid()`, and test/importer.sh checks that users owe nothing.
//
// `never panics` leaves out "deep recursion", since it can't see how much stack a caller has left,
// but Tree.stays_shallow proves that the tree has at most 113 levels.

part queries, storing, cutting, following, reaching, trading, appending, rewriting

import ./edits { Edit, Integer }
import ./geometry
import ./search_tree { Placed, Search, Stub, Tree }

pub type Span<P: Ordered + Copy + Owned> = geometry.Span<P>
pub type OutOfOrder = geometry.OutOfOrder
pub type Entry<K: Key + Copy + Owned, P: Ordered + Copy + Owned> = search_tree.Entry<K, P>
pub type Growth = edits.Growth
pub type EditRefusal = edits.EditRefusal

// Spans over positions of type P, each under its own key of type K.
pub type Spans<K: Key + Copy + Owned, P: Ordered + Copy + Owned> {
  by_key: Map<K, Entry<K, P>>,
  tree: Tree<K, P>,
  next_arrival: Int,
}
  claim every pub method {
    if (old self).is_valid() { @is_valid() }
  }

// Why nothing was inserted. The entry is a stored one that the new span partly overlaps.
pub type Refusal<K: Key + Copy + Owned, P: Ordered + Copy + Owned> =
  | key_in_use(K)
  | crosses(Entry<K, P>)

Refusal<K: Key + Copy + Owned + Shown, P: Ordered + Copy + Owned + Shown> is Shown {
  fn text(self) -> Text {
    match self {
      :key_in_use(key) => "the key {key} is in use"
      :crosses(entry) => "the span would cross {entry.key} at {entry.span}"
    }
  }
}

// There's no span with the key that was asked about.
pub data UnknownKey {}

UnknownKey is Shown {
  fn text(self) -> Text { "no span has that key" }
}

pub fn Spans.new() -> Spans<K, P> {
  claim terminates
  claim never panics
  claim every key: K { result.get(key) is none }
  claim result.size() == 0 and result.is_valid()

  Spans { by_key: Map(), tree: :empty, next_arrival: 0 }
}

pub fn Spans.size(self) -> Size {
  claim terminates
  claim never panics

  @by_key.size
}

pub fn Spans.has(self, key: K) -> Bool {
  claim terminates
  claim never panics
  claim result == (@get(key) is not none)

  @by_key.has(key)
}

pub fn Spans.get(self, key: K) -> read Entry<K, P>? {
  from self
  claim terminates
  claim never panics
  claim if @is_valid() {
    every entry: Entry<K, P> { (result == entry) == (entry.key == key and @holds(entry)) }
  }

  @by_key.get(key)
}

// Every part's claims are written in terms of these definitions.

// This is true of every collection, since `new` makes it so and each change keeps it. A proof
// that's handed a collection has to ask for it.
pub spec fn Spans.is_valid(self) -> Bool {
  @nests() and @has_distinct_arrivals() and @map_and_tree_agree()
}

// No two stored spans partly overlap.
spec fn Spans.nests(self) -> Bool {
  every a: Entry<K, P> {
    every b: Entry<K, P> {
      if @holds(a) and @holds(b) { not a.span.crosses(b.span) }
    }
  }
}

// No two share an arrival, so of two identical spans, one is always inside the other.
spec fn Spans.has_distinct_arrivals(self) -> Bool {
  every a: Entry<K, P> {
    every b: Entry<K, P> {
      if @holds(a) and @holds(b) and a != b { a.arrival != b.arrival }
    }
  }
}

spec fn Spans.map_and_tree_agree(self) -> Bool {
  @tree.is_valid()
    and @tree.count() == @by_key.size
    and (every entry: Entry<K, P> { @tree.has(entry) == @holds(entry) })
    and every key, entry in @by_key { entry.key == key and entry.arrival < @next_arrival }
}

// Whether this very entry is stored.
pub spec fn Spans.holds(self, entry: Entry<K, P>) -> Bool { @by_key.get(entry.key) == entry }
