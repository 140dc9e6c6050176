// The calls that list a collection's nesting, or find the spans around a point or a selection.

part of spans

// Returns every entry, in order of position, with each parent before its children.
pub fn Spans.entries(self) -> List<Entry<K, P>> {
  claim terminates
  claim never panics except ["deep recursion"]
  claim if @is_valid() {
    every entry: Entry<K, P> { result.has(entry) == @holds(entry) }
  }

  claim if @is_valid() { result.size == @size() }
  claim if @is_valid() {
    every j in 0..result.size {
      every i in 0..j {
        result[i].is_above(result[j]) or result[i].is_left_of(result[j])
      }
    }
  }

  var found = List<Entry<K, P>>()
  @tree.collect(edit found)
  found
}

// Returns what entries does, each with its depth, which is 0 for a span that has no parent.
pub fn Spans.outline(self) -> List<(Size, Entry<K, P>)> {
  claim terminates
  claim never panics except ["deep recursion"]
  claim result.map(row => row.1) == @entries()
  claim if @is_valid() { @are_right_depths(result) }

  all = @entries()
  var rows = List<(Size, Entry<K, P>)>(), open = List<Span<P>>()
  spec var open_rows: [Int] = []  // The row that each open span is from.
  for at, entry in all {
    invariant rows.size == at and every i, row in rows { row.1 == all[i] }
    invariant open_rows.size == open.size
    invariant if @is_valid() { @are_right_depths(rows) }
    invariant if @is_valid() { are_open(rows, open, open_rows, all[at..]) }

    while open.last() is some(around) and not around.encloses(entry.span) {
      decreases open.size
      invariant open_rows.size == open.size
      invariant if @is_valid() { are_open(rows, open, open_rows, all[at..]) }

      _ = open.pop()
      spec open_rows = open_rows[..open_rows.size - 1]
    }

    // These steps spare a user's release a long search, and text positions need them.
    prove if @is_valid() {
      every row in rows { @holds(row.1) and not entry.is_above(row.1) }
    }

    // Every span above this one is still open, so the last that's open is its parent.
    prove every other: Entry<K, P> {
      if @is_valid() and @holds(other) and other.is_above(entry) {
        any depth in 0..open.size { rows[open_rows[depth]].1 == other }
      }
    } by {
      prove all[..at].has(other)
    }

    prove if @is_valid() and open_rows.last() is some(i) { rows[i].1.is_above(entry) }
    prove if @is_valid() {
      every outer in rows {
        if @is_parent(outer.1, entry) { open.size == outer.0 + 1 }
      }
    }

    prove if @is_valid() and @is_parent(none, entry) { open.size == 0 }
    rows.push((open.size, entry))
    open.push(entry.span)
    spec open_rows = open_rows + [at]
  }

  rows
}

// Returns the span that this one sits directly under, or none if it's outermost.
pub fn Spans.parent(self, key: K) -> read Entry<K, P>? fails UnknownKey {
  from self
  claim terminates
  claim never panics except ["deep recursion"]
  claim succeeds == @has(key)
  claim if @is_valid() and succeeds and @get(key) is some(child) { @is_parent(result, child) }

  entry = @get(key) else fail UnknownKey {}
  @tree.last_match(:above(entry))
}

// Returns the spans that sit directly under this one, in order of position.
pub fn Spans.children(self, key: K) -> List<Entry<K, P>> fails UnknownKey {
  claim terminates
  claim never panics except ["deep recursion"]
  claim succeeds == @has(key)
  claim if @is_valid() and succeeds {
    every child: Entry<K, P> {
      result.has(child) == (@holds(child) and @is_parent(@get(key), child))
    }
  }

  claim if @is_valid() and succeeds { are_side_by_side(result) }

  entry = @get(key) else fail UnknownKey {}
  var found = List<Entry<K, P>>()
  @tree.collect_children(entry, edit found)
  found
}

// Returns the spans that have no parent, in order of position.
pub fn Spans.roots(self) -> List<Entry<K, P>> {
  claim terminates
  claim never panics except ["deep recursion"]
  claim if @is_valid() {
    every root: Entry<K, P> {
      result.has(root) == (@holds(root) and @is_parent(none, root))
    }
  }

  claim if @is_valid() { are_side_by_side(result) }

  var found = List<Entry<K, P>>()
  @tree.collect_children(none, edit found)
  found
}

// Returns the smallest span that has this point.
pub fn Spans.innermost_at(self, point: P) -> read Entry<K, P>? {
  from self
  claim terminates
  claim never panics except ["deep recursion"]
  claim if @is_valid() and result is some(found) { @holds(found) and found.span.has(point) }
  claim every other: Entry<K, P> {
    if @is_valid() and @holds(other) and other.span.has(point) {
      result is some(found) and (other == found or other.is_above(found))
    }
  }

  @tree.last_match(:at(point))
}

// Returns all the spans that have this point, outermost first.
pub fn Spans.chain_at(self, point: P) -> List<Entry<K, P>> {
  claim terminates
  claim never panics except ["deep recursion"]
  claim if @is_valid() {
    every entry: Entry<K, P> {
      result.has(entry) == (@holds(entry) and entry.span.has(point))
    }
  }

  claim if @is_valid() {
    every at in 1..result.size { result[at - 1].is_above(result[at]) }
  }

  var chain = List<Entry<K, P>>()
  @tree.collect_matches(Search { query: :at(point) }, edit chain)
  chain
}

// Returns the smallest span that encloses a selection, which may be identical to it.
pub fn Spans.smallest_covering(self, selection: Span<P>) -> read Entry<K, P>? {
  from self
  claim terminates
  claim never panics except ["deep recursion"]
  claim if @is_valid() and result is some(found) {
    @holds(found) and found.span.encloses(selection)
  }

  claim every other: Entry<K, P> {
    if @is_valid() and @holds(other) and other.span.encloses(selection) {
      result is some(found) and (other == found or other.is_above(found))
    }
  }

  @tree.last_match(:covering(selection))
}

// The claims above are written in terms of these definitions.

// Whether parent is the innermost stored span above child, or is none because none is above it.
pub spec fn Spans.is_parent(self, parent: Entry<K, P>?, child: Entry<K, P>) -> Bool {
  (if parent is some(found) { @holds(found) and found.is_above(child) })
    and every other: Entry<K, P> {
      if @holds(other) and other.is_above(child) {
        parent is some(found) and (other == found or other.is_above(found))
      }
    }
}

// Whether these are in order of position, with none inside another.
pub spec fn are_side_by_side<K: Key + Copy + Owned, P: Ordered + Copy + Owned>(
  entries: [Entry<K, P>],
) -> Bool {
  every j in 0..entries.size {
    every i in 0..j { entries[i].is_left_of(entries[j]) }
  }
}

// Whether each row is one deeper than its parent's, or is at 0 if it has no parent.
pub spec fn Spans.are_right_depths(self, rows: [(Size, Entry<K, P>)]) -> Bool {
  every row in rows {
    (if @is_parent(none, row.1) { row.0 == 0 }) and every outer in rows {
      if @is_parent(outer.1, row.1) { row.0 == outer.0 + 1 }
    }
  }
}

// Whether open has a row's span for each depth, in order, and leaves out no row that's above an
// entry that's still to come.
spec fn are_open<K: Key + Copy + Owned, P: Ordered + Copy + Owned>(
  rows: [(Size, Entry<K, P>)],
  open: [Span<P>],
  open_rows: [Int],
  coming: [Entry<K, P>],
) -> Bool {
  open_rows.size == open.size
    and (every depth, i in open_rows {
      0 <= i < rows.size and rows[i].0 == depth and rows[i].1.span == open[depth]
    })
    and (every b in 0..open_rows.size {
      every a in 0..b { open_rows[a] < open_rows[b] }
    })
    and every i, row in rows {
      every entry in coming {
        if row.1.is_above(entry) { row.0 < open_rows.size and open_rows[row.0] == i }
      }
    }
}
