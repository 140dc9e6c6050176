// Cutting a span that would cross others into pieces that fit, and storing those.

part of spans

// Stores a span as the pieces that pieces_of gives, and returns their entries in order. key_for is
// called once for each piece, with its number, from 0. If a key is in use or is given twice, this
// fails with :key_in_use, names the first such key, and stores nothing.
pub fn Spans.insert_cut<K: Key + Copy + Owned, P: Ordered + Copy + Owned, E>(
  edit self,
  span: Span<P>,
  key_for: fn(Int) -> K fails E,
) -> List<Entry<K, P>> fails Refusal<K, P> | E {
  spec was_valid = (old self).is_valid()

  claim before search_tree.broken(_) { not was_valid }
  claim if was_valid and fails { identical(self, old self) }
  claim if was_valid and succeeds {
    result.map(entry => entry.span) == (old self).pieces_of(span)
  }

  claim if was_valid and succeeds {
    every entry in result {
      not (old self).has(entry.key) and (old self).is_before(entry)
    }
  }

  claim if was_valid and succeeds {
    every entry: Entry<K, P> {
      @holds(entry) == ((old self).holds(entry) or result.has(entry))
    }
  }

  claim if succeeds { @size() == (old self).size() + result.size }

  pieces = @pieces_of(span)
  var keys = List<K>()
  for number in 0..pieces.size { keys.push(key_for(number)) }
  if @first_taken(keys) is some(key) { fail Refusal<K, P>.key_in_use(key) }

  var stored = List<Entry<K, P>>()
  for number, piece in pieces {
    invariant stored.size == number and @size() == (old self).size() + number
    invariant if was_valid { @is_valid() }
    invariant if was_valid {
      every at, entry in stored {
        entry.key == keys[at] and entry.span == pieces[at] and (old self).is_before(entry)
      }
    }

    invariant if was_valid {
      every entry: Entry<K, P> {
        @holds(entry) == ((old self).holds(entry) or stored.has(entry))
      }
    }

    invariant if was_valid {
      every at in number..pieces.size { not @has(keys[at]) and @fits(pieces[at]) }
    }

    // This can't be refused, since the keys are free and the pieces fit.
    @insert(keys[number], piece)
    stored.push(@by_key[keys[number]])
  }

  stored
}

// Cuts a span into the fewest pieces that cross nothing, and returns them in order without storing
// them. There's a cut wherever a span that it crosses starts or ends inside it.
pub fn Spans.pieces_of(self, span: Span<P>) -> List<Span<P>> {
  claim terminates
  claim never panics except ["deep recursion"]
  claim cover_exactly(result, span) and are_apart(result)
  claim if @is_valid() {
    every piece in result { @fits(piece) }
  }

  claim if @is_valid() {
    every piece in result { piece.start == span.start or @forces_cut(span, piece.start) }
  }

  // Each cut leaves a stored span behind, so neither loop needs more passes than there are spans.
  // They count their passes so that a user's `must terminate` can see that they end.
  var leading = List<Span<P>>(), rest = span
  for cuts in 0..@size() {
    invariant if @is_valid() {
      cuts + @by_key.values().count(entry => rest.start < entry.span.end) <= @size()
    }

    invariant cover_exactly(leading + [rest], span) and are_apart(leading + [rest])
    invariant if @is_valid() {
      every piece in leading { @fits(piece) }
    }

    invariant if @is_valid() {
      every piece in leading + [rest] {
        piece.start == span.start or @forces_cut(span, piece.start)
      }
    }

    crossed = @crossed_at_start(rest) else break
    (piece, remainder) = rest.split_at(crossed.span.end)
    leading.push(piece)
    rest = remainder
  }

  var trailing = List<Span<P>>()
  for cuts in 0..@size() {
    spec so_far = leading + [rest] + trailing.reversed()

    invariant if @is_valid() {
      cuts + @by_key.values().count(entry => entry.span.start < rest.end) <= @size()
    }

    invariant cover_exactly(so_far, span) and are_apart(so_far)
    invariant if @is_valid() {
      every piece in trailing { @fits(piece) }
    }

    invariant if @is_valid() {
      every piece in so_far { piece.start == span.start or @forces_cut(span, piece.start) }
    }

    invariant every entry: Entry<K, P> {
      if @is_valid() and @holds(entry) {
        not entry.span.start < rest.start < entry.span.end < rest.end
      }
    }

    invariant span.start <= rest.start and rest.end <= span.end
    invariant every entry: Entry<K, P> {
      if @is_valid() and @holds(entry) and entry.span.start < rest.end < entry.span.end {
        rest.end == span.end or span.end < entry.span.end
      }
    }

    crossed = @crossed_at_end(rest) else break
    prove if @is_valid() { @holds(crossed) and crossed.span.crosses(span) }
    prove if @is_valid() { @forces_cut(span, crossed.span.start) }
    (remainder, piece) = rest.split_at(crossed.span.start)
    trailing.push(piece)
    rest = remainder
  }

  leading + [rest] + trailing.reversed()
}

// Returns the first of these keys that's in use, or that repeats an earlier one.
fn Spans.first_taken(self, keys: [K]) -> K? {
  claim (result is none) == @are_free(keys)
  claim if result is some(key) { @is_first_taken(keys, key) }

  var seen = Set<K>()
  for at, key in keys {
    invariant every other: K { seen.has(other) == keys[..at].has(other) }

    if @has(key) or seen.has(key) { return key }
    seen.add(key)
  }

  none
}

// The claims above are written in terms of these definitions.

// Whether these keys are all different, and none is in use.
pub spec fn Spans.are_free(self, keys: [K]) -> Bool {
  every j in 0..keys.size {
    not @has(keys[j]) and every i in 0..j { keys[i] != keys[j] }
  }
}

// Whether this is the first of the keys that's in use, or that repeats an earlier one.
pub spec fn Spans.is_first_taken(self, keys: [K], key: K) -> Bool {
  any at in 0..keys.size {
    keys[at] == key and @are_free(keys[..at]) and (@has(key) or keys[..at].has(key))
  }
}

// Whether a stored span that this one crosses starts or ends at a position.
pub spec fn Spans.forces_cut(self, span: Span<P>, position: P) -> Bool {
  any entry: Entry<K, P> {
    @holds(entry)
      and entry.span.crosses(span)
      and (entry.span.start == position or entry.span.end == position)
  }
}

// Whether the pieces run from a span's start to its end, each starting where the last one ended.
pub spec fn cover_exactly<P: Ordered + Copy + Owned>(pieces: [Span<P>], span: Span<P>) -> Bool {
  pieces.size > 0
    and pieces[0].start == span.start
    and pieces[pieces.size - 1].end == span.end
    and (every at in 1..pieces.size { pieces[at - 1].end == pieces[at].start })
    and (pieces.size == 1 or every piece in pieces { not piece.is_empty() })
}

// Whether each piece ends before any later one starts.
pub spec fn are_apart<P: Ordered + Copy + Owned>(pieces: [Span<P>]) -> Bool {
  every j in 0..pieces.size {
    every i in 0..j { pieces[i].end <= pieces[j].start }
  }
}
