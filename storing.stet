// Inserting and removing one span, and finding the stored span that a new one would cross.

part of spans

// Stores a span, unless its key is in use or it would cross another. If there are identical spans,
// it goes inside them.
pub fn Spans.insert(edit self, take key: K, take span: Span<P>) fails Refusal<K, P> {
  spec was_valid = (old self).is_valid()

  claim terminates
  claim never panics except ["deep recursion", out_of_arrivals, search_tree.broken]
  claim before search_tree.broken(_) { not was_valid }
  claim if was_valid {
    succeeds == (not (old self).has(old key) and (old self).fits(old span))
  }

  claim if fails :key_in_use(used) { used == old key and @has(used) }
  claim if was_valid and fails :crosses(entry) {
    not @has(old key) and @is_named_for(old span, entry)
  }

  claim if fails { identical(self, old self) }
  claim if succeeds { @get(old key)?.span == old span }
  claim if was_valid and succeeds { @get(old key) is some(entry) and (old self).is_before(entry) }
  claim every other: K { other == old key or @get(other) == (old self).get(other) }
  claim if succeeds { @size() == (old self).size() + 1 }

  if @has(key) { fail :key_in_use(key) }
  if @crossed_by(span) is some(crossed) { fail :crosses(crossed) }

  added = Entry { key, span, arrival: @next_arrival }
  @next_arrival = @next_arrival.checked_add(1) else out_of_arrivals()
  proof if was_valid { @tree.stays_shallow() }
  @tree.insert(added)
  @by_key[key] = added
}

// At a billion inserts a second, this is 292 years away.
internal fn out_of_arrivals() -> never { panic("a collection has had 2^63 inserts") }

// Removes a span and returns it, or returns none if no span has this key. Its children take its
// place among its parent's.
pub fn Spans.remove(edit self, key: K) -> Entry<K, P>? {
  spec was_valid = (old self).is_valid()

  claim terminates
  claim never panics except ["deep recursion", search_tree.broken]
  claim before search_tree.broken(_) { not was_valid }
  claim result == (old self).get(key) and @get(key) is none
  claim every other: K { other == key or @get(other) == (old self).get(other) }
  claim @size() == (old self).size() - Int(result is not none)

  proof if was_valid { @tree.stays_shallow() }
  entry = try @by_key.swap_remove(key)
  @tree.remove(entry)
  entry
}

// Returns a stored span that this one partly overlaps, if there is any. Of several, it's the
// innermost that's crossed at this one's start, or else the innermost at its end.
pub fn Spans.crossed_by(self, span: Span<P>) -> read Entry<K, P>? {
  from self
  claim terminates
  claim never panics except ["deep recursion"]
  claim if @is_valid() { (result is none) == @fits(span) }
  claim if @is_valid() and result is some(entry) { @is_named_for(span, entry) }

  @crossed_at_start(span) else @crossed_at_end(span)
}

// The spans that run across a position all nest, so if any ends too soon, the innermost does.
fn Spans.crossed_at_start(self, span: Span<P>) -> read Entry<K, P>? {
  from self

  entry = try @tree.last_match(:across(span.start))
  if entry.span.end < span.end { entry } else { none }
}

fn Spans.crossed_at_end(self, span: Span<P>) -> read Entry<K, P>? {
  from self

  entry = try @tree.last_match(:across(span.end))
  if span.start < entry.span.start { entry } else { none }
}

// The claims above are written in terms of these definitions.

// Whether a span crosses none that's stored.
pub spec fn Spans.fits(self, span: Span<P>) -> Bool {
  every entry: Entry<K, P> {
    if @holds(entry) { not entry.span.crosses(span) }
  }
}

// Whether a span crosses this stored one, and it's the one to name: the innermost of those that are
// crossed at the span's start, or if there are none, the innermost of the rest.
pub spec fn Spans.is_named_for(self, span: Span<P>, named: Entry<K, P>) -> Bool {
  @holds(named) and named.span.crosses(span) and every other: Entry<K, P> {
    if @holds(other) and other.span.crosses(span) and other != named {
      if other.span.has(span.start) == named.span.has(span.start) {
        other.is_above(named)
      } else {
        named.span.has(span.start)
      }
    }
  }
}

// Whether everything that's stored arrived before this entry.
pub spec fn Spans.is_before(self, later: Entry<K, P>) -> Bool {
  every entry: Entry<K, P> {
    if @holds(entry) { entry.arrival < later.arrival }
  }
}
