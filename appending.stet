// How a collection follows an append. That's an insertion at the named span's end, with two
// differences from one that goes to the spans ending there: it leaves out those inside the named
// span, and an empty named span keeps its start, as do those above it.

part of spans

// Makes the spans follow an insertion at the end of one of them, which now ends at new_end. The new
// text goes to that span and those above it, and to none inside it. Later positions move as far as
// its end did.
pub fn Spans.follow_append<K: Key + Copy + Owned, P: Ordered + Copy + Owned + Integer>(
  edit self,
  key: K,
  new_end: P,
) fails UnknownKey | EditRefusal {
  spec was_valid = (old self).is_valid()

  claim terminates
  claim never panics except ["deep recursion", search_tree.broken, edits.ends_swapped]
  claim before search_tree.broken(_) { not was_valid }
  claim before edits.ends_swapped() { not was_valid }
  claim (fails UnknownKey {}) == not (old self).has(key)
  claim if (old self).get(key) is some(target) {
    (fails :bad_end) == not insertion_after(target, new_end).has_good_end()
  }

  claim if was_valid and (old self).get(key) is some(target) {
    wanted = insertion_after(target, new_end)
    if wanted.has_good_end() {
      if (old self).overflows_with(wanted) { fails :out_of_range } else { succeeds }
    }
  }

  claim if fails { identical(self, old self) }
  claim if was_valid and succeeds and (old self).get(key) is some(target) {
    @has_appended(old self, target, new_end)
  }

  claim if was_valid and succeeds { @nests_like(old self) }
  claim if was_valid and succeeds and (old self).get(key) is some(target) {
    @has_shifted(old self, insertion_after(target, new_end))
  }

  named = @get(key) else fail UnknownKey {}
  change = Edit(named.span.at_end(), new_end, :ending_there)
  prove every position: P {
    if new_end == named.span.end { not insertion_after(named, new_end).overflows(position) }
  } by {
    prove insertion_after(named, new_end).shifts(position, position)
  }

  if new_end == named.span.end { return }
  kept = @reached_by_append(named)
  prove every entry: Entry<K, P> {
    if was_valid and @holds(entry) and named.span.end < entry.span.end {
      @with_keys(kept).has(entry) and kept.map(stub => stub.span).has(entry.span)
    }
  }

  prove if was_valid {
    every at, stub in kept {
      @holds(@with_keys(kept)[at]) and @with_keys(kept)[at].span == stub.span
    }
  }

  spans = change.shift_all(kept.map(stub => stub.span))
  prove if was_valid { @can_store_append(named, new_end, kept, spans) }
  @store_append(named, kept, spans, new_end)
}

// Does what follow_append does, for any type of position. new_position is asked as it is by
// follow_edit_by, about the stored positions beyond the named span's end.
pub fn Spans.follow_append_by<K: Key + Copy + Owned, P: Ordered + Copy + Owned, E>(
  edit self,
  key: K,
  new_end: P,
  new_position: fn(P) -> P fails E,
) fails UnknownKey | EditRefusal | E {
  spec was_valid = (old self).is_valid()

  claim before search_tree.broken(_) { not was_valid }
  claim before edits.ends_swapped() { not was_valid }
  claim if edits.is_consistent(new_position) and was_valid and (old self).get(key) is some(target) {
    wanted = insertion_after(target, new_end)
    if wanted.has_good_end() {
      succeeds == (old self).gets_good_answers(wanted, new_position)
    }
  }

  claim if fails { identical(self, old self) }
  claim if was_valid and succeeds {
    (old self).get(key) is some(target) and @has_appended(old self, target, new_end)
  }

  claim if was_valid and succeeds { @nests_like(old self) }
  claim if was_valid and succeeds and (old self).get(key) is some(target) {
    @has_taken_answers(old self, insertion_after(target, new_end), new_position)
  }

  named = @get(key) else fail UnknownKey {}
  change = Edit(named.span.at_end(), new_end, :ending_there)
  kept = @reached_by_append(named)
  proof if was_valid { @later_positions_are_kept(change, kept) }
  spans = change.move_all(kept.map(stub => stub.span), new_position)
  prove if was_valid { @can_store_append(named, new_end, kept, spans) }
  @store_append(named, kept, spans, new_end)
  proof if was_valid {
    @append_takes_answers(old self, change, kept, spans, new_position)
  }
}

// Returns the entries above the named one, then itself, and then those after it. The rest stay as
// they are, and aren't visited.
fn Spans.reached_by_append(self, named: Entry<K, P>) -> List<Stub<P>> {
  spec is_ready = @is_valid() and @holds(named)

  claim before search_tree.broken(_) { not is_ready }
  claim if is_ready { @are_reached_by_append(named, result) }

  var above = List<read Entry<K, P>>(), later = List<read Entry<K, P>>()
  @tree.collect_matches(Search { query: :above(named) }, edit above)
  above.push(named)
  @tree.collect_stretch(:right_of(named.span), edit later)
  proof if is_ready {
    prove every entry in above { @holds(entry) and (entry == named or entry.is_above(named)) }
    prove every entry in later { @holds(entry) and named.is_left_of(entry) }
    @join_in_order(above, later)
  }

  reached = above + later
  prove every entry: Entry<K, P> {
    if is_ready {
      reached.has(entry)
        == (@holds(entry) and (entry == named or entry.is_above(named) or named.is_left_of(entry)))
    }
  }

  guesses = @guess_slots(reached.size)
  kept = reached.map(entry => @stub_of(entry, guesses))
  prove if is_ready { @are_stubs_of(kept, reached) }
  prove if is_ready { @has_slots(kept) and identical(@with_keys(kept), reached) }
  kept
}

// Carries out an append whose outcome is known, so that nothing can fail midway. `spans` is what
// the insertion makes of each entry's span. Only the claims read new_end, and store_edit says why
// it isn't ProofOnly.
fn Spans.store_append(
  edit self,
  named: Entry<K, P>,
  kept: [Stub<P>],
  spans: [Span<P>],
  new_end: P,
) {
  spec is_ready = (old self).is_valid() and (old self).can_store_append(named, new_end, kept, spans)

  require kept.size == spans.size
  claim before search_tree.broken(_) { not is_ready }
  claim before edits.ends_swapped() { not is_ready }
  claim if is_ready { @is_valid() }
  claim if is_ready { @has_appended(old self, named, new_end) }
  claim if is_ready { @nests_like(old self) }
  claim if is_ready {
    @has_later_positions_from(old self, named.span.end, kept, spans)
  }

  moved = List.filled_by(kept.size, at => {
    start = if named.precedes(kept[at]) { spans[at].start } else { kept[at].span.start }
    span = Span(start, spans[at].end) catch _ { edits.ends_swapped() }
    Stub { ..kept[at], span }
  })

  proof if is_ready { @append_keeps_shape(named, new_end, kept, spans, moved) }
  @rewrite([], kept, moved)
  proof if is_ready { @nesting_survives(old self, [], kept, moved) }
  proof if is_ready {
    @append_is_followed(old self, named, new_end, kept, spans, moved)
  }
}

// The claims about appends are written in terms of these definitions.

// The insertion that moves later positions as an append to this entry does.
internal spec fn insertion_after<K: Key + Copy + Owned, P: Ordered + Copy + Owned>(
  named: Entry<K, P>,
  new_end: P,
) -> Edit<P> {
  Edit<P> { replaced: named.span.at_end(), new_end, growth: :ending_there }
}

// Whether an append has kept every key, and done what it should to each entry.
internal spec fn Spans.has_appended(
  self,
  before: Spans<K, P>,
  named: Entry<K, P>,
  new_end: P,
) -> Bool {
  every key: K {
    if before.get(key) is some(was) {
      @get(key) is some(now) and is_appended(was, now, named, new_end)
    } else {
      not @has(key)
    }
  }
}

// An append keeps every arrival, grows the named span and those above it, moves those after it, and
// leaves the rest alone. Of a position beyond the old end, this only says that it stays beyond the
// new one.
spec fn is_appended<K: Key + Copy + Owned, P: Ordered + Copy + Owned>(
  was: Entry<K, P>,
  now: Entry<K, P>,
  named: Entry<K, P>,
  new_end: P,
) -> Bool {
  change = insertion_after(named, new_end)
  now.arrival == was.arrival
    and if was == named or was.is_above(named) {
      now.span.start == was.span.start and change.follows(was.span.end, now.span.end)
    } else if named.is_left_of(was) {
      change.follows(was.span.start, now.span.start) and change.follows(was.span.end, now.span.end)
    } else {
      now.span == was.span
    }
}

// Whether each entry with a position beyond old_end has it from the span at its index.
spec fn Spans.has_later_positions_from(
  self,
  before: Spans<K, P>,
  old_end: P,
  kept: [Stub<P>],
  spans: [Span<P>],
) -> Bool {
  every key: K {
    if before.get(key) is some(was) and @get(key) is some(now) and old_end < was.span.end {
      any at in 0..min(kept.size, spans.size) {
        kept[at].span == was.span
          and now.span.end == spans[at].end
          and if old_end < was.span.start { now.span.start == spans[at].start }
      }
    }
  }
}

spec fn Spans.are_reached_by_append(self, named: Entry<K, P>, kept: [Stub<P>]) -> Bool {
  @has_slots(kept) and search_tree.is_in_order(@with_keys(kept)) and every entry: Entry<K, P> {
    @with_keys(kept).has(entry)
      == (@holds(entry) and (entry == named or entry.is_above(named) or named.is_left_of(entry)))
  }
}

// Whether these are the entries that an append reaches, and what its insertion makes of their
// spans.
spec fn Spans.can_store_append(
  self,
  named: Entry<K, P>,
  new_end: P,
  kept: [Stub<P>],
  spans: [Span<P>],
) -> Bool {
  change = insertion_after(named, new_end)
  @holds(named)
    and change.has_good_end()
    and @are_reached_by_append(named, kept)
    and change.turns_all(kept.map(stub => stub.span), spans)
}

// Whether `moved` gives each reached entry its new end, and those after the named one a new start.
spec fn have_grown<K: Key + Copy + Owned, P: Ordered + Copy + Owned>(
  moved: [Stub<P>],
  named: Entry<K, P>,
  kept: [Stub<P>],
  spans: [Span<P>],
) -> Bool {
  moved.size == kept.size and spans.size == kept.size and every at, stub in moved {
    stub.slot == kept[at].slot
      and stub.arrival == kept[at].arrival
      and stub.span.end == spans[at].end
      and stub.span.start
        == if named.precedes(kept[at]) { spans[at].start } else { kept[at].span.start }
  }
}

// The rest are lemmas. following.stet says why they're so small.

proof fn Spans.append_keeps_shape(
  self,
  named: Entry<K, P>,
  new_end: P,
  kept: [Stub<P>],
  spans: [Span<P>],
  moved: [Stub<P>],
) {
  require @is_valid() and @can_store_append(named, new_end, kept, spans)
  require have_grown(moved, named, kept, spans)
  claim @keeps_shape([], kept, moved)
  claim @can_rewrite([], kept, moved)

  prove every j in 0..kept.size {
    every i in 0..j {
      edits.lie_alike(kept[i].span, moved[i].span, kept[j].span, moved[j].span)
        and moved[i].precedes(moved[j])
    }
  }
}

proof fn Spans.append_is_followed(
  self,
  before: Spans<K, P>,
  named: Entry<K, P>,
  new_end: P,
  kept: [Stub<P>],
  spans: [Span<P>],
  moved: [Stub<P>],
) {
  require before.is_valid() and before.can_store_append(named, new_end, kept, spans)
  require have_grown(moved, named, kept, spans) and @is_made_from(before, [], kept, moved)
  require before.can_rewrite([], kept, moved)
  claim @has_appended(before, named, new_end)
  claim @has_later_positions_from(before, named.span.end, kept, spans)
  claim @has_distinct_arrivals() and every _, now in @by_key { now.arrival < before.next_arrival }

  prove every key: K { @has_origin(key, before, [], kept, moved) } by {
    @origin_is_known(key, before, [], kept, moved)
  }

  prove every key: K {
    if before.has(key) { @has(key) }
  }

  prove every key: K {
    if @get(key) is some(now) {
      before.get(key) is some(was) and is_appended(was, now, named, new_end)
    }
  } by {
    @entry_follows_append(key, before, named, new_end, kept, spans, moved)
  }
}

proof fn Spans.entry_follows_append(
  self,
  key: K,
  before: Spans<K, P>,
  named: Entry<K, P>,
  new_end: P,
  kept: [Stub<P>],
  spans: [Span<P>],
  moved: [Stub<P>],
) {
  require before.is_valid() and before.can_store_append(named, new_end, kept, spans)
  require have_grown(moved, named, kept, spans) and @has_origin(key, before, [], kept, moved)
  claim if @get(key) is some(now) {
    before.get(key) is some(was) and is_appended(was, now, named, new_end)
  }

  prove every at, was in before.with_keys(kept) {
    is_appended(was, was.moved_to(moved[at]), named, new_end)
  }
}

// With float positions, the search gives up unless this is proved by itself.
proof fn Spans.append_takes_answers<K: Key + Copy + Owned, P: Ordered + Copy + Owned, E>(
  self,
  before: Spans<K, P>,
  change: Edit<P>,
  kept: [Stub<P>],
  spans: [Span<P>],
  new_position: fn(P) -> P fails E,
) {
  require @has_later_positions_from(before, change.replaced.end, kept, spans)
  require kept.size == spans.size and every at, stub in kept {
    change.gives_ends_answers(new_position, stub.span, spans[at])
  }

  claim @has_taken_answers(before, change, new_position)
}
