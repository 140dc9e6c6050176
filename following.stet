// How a collection follows an edit. reaching.stet finds the entries that the edit reaches,
// edits.stet works out their new spans, and only then does anything change. An edit keeps the
// outline order, so the entries are changed where they are in the tree.

part of spans

// Makes the spans follow an edit of the text under them, in which `replaced` gives way to new text
// that ends at new_end. Later positions move as far as the replaced span's end did. If the replaced
// span is empty, growth says who gets the new text. Returns the removed spans, in outline order.
pub fn Spans.follow_edit<K: Key + Copy + Owned, P: Ordered + Copy + Owned + Integer>(
  edit self,
  replaced: Span<P>,
  new_end: P,
  growth: Growth = :neither,
) -> List<Entry<K, P>> fails EditRefusal {
  spec was_valid = (old self).is_valid()
  spec wanted = Edit<P> { replaced, new_end, growth, is_in_place: new_end == replaced.end }

  claim terminates
  claim never panics except ["deep recursion", search_tree.broken, edits.ends_swapped]
  claim before search_tree.broken(_) { not was_valid }
  claim before edits.ends_swapped() { not was_valid }
  claim (fails :bad_end) == not wanted.has_good_end()
  claim if was_valid and wanted.has_good_end() {
    if (old self).overflows_with(wanted) { fails :out_of_range } else { succeeds }
  }

  claim if fails { identical(self, old self) }
  claim if was_valid and succeeds { @has_followed(old self, wanted) }
  claim if was_valid and succeeds { @nests_like(old self) and @has_arrivals_of(old self) }
  claim if was_valid and succeeds { (old self).are_dropped_by(wanted, result) }
  claim if was_valid and succeeds { @has_shifted(old self, wanted) }

  change = Edit.shifting(replaced, new_end, growth)
  (removed, kept) = @reached_by(change)
  prove every position: P {
    if change.is_in_place { wanted.shifts(position, position) }
  }

  prove every entry: Entry<K, P> {
    if was_valid and @holds(entry) and wanted.overflows(entry.span.end) {
      kept.map(stub => stub.span).has(entry.span)
    }
  }

  spans = change.shift_all(kept.map(stub => stub.span))
  @store_edit(change, removed, kept, spans)
  removed
}

// Does what follow_edit does, for any type of position. new_position is asked once about each
// stored position beyond the replaced span's end, in rising order. Its answers have to rise too,
// starting beyond new_end. Of positions that are equal but can be told apart, such as 0.0 and -0.0,
// just one is asked about, so the claim about when this fails needs it to treat those alike.
pub fn Spans.follow_edit_by<K: Key + Copy + Owned, P: Ordered + Copy + Owned, E>(
  edit self,
  replaced: Span<P>,
  new_end: P,
  new_position: fn(P) -> P fails E,
  growth: Growth = :neither,
) -> List<Entry<K, P>> fails EditRefusal | E {
  spec was_valid = (old self).is_valid()
  spec wanted = Edit<P> { replaced, new_end, growth }

  claim before search_tree.broken(_) { not was_valid }
  claim before edits.ends_swapped() { not was_valid }
  claim if edits.is_consistent(new_position) and was_valid and wanted.has_good_end() {
    succeeds == (old self).gets_good_answers(wanted, new_position)
  }

  claim if fails { identical(self, old self) }
  claim if was_valid and succeeds { @has_followed(old self, wanted) }
  claim if was_valid and succeeds { @nests_like(old self) and @has_arrivals_of(old self) }
  claim if was_valid and succeeds { (old self).are_dropped_by(wanted, result) }
  claim if was_valid and succeeds { @has_taken_answers(old self, wanted, new_position) }

  change = Edit(replaced, new_end, growth)
  (removed, kept) = @reached_by(change)
  proof if was_valid { @later_positions_are_kept(change, kept) }
  spans = change.move_all(kept.map(stub => stub.span), new_position)
  @store_edit(change, removed, kept, spans)
  removed
}

// Carries out an edit whose outcome is known, so that nothing can fail midway. Each kept entry gets
// the span at its index. Only the claims read `change`, but making it ProofOnly would have each
// user's release try these proofs for their own types, which takes minutes.
fn Spans.store_edit(
  edit self,
  change: Edit<P>,
  removed: [Entry<K, P>],
  kept: [Stub<P>],
  spans: [Span<P>],
) {
  spec is_ready = (old self).is_valid() and (old self).can_store_edit(change, removed, kept, spans)

  require kept.size == spans.size
  claim before search_tree.broken(_) { not is_ready }
  claim if is_ready { @is_valid() }
  claim if is_ready { @has_followed(old self, change) }
  claim if is_ready { @nests_like(old self) }
  claim if is_ready { @has_arrivals_of(old self) }
  claim if is_ready { @has_spans_from(old self, removed, kept, spans) }

  var moved = List.filled_by(kept.size, at => Stub { ..kept[at], span: spans[at] })
  spec untraded = moved
  trade_arrivals(edit moved)
  proof if is_ready {
    @edit_can_rewrite(change, removed, kept, spans, untraded, moved)
  }

  @rewrite(removed, kept, moved)
  proof if is_ready {
    @nesting_survives(old self, removed, kept, moved)
    @arrivals_survive(old self, removed, kept, untraded, moved)
    @edit_is_followed(old self, change, removed, kept, spans, moved)
  }
}

// The claims about edits, and some about appends, are written in terms of these definitions.

// Whether an edit has removed just the spans that it should, and moved each of the others.
internal spec fn Spans.has_followed(self, before: Spans<K, P>, change: Edit<P>) -> Bool {
  every key: K {
    if before.get(key) is some(was) and not change.drops(was.span) {
      @get(key) is some(now) and change.turns(was.span, now.span)
    } else {
      not @has(key)
    }
  }
}

// Whether these are just the stored entries that an edit removes, in order.
internal spec fn Spans.are_dropped_by(self, change: Edit<P>, removed: [Entry<K, P>]) -> Bool {
  search_tree.is_in_order(removed) and every entry: Entry<K, P> {
    removed.has(entry) == (@holds(entry) and change.drops(entry.span))
  }
}

// Whether a stored span starts or ends at a position that's beyond the replaced span's end.
pub spec fn Spans.has_later(self, replaced: Span<P>, position: P) -> Bool {
  replaced.end < position and any entry: Entry<K, P> {
    @holds(entry) and (entry.span.start == position or entry.span.end == position)
  }
}

// Whether an edit would shift a stored position to a number that its type doesn't have.
internal spec fn Spans.overflows_with<K: Key + Copy + Owned, P: Ordered + Copy + Owned + Integer>(
  self,
  change: Edit<P>,
) -> Bool {
  any entry: Entry<K, P> { @holds(entry) and change.overflows(entry.span.end) }
}

// Whether each later position of the spans that are left has moved as far as the edit's end did.
internal spec fn Spans.has_shifted<K: Key + Copy + Owned, P: Ordered + Copy + Owned + Integer>(
  self,
  before: Spans<K, P>,
  change: Edit<P>,
) -> Bool {
  every key: K {
    if before.get(key) is some(was) and @get(key) is some(now) {
      change.shifts_ends(was.span, now.span)
    }
  }
}

// Whether a function answers well for all the later positions that are stored.
internal spec fn Spans.gets_good_answers<K: Key + Copy + Owned, P: Ordered + Copy + Owned, E>(
  self,
  change: Edit<P>,
  new_position: fn(P) -> P fails E,
) -> Bool {
  change.is_answered_well(new_position, position => @has_later(change.replaced, position))
}

// Whether each later position of the spans that are left has moved to a function's answer for it.
internal spec fn Spans.has_taken_answers<K: Key + Copy + Owned, P: Ordered + Copy + Owned, E>(
  self,
  before: Spans<K, P>,
  change: Edit<P>,
  new_position: fn(P) -> P fails E,
) -> Bool {
  every key: K {
    if before.get(key) is some(was) and @get(key) is some(now) {
      change.gives_ends_answers(new_position, was.span, now.span)
    }
  }
}

// Whether any two of the spans that are left lie as they did, one above or to the left of the
// other.
pub spec fn Spans.nests_like(self, before: Spans<K, P>) -> Bool {
  every first: K {
    every second: K {
      if @get(first) is some(a)
          and @get(second) is some(b)
          and before.get(first) is some(old_a)
          and before.get(second) is some(old_b) {
        a.is_above(b) == old_a.is_above(old_b) and a.is_left_of(b) == old_a.is_left_of(old_b)
      }
    }
  }
}

// Whether these are the entries that an edit reaches, and what it makes of the kept ones' spans.
spec fn Spans.can_store_edit(
  self,
  change: Edit<P>,
  removed: [Entry<K, P>],
  kept: [Stub<P>],
  spans: [Span<P>],
) -> Bool {
  change.has_good_end()
    and @are_reached_by(change, removed, kept)
    and change.turns_all(kept.map(stub => stub.span), spans)
}

// Whether each entry that's left has the span at its index in `kept`, or else wasn't touched.
spec fn Spans.has_spans_from(
  self,
  before: Spans<K, P>,
  removed: [Entry<K, P>],
  kept: [Stub<P>],
  spans: [Span<P>],
) -> Bool {
  every key: K {
    if before.get(key) is some(was) and @get(key) is some(now) {
      (before.leaves_out(was, removed, kept) and identical(now, was))
        or any at in 0..min(kept.size, spans.size) {
          kept[at].span == was.span and now.span == spans[at]
        }
    }
  }
}

// Whether these are the kept stubs with these spans, whatever their arrivals are.
spec fn have_places_of<P: Ordered + Copy + Owned>(
  moved: [Stub<P>],
  kept: [Stub<P>],
  spans: [Span<P>],
) -> Bool {
  moved.size == kept.size and spans.size == kept.size and every at, stub in moved {
    stub.slot == kept[at].slot and identical(stub.span, spans[at])
  }
}

// A user's release proves these lemmas again for their own types, and small ones keep its search
// short. Run slow/importer_claims.sh after changing one, since the gate doesn't try those types.
// `stet prove --prune` doesn't try them either, so some steps that it would remove are kept for
// them.

proof fn Spans.later_positions_are_kept(self, change: Edit<P>, kept: [Stub<P>]) {
  require @has_slots(kept) and @holds_in_order(@with_keys(kept))
  require every entry: Entry<K, P> {
    if @holds(entry) and change.replaced.end < entry.span.end { @with_keys(kept).has(entry) }
  }

  claim every position: P {
    change.is_later_in(kept.map(stub => stub.span), position)
      == @has_later(change.replaced, position)
  }
}

proof fn Spans.edit_keeps_shape(
  self,
  change: Edit<P>,
  removed: [Entry<K, P>],
  kept: [Stub<P>],
  spans: [Span<P>],
  moved: [Stub<P>],
) {
  require @is_valid() and @can_store_edit(change, removed, kept, spans)
  require have_places_of(moved, kept, spans)
  claim @keeps_shape(removed, kept, moved)

  // Each moved span lies as it did to the others that move.
  prove every i in 0..kept.size {
    every j in 0..kept.size {
      edits.lie_alike(kept[i].span, spans[i], kept[j].span, spans[j])
    }
  } by {
    change.keeps_lie(kept[i].span, spans[i], kept[j].span, spans[j])
  }

  // It does so to those that stay, too.
  prove every other: Entry<K, P> {
    every at in 0..kept.size {
      if @leaves_out(other, removed, kept) {
        edits.lie_alike(other.span, other.span, kept[at].span, spans[at])
          and edits.lie_alike(kept[at].span, spans[at], other.span, other.span)
      }
    }
  } by {
    change.keeps_lie(other.span, other.span, kept[at].span, spans[at])
  }
}

// `untraded` is `moved` as it was before the arrivals were traded.
proof fn Spans.edit_can_rewrite(
  self,
  change: Edit<P>,
  removed: [Entry<K, P>],
  kept: [Stub<P>],
  spans: [Span<P>],
  untraded: [Stub<P>],
  moved: [Stub<P>],
) {
  require @is_valid() and @can_store_edit(change, removed, kept, spans)
  require have_places_of(untraded, kept, spans) and have_places_of(moved, kept, spans)
  require every at, stub in kept { untraded[at].arrival == stub.arrival }
  require if are_ready_to_trade(untraded) { search_tree.stubs_are_in_order(moved) }
  claim @keeps_shape(removed, kept, moved)
  claim @can_rewrite(removed, kept, moved)

  @edit_keeps_shape(change, removed, kept, spans, moved)

  // Spans that lie alike keep their order. With text positions, a release needs to be told.
  prove every j in 0..kept.size {
    every i in 0..j {
      kept[i].arrival != kept[j].arrival and not moved[i].span.comes_after(moved[j].span)
    }
  } by {
    prove @holds(@with_keys(kept)[i]) and @holds(@with_keys(kept)[j]) and kept[i].precedes(kept[j])
    edits.alike_keeps_order(kept[i].span, moved[i].span, kept[j].span, moved[j].span)
  }

  // So only the arrivals of identical ones were out of order, and the trade has sorted those.
  prove are_ready_to_trade(untraded)

  // None becomes identical to one that stays, so arrivals don't come into that order.
  prove every other: Entry<K, P> {
    every at in 0..kept.size {
      if @leaves_out(other, removed, kept) {
        if other.precedes(kept[at]) {
          other.precedes(moved[at])
        } else {
          kept[at].precedes(other) and moved[at].precedes(other)
        }
      }
    }
  } by {
    prove @holds(@with_keys(kept)[at]) and other != @with_keys(kept)[at]
    prove not other.span.crosses(kept[at].span) and other.arrival != kept[at].arrival
    if other.precedes(kept[at]) {
      edits.alike_keeps_order(other.span, other.span, kept[at].span, moved[at].span)
    } else {
      edits.alike_keeps_order(kept[at].span, moved[at].span, other.span, other.span)
    }
  }
}

proof fn Spans.edit_is_followed(
  self,
  before: Spans<K, P>,
  change: Edit<P>,
  removed: [Entry<K, P>],
  kept: [Stub<P>],
  spans: [Span<P>],
  moved: [Stub<P>],
) {
  require before.is_valid() and before.can_store_edit(change, removed, kept, spans)
  require have_places_of(moved, kept, spans) and @is_made_from(before, removed, kept, moved)
  require before.can_rewrite(removed, kept, moved)
  claim @has_followed(before, change)
  claim @has_spans_from(before, removed, kept, spans)

  prove every key: K { @has_origin(key, before, removed, kept, moved) } by {
    @origin_is_known(key, before, removed, kept, moved)
  }
}
