// How a collection follows an edit. It finds the entries that the edit reaches, has edits.stet work
// out their new spans, and only then changes anything. An edit keeps the outline order, so the
// entries are changed where they are in the tree.

part of spans

// Returns the entries that an edit removes, and then those that it may change, each in order.
fn Spans.reached_by(self, change: Edit<P>) -> (List<Entry<K, P>>, List<Stub<P>>) {
  spec is_ready = @is_valid() and change.has_good_end()

  claim before search_tree.broken(_) { not is_ready }
  claim if is_ready { @are_reached_by(change, result.0, result.1) }

  var earlier = List<read Entry<K, P>>(), later = List<read Entry<K, P>>()
  @tree.collect_matches_after(none, @earlier_spans_reached_by(change), edit earlier)
  @tree.collect_from(change.replaced.start, edit later)
  proof if is_ready {
    prove every entry in earlier { @holds(entry) and entry.span.start < change.replaced.start }
    prove every entry in later { @holds(entry) and change.replaced.start <= entry.span.start }
    @join_in_order(earlier, later)
  }

  reached = earlier + later
  prove every other: Entry<K, P> {
    if is_ready and @holds(other) and not reached.has(other) { @is_spared(other.span, change) }
  }

  // Identical spans are reached together.
  prove every other: Entry<K, P> {
    every entry: Entry<K, P> {
      if is_ready and @holds(other) and reached.has(entry) and entry.span == other.span {
        reached.has(other)
      }
    }
  }

  (removed, kept) = @sort_out(change, reached)
  proof if is_ready { @the_rest_are_spared(change, reached, removed, kept) }
  (removed, kept)
}

// Of the spans that start before an edit, it reaches those that run across its start. Any number
// may end just there, so those are left out unless they grow or may have to trade arrivals.
fn Spans.earlier_spans_reached_by(self, change: Edit<P>) -> Query<K, P> {
  claim result is :across(_) | :up_to(_) | :covering(_)
  claim every entry: Entry<K, P> {
    if result.matches(entry) { entry.span.start < change.replaced.start }
  }

  claim every other: Entry<K, P> {
    if @is_valid()
        and change.has_good_end()
        and @holds(other)
        and other.span.start < change.replaced.start {
      result.matches(other) or @is_spared(other.span, change)
    }
  }

  start = change.replaced.start
  if change.move_end(start) != start { return :up_to(start) }
  innermost = @tree.last_match(:across(start)) else return :across(start)
  if change.replaced.end < innermost.span.end or change.move_end(innermost.span.end) != start {
    return :across(start)
  }

  // The innermost is trimmed, and so becomes identical to any span that covers just what it keeps.
  (kept, _) = innermost.span.split_at(start)
  :covering(kept)
}

// Does what reached_by does, for an edit that moves no later position. That only changes the spans
// which it removes or crosses, and those that the innermost crossed ones become identical to.
fn Spans.reached_in_place_by(self, change: Edit<P>) -> (List<Entry<K, P>>, List<Stub<P>>) {
  spec is_ready = @is_valid() and change.new_end == change.replaced.end

  claim before search_tree.broken(_) { not is_ready }
  claim if is_ready { @are_reached_in_place_by(change, result.0, result.1) }

  replaced = change.replaced
  var earlier = List<read Entry<K, P>>(), inside = List<read Entry<K, P>>()
  var twins = List<read Entry<K, P>>()
  if @crossed_at_start(replaced) is some(crossed) {
    (outside, _) = crossed.span.split_at(replaced.start)
    @tree.collect_matches_after(
      @smallest_covering(replaced)?.span,
      :covering(outside),
      edit earlier,
    )
  }

  @tree.collect_matches_after(replaced, :before(replaced.end), edit inside)
  if @crossed_at_end(replaced) is some(crossed) {
    (_, outside) = crossed.span.split_at(replaced.end)
    @tree.collect_matches_after(crossed.span, :covering(outside), edit twins)
  }

  reached = earlier + inside + twins
  prove if is_ready { @holds_in_order(reached) }
  prove every entry: Entry<K, P> {
    if is_ready and @holds(entry) and not reached.has(entry) {
      not entry.span.crosses(replaced) and not change.drops(entry.span)
    }
  }

  prove every other: Entry<K, P> {
    every entry in reached {
      if is_ready and @holds(other) and other.span == entry.span { reached.has(other) }
    }
  }

  prove every other: Entry<K, P> {
    every entry: Entry<K, P> {
      if is_ready and @holds(other) and @holds(entry) and change.trims(entry.span, other.span) {
        reached.has(other)
      }
    }
  }

  (removed, kept) = @sort_out(change, reached)
  proof if is_ready { @reach_in_place_is_enough(change, reached, removed, kept) }
  (removed, kept)
}

// Returns copies of the entries that an edit removes, and stubs for the rest.
fn Spans.sort_out(
  self,
  change: Edit<P>,
  reached: [read Entry<K, P>],
) -> (List<Entry<K, P>>, List<Stub<P>>) {
  spec is_ready = @is_valid() and @holds_in_order(reached)

  claim before search_tree.broken(_) { not is_ready }
  claim if is_ready { @are_sorted_out(change, reached, result.0, result.1) }

  guesses = @guess_slots(reached.size)
  var removed = List<Entry<K, P>>(), kept = List<Stub<P>>()
  kept.reserve(reached.size)
  spec var kept_entries: [Entry<K, P>] = []
  for at, entry in reached {
    invariant if is_ready { @are_stubs_of(kept, kept_entries) }
    invariant if is_ready { are_chosen_from(removed, reached, at, change, true) }
    invariant if is_ready { are_chosen_from(kept_entries, reached, at, change, false) }

    proof if is_ready {
      one_more_is_chosen(removed, reached, at, change, true)
      one_more_is_chosen(kept_entries, reached, at, change, false)
    }

    if change.removes(entry.span) {
      removed.push(entry)
    } else {
      kept.push(@stub_of(entry, guesses))
      spec kept_entries = kept_entries + [entry]
    }
  }

  prove if is_ready {
    @has_slots(kept) and identical(@with_keys(kept), kept_entries)
  }

  (removed, kept)
}

// Carries out an edit whose outcome is known, so that nothing can fail midway. Each kept entry gets
// the span at its index. Only the claims read `change`, but making it ProofOnly would have each
// user's release try these proofs for their own types, which takes minutes.
fn Spans.store(
  edit self,
  removed: [Entry<K, P>],
  kept: [Stub<P>],
  spans: [Span<P>],
  change: Edit<P>,
) {
  spec is_ready = (old self).is_valid() and (old self).is_outcome_of(change, removed, kept, spans)

  require kept.size == spans.size
  claim before search_tree.broken(_) { not is_ready }
  claim if is_ready { @is_valid() }
  claim if is_ready { @has_followed(old self, change) }
  claim if is_ready { @nests_like(old self) }
  claim if is_ready { @has_arrivals_of(old self) }
  claim if is_ready { @has_spans_from(old self, removed, kept, spans) }

  var moved = List.filled_by(kept.size, at => Entry { ..kept[at], span: spans[at] })

  // The spans lie as they did, so only the arrivals of identical ones can be out of order.
  proof if is_ready {
    @edit_keeps_shape(change, removed, kept, spans, moved)
    @edit_keeps_order(change, removed, kept, spans, moved)
  }

  spec untraded = moved
  trade_arrivals(edit moved)

  // Now those are in order too.
  proof if is_ready {
    @edit_keeps_shape(change, removed, kept, spans, moved)
    @edit_keeps_order(change, removed, kept, spans, moved)
  }

  @rewrite(removed, kept, moved)
  proof if is_ready {
    @nesting_survives(old self, removed, kept, moved)
    @arrivals_survive(old self, removed, kept, untraded, moved)
    @arrivals_stay_distinct(old self)
    @edit_is_followed(old self, change, removed, kept, spans, moved)
  }
}

// The claims about edits are written in terms of these definitions.

// Whether an edit has removed just the spans that it should, and moved each of the others.
internal spec fn Spans.has_followed(self, before: Spans<K, P>, change: Edit<P>) -> Bool {
  every key: K {
    if before.get(key) is some(was) and not change.drops(was.span) {
      @get(key) is some(now) and change.turns(was.span, now.span)
    } else {
      not @has(key)
    }
  }
}

// Whether these are just the stored entries that an edit removes, in order.
internal spec fn Spans.are_dropped_by(self, change: Edit<P>, removed: [Entry<K, P>]) -> Bool {
  search_tree.is_in_order(removed) and every entry: Entry<K, P> {
    removed.has(entry) == (@holds(entry) and change.drops(entry.span))
  }
}

// Whether a stored span starts or ends at a position that's beyond the replaced span's end.
pub spec fn Spans.has_later(self, replaced: Span<P>, position: P) -> Bool {
  replaced.end < position and any entry: Entry<K, P> {
    @holds(entry) and (entry.span.start == position or entry.span.end == position)
  }
}

// Whether any two of the spans that are left lie as they did, one above or to the left of the
// other.
pub spec fn Spans.nests_like(self, before: Spans<K, P>) -> Bool {
  every first: K {
    every second: K {
      if @get(first) is some(a)
          and @get(second) is some(b)
          and before.get(first) is some(old_a)
          and before.get(second) is some(old_b) {
        a.is_above(b) == old_a.is_above(old_b) and a.is_left_of(b) == old_a.is_left_of(old_b)
      }
    }
  }
}

spec fn Spans.holds_in_order(self, entries: [Entry<K, P>]) -> Bool {
  search_tree.is_in_order(entries) and every entry in entries { @holds(entry) }
}

// Whether these are the entries before `end` that an edit drops, or else those that it doesn't.
spec fn are_chosen_from<K: Key + Copy + Owned, P: Ordered + Copy + Owned>(
  chosen: [Entry<K, P>],
  reached: [Entry<K, P>],
  end: Int,
  change: Edit<P>,
  are_dropped: Bool,
) -> Bool {
  0 <= end <= reached.size
    and search_tree.is_in_order(chosen)
    and (every entry in chosen {
      change.drops(entry.span) == are_dropped and any at in 0..end { identical(reached[at], entry) }
    })
    and every at in 0..end {
      if change.drops(reached[at].span) == are_dropped { chosen.has(reached[at]) }
    }
}

// Whether `removed` has the reached entries that an edit removes and `kept` the rest, each in
// order.
spec fn Spans.are_sorted_out(
  self,
  change: Edit<P>,
  reached: [Entry<K, P>],
  removed: [Entry<K, P>],
  kept: [Stub<P>],
) -> Bool {
  @has_slots(kept)
    and @holds_in_order(removed)
    and @holds_in_order(@with_keys(kept))
    and every entry: Entry<K, P> {
      removed.has(entry) == (reached.has(entry) and change.drops(entry.span))
        and @with_keys(kept).has(entry) == (reached.has(entry) and not change.drops(entry.span))
    }
}

// Whether a span lies before an edit and stays as it is, and no other becomes identical to it.
spec fn Spans.is_spared(self, span: Span<P>, change: Edit<P>) -> Bool {
  span.start < change.replaced.start
    and span.end <= change.replaced.start
    and change.turns(span, span)
    and every entry: Entry<K, P> {
      if @holds(entry) and not change.drops(entry.span) and change.turns(entry.span, span) {
        entry.span == span
      }
    }
}

// Whether `removed` is just what an edit removes, and `kept` is some of the other entries.
spec fn Spans.are_chosen_for(
  self,
  change: Edit<P>,
  removed: [Entry<K, P>],
  kept: [Stub<P>],
) -> Bool {
  @are_dropped_by(change, removed)
    and @has_slots(kept)
    and @holds_in_order(@with_keys(kept))
    and every stub in kept { not change.drops(stub.span) }
}

// Whether an edit needn't touch any entry but these: each of the others stays as it is, and no span
// becomes identical to it.
spec fn Spans.are_reached_by(
  self,
  change: Edit<P>,
  removed: [Entry<K, P>],
  kept: [Stub<P>],
) -> Bool {
  @are_chosen_for(change, removed, kept) and every other: Entry<K, P> {
    if @leaves_out(other, removed, kept) {
      other.span.start < change.replaced.start
        and other.span.end <= change.replaced.start
        and change.turns(other.span, other.span)
        and every stub in kept { not change.turns(stub.span, other.span) }
    }
  }
}

// The same, if the edit leaves later positions where they are.
spec fn Spans.are_reached_in_place_by(
  self,
  change: Edit<P>,
  removed: [Entry<K, P>],
  kept: [Stub<P>],
) -> Bool {
  @are_chosen_for(change, removed, kept) and every other: Entry<K, P> {
    if @leaves_out(other, removed, kept) {
      change.turns(other.span, other.span)
        and every stub in kept { not change.turns_in_place(stub.span, other.span) }
    }
  }
}

// Whether an edit removes these entries, gives these spans to those that are kept, and leaves the
// others as they are, with no span becoming identical to one of them.
spec fn Spans.is_outcome_of(
  self,
  change: Edit<P>,
  removed: [Entry<K, P>],
  kept: [Stub<P>],
  spans: [Span<P>],
) -> Bool {
  change.has_good_end()
    and @are_chosen_for(change, removed, kept)
    and change.turns_all(kept.map(stub => stub.span), spans)
    and every other: Entry<K, P> {
      if @leaves_out(other, removed, kept) {
        change.turns(other.span, other.span) and every at, stub in kept {
          change.keeps_order(other.span, other.span, stub.span, spans[at])
            and other.span != spans[at]
        }
      }
    }
}

// Whether each entry that's left has the span at its index in `kept`, or else wasn't touched.
spec fn Spans.has_spans_from(
  self,
  was: Spans<K, P>,
  removed: [Entry<K, P>],
  kept: [Stub<P>],
  spans: [Span<P>],
) -> Bool {
  every key: K {
    if was.get(key) is some(earlier) and @get(key) is some(now) {
      (was.leaves_out(earlier, removed, kept) and identical(now, earlier))
        or any at in 0..min(kept.size, spans.size) {
          kept[at].span == earlier.span and now.span == spans[at]
        }
    }
  }
}

// Whether these are the kept stubs with these spans, whatever their arrivals are.
spec fn have_places_of<P: Ordered + Copy + Owned>(
  moved: [Stub<P>],
  kept: [Stub<P>],
  spans: [Span<P>],
) -> Bool {
  moved.size == kept.size
    and spans.size == kept.size
    and every at, stub in moved { stub.key == kept[at].key and identical(stub.span, spans[at]) }
}

// A user's release proves these lemmas again for their own types, and small ones keep its search
// short. Run slow/importer_claims.sh after changing one, since the gate doesn't try those types.

proof fn one_more_is_chosen<K: Key + Copy + Owned, P: Ordered + Copy + Owned>(
  chosen: [Entry<K, P>],
  reached: [Entry<K, P>],
  at: Int,
  change: Edit<P>,
  are_dropped: Bool,
) {
  require search_tree.is_in_order(reached) and at < reached.size
  require are_chosen_from(chosen, reached, at, change, are_dropped)
  claim if change.drops(reached[at].span) == are_dropped {
    are_chosen_from(chosen + [reached[at]], reached, at + 1, change, are_dropped)
  } else {
    are_chosen_from(chosen, reached, at + 1, change, are_dropped)
  }
}

proof fn Spans.the_rest_are_spared(
  self,
  change: Edit<P>,
  reached: [Entry<K, P>],
  removed: [Entry<K, P>],
  kept: [Stub<P>],
) {
  require @holds_in_order(reached) and @are_sorted_out(change, reached, removed, kept)
  require every other: Entry<K, P> {
    if @holds(other) and not reached.has(other) {
      @is_spared(other.span, change) and every entry in reached { entry.span != other.span }
    }
  }

  claim @are_reached_by(change, removed, kept)
}

proof fn Spans.later_positions_are_kept(self, change: Edit<P>, kept: [Stub<P>]) {
  require @has_slots(kept) and @holds_in_order(@with_keys(kept))
  require every entry: Entry<K, P> {
    if @holds(entry) and change.replaced.end < entry.span.end { @with_keys(kept).has(entry) }
  }

  claim every position: P {
    change.is_later_in(kept.map(stub => stub.span), position)
      == @has_later(change.replaced, position)
  }
}

proof fn Spans.reach_is_enough(
  self,
  change: Edit<P>,
  removed: [Entry<K, P>],
  kept: [Stub<P>],
  spans: [Span<P>],
) {
  require change.has_good_end() and @are_reached_by(change, removed, kept)
  require change.turns_all(kept.map(stub => stub.span), spans)
  claim @is_outcome_of(change, removed, kept, spans)
}

proof fn Spans.reach_in_place_is_enough(
  self,
  change: Edit<P>,
  reached: [Entry<K, P>],
  removed: [Entry<K, P>],
  kept: [Stub<P>],
) {
  require change.new_end == change.replaced.end and @holds_in_order(reached)
  require @are_sorted_out(change, reached, removed, kept)
  require every other: Entry<K, P> {
    if @holds(other) and not reached.has(other) {
      not other.span.crosses(change.replaced)
        and not change.drops(other.span)
        and every entry in reached {
          entry.span != other.span and not change.trims(entry.span, other.span)
        }
    }
  }

  claim @are_reached_in_place_by(change, removed, kept)
}

proof fn Spans.edit_keeps_shape(
  self,
  change: Edit<P>,
  removed: [Entry<K, P>],
  kept: [Stub<P>],
  spans: [Span<P>],
  moved: [Stub<P>],
) {
  require @is_valid() and @is_outcome_of(change, removed, kept, spans)
  require have_places_of(moved, kept, spans)
  claim @keeps_shape(removed, kept, moved)

  // Each moved span lies as it did to the others that move.
  prove every i in 0..kept.size {
    every j in 0..kept.size {
      edits.lie_alike(kept[i].span, spans[i], kept[j].span, spans[j])
    }
  } by {
    change.keeps_lie(kept[i].span, spans[i], kept[j].span, spans[j])
  }

  // It does so to those that stay, too.
  prove every other: Entry<K, P> {
    every at in 0..kept.size {
      if @leaves_out(other, removed, kept) {
        edits.lie_alike(other.span, other.span, kept[at].span, spans[at])
          and edits.lie_alike(kept[at].span, spans[at], other.span, other.span)
      }
    }
  } by {
    change.keeps_lie(other.span, other.span, kept[at].span, spans[at])
  }
}

proof fn Spans.edit_keeps_order(
  self,
  change: Edit<P>,
  removed: [Entry<K, P>],
  kept: [Stub<P>],
  spans: [Span<P>],
  moved: [Stub<P>],
) {
  require @is_valid() and @is_outcome_of(change, removed, kept, spans)
  require have_places_of(moved, kept, spans) and @keeps_shape(removed, kept, moved)
  claim if search_tree.is_in_order(moved) { @can_rewrite(removed, kept, moved) }
  claim if (every at, stub in kept { moved[at].arrival == stub.arrival }) {
    are_ready_to_trade(moved)
  }

  // Spans that lie alike keep their order. With text positions, a release needs to be told.
  prove every j in 0..kept.size {
    every i in 0..j {
      kept[i].arrival != kept[j].arrival and not moved[i].span.comes_after(moved[j].span)
    }
  } by {
    prove @holds(@with_keys(kept)[i]) and @holds(@with_keys(kept)[j]) and kept[i].precedes(kept[j])
    edits.alike_keeps_order(kept[i].span, moved[i].span, kept[j].span, moved[j].span)
  }

  // None becomes identical to one that stays, so arrivals don't come into that order.
  prove every other: Entry<K, P> {
    every at in 0..kept.size {
      if @leaves_out(other, removed, kept) {
        if other.precedes(kept[at]) {
          other.precedes(moved[at])
        } else {
          kept[at].precedes(other) and moved[at].precedes(other)
        }
      }
    }
  } by {
    prove @holds(@with_keys(kept)[at]) and other != @with_keys(kept)[at]
    prove not other.span.crosses(kept[at].span) and other.arrival != kept[at].arrival
    if other.precedes(kept[at]) {
      edits.alike_keeps_order(other.span, other.span, kept[at].span, moved[at].span)
    } else {
      edits.alike_keeps_order(kept[at].span, moved[at].span, other.span, other.span)
    }
  }
}

proof fn Spans.edit_is_followed(
  self,
  was: Spans<K, P>,
  change: Edit<P>,
  removed: [Entry<K, P>],
  kept: [Stub<P>],
  spans: [Span<P>],
  moved: [Stub<P>],
) {
  require was.is_valid() and was.is_outcome_of(change, removed, kept, spans)
  require have_places_of(moved, kept, spans) and @is_made_from(was, removed, kept, moved)
  require was.can_rewrite(removed, kept, moved)
  claim @has_followed(was, change)
  claim @has_spans_from(was, removed, kept, spans)

  prove every key: K { @has_origin(key, was, removed, kept, moved) } by {
    @origin_is_known(key, was, removed, kept, moved)
  }
}
