// Finds the entries that an edit reaches: those that it removes or may change, and any that one of
// them becomes identical to. The rest aren't visited, however many there are.

part of spans

// Returns the entries that an edit removes, and then those that it may change, each in order.
fn Spans.reached_by(self, change: Edit<P>) -> (List<Entry<K, P>>, List<Stub<P>>) {
  spec is_ready = @is_valid() and change.has_good_end()

  claim before search_tree.broken(_) { not is_ready }
  claim if is_ready { @are_reached_by(change, result.0, result.1) }

  var earlier = List<read Entry<K, P>>(), later = List<read Entry<K, P>>()
  @tree.collect_matches_after(none, @earlier_spans_reached_by(change), edit earlier)
  @tree.collect_from(change.replaced.start, edit later)
  proof if is_ready {
    prove every entry in earlier { @holds(entry) and entry.span.start < change.replaced.start }
    prove every entry in later { @holds(entry) and change.replaced.start <= entry.span.start }
    @join_in_order(earlier, later)
  }

  reached = earlier + later
  prove every other: Entry<K, P> {
    if is_ready and @holds(other) and not reached.has(other) { @is_spared(other.span, change) }
  }

  // Identical spans are reached together.
  prove every other: Entry<K, P> {
    every entry: Entry<K, P> {
      if is_ready and @holds(other) and reached.has(entry) and entry.span == other.span {
        reached.has(other)
      }
    }
  }

  (removed, kept) = @sort_out(change, reached)
  proof if is_ready { @the_rest_are_spared(change, reached, removed, kept) }
  (removed, kept)
}

// Of the spans that start before an edit, it reaches those that run across its start. Any number
// may end just there, so those are left out unless they grow or may have to trade arrivals.
fn Spans.earlier_spans_reached_by(self, change: Edit<P>) -> Query<K, P> {
  claim result is :across(_) | :up_to(_) | :covering(_)
  claim every entry: Entry<K, P> {
    if result.matches(entry) { entry.span.start < change.replaced.start }
  }

  claim every other: Entry<K, P> {
    if @is_valid()
        and change.has_good_end()
        and @holds(other)
        and other.span.start < change.replaced.start {
      result.matches(other) or @is_spared(other.span, change)
    }
  }

  start = change.replaced.start
  if change.move_end(start) != start { return :up_to(start) }
  innermost = @tree.last_match(:across(start)) else return :across(start)
  if change.replaced.end < innermost.span.end or change.move_end(innermost.span.end) != start {
    return :across(start)
  }

  // The innermost is trimmed, and so becomes identical to any span that covers just what it keeps.
  (kept, _) = innermost.span.split_at(start)
  :covering(kept)
}

// Does what reached_by does, for an edit that moves no later position. That only changes the spans
// which it removes or crosses, and those that the innermost crossed ones become identical to.
fn Spans.reached_in_place_by(self, change: Edit<P>) -> (List<Entry<K, P>>, List<Stub<P>>) {
  spec is_ready = @is_valid() and change.new_end == change.replaced.end

  claim before search_tree.broken(_) { not is_ready }
  claim if is_ready { @are_reached_in_place_by(change, result.0, result.1) }

  replaced = change.replaced
  var earlier = List<read Entry<K, P>>(), inside = List<read Entry<K, P>>()
  var twins = List<read Entry<K, P>>()
  if @crossed_at_start(replaced) is some(crossed) {
    (outside, _) = crossed.span.split_at(replaced.start)
    @tree.collect_matches_after(
      @smallest_covering(replaced)?.span,
      :covering(outside),
      edit earlier,
    )
  }

  @tree.collect_matches_after(replaced, :before(replaced.end), edit inside)
  if @crossed_at_end(replaced) is some(crossed) {
    (_, outside) = crossed.span.split_at(replaced.end)
    @tree.collect_matches_after(crossed.span, :covering(outside), edit twins)
  }

  reached = earlier + inside + twins
  prove if is_ready { @holds_in_order(reached) }
  prove every entry: Entry<K, P> {
    if is_ready and @holds(entry) and not reached.has(entry) {
      not entry.span.crosses(replaced) and not change.drops(entry.span)
    }
  }

  prove every other: Entry<K, P> {
    every entry in reached {
      if is_ready and @holds(other) and other.span == entry.span { reached.has(other) }
    }
  }

  prove every other: Entry<K, P> {
    every entry: Entry<K, P> {
      if is_ready and @holds(other) and @holds(entry) and change.trims(entry.span, other.span) {
        reached.has(other)
      }
    }
  }

  (removed, kept) = @sort_out(change, reached)
  proof if is_ready { @reach_in_place_is_enough(change, reached, removed, kept) }
  (removed, kept)
}

// Returns copies of the entries that an edit removes, and stubs for the rest.
fn Spans.sort_out(
  self,
  change: Edit<P>,
  reached: [read Entry<K, P>],
) -> (List<Entry<K, P>>, List<Stub<P>>) {
  spec is_ready = @is_valid() and @holds_in_order(reached)

  claim before search_tree.broken(_) { not is_ready }
  claim if is_ready { @are_sorted_out(change, reached, result.0, result.1) }

  guesses = @guess_slots(reached.size)
  var removed = List<Entry<K, P>>(), kept = List<Stub<P>>()
  kept.reserve(reached.size)
  spec var kept_entries: [Entry<K, P>] = []
  for at, entry in reached {
    invariant if is_ready { @are_stubs_of(kept, kept_entries) }
    invariant if is_ready { are_chosen_from(removed, reached, at, change, true) }
    invariant if is_ready { are_chosen_from(kept_entries, reached, at, change, false) }

    proof if is_ready {
      one_more_is_chosen(removed, reached, at, change, true)
      one_more_is_chosen(kept_entries, reached, at, change, false)
    }

    if change.removes(entry.span) {
      removed.push(entry)
    } else {
      kept.push(@stub_of(entry, guesses))
      spec kept_entries = kept_entries + [entry]
    }
  }

  prove if is_ready {
    @has_slots(kept) and identical(@with_keys(kept), kept_entries)
  }

  (removed, kept)
}

// The claims above are written in terms of these definitions.

// Whether an edit needn't touch any entry but these: each of the others stays as it is, and no span
// becomes identical to it.
spec fn Spans.are_reached_by(
  self,
  change: Edit<P>,
  removed: [Entry<K, P>],
  kept: [Stub<P>],
) -> Bool {
  @are_chosen_for(change, removed, kept) and every other: Entry<K, P> {
    if @leaves_out(other, removed, kept) {
      other.span.start < change.replaced.start
        and other.span.end <= change.replaced.start
        and change.turns(other.span, other.span)
        and every stub in kept { not change.turns(stub.span, other.span) }
    }
  }
}

// The same, if the edit leaves later positions where they are.
spec fn Spans.are_reached_in_place_by(
  self,
  change: Edit<P>,
  removed: [Entry<K, P>],
  kept: [Stub<P>],
) -> Bool {
  @are_chosen_for(change, removed, kept) and every other: Entry<K, P> {
    if @leaves_out(other, removed, kept) {
      change.turns(other.span, other.span)
        and every stub in kept { not change.turns_in_place(stub.span, other.span) }
    }
  }
}

// Whether a span lies before an edit and stays as it is, and no other becomes identical to it.
spec fn Spans.is_spared(self, span: Span<P>, change: Edit<P>) -> Bool {
  span.start < change.replaced.start
    and span.end <= change.replaced.start
    and change.turns(span, span)
    and every entry: Entry<K, P> {
      if @holds(entry) and not change.drops(entry.span) and change.turns(entry.span, span) {
        entry.span == span
      }
    }
}

// Whether `removed` is just what an edit removes, and `kept` is some of the other entries.
spec fn Spans.are_chosen_for(
  self,
  change: Edit<P>,
  removed: [Entry<K, P>],
  kept: [Stub<P>],
) -> Bool {
  @are_dropped_by(change, removed)
    and @has_slots(kept)
    and @holds_in_order(@with_keys(kept))
    and every stub in kept { not change.drops(stub.span) }
}

// Whether `removed` has the reached entries that an edit removes and `kept` the rest, each in
// order.
spec fn Spans.are_sorted_out(
  self,
  change: Edit<P>,
  reached: [Entry<K, P>],
  removed: [Entry<K, P>],
  kept: [Stub<P>],
) -> Bool {
  @has_slots(kept)
    and @holds_in_order(removed)
    and @holds_in_order(@with_keys(kept))
    and every entry: Entry<K, P> {
      removed.has(entry) == (reached.has(entry) and change.drops(entry.span))
        and @with_keys(kept).has(entry) == (reached.has(entry) and not change.drops(entry.span))
    }
}

// Whether these are the entries before `end` that an edit drops, or else those that it doesn't.
spec fn are_chosen_from<K: Key + Copy + Owned, P: Ordered + Copy + Owned>(
  chosen: [Entry<K, P>],
  reached: [Entry<K, P>],
  end: Int,
  change: Edit<P>,
  are_dropped: Bool,
) -> Bool {
  0 <= end <= reached.size
    and search_tree.is_in_order(chosen)
    and (every entry in chosen {
      change.drops(entry.span) == are_dropped and any at in 0..end { identical(reached[at], entry) }
    })
    and every at in 0..end {
      if change.drops(reached[at].span) == are_dropped { chosen.has(reached[at]) }
    }
}

// The rest are lemmas. following.stet says why they're so small.

proof fn one_more_is_chosen<K: Key + Copy + Owned, P: Ordered + Copy + Owned>(
  chosen: [Entry<K, P>],
  reached: [Entry<K, P>],
  at: Int,
  change: Edit<P>,
  are_dropped: Bool,
) {
  require search_tree.is_in_order(reached) and at < reached.size
  require are_chosen_from(chosen, reached, at, change, are_dropped)
  claim if change.drops(reached[at].span) == are_dropped {
    are_chosen_from(chosen + [reached[at]], reached, at + 1, change, are_dropped)
  } else {
    are_chosen_from(chosen, reached, at + 1, change, are_dropped)
  }
}

proof fn Spans.the_rest_are_spared(
  self,
  change: Edit<P>,
  reached: [Entry<K, P>],
  removed: [Entry<K, P>],
  kept: [Stub<P>],
) {
  require @holds_in_order(reached) and @are_sorted_out(change, reached, removed, kept)
  require every other: Entry<K, P> {
    if @holds(other) and not reached.has(other) {
      @is_spared(other.span, change) and every entry in reached { entry.span != other.span }
    }
  }

  claim @are_reached_by(change, removed, kept)
}

proof fn Spans.reach_in_place_is_enough(
  self,
  change: Edit<P>,
  reached: [Entry<K, P>],
  removed: [Entry<K, P>],
  kept: [Stub<P>],
) {
  require change.new_end == change.replaced.end and @holds_in_order(reached)
  require @are_sorted_out(change, reached, removed, kept)
  require every other: Entry<K, P> {
    if @holds(other) and not reached.has(other) {
      not other.span.crosses(change.replaced)
        and not change.drops(other.span)
        and every entry in reached {
          entry.span != other.span and not change.trims(entry.span, other.span)
        }
    }
  }

  claim @are_reached_in_place_by(change, removed, kept)
}
