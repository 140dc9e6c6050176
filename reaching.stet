// Finds the entries that an edit reaches: those that it removes or may change, and any that one of
// them becomes identical to. The rest aren't visited, however many there are.

part of spans

// Returns the entries that an edit removes, and then those that it may change, each in order.
fn Spans.reached_by(self, change: Edit<P>) -> (List<Entry<K, P>>, List<Stub<P>>) {
  spec is_ready = @is_valid() and change.has_good_end()

  claim before search_tree.broken(_) { not is_ready }
  claim if is_ready { @are_reached_by(change, result.0, result.1) }

  earlier = @reached_before_start(change)
  later = @reached_from_start(change)

  // Each half is in order, and all of the first start before any of the second.
  proof if is_ready { @join_in_order(earlier, later) }
  reached = earlier + later
  (removed, kept) = @sort_out(change, reached)
  proof if is_ready { @the_rest_are_spared(change, reached, removed, kept) }
  (removed, kept)
}

// Returns the entries that an edit reaches, of those that start before it does. Any number may end
// just at its start, so those are left out unless they grow or may have to trade arrivals.
fn Spans.reached_before_start(self, change: Edit<P>) -> List<read Entry<K, P>> {
  from self
  spec is_ready = @is_valid() and change.has_good_end()

  claim if is_ready { @holds_in_order(result) }
  claim if is_ready {
    every entry in result { entry.span.start < change.replaced.start }
  }

  claim every other: Entry<K, P> {
    if is_ready and @holds(other) and other.span.start < change.replaced.start {
      result.has(other) or @is_spared(other.span, change, result)
    }
  }

  start = change.replaced.start
  var found = List<read Entry<K, P>>()
  if change.move_end(start) != start {
    // An insertion's text goes to the spans that end there, as well as those that run across it.
    @tree.collect_matches(Search { query: :up_to(start) }, edit found)
  } else if @trimmed_at_start(change) is some(remainder) {
    // The trimmed span becomes identical to any that covers just its remainder. An edit in place
    // doesn't change the spans that enclose it, so it skips those.
    floor = if change.is_in_place { @smallest_covering(change.replaced)?.span } else { none }
    @tree.collect_matches(Search { query: :covering(remainder), floor }, edit found)
  } else if not change.is_in_place {
    // The spans that run across the start all enclose the edit, so their ends move.
    @tree.collect_matches(Search { query: :across(start) }, edit found)
  }

  found
}

// Returns what remains of the innermost span that an edit trims back to its start, if it trims any.
fn Spans.trimmed_at_start(self, change: Edit<P>) -> Span<P>? {
  start = change.replaced.start
  innermost = try @tree.last_match(:across(start))
  end = innermost.span.end
  if change.replaced.end < end or change.move_end(end) != start { return none }
  innermost.span.split_at(start).0
}

// Returns the entries that an edit reaches, of those that start where it does or later.
fn Spans.reached_from_start(self, change: Edit<P>) -> List<read Entry<K, P>> {
  from self
  spec is_ready = @is_valid() and change.has_good_end()

  claim if is_ready { @holds_in_order(result) }
  claim if is_ready {
    every entry in result { change.replaced.start <= entry.span.start }
  }

  claim every other: Entry<K, P> {
    if is_ready and @holds(other) and change.replaced.start <= other.span.start {
      result.has(other) or @is_spared(other.span, change, result)
    }
  }

  replaced = change.replaced
  var found = List<read Entry<K, P>>()
  if not change.is_in_place {
    @tree.collect_stretch(:starting_from(replaced.start), edit found)
    return found
  }

  // Only the spans that start inside the edit change. If the innermost that crosses its end is
  // trimmed, it becomes identical to any that covers just its remainder.
  @tree.collect_stretch(:starting_in(replaced), edit found)
  crossed = @crossed_at_end(replaced) else return found
  (_, remainder) = crossed.span.split_at(replaced.end)
  var twins = List<read Entry<K, P>>()
  @tree.collect_matches(Search { query: :covering(remainder), floor: crossed.span }, edit twins)
  found + twins
}

// Returns copies of the entries that an edit removes, and stubs for the rest.
fn Spans.sort_out(
  self,
  change: Edit<P>,
  reached: [read Entry<K, P>],
) -> (List<Entry<K, P>>, List<Stub<P>>) {
  spec is_ready = @is_valid() and @holds_in_order(reached)

  claim before search_tree.broken(_) { not is_ready }
  claim if is_ready { @are_sorted_out(change, reached, result.0, result.1) }

  guesses = @guess_slots(reached.size)
  var removed = List<Entry<K, P>>(), kept = List<Stub<P>>()
  kept.reserve(reached.size)
  spec var kept_entries: [Entry<K, P>] = []
  for at, entry in reached {
    invariant if is_ready { @are_stubs_of(kept, kept_entries) }
    invariant if is_ready { are_chosen_from(removed, reached, at, change, true) }
    invariant if is_ready { are_chosen_from(kept_entries, reached, at, change, false) }

    proof if is_ready {
      one_more_is_chosen(removed, reached, at, change, true)
      one_more_is_chosen(kept_entries, reached, at, change, false)
    }

    if change.removes(entry.span) {
      removed.push(entry)
    } else {
      kept.push(@stub_of(entry, guesses))
      spec kept_entries = kept_entries + [entry]
    }
  }

  prove if is_ready {
    @has_slots(kept) and identical(@with_keys(kept), kept_entries)
  }

  (removed, kept)
}

// The claims above are written in terms of these definitions.

// Whether `removed` is just what an edit removes, and it spares every other entry but those in
// `kept`.
spec fn Spans.are_reached_by(
  self,
  change: Edit<P>,
  removed: [Entry<K, P>],
  kept: [Stub<P>],
) -> Bool {
  @are_dropped_by(change, removed)
    and @has_slots(kept)
    and @holds_in_order(@with_keys(kept))
    and (every stub in kept { not change.drops(stub.span) })
    and every other: Entry<K, P> {
      if @leaves_out(other, removed, kept) { @is_spared(other.span, change, @with_keys(kept)) }
    }
}

// Whether an edit that reaches these entries can pass over a stored span. It stays as it is, and so
// does its arrival, since none of them is identical to it and no other span becomes so.
spec fn Spans.is_spared(self, span: Span<P>, change: Edit<P>, reached: [Entry<K, P>]) -> Bool {
  (change.is_in_place or span.end <= change.replaced.start)
    and not change.drops(span)
    and change.turns(span, span)
    and (every entry in reached { entry.span != span })
    and every entry: Entry<K, P> {
      if @holds(entry) and not change.drops(entry.span) and change.turns(entry.span, span) {
        entry.span == span
      }
    }
}

// Whether `removed` has the reached entries that an edit removes and `kept` the rest, each in
// order.
spec fn Spans.are_sorted_out(
  self,
  change: Edit<P>,
  reached: [Entry<K, P>],
  removed: [Entry<K, P>],
  kept: [Stub<P>],
) -> Bool {
  @has_slots(kept)
    and @holds_in_order(removed)
    and @holds_in_order(@with_keys(kept))
    and every entry: Entry<K, P> {
      removed.has(entry) == (reached.has(entry) and change.drops(entry.span))
        and @with_keys(kept).has(entry) == (reached.has(entry) and not change.drops(entry.span))
    }
}

// Whether these are the entries before `end` that an edit drops, or else those that it doesn't.
spec fn are_chosen_from<K: Key + Copy + Owned, P: Ordered + Copy + Owned>(
  chosen: [Entry<K, P>],
  reached: [Entry<K, P>],
  end: Int,
  change: Edit<P>,
  are_dropped: Bool,
) -> Bool {
  0 <= end <= reached.size
    and search_tree.is_in_order(chosen)
    and (every entry in chosen {
      change.drops(entry.span) == are_dropped and any at in 0..end { identical(reached[at], entry) }
    })
    and every at in 0..end {
      if change.drops(reached[at].span) == are_dropped { chosen.has(reached[at]) }
    }
}

// The rest are lemmas. following.stet says why they're so small.

proof fn one_more_is_chosen<K: Key + Copy + Owned, P: Ordered + Copy + Owned>(
  chosen: [Entry<K, P>],
  reached: [Entry<K, P>],
  at: Int,
  change: Edit<P>,
  are_dropped: Bool,
) {
  require search_tree.is_in_order(reached) and at < reached.size
  require are_chosen_from(chosen, reached, at, change, are_dropped)
  claim if change.drops(reached[at].span) == are_dropped {
    are_chosen_from(chosen + [reached[at]], reached, at + 1, change, are_dropped)
  } else {
    are_chosen_from(chosen, reached, at + 1, change, are_dropped)
  }
}

proof fn Spans.the_rest_are_spared(
  self,
  change: Edit<P>,
  reached: [Entry<K, P>],
  removed: [Entry<K, P>],
  kept: [Stub<P>],
) {
  require @holds_in_order(reached) and @are_sorted_out(change, reached, removed, kept)
  require every other: Entry<K, P> {
    if @holds(other) and not reached.has(other) { @is_spared(other.span, change, reached) }
  }

  claim @are_reached_by(change, removed, kept)
}
