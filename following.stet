// How a collection follows an edit. It finds the entries that the edit reaches, has edits.stet work
// out their new spans, and only then changes anything. An edit keeps the outline order, so the
// entries are changed where they are in the tree.

part of spans

// Returns the entries that an edit removes, and then those that it may change, each in order.
fn Spans.reached_by(self, change: Edit<P>) -> (List<Entry<K, P>>, List<Entry<K, P>>) {
  claim if @is_valid() and change.has_good_end() { @are_reached_by(change, result.0, result.1) }

  start = change.replaced.start
  var earlier = List<Entry<K, P>>(), later = List<Entry<K, P>>()
  @tree.collect_matches(@earlier_spans_reached_by(change), edit earlier)
  @tree.collect_from(start, edit later)
  removed = later.filter(entry => change.removes(entry.span))
  later.retain(entry => not change.removes(entry.span))
  (removed, earlier + later)
}

// Of the spans that start before an edit, it reaches those that run across its start. Any number
// may end just there, so those are left out unless they grow or may have to trade arrivals.
fn Spans.earlier_spans_reached_by(self, change: Edit<P>) -> Query<K, P> {
  start = change.replaced.start
  if change.move_end(start) != start { return :up_to(start) }
  innermost = @tree.last_match(:across(start)) else return :across(start)
  if change.replaced.end < innermost.span.end or change.move_end(innermost.span.end) != start {
    return :across(start)
  }

  // The innermost is trimmed, and so becomes identical to any span that covers just what it keeps.
  (kept, _) = innermost.span.split_at(start)
  :covering(kept)
}

// Does what reached_by does, for an edit that moves no later position. That only changes the spans
// which it removes or crosses, and those that the innermost crossed ones become identical to.
fn Spans.reached_in_place_by(self, change: Edit<P>) -> (List<Entry<K, P>>, List<Entry<K, P>>) {
  replaced = change.replaced
  var earlier = List<Entry<K, P>>(), inside = List<Entry<K, P>>(), twins = List<Entry<K, P>>()
  if @crossed_at_start(replaced) is some(crossed) {
    (kept, _) = crossed.span.split_at(replaced.start)
    @tree.collect_matches_after(@smallest_covering(replaced)?.span, :covering(kept), edit earlier)
  }

  @tree.collect_matches_after(replaced, :before(replaced.end), edit inside)
  if @crossed_at_end(replaced) is some(crossed) {
    (_, kept) = crossed.span.split_at(replaced.end)
    @tree.collect_matches_after(crossed.span, :covering(kept), edit twins)
  }

  removed = inside.filter(entry => change.removes(entry.span))
  inside.retain(entry => not change.removes(entry.span))
  (removed, earlier + inside + twins)
}

// Carries out an edit whose outcome is known, so that nothing can fail midway. Each kept entry gets
// the span at its index. Only the claims read `change`, but making it ProofOnly would have each
// user's release try these proofs for their own types, which takes minutes.
fn Spans.store(
  edit self,
  removed: [Entry<K, P>],
  kept: [Entry<K, P>],
  spans: [Span<P>],
  change: Edit<P>,
) {
  spec is_ready = (old self).is_valid()
    and change.has_good_end()
    and (old self).are_reached_by(change, removed, kept)
    and change.turns_all(kept.map(entry => entry.span), spans)

  require kept.size == spans.size
  claim before search_tree.broken(_) { not is_ready }
  claim if is_ready { @is_valid() }
  claim if is_ready { @has_followed(old self, change) }
  claim if is_ready { @nests_like(old self) }
  claim if is_ready { @has_arrivals_of(old self) }
  claim if is_ready {
    every at, entry in kept { @get(entry.key)?.span == spans[at] }
  }

  var moved = List.filled_by(kept.size, at => Entry { ..kept[at], span: spans[at] })

  // Each moved span lies as it did to the others that move, and to those that stay.
  prove if is_ready {
    every i in 0..kept.size {
      every j in 0..kept.size {
        edits.lie_alike(kept[i].span, moved[i].span, kept[j].span, moved[j].span)
      }
    }
  }

  prove every other: Entry<K, P> {
    if is_ready and @holds(other) and not removed.has(other) and not kept.has(other) {
      every at, entry in kept {
        edits.lie_alike(other.span, other.span, entry.span, moved[at].span)
          and other.span != moved[at].span
      }
    }
  }

  prove if is_ready { are_ready_to_trade(moved) }
  spec untraded = moved
  trade_arrivals(edit moved)
  @remove_all(removed)
  prove if is_ready { @tree.has_places_for(kept, moved) }
  @substitute(kept, moved)
  prove if is_ready {
    every at, entry in kept {
      @get(entry.key) == moved[at] and (old self).get(entry.key) == entry
    }
  }

  // These steps spare a user's release a long search, and text positions need them.
  prove if is_ready { @is_made_from(old self, kept, moved) }
  prove if is_ready { @lies_like(old self) }
  proof if is_ready { @nesting_survives(old self) }
  prove every entry: Entry<K, P> {
    if is_ready and @holds(entry) { @has_twins_arrival(entry, old self) }
  } by {
    @arrival_survives(old self, entry, kept, untraded)
  }

  prove every a: Entry<K, P> {
    if is_ready and @holds(a) { a.arrival < @next_arrival }
  } by {
    @arrivals_stay_distinct(old self, a, a)
  }

  prove every a: Entry<K, P> {
    every b: Entry<K, P> {
      if is_ready and @holds(a) and @holds(b) and a.arrival == b.arrival { a.span == b.span }
    }
  } by {
    @arrivals_stay_distinct(old self, a, b)
  }
}

// Puts each entry of `after` in the place of the stored one that's at the same index of `before`.
fn Spans.substitute(edit self, before: [Entry<K, P>], after: [Entry<K, P>]) {
  spec is_ready = (old self).is_valid() and (old self).tree.has_places_for(before, after)

  require before.size == after.size
  claim before search_tree.broken(_) { not is_ready }
  claim if is_ready { @tree.is_valid() and @tree.count() == @by_key.size }
  claim if is_ready {
    every entry: Entry<K, P> { @tree.has(entry) == @holds(entry) }
  }

  claim if is_ready {
    every key, entry in @by_key { entry.key == key }
  }

  claim if is_ready {
    every entry: Entry<K, P> {
      @holds(entry) == (after.has(entry) or ((old self).holds(entry) and not before.has(entry)))
    }
  }

  proof if is_ready { @tree.stays_shallow() }
  @tree.substitute(before, after)
  for at, entry in after {
    invariant @by_key.size == (old self).size()
    invariant every key: K { @by_key.has(key) == (old self).has(key) }
    invariant if is_ready {
      every key, stored in @by_key { stored.key == key }
    }

    invariant if is_ready {
      every other: Entry<K, P> {
        @holds(other)
          == (after[..at].has(other) or ((old self).holds(other) and not before[..at].has(other)))
      }
    }

    edit stored = @by_key.get(entry.key) else search_tree.broken("the map has the tree's keys")
    stored.move_to(entry)
  }
}

// With a loop for each part, this is a third quicker than calling `remove` on each entry.
fn Spans.remove_all(edit self, removed: [Entry<K, P>]) {
  spec is_ready = (old self).is_valid() and (old self).holds_in_order(removed)

  claim never panics except ["deep recursion", search_tree.broken]
  claim before search_tree.broken(_) { not is_ready }
  claim if is_ready { @is_valid() }
  claim if is_ready {
    every entry: Entry<K, P> {
      @holds(entry) == ((old self).holds(entry) and not removed.has(entry))
    }
  }

  proof if is_ready { @tree.stays_shallow() }
  for at, entry in removed {
    invariant if is_ready {
      @tree.can_be_edited() and @tree.count() == (old self).size() - at
    }

    invariant if is_ready {
      every other: Entry<K, P> {
        @tree.has(other) == ((old self).holds(other) and not removed[..at].has(other))
      }
    }

    @tree.remove(entry)
  }

  for at, entry in removed {
    invariant if is_ready { @by_key.size == (old self).size() - at }
    invariant if is_ready {
      every key, stored in @by_key { (old self).get(key) == stored }
    }

    invariant if is_ready {
      every other: Entry<K, P> {
        @holds(other) == ((old self).holds(other) and not removed[..at].has(other))
      }
    }

    @by_key.swap_remove(entry.key)
  }
}

// Sorts the arrivals in each run of identical spans, so that they nest in the order of the list.
fn trade_arrivals<K: Key + Copy + Owned, P: Ordered + Copy + Owned>(edit entries: [Entry<K, P>]) {
  spec is_ready = are_ready_to_trade(old entries)

  claim have_traded(entries, old entries)
  claim if is_ready { search_tree.is_in_order(entries) }

  var first = 0
  for last in 0..entries.size {
    invariant 0 <= first <= last and have_traded(entries, old entries)
    invariant every at in first..entries.size { entries[at].arrival == (old entries)[at].arrival }
    invariant every at in first..min(last + 1, entries.size) {
      (old entries)[at].span == (old entries)[first].span
    }

    invariant first == 0
      or first == entries.size
      or (old entries)[first - 1].span != (old entries)[first].span
    invariant if last == entries.size { first == last }
    invariant if is_ready {
      every j in 0..first {
        every i in 0..j { entries[i].precedes(entries[j]) }
      }
    }

    if last + 1 < entries.size and entries[last + 1].span == entries[last].span { continue }
    if first < last { sort_arrivals(edit entries[first..last + 1]) }
    first = last + 1
  }
}

fn sort_arrivals<K: Key + Copy + Owned, P: Ordered + Copy + Owned>(edit twins: [Entry<K, P>]) {
  claim every at, entry in twins {
    entry.key == (old twins)[at].key and entry.span == (old twins)[at].span
  }

  claim every entry in twins {
    any was in old twins { was.arrival == entry.arrival }
  }

  claim if differ_in_arrival(old twins) {
    every j in 0..twins.size {
      every i in 0..j { twins[i].arrival < twins[j].arrival }
    }
  }

  arrivals = twins.map(entry => entry.arrival).sorted()
  for at, arrival in arrivals {
    invariant every i in 0..at { twins[i].arrival == arrivals[i] }

    twins[at].arrival = arrival
  }
}

// The claims about edits are written in terms of these definitions.

// Whether an edit has removed just the spans that it should, and moved each of the others.
internal spec fn Spans.has_followed(self, before: Spans<K, P>, change: Edit<P>) -> Bool {
  every key: K {
    if before.get(key) is some(was) and not change.drops(was.span) {
      @get(key) is some(now) and change.turns(was.span, now.span)
    } else {
      not @has(key)
    }
  }
}

// Whether these are just the stored entries that an edit removes, in order.
internal spec fn Spans.are_dropped_by(self, change: Edit<P>, removed: [Entry<K, P>]) -> Bool {
  search_tree.is_in_order(removed) and every entry: Entry<K, P> {
    removed.has(entry) == (@holds(entry) and change.drops(entry.span))
  }
}

// Whether a stored span starts or ends at a position that's beyond the replaced span's end.
pub spec fn Spans.has_later(self, replaced: Span<P>, position: P) -> Bool {
  replaced.end < position and any entry: Entry<K, P> {
    @holds(entry) and (entry.span.start == position or entry.span.end == position)
  }
}

// Whether any two of the spans that are left lie as they did, one above or to the left of the
// other.
pub spec fn Spans.nests_like(self, before: Spans<K, P>) -> Bool {
  every first: K {
    every second: K {
      if @get(first) is some(a)
          and @get(second) is some(b)
          and before.get(first) is some(old_a)
          and before.get(second) is some(old_b) {
        a.is_above(b) == old_a.is_above(old_b) and a.is_left_of(b) == old_a.is_left_of(old_b)
      }
    }
  }
}

// Whether each span has the arrival that it had, or that of one which is now identical to it.
pub spec fn Spans.has_arrivals_of(self, before: Spans<K, P>) -> Bool {
  every entry: Entry<K, P> {
    if @holds(entry) { @has_twins_arrival(entry, before) }
  }
}

spec fn Spans.has_twins_arrival(self, entry: Entry<K, P>, before: Spans<K, P>) -> Bool {
  opaque

  any was: Entry<K, P> {
    before.holds(was) and was.arrival == entry.arrival and @get(was.key)?.span == entry.span
  }
}

spec fn Spans.holds_in_order(self, entries: [Entry<K, P>]) -> Bool {
  search_tree.is_in_order(entries) and every entry in entries { @holds(entry) }
}

// Whether an edit needn't touch any entry but these: each of the others stays as it is, and no span
// becomes identical to it.
spec fn Spans.are_reached_by(
  self,
  change: Edit<P>,
  removed: [Entry<K, P>],
  kept: [Entry<K, P>],
) -> Bool {
  @are_dropped_by(change, removed)
    and @holds_in_order(kept)
    and (every entry in kept { not change.drops(entry.span) })
    and every other: Entry<K, P> {
      if @holds(other) and not removed.has(other) and not kept.has(other) {
        other.span.start < change.replaced.start
          and other.span.end <= change.replaced.start
          and change.turns(other.span, other.span)
          and every entry in kept { not change.turns(entry.span, other.span) }
      }
    }
}

// Whether the entries would be in order, if those with identical spans had rising arrivals.
spec fn are_ready_to_trade<K: Key + Copy + Owned, P: Ordered + Copy + Owned>(
  entries: [Entry<K, P>],
) -> Bool {
  differ_in_arrival(entries) and every j in 0..entries.size {
    every i in 0..j {
      entries[i].span.start < entries[j].span.start
        or (entries[i].span.start == entries[j].span.start
          and entries[j].span.end <= entries[i].span.end)
    }
  }
}

spec fn differ_in_arrival<K: Key + Copy + Owned, P: Ordered + Copy + Owned>(
  entries: [Entry<K, P>],
) -> Bool {
  every j in 0..entries.size {
    every i in 0..j { entries[i].arrival != entries[j].arrival }
  }
}

// Whether each entry has kept its key and span, and has the arrival of one with the same span.
spec fn have_traded<K: Key + Copy + Owned, P: Ordered + Copy + Owned>(
  entries: [Entry<K, P>],
  before: [Entry<K, P>],
) -> Bool {
  entries.size == before.size and every at, entry in entries {
    entry.key == before[at].key and entry.span == before[at].span and has_twin_in(entry, before)
  }
}

spec fn has_twin_in<K: Key + Copy + Owned, P: Ordered + Copy + Owned>(
  entry: Entry<K, P>,
  entries: [Entry<K, P>],
) -> Bool {
  opaque

  any twin in entries { twin.span == entry.span and twin.arrival == entry.arrival }
}

// Whether each entry is one of `moved`, in the place of its old self in `kept`, or else is as it
// was.
spec fn Spans.is_made_from(
  self,
  before: Spans<K, P>,
  kept: [Entry<K, P>],
  moved: [Entry<K, P>],
) -> Bool {
  kept.size == moved.size
    and (every at, was in kept {
      before.holds(was) and @holds(moved[at]) and moved[at].key == was.key
    })
    and every entry: Entry<K, P> {
      if @holds(entry) {
        moved.has(entry) or (before.holds(entry) and not kept.has(entry))
      }
    }
}

// Whether any two entries are in the order that they were, and their spans lie as they did.
spec fn Spans.lies_like(self, before: Spans<K, P>) -> Bool {
  every a: Entry<K, P> {
    every b: Entry<K, P> {
      if @holds(a) and @holds(b) {
        before.get(a.key) is some(old_a)
          and before.get(b.key) is some(old_b)
          and edits.lie_alike(old_a.span, a.span, old_b.span, b.span)
          and if old_a.precedes(old_b) { a.precedes(b) }
      }
    }
  }
}

proof fn Spans.nesting_survives(self, before: Spans<K, P>) {
  require before.is_valid()
    and @lies_like(before)
    and every key, entry in @by_key { entry.key == key }
  claim @nests() and @nests_like(before)
}

// `untraded` is `moved` as it was before the arrivals were traded.
proof fn Spans.arrival_survives(
  self,
  before: Spans<K, P>,
  entry: Entry<K, P>,
  kept: [Entry<K, P>],
  untraded: [Entry<K, P>],
) {
  require @holds(entry) and (before.holds(entry) or has_twin_in(entry, untraded))
  require kept.size == untraded.size and every at, was in kept {
    before.holds(was)
      and was.arrival == untraded[at].arrival
      and @get(was.key)?.span == untraded[at].span
  }

  claim @has_twins_arrival(entry, before)
}

proof fn Spans.arrivals_stay_distinct(self, before: Spans<K, P>, a: Entry<K, P>, b: Entry<K, P>) {
  require before.has_distinct_arrivals() and before.map_and_tree_agree()
  require @has_twins_arrival(a, before) and @has_twins_arrival(b, before)
  claim a.arrival < before.next_arrival
  claim if a.arrival == b.arrival { a.span == b.span }
}
