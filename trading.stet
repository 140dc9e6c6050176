// Identical spans nest by arrival. An edit can make a span identical to one inside it that arrived
// earlier, so they trade arrivals to keep their nesting. Here, identical spans are called twins.

part of spans

// Sorts the arrivals in each run of identical spans, so that they nest in the order of the list.
fn trade_arrivals<P: Ordered + Copy + Owned>(edit stubs: [Stub<P>]) {
  spec is_ready = are_ready_to_trade(old stubs)

  claim have_traded(stubs, old stubs)
  claim if is_ready { search_tree.stubs_are_in_order(stubs) }

  var first = 0
  for last in 0..stubs.size {
    invariant 0 <= first <= last and have_traded(stubs, old stubs)
    invariant every at in first..stubs.size { stubs[at].arrival == (old stubs)[at].arrival }
    invariant every at in first..min(last + 1, stubs.size) {
      (old stubs)[at].span == (old stubs)[first].span
    }

    invariant first == 0
      or first == stubs.size
      or (old stubs)[first - 1].span != (old stubs)[first].span
    invariant if last == stubs.size { first == last }
    invariant if is_ready {
      every j in 0..first {
        every i in 0..j { stubs[i].precedes(stubs[j]) }
      }
    }

    if last + 1 < stubs.size and stubs[last + 1].span == stubs[last].span { continue }
    if first < last { sort_arrivals(edit stubs[first..last + 1]) }
    first = last + 1
  }
}

fn sort_arrivals<P: Ordered + Copy + Owned>(edit twins: [Stub<P>]) {
  claim every at, stub in twins {
    stub.slot == (old twins)[at].slot and stub.span == (old twins)[at].span
  }

  claim every stub in twins {
    any source in old twins { source.arrival == stub.arrival }
  }

  claim if differ_in_arrival(old twins) {
    every j in 0..twins.size {
      every i in 0..j { twins[i].arrival < twins[j].arrival }
    }
  }

  arrivals = twins.map(stub => stub.arrival).sorted()
  for at, arrival in arrivals {
    invariant every i in 0..at { twins[i].arrival == arrivals[i] }

    twins[at].arrival = arrival
  }
}

// The claims about arrivals are written in terms of these definitions.

// Whether each span has the arrival that it had, or that of one which is now identical to it.
pub spec fn Spans.has_arrivals_of(self, before: Spans<K, P>) -> Bool {
  every entry: Entry<K, P> {
    if @holds(entry) { @has_twins_arrival(entry, before) }
  }
}

spec fn Spans.has_twins_arrival(self, entry: Entry<K, P>, before: Spans<K, P>) -> Bool {
  opaque

  any was: Entry<K, P> {
    before.holds(was) and was.arrival == entry.arrival and @get(was.key)?.span == entry.span
  }
}

// Whether the stubs would be in order, if those with identical spans had rising arrivals.
spec fn are_ready_to_trade<P: Ordered + Copy + Owned>(stubs: [Stub<P>]) -> Bool {
  differ_in_arrival(stubs) and every j in 0..stubs.size {
    every i in 0..j {
      stubs[i].span.start < stubs[j].span.start
        or (stubs[i].span.start == stubs[j].span.start and stubs[j].span.end <= stubs[i].span.end)
    }
  }
}

spec fn differ_in_arrival<P: Ordered + Copy + Owned>(stubs: [Stub<P>]) -> Bool {
  every j in 0..stubs.size {
    every i in 0..j { stubs[i].arrival != stubs[j].arrival }
  }
}

// Whether each stub has kept its slot and span, and has the arrival of one with the same span.
spec fn have_traded<P: Ordered + Copy + Owned>(stubs: [Stub<P>], untraded: [Stub<P>]) -> Bool {
  stubs.size == untraded.size and every at, stub in stubs {
    stub.slot == untraded[at].slot
      and stub.span == untraded[at].span
      and has_twin_in(stub.span, stub.arrival, untraded)
  }
}

// Whether one of the stubs has this span and arrival.
spec fn has_twin_in<P: Ordered + Copy + Owned>(
  span: Span<P>,
  arrival: Int,
  stubs: [Stub<P>],
) -> Bool {
  opaque

  any twin in stubs { twin.span == span and twin.arrival == arrival }
}

// The rest are lemmas. following.stet says why they're so small.

// `untraded` is `moved` as it was before the arrivals were traded.
proof fn Spans.arrivals_survive(
  self,
  before: Spans<K, P>,
  removed: [Entry<K, P>],
  kept: [Stub<P>],
  untraded: [Stub<P>],
  moved: [Stub<P>],
) {
  require before.is_valid() and before.can_rewrite(removed, kept, moved)
  require @is_made_from(before, removed, kept, moved) and have_traded(moved, untraded)
  require every at, stub in kept { untraded[at].arrival == stub.arrival }
  require @nests_like(before)
    and every key, entry in @by_key { entry.key == key and before.has(key) }
  claim @has_arrivals_of(before)
  claim @has_distinct_arrivals()
    and every _, entry in @by_key { entry.arrival < before.next_arrival }

  prove every at, source in before.with_keys(kept) {
    before.holds(source)
      and source.arrival == untraded[at].arrival
      and @get(source.key)?.span == untraded[at].span
  }

  // An entry was left alone, or has a twin's arrival.
  prove every entry: Entry<K, P> {
    if @holds(entry) {
      before.holds(entry) or has_twin_in(entry.span, entry.arrival, untraded)
    }
  } by {
    @origin_is_known(entry.key, before, removed, kept, moved)
  }

  // With float positions, a release needs to be shown which entry had it.
  prove every entry: Entry<K, P> {
    if @holds(entry) { @has_twins_arrival(entry, before) }
  } by {
    @twin_is_found(before, entry, before.with_keys(kept), untraded)
  }

  @arrivals_stay_distinct(before)
}

proof fn Spans.twin_is_found(
  self,
  before: Spans<K, P>,
  entry: Entry<K, P>,
  kept_entries: [Entry<K, P>],
  untraded: [Stub<P>],
) {
  require @holds(entry)
    and (before.holds(entry) or has_twin_in(entry.span, entry.arrival, untraded))
  require kept_entries.size == untraded.size and every at, source in kept_entries {
    before.holds(source)
      and source.arrival == untraded[at].arrival
      and @get(source.key)?.span == untraded[at].span
  }

  claim @has_twins_arrival(entry, before)
}

proof fn Spans.arrivals_stay_distinct(self, before: Spans<K, P>) {
  require before.is_valid() and @has_arrivals_of(before) and @nests_like(before)
  require every key, entry in @by_key { entry.key == key and before.has(key) }
  claim every _, entry in @by_key { entry.arrival < before.next_arrival }
  claim @has_distinct_arrivals()

  prove every entry: Entry<K, P> {
    if @holds(entry) { entry.arrival < before.next_arrival }
  }

  prove every a: Entry<K, P> {
    every b: Entry<K, P> {
      if @holds(a) and @holds(b) and a.arrival == b.arrival { a.key == b.key }
    }
  } by {
    @arrival_names_a_span(before, a, b)
    prove before.get(a.key) is some(old_a)
      and before.get(b.key) is some(old_b)
      and before.holds(old_a)
      and before.holds(old_b)
      and not old_a.is_above(old_b)
      and not old_b.is_above(old_a)
      and not old_a.is_left_of(old_b)
      and not old_b.is_left_of(old_a)
  }
}

proof fn Spans.arrival_names_a_span(self, before: Spans<K, P>, a: Entry<K, P>, b: Entry<K, P>) {
  require before.has_distinct_arrivals() and before.map_and_tree_agree()
  require @has_twins_arrival(a, before) and @has_twins_arrival(b, before)
  claim a.arrival < before.next_arrival
  claim if a.arrival == b.arrival { a.span == b.span }
}
