// Identical spans nest by arrival. An edit can make a span identical to one inside it that arrived
// earlier, so they trade arrivals to keep their nesting. Here, identical spans are called twins.

part of spans

// Sorts the arrivals in each run of identical spans, so that they nest in the order of the list.
fn trade_arrivals<K: Key + Copy + Owned, P: Ordered + Copy + Owned>(edit entries: [Entry<K, P>]) {
  spec is_ready = are_ready_to_trade(old entries)

  claim have_traded(entries, old entries)
  claim if is_ready { search_tree.is_in_order(entries) }

  var first = 0
  for last in 0..entries.size {
    invariant 0 <= first <= last and have_traded(entries, old entries)
    invariant every at in first..entries.size { entries[at].arrival == (old entries)[at].arrival }
    invariant every at in first..min(last + 1, entries.size) {
      (old entries)[at].span == (old entries)[first].span
    }

    invariant first == 0
      or first == entries.size
      or (old entries)[first - 1].span != (old entries)[first].span
    invariant if last == entries.size { first == last }
    invariant if is_ready {
      every j in 0..first {
        every i in 0..j { entries[i].precedes(entries[j]) }
      }
    }

    if last + 1 < entries.size and entries[last + 1].span == entries[last].span { continue }
    if first < last { sort_arrivals(edit entries[first..last + 1]) }
    first = last + 1
  }
}

fn sort_arrivals<K: Key + Copy + Owned, P: Ordered + Copy + Owned>(edit twins: [Entry<K, P>]) {
  claim every at, entry in twins {
    entry.key == (old twins)[at].key and entry.span == (old twins)[at].span
  }

  claim every entry in twins {
    any was in old twins { was.arrival == entry.arrival }
  }

  claim if differ_in_arrival(old twins) {
    every j in 0..twins.size {
      every i in 0..j { twins[i].arrival < twins[j].arrival }
    }
  }

  arrivals = twins.map(entry => entry.arrival).sorted()
  for at, arrival in arrivals {
    invariant every i in 0..at { twins[i].arrival == arrivals[i] }

    twins[at].arrival = arrival
  }
}

// The claims about arrivals are written in terms of these definitions.

// Whether each span has the arrival that it had, or that of one which is now identical to it.
pub spec fn Spans.has_arrivals_of(self, before: Spans<K, P>) -> Bool {
  every entry: Entry<K, P> {
    if @holds(entry) { @has_twins_arrival(entry, before) }
  }
}

spec fn Spans.has_twins_arrival(self, entry: Entry<K, P>, before: Spans<K, P>) -> Bool {
  opaque

  any was: Entry<K, P> {
    before.holds(was) and was.arrival == entry.arrival and @get(was.key)?.span == entry.span
  }
}

// Whether the entries would be in order, if those with identical spans had rising arrivals.
spec fn are_ready_to_trade<K: Key + Copy + Owned, P: Ordered + Copy + Owned>(
  entries: [Entry<K, P>],
) -> Bool {
  differ_in_arrival(entries) and every j in 0..entries.size {
    every i in 0..j {
      entries[i].span.start < entries[j].span.start
        or (entries[i].span.start == entries[j].span.start
          and entries[j].span.end <= entries[i].span.end)
    }
  }
}

spec fn differ_in_arrival<K: Key + Copy + Owned, P: Ordered + Copy + Owned>(
  entries: [Entry<K, P>],
) -> Bool {
  every j in 0..entries.size {
    every i in 0..j { entries[i].arrival != entries[j].arrival }
  }
}

// Whether each entry has kept its key and span, and has the arrival of one with the same span.
spec fn have_traded<K: Key + Copy + Owned, P: Ordered + Copy + Owned>(
  entries: [Entry<K, P>],
  before: [Entry<K, P>],
) -> Bool {
  entries.size == before.size and every at, entry in entries {
    entry.key == before[at].key and entry.span == before[at].span and has_twin_in(entry, before)
  }
}

spec fn has_twin_in<K: Key + Copy + Owned, P: Ordered + Copy + Owned, J: Key + Copy + Owned>(
  entry: Entry<K, P>,
  entries: [Entry<J, P>],
) -> Bool {
  opaque

  any twin in entries { twin.span == entry.span and twin.arrival == entry.arrival }
}

// The rest are lemmas. following.stet says why they're so small.

// `untraded` is `moved` as it was before the arrivals were traded.
proof fn Spans.arrivals_survive(
  self,
  was: Spans<K, P>,
  removed: [Entry<K, P>],
  kept: [Stub<P>],
  untraded: [Stub<P>],
  moved: [Stub<P>],
) {
  require was.is_valid() and was.can_rewrite(removed, kept, moved)
  require @is_made_from(was, removed, kept, moved) and have_traded(moved, untraded)
  require every at, stub in kept { untraded[at].arrival == stub.arrival }
  require @nests_like(was) and every key, entry in @by_key { entry.key == key and was.has(key) }
  claim @has_arrivals_of(was)
  claim @has_distinct_arrivals() and every _, entry in @by_key { entry.arrival < was.next_arrival }

  prove every at, source in was.with_keys(kept) {
    was.holds(source)
      and source.arrival == untraded[at].arrival
      and @get(source.key)?.span == untraded[at].span
  }

  // An entry was left alone, or has a twin's arrival.
  prove every entry: Entry<K, P> {
    if @holds(entry) { was.holds(entry) or has_twin_in(entry, untraded) }
  } by {
    @origin_is_known(entry.key, was, removed, kept, moved)
  }

  // With float positions, a release needs to be shown which entry had it.
  prove every entry: Entry<K, P> {
    if @holds(entry) { @has_twins_arrival(entry, was) }
  } by {
    @twin_is_found(was, entry, was.with_keys(kept), untraded)
  }

  @arrivals_stay_distinct(was)
}

proof fn Spans.twin_is_found(
  self,
  was: Spans<K, P>,
  entry: Entry<K, P>,
  kept: [Entry<K, P>],
  untraded: [Stub<P>],
) {
  require @holds(entry) and (was.holds(entry) or has_twin_in(entry, untraded))
  require kept.size == untraded.size and every at, source in kept {
    was.holds(source)
      and source.arrival == untraded[at].arrival
      and @get(source.key)?.span == untraded[at].span
  }

  claim @has_twins_arrival(entry, was)
}

proof fn Spans.arrivals_stay_distinct(self, was: Spans<K, P>) {
  require was.is_valid() and @has_arrivals_of(was) and @nests_like(was)
  require every key, entry in @by_key { entry.key == key and was.has(key) }
  claim every _, entry in @by_key { entry.arrival < was.next_arrival }
  claim @has_distinct_arrivals()

  prove every entry: Entry<K, P> {
    if @holds(entry) { entry.arrival < was.next_arrival }
  }

  prove every a: Entry<K, P> {
    every b: Entry<K, P> {
      if @holds(a) and @holds(b) and a.arrival == b.arrival { a.key == b.key }
    }
  } by {
    @arrival_names_a_span(was, a, b)
    prove was.get(a.key) is some(old_a)
      and was.get(b.key) is some(old_b)
      and was.holds(old_a)
      and was.holds(old_b)
      and not old_a.is_above(old_b)
      and not old_b.is_above(old_a)
      and not old_a.is_left_of(old_b)
      and not old_b.is_left_of(old_a)
  }
}

proof fn Spans.arrival_names_a_span(self, was: Spans<K, P>, a: Entry<K, P>, b: Entry<K, P>) {
  require was.has_distinct_arrivals() and was.map_and_tree_agree()
  require @has_twins_arrival(a, was) and @has_twins_arrival(b, was)
  claim a.arrival < was.next_arrival
  claim if a.arrival == b.arrival { a.span == b.span }
}
