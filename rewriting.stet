// How edits and appends change many entries at once, in the tree and in the map. Keys may be large,
// so this works on stubs, which find their entries by slot.

part of spans

// Returns a table of slots, indexed by arrival, to find this many entries with. That takes a pass
// over them all, so it's left empty if there are few to find. It wraps around once there have been
// many more arrivals than there are entries, and then some overwrite each other's slots.
fn Spans.guess_slots(self, wanted: Size) -> List<Int> {
  if wanted <= @size() / 4 { return [] }
  var guesses = List.filled(max(1, min(@next_arrival, 8 * @size() + 1)), 0)
  for slot in 0..@size() {
    guesses[wrapped(@by_key.value_at(slot).arrival, guesses.size)] = slot
  }

  guesses
}

// Most arrivals are in range already, and dividing is slow.
fn wrapped(arrival: Int, size: Size) -> Int {
  require size > 0

  if 0 <= arrival < size { arrival } else { arrival.floor_mod(size) }
}

// Only reads the entry's key if there's no guess for it, or a wrong one.
fn Spans.stub_of(self, entry: Entry<K, P>, guesses: [Int]) -> Stub<P> {
  claim before search_tree.broken(_) { not @holds(entry) }
  claim if @is_valid() and @holds(entry) {
    0 <= result.slot < @size() and identical(@with_key(result), entry)
  }

  guess = if guesses.is_empty() { -1 } else { guesses[wrapped(entry.arrival, guesses.size)] }
  slot = if 0 <= guess < @size() and @by_key.value_at(guess).arrival == entry.arrival {
    guess
  } else {
    @by_key.position(entry.key) else search_tree.broken("the map has the tree's keys")
  }

  Stub { slot, span: entry.span, arrival: entry.arrival }
}

// Removes some entries, and moves each one in `before` to the span and arrival that are at the same
// index of `after`.
fn Spans.rewrite(edit self, removed: [Entry<K, P>], before: [Stub<P>], after: [Stub<P>]) {
  spec is_ready = (old self).is_valid() and (old self).can_rewrite(removed, before, after)

  require before.size == after.size
  claim never panics except ["deep recursion", search_tree.broken]
  claim before search_tree.broken(_) { not is_ready }
  claim if is_ready { @tree.is_valid() and @tree.count() == @by_key.size }
  claim if is_ready {
    every entry: Entry<K, P> { @tree.has(entry) == @holds(entry) }
  }

  claim if is_ready { @is_made_from(old self, removed, before, after) }

  proof if is_ready { @tree.stays_shallow() }
  @tree.remove_all(removed)
  proof if is_ready { (old self).stubs_match(before) }
  prove if is_ready { @tree.has_places_for(before, after) }
  spec pruned = @tree
  @tree.substitute(before, after)

  // A removal changes another entry's slot, so in the map the moves come first.
  @move_in_map(after)
  spec shifted = @by_key
  @remove_from_map(removed)
  proof if is_ready { @map_is_remade(old self, shifted, removed, before, after) }
  prove every entry: Entry<K, P> {
    if is_ready { @holds(entry) == pruned.turns_into(entry, before, after) }
  } by {
    @holds_as_tree_does(entry, old self, pruned, removed, before, after)
  }
}

fn Spans.move_in_map(edit self, after: [Stub<P>]) {
  spec is_ready = (old self).has_slots(after) and differ_in_slot(after)

  claim never panics except [search_tree.broken]
  claim before search_tree.broken(_) { not is_ready }
  claim @size() == (old self).size()
  claim if is_ready { has_moved(@by_key, (old self).by_key, after) }

  for at, stub in after {
    invariant @size() == (old self).size()
    invariant every slot in 0..@size() { @by_key.key_at(slot) == (old self).by_key.key_at(slot) }
    invariant if is_ready { has_moved(@by_key, (old self).by_key, after[..at]) }

    if not 0 <= stub.slot < @size() { search_tree.broken("a stub has a slot") }
    @by_key.value_at(stub.slot).move_to(stub)
  }
}

fn Spans.remove_from_map(edit self, removed: [Entry<K, P>]) {
  spec is_ready = (every entry in removed { (old self).has(entry.key) }) and differ_in_key(removed)

  claim if is_ready { @size() == (old self).size() - removed.size }
  claim every entry in removed { not @has(entry.key) }
  claim every key: K {
    has_key(removed, key) or identical(@by_key.get(key), (old self).by_key.get(key))
  }

  for at, entry in removed {
    invariant every key: K {
      has_key(removed[..at], key) or identical(@by_key.get(key), (old self).by_key.get(key))
    }

    @by_key.swap_remove(entry.key)
  }
}

// The claims above are written in terms of these definitions.

spec fn Spans.has_slots(self, stubs: [Stub<P>]) -> Bool {
  every stub in stubs { 0 <= stub.slot < @size() }
}

// The entry that a stub stands for.
spec fn Spans.with_key(self, stub: Stub<P>) -> Entry<K, P> {
  require 0 <= stub.slot < @size()

  Entry<K, P> { key: @by_key.key_at(stub.slot), span: stub.span, arrival: stub.arrival }
}

spec fn Spans.with_keys(self, stubs: [Stub<P>]) -> [Entry<K, P>] {
  require @has_slots(stubs)

  stubs.map(stub => @with_key(stub))
}

spec fn Spans.are_stubs_of(self, stubs: [Stub<P>], entries: [Entry<K, P>]) -> Bool {
  stubs.size == entries.size and every at, stub in stubs {
    0 <= stub.slot < @size() and identical(@with_key(stub), entries[at])
  }
}

spec fn has_key<K: Key + Copy + Owned, P: Ordered + Copy + Owned>(
  entries: [Entry<K, P>],
  key: K,
) -> Bool {
  any entry in entries { entry.key == key }
}

spec fn differ_in_key<K: Key + Copy + Owned, P: Ordered + Copy + Owned>(
  entries: [Entry<K, P>],
) -> Bool {
  every j in 0..entries.size {
    every i in 0..j { entries[i].key != entries[j].key }
  }
}

spec fn differ_in_slot<P: Ordered + Copy + Owned>(stubs: [Stub<P>]) -> Bool {
  every j in 0..stubs.size {
    every i in 0..j { stubs[i].slot != stubs[j].slot }
  }
}

// Whether the entries in these stubs' slots have moved to them, and nothing else has changed.
spec fn has_moved<K: Key + Copy + Owned, P: Ordered + Copy + Owned>(
  now: Map<K, Entry<K, P>>,
  was: Map<K, Entry<K, P>>,
  stubs: [Stub<P>],
) -> Bool {
  (every stub in stubs {
    0 <= stub.slot < was.size
      and identical(now.get(was.key_at(stub.slot)), was.value_at(stub.slot).moved_to(stub))
  })
    and every key: K {
      identical(now.get(key), was.get(key))
        or any stub in stubs { 0 <= stub.slot < was.size and was.key_at(stub.slot) == key }
    }
}

// Whether these are different stored entries, and each that moves still belongs where it was.
spec fn Spans.can_rewrite(
  self,
  removed: [Entry<K, P>],
  before: [Stub<P>],
  after: [Stub<P>],
) -> Bool {
  @has_slots(before)
    and @holds_in_order(removed)
    and @holds_in_order(@with_keys(before))
    and (every entry in @with_keys(before) { not removed.has(entry) })
    and @keeps_order(removed, before, after)
    and every at, stub in after { stub.slot == before[at].slot }
}

// Whether the entries that move stay in order, among themselves and among those that don't.
spec fn Spans.keeps_order(
  self,
  removed: [Entry<K, P>],
  before: [Stub<P>],
  after: [Stub<P>],
) -> Bool {
  before.size == after.size
    and search_tree.stubs_are_in_order(before)
    and search_tree.stubs_are_in_order(after)
    and every other: Entry<K, P> {
      if @leaves_out(other, removed, before) {
        every at, stub in before {
          if other.precedes(stub) {
            other.precedes(after[at])
          } else {
            stub.precedes(other) and after[at].precedes(other)
          }
        }
      }
    }
}

// Whether the removed entries have gone, those in `before` are now as in `after`, and the rest are
// as they were.
spec fn Spans.is_made_from(
  self,
  was: Spans<K, P>,
  removed: [Entry<K, P>],
  before: [Stub<P>],
  after: [Stub<P>],
) -> Bool {
  if not (was.has_slots(before) and before.size == after.size) { return false }
  kept = was.with_keys(before)
  (every entry in removed { not @has(entry.key) })
    and (every at, entry in kept { identical(@by_key.get(entry.key), entry.moved_to(after[at])) })
    and every key: K {
      has_key(removed, key)
        or has_key(kept, key)
        or identical(@by_key.get(key), was.by_key.get(key))
    }
}

// Whether a stored entry is neither removed nor kept.
spec fn Spans.leaves_out(
  self,
  entry: Entry<K, P>,
  removed: [Entry<K, P>],
  kept: [Stub<P>],
) -> Bool {
  @has_slots(kept) and @holds(entry) and not removed.has(entry) and not @with_keys(kept).has(entry)
}

// Whether each kept entry's new span lies as the old one did, to the others that move and to those
// that stay.
spec fn Spans.keeps_shape(self, removed: [Entry<K, P>], kept: [Stub<P>], moved: [Stub<P>]) -> Bool {
  kept.size == moved.size
    and (every j in 0..kept.size {
      every i in 0..j {
        edits.lie_alike(kept[i].span, moved[i].span, kept[j].span, moved[j].span)
      }
    })
    and every other: Entry<K, P> {
      if @leaves_out(other, removed, kept) {
        every at, stub in kept {
          if other.precedes(stub) {
            edits.lie_alike(other.span, other.span, stub.span, moved[at].span)
          } else {
            edits.lie_alike(stub.span, moved[at].span, other.span, other.span)
          }
        }
      }
    }
}

// Whether the entry with this key, if there is one, was left as it was or is one that moved.
spec fn Spans.has_origin(
  self,
  key: K,
  was: Spans<K, P>,
  removed: [Entry<K, P>],
  kept: [Stub<P>],
  moved: [Stub<P>],
) -> Bool {
  now = @get(key) else return true
  earlier = was.get(key) else return false
  now.key == key
    and ((was.leaves_out(earlier, removed, kept) and identical(now, earlier))
      or any at in 0..min(kept.size, moved.size) {
        earlier.is_at(kept[at]) and now.is_at(moved[at])
      })
}

// Whether the entries with these keys, if the first came before the second, still lie as they did.
spec fn Spans.lie_as_in(self, was: Spans<K, P>, first: K, second: K) -> Bool {
  a = @get(first) else return true
  b = @get(second) else return true
  was.get(first) is some(old_a)
    and was.get(second) is some(old_b)
    and if old_a.precedes(old_b) {
      a.precedes(b) and edits.lie_alike(old_a.span, a.span, old_b.span, b.span)
    }
}

// The rest are lemmas. following.stet says why they're so small.

// `shifted` is the map as it was after the moves.
proof fn Spans.map_is_remade(
  self,
  was: Spans<K, P>,
  shifted: Map<K, Entry<K, P>>,
  removed: [Entry<K, P>],
  before: [Stub<P>],
  after: [Stub<P>],
) {
  require was.is_valid() and was.can_rewrite(removed, before, after)
  require has_moved(shifted, was.by_key, after) and every entry in removed { not @has(entry.key) }
  require every key: K {
    has_key(removed, key) or identical(@by_key.get(key), shifted.get(key))
  }

  claim @is_made_from(was, removed, before, after)

  prove every at, stub in after {
    was.by_key.key_at(stub.slot) == was.with_keys(before)[at].key
  }

  prove every key: K {
    has_key(was.with_keys(before), key) or identical(shifted.get(key), was.by_key.get(key))
  }

  prove every entry in was.with_keys(before) { not has_key(removed, entry.key) }
}

// `pruned` is the tree as it was after the removals.
proof fn Spans.holds_as_tree_does(
  self,
  entry: Entry<K, P>,
  was: Spans<K, P>,
  pruned: Tree<K, P>,
  removed: [Entry<K, P>],
  before: [Stub<P>],
  after: [Stub<P>],
) {
  require was.is_valid() and was.can_rewrite(removed, before, after)
  require @is_made_from(was, removed, before, after)
  require every other: Entry<K, P> {
    pruned.has(other) == (was.holds(other) and not removed.has(other))
  }

  claim @holds(entry) == pruned.turns_into(entry, before, after)

  // An entry was left alone or is one that moved, in the map and in the tree alike.
  was.stubs_match(before)
  @origin_is_known(entry.key, was, removed, before, after)
  prove if pruned.has(entry) and not entry.is_among(before) { @holds(entry) }
  prove every at in 0..before.size {
    if entry.is_at(after[at]) and pruned.has(entry.moved_to(before[at])) { @holds(entry) }
  } by {
    prove was.holds(was.with_keys(before)[at]) and was.holds(entry.moved_to(before[at]))
    prove was.with_keys(before)[at].key == entry.key
  }

  prove every at in 0..before.size {
    if was.get(entry.key) is some(earlier) and earlier.is_at(before[at]) {
      pruned.has(entry.moved_to(before[at]))
    }
  }

  prove if @holds(entry) { pruned.turns_into(entry, before, after) }
}

proof fn Spans.stubs_match(self, before: [Stub<P>]) {
  require @is_valid() and @has_slots(before) and @holds_in_order(@with_keys(before))
  claim search_tree.stubs_are_in_order(before) and differ_in_slot(before)
  claim every entry: Entry<K, P> {
    if @holds(entry) { entry.is_among(before) == @with_keys(before).has(entry) }
  }
}

proof fn Spans.nesting_survives(
  self,
  was: Spans<K, P>,
  removed: [Entry<K, P>],
  kept: [Stub<P>],
  moved: [Stub<P>],
) {
  require was.is_valid() and was.keeps_shape(removed, kept, moved)
  require was.can_rewrite(removed, kept, moved) and @is_made_from(was, removed, kept, moved)
  claim every key, entry in @by_key { entry.key == key and was.has(key) }
  claim @nests() and @nests_like(was)

  prove every key: K { @has_origin(key, was, removed, kept, moved) } by {
    @origin_is_known(key, was, removed, kept, moved)
  }

  // Whether both moved, one did or neither, any two lie as they did.
  prove every first: K {
    every second: K { @lie_as_in(was, first, second) }
  } by {
    @pair_lies_alike(first, second, was, removed, kept, moved)
  }

  @order_decides_nesting(was)
}

proof fn Spans.origin_is_known(
  self,
  key: K,
  was: Spans<K, P>,
  removed: [Entry<K, P>],
  kept: [Stub<P>],
  moved: [Stub<P>],
) {
  require was.is_valid() and was.can_rewrite(removed, kept, moved)
  require @is_made_from(was, removed, kept, moved)
  claim @has_origin(key, was, removed, kept, moved)
}

proof fn Spans.pair_lies_alike(
  self,
  first: K,
  second: K,
  was: Spans<K, P>,
  removed: [Entry<K, P>],
  kept: [Stub<P>],
  moved: [Stub<P>],
) {
  require was.keeps_shape(removed, kept, moved) and was.keeps_order(removed, kept, moved)
  require @has_origin(first, was, removed, kept, moved)
  require @has_origin(second, was, removed, kept, moved)
  claim @lie_as_in(was, first, second)
}

proof fn Spans.order_decides_nesting(self, was: Spans<K, P>) {
  require was.nests() and was.has_distinct_arrivals()
  require every key, entry in was.by_key { entry.key == key }
  require every first: K {
    every second: K { @lie_as_in(was, first, second) }
  }

  claim @nests_like(was)
  claim @nests()

  prove every first: K {
    every second: K {
      if first != second and was.get(first) is some(a) and was.get(second) is some(b) {
        not a.span.crosses(b.span) and (a.precedes(b) or b.precedes(a))
      }
    }
  }
}

proof fn Spans.join_in_order(self, first: [Entry<K, P>], second: [Entry<K, P>]) {
  require search_tree.is_in_order(first) and search_tree.is_in_order(second)
  require every a in first {
    @holds(a) and every b in second { a.precedes(b) }
  }

  require every b in second { @holds(b) }
  claim @holds_in_order(first + second)
  claim every entry: Entry<K, P> {
    (first + second).has(entry) == (first.has(entry) or second.has(entry))
  }
}
