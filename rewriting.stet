// How edits and appends change many entries at once, in the tree and in the map. Keys may be large,
// so this works on stubs, which find their entries by slot.
//
// Here and in the callers, `kept` is the stubs of the entries that are reached and not removed, and
// `moved` is those stubs with their new spans and arrivals. `before` is the old collection.

part of spans

// A table of guesses takes a pass over every entry, though that costs less for each than hashing
// its key would. It's only worth making if more than one entry in this many is to be found.
const entries_per_lookup = 4

// A table has at most this many places for each entry, so that its cost doesn't grow with the
// collection's age. With half as many, a fifth of the guesses were lost after five inserts for each
// span, and hashing those keys could take an edit past its time limit.
const guesses_per_entry = 8

// Returns a table of slots, indexed by arrival, to find this many entries with. It's left empty if
// there are few to find. It wraps around once there have been many more arrivals than there are
// entries, and then some overwrite each other's slots.
fn Spans.guess_slots(self, wanted: Size) -> List<Int> {
  if wanted <= @size() / entries_per_lookup { return [] }
  var guesses = List.filled(max(1, min(@next_arrival, guesses_per_entry * @size() + 1)), 0)
  for slot in 0..@size() {
    guesses[wrapped(@by_key.value_at(slot).arrival, guesses.size)] = slot
  }

  guesses
}

// Most arrivals are in range already, and dividing is slow.
fn wrapped(arrival: Int, size: Size) -> Int {
  require size > 0

  if 0 <= arrival < size { arrival } else { arrival.floor_mod(size) }
}

// Only reads the entry's key if there's no guess for it, or a wrong one.
fn Spans.stub_of(self, entry: Entry<K, P>, guesses: [Int]) -> Stub<P> {
  claim before search_tree.broken(_) { not @holds(entry) }
  claim if @is_valid() and @holds(entry) {
    0 <= result.slot < @size() and identical(@with_key(result), entry)
  }

  slot = @guessed_slot(entry.arrival, guesses)
    else @by_key.position(entry.key)
    else search_tree.broken("the map has the tree's keys")
  Stub { slot, span: entry.span, arrival: entry.arrival }
}

// Returns the slot of the entry with this arrival, if the table has it right.
inline fn Spans.guessed_slot(self, arrival: Int, guesses: [Int]) -> Int? {
  if guesses.is_empty() { return none }
  guess = guesses[wrapped(arrival, guesses.size)]
  if 0 <= guess < @size() and @by_key.value_at(guess).arrival == arrival { guess } else { none }
}

// Removes some entries, and moves each one in `kept` to the span and arrival that are at the same
// index of `moved`.
fn Spans.rewrite(edit self, removed: [Entry<K, P>], kept: [Stub<P>], moved: [Stub<P>]) {
  spec is_ready = (old self).is_valid() and (old self).can_rewrite(removed, kept, moved)

  require kept.size == moved.size
  claim never panics except ["deep recursion", search_tree.broken]
  claim before search_tree.broken(_) { not is_ready }
  claim if is_ready { @tree.is_valid() and @tree.count() == @by_key.size }
  claim if is_ready {
    every entry: Entry<K, P> { @tree.has(entry) == @holds(entry) }
  }

  claim if is_ready { @is_made_from(old self, removed, kept, moved) }

  proof if is_ready { @tree.stays_shallow() }
  @tree.remove_all(removed)
  proof if is_ready { (old self).stubs_match(kept) }
  prove if is_ready { @tree.has_places_for(kept, moved) }
  spec pruned = @tree
  @tree.substitute(kept, moved)

  // A removal changes another entry's slot, so in the map the moves come first.
  @move_in_map(moved)
  spec shifted = @by_key
  proof if is_ready { (old self).moves_keep_removed_keys(shifted, removed, moved) }
  @remove_from_map(removed)
  proof if is_ready { @map_is_remade(old self, shifted, removed, kept, moved) }
  prove every entry: Entry<K, P> {
    if is_ready { @holds(entry) == pruned.turns_into(entry, kept, moved) }
  } by {
    @holds_as_tree_does(entry, old self, pruned, removed, kept, moved)
  }
}

fn Spans.move_in_map(edit self, moved: [Stub<P>]) {
  spec is_ready = (old self).has_slots(moved) and differ_in_slot(moved)

  claim never panics except [search_tree.broken]
  claim before search_tree.broken(_) { not is_ready }
  claim @size() == (old self).size()
  claim if is_ready { has_moved(@by_key, (old self).by_key, moved) }

  for at, stub in moved {
    invariant @size() == (old self).size()
    invariant every slot in 0..@size() { @by_key.key_at(slot) == (old self).by_key.key_at(slot) }
    invariant if is_ready { has_moved(@by_key, (old self).by_key, moved[..at]) }

    if not 0 <= stub.slot < @size() { search_tree.broken("a stub has a slot") }
    @by_key.value_at(stub.slot).move_to(stub)
  }
}

fn Spans.remove_from_map(edit self, removed: [Entry<K, P>]) {
  spec is_ready = (every entry in removed { (old self).has(entry.key) }) and differ_in_key(removed)

  claim if is_ready { @size() == (old self).size() - removed.size }
  claim every entry in removed { not @has(entry.key) }
  claim every key: K {
    has_key(removed, key) or identical(@by_key.get(key), (old self).by_key.get(key))
  }

  for at, entry in removed {
    invariant every key: K {
      has_key(removed[..at], key) or identical(@by_key.get(key), (old self).by_key.get(key))
    }

    @by_key.swap_remove(entry.key)
  }
}

// The claims above are written in terms of these definitions.

spec fn Spans.holds_in_order(self, entries: [Entry<K, P>]) -> Bool {
  search_tree.is_in_order(entries) and every entry in entries { @holds(entry) }
}

spec fn Spans.has_slots(self, stubs: [Stub<P>]) -> Bool {
  every stub in stubs { 0 <= stub.slot < @size() }
}

// The entry that a stub stands for.
spec fn Spans.with_key(self, stub: Stub<P>) -> Entry<K, P> {
  require 0 <= stub.slot < @size()

  Entry<K, P> { key: @by_key.key_at(stub.slot), span: stub.span, arrival: stub.arrival }
}

spec fn Spans.with_keys(self, stubs: [Stub<P>]) -> [Entry<K, P>] {
  require @has_slots(stubs)

  stubs.map(stub => @with_key(stub))
}

spec fn Spans.are_stubs_of(self, stubs: [Stub<P>], entries: [Entry<K, P>]) -> Bool {
  stubs.size == entries.size and every at, stub in stubs {
    0 <= stub.slot < @size() and identical(@with_key(stub), entries[at])
  }
}

spec fn has_key<K: Key + Copy + Owned, P: Ordered + Copy + Owned>(
  entries: [Entry<K, P>],
  key: K,
) -> Bool {
  any entry in entries { entry.key == key }
}

spec fn differ_in_key<K: Key + Copy + Owned, P: Ordered + Copy + Owned>(
  entries: [Entry<K, P>],
) -> Bool {
  every j in 0..entries.size {
    every i in 0..j { entries[i].key != entries[j].key }
  }
}

spec fn differ_in_slot<P: Ordered + Copy + Owned>(stubs: [Stub<P>]) -> Bool {
  every j in 0..stubs.size {
    every i in 0..j { stubs[i].slot != stubs[j].slot }
  }
}

// Whether the entries in these stubs' slots have moved to them, and nothing else has changed.
spec fn has_moved<K: Key + Copy + Owned, P: Ordered + Copy + Owned>(
  by_key: Map<K, Entry<K, P>>,
  before: Map<K, Entry<K, P>>,
  stubs: [Stub<P>],
) -> Bool {
  (every stub in stubs {
    0 <= stub.slot < before.size
      and identical(by_key.get(before.key_at(stub.slot)), before.value_at(stub.slot).moved_to(stub))
  })
    and every key: K {
      identical(by_key.get(key), before.get(key)) or any stub in stubs {
        0 <= stub.slot < before.size and before.key_at(stub.slot) == key
      }
    }
}

// Whether these are different stored entries, and each that moves still belongs where it was.
spec fn Spans.can_rewrite(self, removed: [Entry<K, P>], kept: [Stub<P>], moved: [Stub<P>]) -> Bool {
  @has_slots(kept)
    and @holds_in_order(removed)
    and @holds_in_order(@with_keys(kept))
    and (every entry in @with_keys(kept) { not removed.has(entry) })
    and @keeps_outline_order(removed, kept, moved)
    and every at, stub in moved { stub.slot == kept[at].slot }
}

// Whether the entries that move stay in order, among themselves and among those that don't.
spec fn Spans.keeps_outline_order(
  self,
  removed: [Entry<K, P>],
  kept: [Stub<P>],
  moved: [Stub<P>],
) -> Bool {
  kept.size == moved.size
    and search_tree.stubs_are_in_order(kept)
    and search_tree.stubs_are_in_order(moved)
    and every other: Entry<K, P> {
      if @leaves_out(other, removed, kept) {
        every at, stub in kept {
          if other.precedes(stub) {
            other.precedes(moved[at])
          } else {
            stub.precedes(other) and moved[at].precedes(other)
          }
        }
      }
    }
}

// Whether the removed entries have gone, those in `kept` are now as in `moved`, and the rest are
// as they were.
spec fn Spans.is_made_from(
  self,
  before: Spans<K, P>,
  removed: [Entry<K, P>],
  kept: [Stub<P>],
  moved: [Stub<P>],
) -> Bool {
  if not (before.has_slots(kept) and kept.size == moved.size) { return false }
  kept_entries = before.with_keys(kept)
  (every entry in removed { not @has(entry.key) })
    and (every at, entry in kept_entries {
      identical(@by_key.get(entry.key), entry.moved_to(moved[at]))
    })
    and every key: K {
      has_key(removed, key)
        or has_key(kept_entries, key)
        or identical(@by_key.get(key), before.by_key.get(key))
    }
}

// Whether a stored entry is neither removed nor kept.
spec fn Spans.leaves_out(
  self,
  entry: Entry<K, P>,
  removed: [Entry<K, P>],
  kept: [Stub<P>],
) -> Bool {
  @has_slots(kept) and @holds(entry) and not removed.has(entry) and not @with_keys(kept).has(entry)
}

// Whether each kept entry's new span lies as the old one did, to the others that move and to those
// that stay.
spec fn Spans.keeps_shape(self, removed: [Entry<K, P>], kept: [Stub<P>], moved: [Stub<P>]) -> Bool {
  kept.size == moved.size
    and (every j in 0..kept.size {
      every i in 0..j {
        edits.lie_alike(kept[i].span, moved[i].span, kept[j].span, moved[j].span)
      }
    })
    and every other: Entry<K, P> {
      if @leaves_out(other, removed, kept) {
        every at, stub in kept {
          if other.precedes(stub) {
            edits.lie_alike(other.span, other.span, stub.span, moved[at].span)
          } else {
            edits.lie_alike(stub.span, moved[at].span, other.span, other.span)
          }
        }
      }
    }
}

// Whether the entry with this key, if there is one, was left as it was or is one that moved.
spec fn Spans.has_origin(
  self,
  key: K,
  before: Spans<K, P>,
  removed: [Entry<K, P>],
  kept: [Stub<P>],
  moved: [Stub<P>],
) -> Bool {
  entry = @get(key) else return true
  was = before.get(key) else return false
  entry.key == key
    and ((before.leaves_out(was, removed, kept) and identical(entry, was))
      or any at in 0..min(kept.size, moved.size) { was.is_at(kept[at]) and entry.is_at(moved[at]) })
}

// Whether the entries with these keys, if the first came before the second, still lie as they did.
spec fn Spans.lie_as_in(self, before: Spans<K, P>, first: K, second: K) -> Bool {
  a = @get(first) else return true
  b = @get(second) else return true
  before.get(first) is some(old_a)
    and before.get(second) is some(old_b)
    and if old_a.precedes(old_b) {
      a.precedes(b) and edits.lie_alike(old_a.span, a.span, old_b.span, b.span)
    }
}

// The rest are lemmas. following.stet says why they're so small.

// A release needs this one if its positions are tuples that hold a float.
proof fn Spans.moves_keep_removed_keys(
  self,
  shifted: Map<K, Entry<K, P>>,
  removed: [Entry<K, P>],
  moved: [Stub<P>],
) {
  require @holds_in_order(removed) and has_moved(shifted, @by_key, moved)
  claim differ_in_key(removed) and every entry in removed { shifted.has(entry.key) }
}

// `shifted` is the map as it was after the moves.
proof fn Spans.map_is_remade(
  self,
  before: Spans<K, P>,
  shifted: Map<K, Entry<K, P>>,
  removed: [Entry<K, P>],
  kept: [Stub<P>],
  moved: [Stub<P>],
) {
  require before.is_valid() and before.can_rewrite(removed, kept, moved)
  require has_moved(shifted, before.by_key, moved)
    and every entry in removed { not @has(entry.key) }
  require every key: K {
    has_key(removed, key) or identical(@by_key.get(key), shifted.get(key))
  }

  claim @is_made_from(before, removed, kept, moved)

  prove every at, stub in moved {
    before.by_key.key_at(stub.slot) == before.with_keys(kept)[at].key
  }

  prove every key: K {
    has_key(before.with_keys(kept), key) or identical(shifted.get(key), before.by_key.get(key))
  }

  prove every entry in before.with_keys(kept) { not has_key(removed, entry.key) }
}

// `pruned` is the tree as it was after the removals.
proof fn Spans.holds_as_tree_does(
  self,
  entry: Entry<K, P>,
  before: Spans<K, P>,
  pruned: Tree<K, P>,
  removed: [Entry<K, P>],
  kept: [Stub<P>],
  moved: [Stub<P>],
) {
  require before.is_valid() and before.can_rewrite(removed, kept, moved)
  require @is_made_from(before, removed, kept, moved)
  require every other: Entry<K, P> {
    pruned.has(other) == (before.holds(other) and not removed.has(other))
  }

  claim @holds(entry) == pruned.turns_into(entry, kept, moved)

  // An entry was left alone or is one that moved, in the map and in the tree alike.
  before.stubs_match(kept)
  @origin_is_known(entry.key, before, removed, kept, moved)
  prove if pruned.has(entry) and not entry.is_among(kept) { @holds(entry) }
  prove every at in 0..kept.size {
    if entry.is_at(moved[at]) and pruned.has(entry.moved_to(kept[at])) { @holds(entry) }
  } by {
    prove before.holds(before.with_keys(kept)[at]) and before.holds(entry.moved_to(kept[at]))
    prove before.with_keys(kept)[at].key == entry.key
  }

  prove every at in 0..kept.size {
    if before.get(entry.key) is some(was) and was.is_at(kept[at]) {
      pruned.has(entry.moved_to(kept[at]))
    }
  }

  prove if @holds(entry) { pruned.turns_into(entry, kept, moved) }
}

proof fn Spans.stubs_match(self, kept: [Stub<P>]) {
  require @is_valid() and @has_slots(kept) and @holds_in_order(@with_keys(kept))
  claim search_tree.stubs_are_in_order(kept) and differ_in_slot(kept)
  claim every entry: Entry<K, P> {
    if @holds(entry) { entry.is_among(kept) == @with_keys(kept).has(entry) }
  }
}

proof fn Spans.nesting_survives(
  self,
  before: Spans<K, P>,
  removed: [Entry<K, P>],
  kept: [Stub<P>],
  moved: [Stub<P>],
) {
  require before.is_valid() and before.keeps_shape(removed, kept, moved)
  require before.can_rewrite(removed, kept, moved) and @is_made_from(before, removed, kept, moved)
  claim every key, entry in @by_key { entry.key == key and before.has(key) }
  claim @nests() and @nests_like(before)

  prove every key: K { @has_origin(key, before, removed, kept, moved) } by {
    @origin_is_known(key, before, removed, kept, moved)
  }

  // Whether both moved, one did or neither, any two lie as they did.
  prove every first: K {
    every second: K { @lie_as_in(before, first, second) }
  } by {
    @pair_lies_alike(first, second, before, removed, kept, moved)
  }

  @order_decides_nesting(before)
}

proof fn Spans.origin_is_known(
  self,
  key: K,
  before: Spans<K, P>,
  removed: [Entry<K, P>],
  kept: [Stub<P>],
  moved: [Stub<P>],
) {
  require before.is_valid() and before.can_rewrite(removed, kept, moved)
  require @is_made_from(before, removed, kept, moved)
  claim @has_origin(key, before, removed, kept, moved)
}

proof fn Spans.pair_lies_alike(
  self,
  first: K,
  second: K,
  before: Spans<K, P>,
  removed: [Entry<K, P>],
  kept: [Stub<P>],
  moved: [Stub<P>],
) {
  require before.keeps_shape(removed, kept, moved)
    and before.keeps_outline_order(removed, kept, moved)
  require @has_origin(first, before, removed, kept, moved)
  require @has_origin(second, before, removed, kept, moved)
  claim @lie_as_in(before, first, second)
}

proof fn Spans.order_decides_nesting(self, before: Spans<K, P>) {
  require before.nests() and before.has_distinct_arrivals()
  require every key, entry in before.by_key { entry.key == key }
  require every first: K {
    every second: K { @lie_as_in(before, first, second) }
  }

  claim @nests_like(before)
  claim @nests()

  prove every first: K {
    every second: K {
      if first != second and before.get(first) is some(a) and before.get(second) is some(b) {
        not a.span.crosses(b.span) and (a.precedes(b) or b.precedes(a))
      }
    }
  }
}

proof fn Spans.join_in_order(self, first: [Entry<K, P>], second: [Entry<K, P>]) {
  require search_tree.is_in_order(first) and search_tree.is_in_order(second)
  require every a in first {
    @holds(a) and every b in second { a.precedes(b) }
  }

  require every b in second { @holds(b) }
  claim @holds_in_order(first + second)
  claim every entry: Entry<K, P> {
    (first + second).has(entry) == (first.has(entry) or second.has(entry))
  }
}
