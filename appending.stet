// How a collection follows an append. That's an insertion at the named span's end, with two
// differences from one that goes to the spans ending there: it leaves out those inside the named
// span, and an empty named span keeps its start, as do those above it.

part of spans

// Returns the entries above the named one, then itself, and then those after it. The rest stay as
// they are, and aren't visited.
fn Spans.reached_by_append(self, named: Entry<K, P>) -> List<Entry<K, P>> {
  claim if @is_valid() and @holds(named) { @are_reached_by_append(named, result) }

  var above = List<Entry<K, P>>(), later = List<Entry<K, P>>()
  @tree.collect_matches(:above(named), edit above)
  @tree.collect_right_of(named, edit later)
  above + [named] + later
}

// Carries out an append whose outcome is known, so that nothing can fail midway. `spans` is what
// the insertion makes of each entry's span. Only the claims read new_end, as with `store`'s change.
fn Spans.store_append(
  edit self,
  named: Entry<K, P>,
  reached: [Entry<K, P>],
  spans: [Span<P>],
  new_end: P,
) {
  spec change = insertion_after(named, new_end)
  spec is_ready = (old self).is_valid()
    and (old self).holds(named)
    and change.has_good_end()
    and (old self).are_reached_by_append(named, reached)
    and change.turns_all(reached.map(entry => entry.span), spans)

  require reached.size == spans.size
  claim before search_tree.broken(_) { not is_ready }
  claim before edits.ends_swapped() { not is_ready }
  claim if is_ready { @is_valid() }
  claim if is_ready { @has_appended(old self, named, new_end) }
  claim if is_ready { @nests_like(old self) }
  claim if is_ready {
    every at, was in reached {
      @get(was.key) is some(now)
        and now.span.end == spans[at].end
        and if named.is_left_of(was) { now.span.start == spans[at].start }
    }
  }

  moved = List.filled_by(reached.size, at => {
    start = if named.precedes(reached[at]) { spans[at].start } else { reached[at].span.start }
    span = Span(start, spans[at].end) catch _ { edits.ends_swapped() }
    Entry { ..reached[at], span }
  })

  // Each moved span lies as it did to the others that move, and to those that stay.
  prove if is_ready {
    every i in 0..reached.size {
      every j in 0..reached.size {
        edits.lie_alike(reached[i].span, moved[i].span, reached[j].span, moved[j].span)
          and if reached[i].precedes(reached[j]) { moved[i].precedes(moved[j]) }
      }
    }
  }

  prove every other: Entry<K, P> {
    if is_ready and @holds(other) and not reached.has(other) {
      every at, entry in reached { other.precedes(entry) == other.precedes(moved[at]) }
    }
  }

  prove if is_ready { @tree.has_places_for(reached, moved) }
  @substitute(reached, moved)
  prove if is_ready {
    every at, entry in reached {
      @get(entry.key) == moved[at] and (old self).get(entry.key) == entry
    }
  }

  prove if is_ready { @is_made_from(old self, reached, moved) }
}

// The claims about appends are written in terms of these definitions.

// The insertion that moves later positions as an append to this entry does.
internal spec fn insertion_after<K: Key + Copy + Owned, P: Ordered + Copy + Owned>(
  named: Entry<K, P>,
  new_end: P,
) -> Edit<P> {
  Edit<P> { replaced: named.span.at_end(), new_end, growth: :ending_there }
}

// Whether an append has kept every key and arrival, grown the named span and those above it, moved
// those after it, and left the rest alone. Of a position beyond the old end, this only says that it
// stays beyond the new one.
internal spec fn Spans.has_appended(
  self,
  before: Spans<K, P>,
  named: Entry<K, P>,
  new_end: P,
) -> Bool {
  change = insertion_after(named, new_end)
  every key: K {
    if before.get(key) is some(was) {
      @get(key) is some(now)
        and now.arrival == was.arrival
        and if was == named or was.is_above(named) {
          now.span.start == was.span.start and change.follows(was.span.end, now.span.end)
        } else if named.is_left_of(was) {
          change.follows(was.span.start, now.span.start)
            and change.follows(was.span.end, now.span.end)
        } else {
          now.span == was.span
        }
    } else {
      not @has(key)
    }
  }
}

spec fn Spans.are_reached_by_append(self, named: Entry<K, P>, reached: [Entry<K, P>]) -> Bool {
  search_tree.is_in_order(reached) and every entry: Entry<K, P> {
    reached.has(entry)
      == (@holds(entry) and (entry == named or entry.is_above(named) or named.is_left_of(entry)))
  }
}
