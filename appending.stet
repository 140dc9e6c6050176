// How a collection follows an append. That's an insertion at the named span's end, with two
// differences from one that goes to the spans ending there: it leaves out those inside the named
// span, and an empty named span keeps its start, as do those above it.

part of spans

// Returns the entries above the named one, then itself, and then those after it. The rest stay as
// they are, and aren't visited.
fn Spans.reached_by_append(self, named: Entry<K, P>) -> List<Entry<K, P>> {
  var reached = List<Entry<K, P>>()
  @tree.collect_matches(:above(named), edit reached)
  reached.push(named)
  @tree.collect_right_of(named, edit reached)
  reached
}

// Carries out an append whose outcome is known, so that nothing can fail midway. `spans` is what
// the insertion makes of each entry's span.
fn Spans.store_append(edit self, named: Entry<K, P>, reached: [Entry<K, P>], spans: [Span<P>]) {
  require reached.size == spans.size

  moved = List.filled_by(reached.size, at => {
    start = if named.precedes(reached[at]) { spans[at].start } else { reached[at].span.start }
    span = Span(start, spans[at].end) catch _ { edits.ends_swapped() }
    Entry { ..reached[at], span }
  })

  @substitute(reached, moved)
}
