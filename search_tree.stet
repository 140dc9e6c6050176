// A balanced search tree (AVL) that keeps entries in outline order: each comes after the ones
// around it, and before the ones inside it.
//
// That order decides the whole nesting, so no entry stores its parent or its children. Adopting a
// million children, or handing them on, costs nothing.
//
// A claim here begins with the condition that it needs, and no function has a `proved require`.
// spans.stet says why.

import type_parts { Read }
import ./geometry { Span }

// No tree is taller than this, if its entries can be counted by a Size. See Tree.stays_shallow.
const max_height = 113

// A stored span. A later insertion has a greater arrival.
pub data Entry<K: Key + Copy + Owned, P: Ordered + Copy + Owned> {
  key: K,
  span: Span<P>,
  arrival: Int,
}

// Stands for a stored entry while an edit or an append moves it, since its key may be too large to
// copy or hash quickly.
pub data Stub<P: Ordered + Copy + Owned> {
  // The entry's index in the collection's map, Spans.by_key. Removing any entry may change it.
  slot: Int,
  span: Span<P>,
  arrival: Int,
}

// Entries and stubs both have a place in the outline, so either can be compared with the other.
// The members are inline, since a script would otherwise pay for the calls in every comparison.
pub trait Placed<P: Ordered + Copy + Owned> {
  its_span(self) -> read Span<P>
  its_arrival(self) -> Int
}

pub Entry<K: Key + Copy + Owned, P: Ordered + Copy + Owned> is Placed<P> {
  inline fn its_span(self) -> read Span<P> { @span }
  inline fn its_arrival(self) -> Int { @arrival }
}

pub Stub<P: Ordered + Copy + Owned> is Placed<P> {
  inline fn its_span(self) -> read Span<P> { @span }
  inline fn its_arrival(self) -> Int { @arrival }
}

// Outline order: by start, then longest first, and then by arrival.
internal fn Placed.precedes(self, other: any Placed<P>) -> Bool {
  span = @its_span()
  other_span = other.its_span()
  if span.start != other_span.start { return span.start < other_span.start }
  if span.end != other_span.end { return other_span.end < span.end }
  @its_arrival() < other.its_arrival()
}

internal fn Entry.move_to(edit self, stub: Stub<P>) {
  @span = stub.span
  @arrival = stub.arrival
}

pub type Tree<K: Key + Copy + Owned, P: Ordered + Copy + Owned> = empty | node(Node<K, P>)

type Node<K: Key + Copy + Owned, P: Ordered + Copy + Owned> {
  entry: Entry<K, P>,
  left: Tree<K, P>,
  right: Tree<K, P>,
  height: Size,
  // The span that ends last, here or below. It lets a search skip whole subtrees.
  furthest: Span<P>,
}

// Which entries a search is for. The matches all nest, so the last of them is the innermost.
pub type Query<K: Key + Copy + Owned, P: Ordered + Copy + Owned> =
  | at(P)               // Those that have this point.
  | across(P)           // Those that have it, and start before it.
  | up_to(P)            // Those that start before it, and have it or end there.
  | covering(Span<P>)   // Those that enclose this span.
  | above(Entry<K, P>)  // This entry's ancestors.

// If this holds for an entry, it holds for all that precede it.
fn Query.is_early_enough(self, entry: Entry<K, P>) -> Bool {
  match self {
    :at(point) => entry.span.start <= point
    :across(point) | :up_to(point) => entry.span.start < point
    :covering(inner) => entry.span.start <= inner.start
    :above(inner) => entry.precedes(inner)
  }
}

// If this holds for a span, it holds for all that end no sooner.
fn Query.is_reached_by(self, span: Span<P>) -> Bool {
  match self {
    :at(point) | :across(point) => point < span.end
    :up_to(point) => point <= span.end
    :covering(inner) => not inner.outlasts(span)
    :above(inner) => not inner.span.outlasts(span)
  }
}

// A search for all of a query's matches. With a floor, it's just for those whose spans come after
// that. The two are one record because the walk is faster with fewer arguments.
pub data Search<K: Key + Copy + Owned, P: Ordered + Copy + Owned> {
  query: Query<K, P>,
  floor: Span<P>? = none,
}

// How a list holds an entry E that was found. chain_at returns copies, while edits only borrow,
// since keys may be large. Borrowing first and copying afterward would give chain_at up to 50% more
// work.
pub trait Found<E: Owned> {
  of(take entry: read E) -> Self
  spec as_entry(self) -> E
}

pub Entry<K: Key + Copy + Owned, P: Ordered + Copy + Owned> is Found<Entry<K, P>> {
  inline fn of(take entry: read Entry<K, P>) -> Entry<K, P> { entry }
  spec fn as_entry(self) -> Entry<K, P> { self }
}

pub Read<E: Owned> is Found<E> {
  inline fn of(take entry: read E) -> read E { entry }
  spec fn as_entry(self) -> E { self }
}

// A run of entries that follow each other in the outline, whether or not they nest.
pub type Stretch<P: Ordered + Copy + Owned> =
  | starting_from(P)      // Those that start at this position or later.
  | right_of(Span<P>)     // Those that come wholly after this span.
  | starting_in(Span<P>)  // Those that start at a point of this span, and don't enclose it.

// If this holds for an entry's span, it holds for all that follow it.
inline fn Stretch.is_late_enough(self, span: Span<P>) -> Bool {
  match self {
    :starting_from(position) => position <= span.start
    :right_of(first) => first.end <= span.start and first.start < span.start
    :starting_in(outer) => span.comes_after(outer)
  }
}

// If this holds for an entry's span, it holds for all that precede it.
inline fn Stretch.is_early_enough(self, span: Span<P>) -> Bool {
  match self {
    :starting_from(_) | :right_of(_) => true
    :starting_in(outer) => span.start < outer.end
  }
}

pub fn Tree.last_match(self, query: Query<K, P>) -> read Entry<K, P>? {
  from self
  claim if result is some(last) { @has(last) and query.matches(last) }
  claim if @is_valid() {
    every other: Entry<K, P> {
      if @has(other) and query.matches(other) {
        result is some(last) and (other == last or other.precedes(last))
      }
    }
  }

  :node(node) = self else return none
  if not query.is_reached_by(node.furthest) { return none }
  if query.is_early_enough(node.entry) {
    if node.right.last_match(query) is some(later) { return later }
    if query.is_reached_by(node.entry.span) { return node.entry }
  }

  node.left.last_match(query)
}

// Adds a search's matches to found, in order. It doesn't visit those before its floor, however many
// there are.
pub fn Tree.collect_matches<K: Key + Copy + Owned, P: Ordered + Copy + Owned, F: Found<Entry<K, P>>>(
  self,
  search: Search<K, P>,
  edit found: List<F>,
) {
  from self
  spec had = (old found).map(item => item.as_entry())
  spec is_ready = @is_valid() and @can_follow(had)

  claim if is_ready { is_in_order(found.map(item => item.as_entry())) }
  claim if is_ready {
    every entry: Entry<K, P> {
      found.map(item => item.as_entry()).has(entry)
        == (had.has(entry) or (@has(entry) and search.finds(entry)))
    }
  }

  :node(node) = self else return
  proof if is_ready { node.search_skips_no_match(search) }
  query = search.query
  if node.entry.span.comes_after(search.floor) {
    if node.left.may_match(query) { node.left.collect_matches(search, edit found) }
    if not query.is_early_enough(node.entry) { return }
    if query.is_reached_by(node.entry.span) { found.push(F.of(node.entry)) }
  }

  // A release needs this step if its positions are lists.
  spec so_far = found.map(item => item.as_entry())
  prove if is_ready { node.right.is_valid() and node.right.can_follow(so_far) }
  if node.right.may_match(query) { node.right.collect_matches(search, edit found) }
}

// Whether any of the tree's spans ends late enough for a query.
inline fn Tree.may_match(self, query: Query<K, P>) -> Bool {
  self is :node(node) and query.is_reached_by(node.furthest)
}

// Adds a parent's children to found, in order, or the outermost entries if there's no parent.
pub fn Tree.collect_children(self, parent: Entry<K, P>?, edit found: List<Entry<K, P>>) {
  spec is_ready = @can_add_children(parent, old found)

  claim if is_ready { @has_added_children(parent, old found, found) }

  :node(node) = self else return
  if is_inside_last(node.furthest, found) { return }
  if parent is none or (parent is some(outer) and outer.precedes(node.entry)) {
    node.left.collect_children(parent, edit found)
    proof if is_ready { @left_children_come_first(node, parent, old found, found) }

    // An entry that outlasts the parent is past its end, and so is everything after it.
    if parent is some(around) and node.entry.span.outlasts(around.span) { return }
    if not is_inside_last(node.entry.span, found) { found.push(node.entry) }
  }

  spec so_far = found
  node.right.collect_children(parent, edit found)
  proof if is_ready {
    @right_children_come_last(node, parent, old found, so_far, found)
  }
}

// Whether a span that comes after these siblings in the outline is inside the last of them.
fn is_inside_last<K: Key + Copy + Owned, P: Ordered + Copy + Owned>(
  span: Span<P>,
  siblings: [Entry<K, P>],
) -> Bool {
  siblings.last() is some(last) and not span.outlasts(last.span)
}

// Adds the tree's entries to found, in order.
pub fn Tree.collect(self, edit found: List<Entry<K, P>>) {
  spec is_ready = @is_valid() and @can_follow(old found)

  claim if is_ready { is_in_order(found) }
  claim if is_ready {
    every entry: Entry<K, P> { found.has(entry) == ((old found).has(entry) or @has(entry)) }
  }

  claim found.size == (old found).size + @count()

  :node(node) = self else return
  node.left.collect(edit found)
  found.push(node.entry)
  node.right.collect(edit found)
}

// Adds a stretch's entries to found, in order. It doesn't visit the others, however many there are.
pub fn Tree.collect_stretch(self, stretch: Stretch<P>, edit found: List<read Entry<K, P>>) {
  from self
  spec is_ready = @is_valid() and @can_follow(old found)

  claim if is_ready { is_in_order(found) }
  claim if is_ready {
    every entry: Entry<K, P> {
      found.has(entry) == ((old found).has(entry) or (@has(entry) and stretch.has(entry.span)))
    }
  }

  :node(node) = self else return

  // Half of all sides are empty, and not calling those makes up for the cost of the two tests.
  if stretch.is_late_enough(node.entry.span) {
    if node.left is :node(_) { node.left.collect_stretch(stretch, edit found) }
    if not stretch.is_early_enough(node.entry.span) { return }
    found.push(node.entry)
  }

  if node.right is :node(_) { node.right.collect_stretch(stretch, edit found) }
}

// Moves each entry that has the span and arrival of a stub in `kept` to those of the stub at the
// same index of `moved`. Both lists have to be in order, and each entry has to belong just where it
// was. Then the tree keeps its shape, and only the paths to those entries are visited.
internal fn Tree.substitute(edit self, kept: [Stub<P>], moved: [Stub<P>]) {
  spec is_ready = (old self).can_be_changed() and (old self).has_places_for(kept, moved)

  require kept.size == moved.size
  claim never panics except ["deep recursion", broken]
  claim before broken(_) { not is_ready }
  claim if is_ready { @is_valid() and @height() == (old self).height() }
  claim if is_ready {
    every entry: Entry<K, P> { @has(entry) == (old self).turns_into(entry, kept, moved) }
  }

  claim @count() == (old self).count()

  if kept.is_empty() { return }
  :node(node) = edit self else return
  on_left = kept.partition_point(stub => stub.precedes(node.entry))
  is_here = on_left < kept.size and not node.entry.precedes(kept[on_left])
  on_right = on_left + Int(is_here)

  // These steps spare a user's release a long search.
  prove if is_ready {
    every entry: Entry<K, P> {
      (if node.left.has(entry) { entry.is_among(kept) == entry.is_among(kept[..on_left]) })
        and if node.right.has(entry) { entry.is_among(kept) == entry.is_among(kept[on_right..]) }
    }
  }

  prove if is_ready { node.left.has_places_for(kept[..on_left], moved[..on_left]) }

  prove if is_ready {
    node.right.has_places_for(kept[on_right..], moved[on_right..])
  }

  if on_left > 0 { node.left.substitute(kept[..on_left], moved[..on_left]) }
  if on_right < kept.size { node.right.substitute(kept[on_right..], moved[on_right..]) }
  if is_here { node.entry.move_to(moved[on_left]) }
  prove if is_ready { node.is_ordered() }
  node.refresh()
}

internal fn Tree.insert(edit self, take entry: Entry<K, P>) {
  spec is_ready = (old self).can_be_changed() and (old self).lacks_arrival(old entry.arrival)

  claim never panics except ["deep recursion", broken]
  claim before broken(_) { not is_ready }
  claim if is_ready { @is_valid() and 0 <= @height() - (old self).height() <= 1 }
  claim every other: Entry<K, P> { @has(other) == ((old self).has(other) or other == old entry) }
  claim @count() == (old self).count() + 1

  :node(node) = edit self else {
    furthest = entry.span
    self = :node(Node { entry, left: :empty, right: :empty, height: 1, furthest })
    return
  }

  if entry.precedes(node.entry) { node.left.insert(entry) } else { node.right.insert(entry) }
  node.rebalance()
}

// Removes an entry, which has to be in the tree.
internal fn Tree.remove(edit self, entry: Entry<K, P>) {
  spec is_ready = (old self).can_be_changed() and (old self).has(entry)

  claim never panics except ["deep recursion", broken]
  claim before broken(_) { not is_ready }
  claim if is_ready { @is_valid() and 0 <= (old self).height() - @height() <= 1 }
  claim if is_ready {
    every other: Entry<K, P> { @has(other) == ((old self).has(other) and other != entry) }
  }

  claim @count() == (old self).count() - 1

  :node(node) = edit self else broken("the entry is in the tree")
  if entry.precedes(node.entry) {
    node.left.remove(entry)
  } else if node.entry.precedes(entry) {
    node.right.remove(entry)
  } else if node.right is :empty {
    self = replace(edit node.left, :empty)
    return
  } else {
    node.entry = node.right.remove_first()
  }

  node.rebalance()
}

// Removes some entries, which have to be in the tree and in order.
internal fn Tree.remove_all(edit self, removed: [Entry<K, P>]) {
  spec is_ready = (old self).can_be_changed()
    and is_in_order(removed)
    and every entry in removed { (old self).has(entry) }

  claim never panics except ["deep recursion", broken]
  claim before broken(_) { not is_ready }
  claim if is_ready {
    @can_be_changed() and @count() == (old self).count() - removed.size
  }

  claim if is_ready {
    every other: Entry<K, P> {
      @has(other) == ((old self).has(other) and not removed.has(other))
    }
  }

  for at, entry in removed {
    invariant if is_ready { @can_be_changed() and @count() == (old self).count() - at }
    invariant if is_ready {
      every other: Entry<K, P> {
        @has(other) == ((old self).has(other) and not removed[..at].has(other))
      }
    }

    @remove(entry)
  }
}

fn Tree.remove_first(edit self) -> Entry<K, P> {
  spec is_ready = (old self).can_be_changed() and (old self) is :node(_)

  claim never panics except ["deep recursion", broken]
  claim before broken(_) { not is_ready }
  claim if is_ready { @is_valid() and 0 <= (old self).height() - @height() <= 1 }
  claim every other: Entry<K, P> { (old self).has(other) == (@has(other) or other == result) }
  claim every other: Entry<K, P> {
    if is_ready and @has(other) { result.precedes(other) }
  }

  claim @count() == (old self).count() - 1

  :node(node) = edit self else broken("the tree has an entry")
  if node.left is :empty {
    first = node.entry
    self = replace(edit node.right, :empty)
    return first
  }

  first = node.left.remove_first()
  node.rebalance()
  first
}

fn Tree.height(self) -> Size {
  if self is :node(node) { node.height } else { 0 }
}

// How much taller the right side is than the left.
fn Node.lean(self) -> Int { @right.height() - @left.height() }

// Restores a node after one of its sides has gained or lost an entry.
fn Node.rebalance(edit self) {
  spec taller = max((old self).left.height(), (old self).right.height())
  spec is_ready = (old self).has_balanced_sides() and -2 <= (old self).lean() <= 2

  claim never panics except [broken]
  claim before broken(_) { not is_ready or taller > max_height }
  claim @has_same_entries(old self)
  claim if (old self).is_ordered() and (old self).has_searchable_sides() { @is_searchable() }
  claim if is_ready { @is_balanced() }
  claim if is_ready {
    @height == taller + 1 or (@height == taller and (old self).lean() is -2 | 2)
  }

  lean = @lean()
  if lean < -1 {
    if edit @left is :node(left) and left.lean() > 0 { left.rotate_left() }
    @rotate_right()
  } else if lean > 1 {
    if edit @right is :node(right) and right.lean() < 0 { right.rotate_right() }
    @rotate_left()
  } else {
    @refresh()
  }
}

fn Node.rotate_left(edit self) {
  claim @has_same_entries(old self)
  claim if (old self).is_ordered() and (old self).has_searchable_sides() { @is_searchable() }

  :node(raised) = replace(edit @right, :empty) else panic("the taller side has a node")
  var lowered = replace(edit self, raised)
  lowered.right = replace(edit @left, :empty)
  lowered.refresh()
  @left = :node(lowered)
  @refresh()
}

fn Node.rotate_right(edit self) {
  claim @has_same_entries(old self)
  claim if (old self).is_ordered() and (old self).has_searchable_sides() { @is_searchable() }

  :node(raised) = replace(edit @left, :empty) else panic("the taller side has a node")
  var lowered = replace(edit self, raised)
  lowered.left = replace(edit @right, :empty)
  lowered.refresh()
  @right = :node(lowered)
  @refresh()
}

// Works out again what a node records about the entries below it.
fn Node.refresh(edit self) {
  claim identical(self, Node<K, P> { ..old self, height: @height, furthest: @furthest })
  claim @height == max(@left.height(), @right.height()) + 1
  claim if @has_searchable_sides() { @knows_furthest() }

  @height = Size.of(max(@left.height(), @right.height()) + 1) else broken("the tree is shallow")
  @furthest = @entry.span
  if @left is :node(left) and left.furthest.outlasts(@furthest) { @furthest = left.furthest }
  if @right is :node(right) and right.furthest.outlasts(@furthest) { @furthest = right.furthest }
}

// Only a tree that isn't valid gets here. `never panics` can't have a condition, so each
// function that changes a tree allows this one panic, and has a `before` claim that rules it out
// for a valid tree.
internal fn broken(assumption: Str) -> never { panic("a broken tree: expected that {assumption}") }

// Every two levels at least double the number of entries.
internal proof fn Tree.stays_shallow(self) {
  require @is_valid()
  claim @count() + 1 >= 1 << (@height() / 2)
  claim if @count() <= 1 << 56 { @height() <= max_height }

  if self is :node(node) {
    node.left.stays_shallow()
    node.right.stays_shallow()
  }
}

// A release needs this one if its positions are lists.
proof fn Node.search_skips_no_match(self, search: Search<K, P>) {
  require @is_searchable()
  claim every entry: Entry<K, P> {
    if @left.has(entry) and search.finds(entry) {
      @entry.span.comes_after(search.floor) and @left.may_match(search.query)
    }
  }

  claim every entry: Entry<K, P> {
    if @right.has(entry) and search.finds(entry) {
      search.query.is_early_enough(@entry) and @right.may_match(search.query)
    }
  }

  claim every entry: Entry<K, P> {
    if entry == @entry { search.finds(entry) == search.finds(@entry) }
  }
}

// These two spare a user's release a long search, and text and float positions need their steps.
// `node` is the tree's own, and `had` is the list as collect_children was given it.
proof fn Tree.left_children_come_first(
  self,
  node: Node<K, P>,
  parent: Entry<K, P>?,
  had: [Entry<K, P>],
  found: [Entry<K, P>],
) {
  require self is :node(top) and identical(top, node)
  require @can_add_children(parent, had) and node.left.has_added_children(parent, had, found)

  // Nothing outside the left side precedes an entry in it.
  claim every entry: Entry<K, P> {
    if node.left.has(entry) { @leads(parent, entry) == node.left.leads(parent, entry) }
  }

  // If the node's own entry is added, it follows all that were found, and ends after them.
  claim every earlier in found { earlier.precedes(node.entry) }
  claim if not is_inside_last(node.entry.span, found) {
    every earlier in found { node.entry.span.outlasts(earlier.span) }
  }
}

proof fn Tree.right_children_come_last(
  self,
  node: Node<K, P>,
  parent: Entry<K, P>?,
  had: [Entry<K, P>],
  so_far: [Entry<K, P>],
  found: [Entry<K, P>],
) {
  require self is :node(top) and identical(top, node)
  require @can_add_children(parent, had) and is_in_order(so_far) and each_ends_later(so_far)
  require node.right.can_add_children(parent, so_far)
  require every entry: Entry<K, P> {
    so_far.has(entry)
      == (had.has(entry)
        or (not node.right.has(entry)
          and @leads(parent, entry)
          and not is_inside_last(entry.span, had)))
  }

  require every entry: Entry<K, P> {
    if @has(entry) and not node.right.has(entry) and entry.is_under(parent) {
      is_inside_last(entry.span, so_far)
    }
  }

  require node.right.has_added_children(parent, so_far, found)
  claim @has_added_children(parent, had, found)

  // The last that was found stands for all the entries before the right side.
  prove every entry: Entry<K, P> {
    if node.right.has(entry) {
      (node.right.leads(parent, entry) and not is_inside_last(entry.span, so_far))
        == (@leads(parent, entry) and not is_inside_last(entry.span, had))
    }
  }

  // What was inside the last sibling still is.
  prove every entry: Entry<K, P> {
    if is_inside_last(entry.span, so_far) { is_inside_last(entry.span, found) }
  }
}

// The claims above are written in terms of these definitions.

// Whether other nests somewhere below this entry. Of identical spans, the earlier arrival is above.
pub spec fn Entry.is_above(self, other: Entry<K, P>) -> Bool {
  if @span == other.span { @arrival < other.arrival } else { @span.encloses(other.span) }
}

// Whether this entry comes wholly before other. An empty span at other's start is inside it
// instead.
pub spec fn Entry.is_left_of(self, other: Entry<K, P>) -> Bool {
  @span.end <= other.span.start and @span.start < other.span.start
}

pub spec fn Tree.count(self) -> Int {
  if self is :node(node) { node.count() } else { 0 }
}

spec fn Node.count(self) -> Int { @left.count() + 1 + @right.count() }

pub spec fn Tree.has(self, entry: Entry<K, P>) -> Bool {
  self is :node(node) and (node.entry == entry or node.left.has(entry) or node.right.has(entry))
}

spec fn Node.has(self, entry: Entry<K, P>) -> Bool {
  @entry == entry or @left.has(entry) or @right.has(entry)
}

spec fn Node.has_same_entries(self, before: Node<K, P>) -> Bool {
  @count() == before.count() and every other: Entry<K, P> { @has(other) == before.has(other) }
}

pub spec fn Tree.is_valid(self) -> Bool { @is_searchable() and @is_balanced() }

pub spec fn Tree.can_be_changed(self) -> Bool { @is_valid() and @height() <= max_height }

spec fn Tree.is_searchable(self) -> Bool {
  if self is :node(node) { node.is_searchable() }
}

spec fn Node.is_searchable(self) -> Bool {
  @has_searchable_sides() and @is_ordered() and @knows_furthest()
}

spec fn Node.has_searchable_sides(self) -> Bool { @left.is_searchable() and @right.is_searchable() }

spec fn Tree.is_balanced(self) -> Bool {
  if self is :node(node) { node.is_balanced() }
}

spec fn Node.is_balanced(self) -> Bool {
  @has_balanced_sides()
    and @height == max(@left.height(), @right.height()) + 1
    and -1 <= @lean() <= 1
}

spec fn Node.has_balanced_sides(self) -> Bool { @left.is_balanced() and @right.is_balanced() }

spec fn Node.is_ordered(self) -> Bool {
  (every other: Entry<K, P> {
    if @left.has(other) { other.precedes(@entry) }
  })
    and every other: Entry<K, P> {
      if @right.has(other) { @entry.precedes(other) }
    }
}

spec fn Node.knows_furthest(self) -> Bool {
  every other: Entry<K, P> {
    if @has(other) { not other.span.outlasts(@furthest) }
  }
}

pub spec fn Query.matches(self, entry: Entry<K, P>) -> Bool {
  @is_early_enough(entry) and @is_reached_by(entry.span)
}

pub spec fn Search.finds(self, entry: Entry<K, P>) -> Bool {
  @query.matches(entry) and entry.span.comes_after(@floor)
}

pub spec fn Stretch.has(self, span: Span<P>) -> Bool {
  @is_late_enough(span) and @is_early_enough(span)
}

pub spec fn is_in_order<K: Key + Copy + Owned, P: Ordered + Copy + Owned>(
  entries: [Entry<K, P>],
) -> Bool {
  every j in 0..entries.size {
    every i in 0..j { entries[i].precedes(entries[j]) }
  }
}

pub spec fn stubs_are_in_order<P: Ordered + Copy + Owned>(stubs: [Stub<P>]) -> Bool {
  every j in 0..stubs.size {
    every i in 0..j { stubs[i].precedes(stubs[j]) }
  }
}

// Whether the list is in order, and would stay so if the tree's entries were added to it.
spec fn Tree.can_follow(self, found: [Entry<K, P>]) -> Bool {
  is_in_order(found) and every earlier in found {
    every entry: Entry<K, P> {
      if @has(entry) { earlier.precedes(entry) }
    }
  }
}

// Whether each entry that's at a stub of `kept` still belongs there once it's moved to `moved`'s.
pub spec fn Tree.has_places_for(self, kept: [Stub<P>], moved: [Stub<P>]) -> Bool {
  kept.size == moved.size
    and stubs_are_in_order(kept)
    and stubs_are_in_order(moved)
    and every other: Entry<K, P> {
      if @has(other) and not other.is_among(kept) {
        every at, stub in kept {
          if other.precedes(stub) { other.precedes(moved[at]) } else { moved[at].precedes(other) }
        }
      }
    }
}

// Whether a substitution leaves this entry alone, or moves one of the tree's to it.
pub spec fn Tree.turns_into(self, entry: Entry<K, P>, kept: [Stub<P>], moved: [Stub<P>]) -> Bool {
  (@has(entry) and not entry.is_among(kept)) or any at in 0..min(kept.size, moved.size) {
    entry.is_at(moved[at]) and @has(entry.moved_to(kept[at]))
  }
}

// A user's claims can name these three, with an entry in place of a stub.
pub spec fn Entry.is_at(self, stub: any Placed<P>) -> Bool {
  @span == stub.its_span() and @arrival == stub.its_arrival()
}

pub spec fn Entry.is_among(self, stubs: [any Placed<P>]) -> Bool {
  any stub in stubs { @is_at(stub) }
}

pub spec fn Entry.moved_to(self, stub: any Placed<P>) -> Entry<K, P> {
  Entry { key: @key, span: stub.its_span(), arrival: stub.its_arrival() }
}

spec fn Tree.lacks_arrival(self, arrival: Int) -> Bool {
  every entry: Entry<K, P> {
    if @has(entry) { entry.arrival != arrival }
  }
}

pub spec fn Tree.can_add_children(self, parent: Entry<K, P>?, had: [Entry<K, P>]) -> Bool {
  @is_valid() and @can_follow(had) and each_ends_later(had) and @nests_with(parent)
}

// Whether `found` is `had` and then the parent's children in this tree, so that every entry here
// that's under the parent is one of them or inside one.
pub spec fn Tree.has_added_children(
  self,
  parent: Entry<K, P>?,
  had: [Entry<K, P>],
  found: [Entry<K, P>],
) -> Bool {
  is_in_order(found)
    and each_ends_later(found)
    and (every entry: Entry<K, P> {
      found.has(entry)
        == (had.has(entry) or (@leads(parent, entry) and not is_inside_last(entry.span, had)))
    })
    and every entry: Entry<K, P> {
      if @has(entry) and entry.is_under(parent) { is_inside_last(entry.span, found) }
    }
}

spec fn Tree.nests_with(self, parent: Entry<K, P>?) -> Bool {
  every entry: Entry<K, P> {
    if @has(entry) and parent is some(outer) { not entry.span.crosses(outer.span) }
  }
}

spec fn each_ends_later<K: Key + Copy + Owned, P: Ordered + Copy + Owned>(
  entries: [Entry<K, P>],
) -> Bool {
  every j in 0..entries.size {
    every i in 0..j { entries[j].span.outlasts(entries[i].span) }
  }
}

spec fn Entry.is_under(self, parent: Entry<K, P>?) -> Bool {
  if parent is some(outer) { outer.is_above(self) }
}

// Whether the tree has this entry under parent, and it outlasts all the earlier ones that are.
spec fn Tree.leads(self, parent: Entry<K, P>?, entry: Entry<K, P>) -> Bool {
  @has(entry) and entry.is_under(parent) and every other: Entry<K, P> {
    if @has(other) and other.is_under(parent) and other.precedes(entry) {
      entry.span.outlasts(other.span)
    }
  }
}
