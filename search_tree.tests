import sim

// With so few positions, generated spans often share an end or are identical.
type Position = Int where 0 <= it <= 9

fn entries_for(ends: [(Position, Position)]) -> List<Entry<Int, Int>> {
  List.filled_by(ends.size, n => {
    (a, b) = ends[n]
    Entry<Int, Int> { key: n, span: Span<Int>.new(min(a, b), max(a, b)), arrival: n }
  })
}

fn tree_of(entries: [Entry<Int, Int>]) -> Tree<Int, Int> {
  var tree: Tree<Int, Int> = :empty
  for entry in entries {
    tree.insert(entry)
    expect_sound(tree)
  }

  tree
}

fn listed(tree: Tree<Int, Int>) -> List<Entry<Int, Int>> {
  var found = List<Entry<Int, Int>>()
  tree.collect(edit found)
  found
}

fn copies(found: [read Entry<Int, Int>]) -> List<Entry<Int, Int>> { found.map(entry => copy entry) }

// The tree never reads a stub's slot.
fn stub_of(entry: Entry<Int, Int>) -> Stub<Int> {
  Stub { slot: 0, span: entry.span, arrival: entry.arrival }
}

fn in_outline_order(entries: [Entry<Int, Int>]) -> List<Entry<Int, Int>> {
  entries.sorted_by(entry => (entry.span.start, -entry.span.end, entry.arrival))
}

fn expect_sound(tree: Tree<Int, Int>) {
  :node(node) = tree else return
  expect_sound(node.left)
  expect_sound(node.right)
  expect node.height == 1 + max(node.left.height(), node.right.height())
  expect (node.left.height() - node.right.height()).abs() <= 1
  spans = listed(tree).map(entry => entry.span)
  expect spans.has(node.furthest) and not spans.any(span => span.outlasts(node.furthest))
}

test "the tree stays balanced and in outline order" (ends: List<(Position, Position)>) {
  entries = entries_for(ends)
  expect listed(tree_of(entries)) == in_outline_order(entries)
}

test "a search finds what a scan does" (
  ends: List<(Position, Position)>,
  a: Position,
  b: Position,
) {
  tree = tree_of(entries_for(ends))
  all = listed(tree)
  selection = Span<Int>.new(min(a, b), max(a, b))
  expect tree.last_match(:at(a)) == all.last_where(entry => entry.span.has(a))
  expect tree.last_match(:across(a))
    == all.last_where(entry => entry.span.start < a < entry.span.end)
  expect tree.last_match(:up_to(a))
    == all.last_where(entry => entry.span.start < a <= entry.span.end)
  expect tree.last_match(:covering(selection))
    == all.last_where(entry => entry.span.encloses(selection))

  following =
    all.filter(entry => (selection.start, -selection.end) < (entry.span.start, -entry.span.end))
  var across = List<read Entry<Int, Int>>()
  tree.collect_matches(Search { query: :across(b), floor: selection }, edit across)
  expect copies(across) == following.filter(entry => entry.span.start < b < entry.span.end)

  var inside = List<read Entry<Int, Int>>()
  tree.collect_stretch(:starting_in(selection), edit inside)
  expect copies(inside) == following.filter(entry => entry.span.start < selection.end)

  var later = List<read Entry<Int, Int>>()
  tree.collect_stretch(:starting_from(a), edit later)
  expect copies(later) == all.filter(entry => a <= entry.span.start)
}

test "the entries right of one are those that follow it, and aren't inside it" (
  ends: List<(Position, Position)>,
) {
  tree = tree_of(entries_for(ends))
  all = listed(tree)
  for at, first in all {
    var later = List<read Entry<Int, Int>>()
    tree.collect_stretch(:right_of(first.span), edit later)
    expect copies(later) == all[at + 1..].filter(entry => {
      not first.span.encloses(entry.span) and not first.span.crosses(entry.span)
    })
  }
}

test "a removal keeps the balance and the order" (ends: List<(Position, Position)>) {
  var left = entries_for(ends), tree = tree_of(left)
  while not left.is_empty() {
    tree.remove(left.remove(Sim.below(left.size)))
    expect_sound(tree)
    expect listed(tree) == in_outline_order(left)
  }
}

test "a substitution changes just the entries that it names" (
  ends: List<(Position, Position)>,
  gap: Position,
) {
  widen = widened(_, gap)
  var tree = tree_of(entries_for(ends))
  all = listed(tree)
  reached = all.filter(entry => gap < entry.span.end)
  tree.substitute(reached.map(stub_of), reached.map(widen).map(stub_of))
  expect_sound(tree)
  expect listed(tree) == all.map(widen)
}

// Moves every position that's beyond the gap.
fn widened(entry: Entry<Int, Int>, gap: Int) -> Entry<Int, Int> {
  start = entry.span.start + 100 * Int(gap < entry.span.start)
  end = entry.span.end + 100 * Int(gap < entry.span.end)
  Entry { ..entry, span: Span(start, end) catch _ { panic("the ends stay in order") } }
}
