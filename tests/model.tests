// A plain version of the package, written from SPEC.md, README.md and NOTES.md. It stores each
// span's children, and moves them about just as those say. It calls nothing of the package's.
import spans { Growth }

pub data Range { start: Int, end: Int }

pub type Model {
  pub readonly ranges: Map<Int, Range> = Map(),
  pub readonly arrivals: Map<Int, Int> = Map(),
  inserts: Int = 0,
  // The children of each key, and under none, the outermost spans.
  families: Map<Int?, List<Int>> = Map.of_pairs([(none, [])]),
}

pub fn Model.new() -> Model { Model {} }

pub fn Range.has(self, point: Int) -> Bool { @start <= point < @end }

fn Range.holds(self, other: Range) -> Bool {
  if other.start == other.end { return self == other or @has(other.start) }
  @has(other.start) and @has(other.end - 1)
}

pub fn Range.partly_overlaps(self, other: Range) -> Bool {
  max(@start, other.start) < min(@end, other.end) and not @holds(other) and not other.holds(self)
}

fn Model.crossed_by(self, range: Range) -> List<Int> {
  @ranges.filter_map((key, stored) => if stored.partly_overlaps(range) { key } else { none })
}

// The span that a refusal names: the deepest that's crossed at the start, or else at the end.
pub fn Model.named_in_refusal(self, range: Range) -> Int? {
  @crossed_by(range).max_by(key => (@ranges[key].has(range.start), @depth(key)))
}

// Makes each piece as long as it can be without crossing anything.
pub fn Model.pieces_of(self, range: Range) -> List<Range> {
  var end = range.end
  while not @crossed_by(Range { ..range, end }).is_empty() { end -= 1 }
  first = Range { ..range, end }
  if end == range.end { [first] } else { [first] + @pieces_of(Range { ..range, start: end }) }
}

pub fn Model.children(self, parent: Int?) -> List<Int> { @families[parent] }

pub fn Model.parent(self, key: Int) -> Int? {
  for parent, children in @families {
    if children.has(key) { return parent }
  }

  panic("every key is in a family")
}

pub fn Model.depth(self, key: Int) -> Int {
  if @parent(key) is some(parent) { @depth(parent) + 1 } else { 0 }
}

// Walks down from the top, for as long as some child passes the test.
fn Model.descend(self, passes: fn(Range) -> Bool) -> List<Int> {
  var chain = List<Int>(), parent: Int? = none
  while @children(parent).first_where(key => passes(@ranges[key])) is some(child) {
    chain.push(child)
    parent = child
  }

  chain
}

pub fn Model.chain_at(self, point: Int) -> List<Int> { @descend(range => range.has(point)) }

pub fn Model.smallest_covering(self, selection: Range) -> Int? {
  @descend(range => range.holds(selection)).last()
}

pub fn Model.insert(edit self, key: Int, range: Range) {
  parent = @smallest_covering(range)
  siblings = @children(parent)
  @ranges[key] = range
  @arrivals[key] = @inserts
  @inserts += 1
  @families[key] = siblings.filter(sibling => range.holds(@ranges[sibling]))
  stayed = siblings.filter(sibling => not range.holds(@ranges[sibling]))
  @families[parent] = (stayed + [key]).sorted_by(sibling => @ranges[sibling].start)
}

pub fn Model.remove(edit self, key: Int) {
  parent = @parent(key)
  siblings = @children(parent)
  at = siblings.find(key) else panic("a key is among its parent's children")
  @families[parent] = siblings[..at] + @children(key) + siblings[at + 1..]
  _ = @families.swap_remove(key)
  _ = @ranges.swap_remove(key)
  _ = @arrivals.swap_remove(key)
}

// Returns none if the range is removed.
fn Range.after_replacing(self, replaced: Range, new_end: Int) -> Range? {
  distance = new_end - replaced.end
  if self == replaced and new_end != @start { return Range { ..self, end: new_end } }
  if replaced.holds(self) { return none }
  if @holds(replaced) { return Range { ..self, end: @end + distance } }
  if @partly_overlaps(replaced) and @start < replaced.start {
    return Range { ..self, end: replaced.start }
  }

  if @partly_overlaps(replaced) { return Range { start: new_end, end: @end + distance } }
  if @end <= replaced.start { self } else { @moved_by(distance) }
}

fn Range.after_inserting(self, at: Int, size: Int, growth: Growth) -> Range {
  grown = Range { ..self, end: @end + size }
  if @start < at < @end { return grown }
  if @start < at and @end == at and growth == :ending_there { return grown }
  if @start == at and growth == :starting_there {
    return if @end == at { self } else { grown }
  }

  if @start < at { self } else { @moved_by(size) }
}

fn Range.moved_by(self, distance: Int) -> Range {
  Range { start: @start + distance, end: @end + distance }
}

// Returns the keys that are removed. The rest stay in the families that they were in, so the
// package only agrees with the model if its own nesting comes through the edit.
pub fn Model.follow_edit(edit self, replaced: Range, new_end: Int, growth: Growth) -> List<Int> {
  var removed = List<Int>()
  for key in @descendants(none) {
    if replaced.start == replaced.end {
      @ranges[key] = @ranges[key].after_inserting(replaced.start, new_end - replaced.start, growth)
    } else if @ranges[key].after_replacing(replaced, new_end) is some(range) {
      @ranges[key] = range
    } else {
      removed.push(key)
    }
  }

  for key in removed { @remove(key) }
  outline = @descendants(none)
  for at, outer in outline {
    for inner in outline[at + 1..] {
      if @ranges[outer] == @ranges[inner] and @arrivals[inner] < @arrivals[outer] {
        earlier = @arrivals[inner]
        @arrivals[inner] = @arrivals[outer]
        @arrivals[outer] = earlier
      }
    }
  }

  removed
}

// Who grows and who moves is decided by the families alone, without comparing any positions. They
// stay as they are, and so do the arrivals.
pub fn Model.follow_append(edit self, key: Int, new_end: Int) {
  size = new_end - @ranges[key].end
  var growing: Int? = key
  while growing is some(grown) {
    @ranges[grown].end += size
    growing = @parent(grown)
    siblings = @children(growing)
    at = siblings.find(grown) else panic("a key is among its parent's children")
    for moved in siblings[at + 1..].flat_map(sibling => [sibling] + @descendants(sibling)) {
      @ranges[moved] = @ranges[moved].moved_by(size)
    }
  }
}

// The keys below a parent, each followed by its own descendants.
pub fn Model.descendants(self, parent: Int?) -> List<Int> {
  @children(parent).flat_map(child => [child] + @descendants(child))
}
