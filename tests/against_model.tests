import random
import spans { Entry, Growth, Span, Spans }
import ./model { Model, Range }
import ./positions

// With so few keys and positions, steps often reuse a key, share an end or repeat a span.
type SmallKey = Int where 0 <= it <= 11
type Position = Int where 0 <= it <= 8
type KeyCount = Int where 1 <= it <= 9
type AddedSize = Int where -1 <= it <= 3

type Step =
  | insert(SmallKey, Position, Position)
  | cut(SmallKey, KeyCount, Position, Position)
  | remove(SmallKey)
  | follow_edit(Position, Position, Position, Growth)
  | follow_append(SmallKey, AddedSize)

// The package and the model, which are given the same steps. The model only knows Ints, and
// position_at turns those into the package's positions, in the same order.
type Pair<P: Ordered + Copy + Owned> {
  position_at: fn(Int) -> P,
  real: Spans<Int, P>,
  model: Model,
}

fn Pair.new(take position_at: fn(Int) -> P) -> Pair<P> {
  Pair { position_at, real: Spans.new(), model: Model.new() }
}

fn between(a: Int, b: Int) -> Range { Range { start: min(a, b), end: max(a, b) } }

fn keys_of<P: Ordered + Copy + Owned>(entries: [Entry<Int, P>]) -> List<Int> {
  entries.map(entry => entry.key)
}

fn Pair.span_of(self, range: Range) -> Span<P> {
  Span(@position_at(range.start), @position_at(range.end))
}

fn Pair.insert(edit self, key: Int, range: Range) {
  crossed = @model.named_in_refusal(range)
  @real.insert(key, @span_of(range)) catch spans.Refusal(refusal) {
    match refusal {
      :key_in_use(used) => expect used == key and @model.ranges.has(key)
      :crosses(entry) => {
        expect not @model.ranges.has(key)
        expect entry.key == crossed and @real.get(entry.key) == entry
      }
    }

    return
  }

  expect crossed is none and not @model.ranges.has(key)
  @model.insert(key, range)
}

// The pieces get consecutive keys, which start again after key_count of them.
fn Pair.insert_cut(edit self, first_key: Int, key_count: Int, range: Range) {
  pieces = @model.pieces_of(range)
  numbers = List.filled_by(pieces.size, number => Int(number))
  keys = numbers.map(number => first_key + number % key_count)
  first_taken =
    numbers.first_where(number => number >= key_count or @model.ranges.has(keys[number]))
  var asked = List<Int>()
  stored = @real.insert_cut(@span_of(range), number => {
    asked.push(number)
    keys[number]
  }) catch :key_in_use(key) {
    expect key == first_taken.map(number => keys[number])
    return
  }

  expect first_taken is none and asked == numbers
  expect keys_of(stored) == keys
  expect stored.map(entry => entry.span) == pieces.map(piece => @span_of(piece))
  for number, piece in pieces { @model.insert(keys[number], piece) }
}

fn Pair.remove(edit self, key: Int) {
  expected = @model.ranges.get(key).map(range => @span_of(range))
  expect @real.remove(key).map(entry => entry.span) == expected
  if @model.ranges.has(key) { @model.remove(key) }
}

fn Pair.follow_edit(edit self, replaced: Range, new_end: Int, growth: Growth) {
  before = @real.entries()
  later = @model.ranges.values()
    .flat_map(range => [range.start, range.end].list())
    .filter(position => replaced.end < position)
  position_at = @position_at
  removed = @real.follow_edit_by(@span_of(replaced), position_at(new_end), asked => {
    position = later.first_where(n => position_at(n) == asked) else panic("it's a later position")
    position_at(position + new_end - replaced.end)
  }, growth) catch :bad_end {
    expect new_end < replaced.start and @real.entries() == before
    return
  }

  expect replaced.start <= new_end
  expect keys_of(removed) == @model.follow_edit(replaced, new_end, growth)
  expect removed.all(entry => before.has(entry) and not @real.has(entry.key))
}

// The new end is `size` past the present one, so a negative size makes it a bad end.
fn Pair.follow_append(edit self, key: Int, size: Int) {
  before = @real.entries()
  positions = @model.ranges.values().flat_map(range => [range.start, range.end].list())
  new_end = (@model.ranges.get(key)?.end else 0) + size
  position_at = @position_at
  @real.follow_append_by(key, position_at(new_end), asked => {
    position = positions.first_where(n => position_at(n) == asked) else panic("it's stored")
    position_at(position + size)
  }) catch refusal {
    match refusal {
      spans.UnknownKey(_) => expect not @model.ranges.has(key)
      spans.EditRefusal(reason) => expect reason == :bad_end and size < 0 and @model.ranges.has(key)
      else => expect false
    }

    expect @real.entries() == before
    return
  }

  expect size >= 0
  @model.follow_append(key, new_end)
}

fn Pair.expect_same_nesting(self) {
  expect @real.size() == @model.ranges.size
  expect keys_of(@real.roots()) == @model.children(none)
  expect keys_of(@real.entries()) == @model.descendants(none)
  expect @real.outline() == @real.entries().map(entry => (Size(@model.depth(entry.key)), entry))
  for key, range in @model.ranges {
    expect @real.get(key)?.span == @span_of(range)
    expect @real.get(key)?.arrival == @model.arrivals[key]
    expect @real.parent(key)?.key == @model.parent(key)
    expect keys_of(@real.children(key)) == @model.children(key)
  }

  var rebuilt = Spans<Int, P>.new()
  for entry in @real.entries() { rebuilt.insert(entry.key, entry.span) }
  for key, _ in @model.ranges { expect rebuilt.parent(key)?.key == @model.parent(key) }
}

fn Pair.expect_same_answers(self, range: Range) {
  chain = @model.chain_at(range.start)
  span = @span_of(range)
  expect keys_of(@real.chain_at(span.start)) == chain
  expect @real.innermost_at(span.start)?.key == chain.last()
  expect @real.smallest_covering(span)?.key == @model.smallest_covering(range)
  expect @real.crossed_by(span)?.key == @model.named_in_refusal(range)
}

fn compare_steps<P: Ordered + Copy + Owned>(steps: [Step], take position_at: fn(Int) -> P) {
  var pair = Pair<P>.new(position_at)
  for step in steps {
    match step {
      :insert(key, a, b) => pair.insert(key, between(a, b))
      :cut(key, key_count, a, b) => pair.insert_cut(key, key_count, between(a, b))
      :remove(key) => pair.remove(key)
      :follow_edit(a, b, new_end, growth) => pair.follow_edit(between(a, b), new_end, growth)
      :follow_append(key, size) => pair.follow_append(key, size)
    }

    pair.expect_same_nesting()
  }

  for end in -1..=9 {
    for start in -1..=end { pair.expect_same_answers(Range { start, end }) }
  }
}

// Generated lists are short, so this builds the trees that have hundreds of spans.
fn compare_long_run<P: Ordered + Copy + Owned>(seed: Int, take position_at: fn(Int) -> P) {
  var rng = random.new(seed), pair = Pair<P>.new(position_at)
  for step in 0..1500 {
    key = rng.below(500)
    start = rng.below(300)
    range = Range { start, end: start + rng.below(1 << rng.below(9)) }
    match rng.below(4) {
      0 => pair.remove(key)
      1 => pair.insert_cut(key, 1 + rng.below(30), range)
      else => pair.insert(key, range)
    }

    if step % 25 == 0 {
      replaced = Range { start, end: start + rng.below(4) }
      pair.follow_edit(replaced, start + rng.below(4), Growth.all[rng.below(3)])
    }

    if step % 25 == 12 { pair.follow_append(key, rng.below(4)) }
    pair.expect_same_answers(range)
    if step % 100 == 99 { pair.expect_same_nesting() }
  }

  expect pair.real.size() > 200
}

test "the package agrees with the model" (steps: List<Step>) {
  compare_steps(steps, positions.integer(_))
}

test "the package agrees with the model over a long run" {
  compare_long_run(each(1..=4), positions.integer(_))
}

test "both kinds of edit agree with the model, wherever they fall" {
  var rng = random.new(each(1..=12)), pair = Pair<Int>.new(positions.integer(_))
  for key in 0..14 { pair.insert(key, between(rng.below(7), rng.below(7))) }
  for end in 0..7 {
    for start in 0..=end {
      for new_end in start..max(start + 3, end + 1) {
        for growth in Growth.all {
          var by_function = copy pair, shifted = copy pair.real
          by_function.follow_edit(Range { start, end }, new_end, growth)
          by_function.expect_same_nesting()
          removed = shifted.follow_edit(Span(start, end), new_end, growth)
          expect shifted.entries() == by_function.real.entries()
          expect removed == pair.real.entries().filter(entry => not shifted.has(entry.key))
        }
      }
    }
  }
}

test "both kinds of append agree with the model, whichever span is named" {
  var rng = random.new(each(1..=40)), pair = Pair<Int>.new(positions.integer(_))
  for key in 0..14 { pair.insert(key, between(rng.below(5), rng.below(5))) }
  for key, range in pair.model.ranges {
    for size in 0..3 {
      var by_function = copy pair, shifted = copy pair.real
      by_function.follow_append(key, size)
      by_function.expect_same_nesting()
      shifted.follow_append(key, range.end + size)
      expect shifted.entries() == by_function.real.entries()
    }
  }
}

test "it agrees on floats" (steps: List<Step>) { compare_steps(steps, positions.float(_)) }

test "it agrees on lines and columns" (steps: List<Step>) {
  compare_steps(steps, positions.line_and_column(_))
}

test "it agrees on tuples that hold a float" (steps: List<Step>) {
  compare_steps(steps, positions.page_and_height(_))
}

test "it agrees on text" (steps: List<Step>) { compare_steps(steps, positions.text(_)) }

test "it agrees on times" (steps: List<Step>) { compare_steps(steps, positions.time(_)) }

test "it agrees on lists" (steps: List<Step>) { compare_steps(steps, positions.path(_)) }

test "it agrees on the user's own records" (steps: List<Step>) {
  compare_steps(steps, positions.verse(_))
}

test "it agrees on other types of position over a long run" {
  match each(0..7) {
    0 => compare_long_run(5, positions.float(_))
    1 => compare_long_run(6, positions.line_and_column(_))
    2 => compare_long_run(7, positions.page_and_height(_))
    3 => compare_long_run(8, positions.text(_))
    4 => compare_long_run(9, positions.time(_))
    5 => compare_long_run(10, positions.path(_))
    else => compare_long_run(11, positions.verse(_))
  }
}
