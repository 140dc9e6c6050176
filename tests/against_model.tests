import random
import spans { Entry, Span, Spans }
import ./model { Model, Range }

// With so few keys and positions, steps often reuse a key, share an end or repeat a span.
type SmallKey = Int where 0 <= it <= 11
type Position = Int where 0 <= it <= 8
type KeyCount = Int where 1 <= it <= 9

type Step =
  | insert(SmallKey, Position, Position)
  | cut(SmallKey, KeyCount, Position, Position)
  | remove(SmallKey)

// The package and the model, which are given the same steps.
type Pair { real: Spans<Int, Int> = Spans.new(), model: Model = Model.new() }

fn between(a: Int, b: Int) -> Range { Range { start: min(a, b), end: max(a, b) } }

fn range_of(span: Span<Int>) -> Range { Range { start: span.start, end: span.end } }

fn keys_of(entries: [Entry<Int, Int>]) -> List<Int> { entries.map(entry => entry.key) }

fn Pair.insert(edit self, key: Int, range: Range) {
  crossed = @model.named_in_refusal(range)
  @real.insert(key, Span(range.start, range.end)) catch spans.Refusal(refusal) {
    match refusal {
      :key_in_use(used) => expect used == key and @model.ranges.has(key)
      :crosses(entry) => {
        expect not @model.ranges.has(key)
        expect entry.key == crossed and @real.get(entry.key) == entry
      }
    }

    return
  }

  expect crossed is none and not @model.ranges.has(key)
  @model.insert(key, range)
}

// The pieces get consecutive keys, which start again after key_count of them.
fn Pair.insert_cut(edit self, first_key: Int, key_count: Int, range: Range) {
  pieces = @model.pieces_of(range)
  numbers = List.filled_by(pieces.size, number => Int(number))
  keys = numbers.map(number => first_key + number % key_count)
  first_taken =
    numbers.first_where(number => number >= key_count or @model.ranges.has(keys[number]))
  var asked = List<Int>()
  stored = @real.insert_cut(Span(range.start, range.end), number => {
    asked.push(number)
    keys[number]
  }) catch :key_in_use(key) {
    expect key == first_taken.map(number => keys[number])
    return
  }

  expect first_taken is none and asked == numbers
  expect keys_of(stored) == keys and stored.map(entry => range_of(entry.span)) == pieces
  for number, piece in pieces { @model.insert(keys[number], piece) }
}

fn Pair.remove(edit self, key: Int) {
  expect @real.remove(key).map(entry => range_of(entry.span)) == @model.ranges.get(key)
  if @model.ranges.has(key) { @model.remove(key) }
}

fn Pair.expect_same_nesting(self) {
  expect @real.size() == @model.ranges.size
  expect keys_of(@real.roots()) == @model.children(none)
  expect keys_of(@real.entries()) == @model.descendants(none)
  expect @real.outline() == @real.entries().map(entry => (Size(@model.depth(entry.key)), entry))
  for key, range in @model.ranges {
    expect @real.get(key).map(entry => range_of(entry.span)) == range
    expect @real.parent(key)?.key == @model.parent(key)
    expect keys_of(@real.children(key)) == @model.children(key)
  }

  var rebuilt = Spans<Int, Int>.new()
  for entry in @real.entries() { rebuilt.insert(entry.key, entry.span) }
  for key, _ in @model.ranges { expect rebuilt.parent(key)?.key == @model.parent(key) }
}

fn Pair.expect_same_answers(self, range: Range) {
  chain = @model.chain_at(range.start)
  expect keys_of(@real.chain_at(range.start)) == chain
  expect @real.innermost_at(range.start)?.key == chain.last()
  span = Span(range.start, range.end)
  expect @real.smallest_covering(span)?.key == @model.smallest_covering(range)
  expect @real.crossed_by(span)?.key == @model.named_in_refusal(range)
}

test "the package agrees with the model" (steps: List<Step>) {
  var pair = Pair {}
  for step in steps {
    match step {
      :insert(key, a, b) => pair.insert(key, between(a, b))
      :cut(key, key_count, a, b) => pair.insert_cut(key, key_count, between(a, b))
      :remove(key) => pair.remove(key)
    }

    pair.expect_same_nesting()
  }

  for end in -1..=9 {
    for start in -1..=end { pair.expect_same_answers(Range { start, end }) }
  }
}

// Generated lists are short, so this builds the trees that have hundreds of spans.
test "the package agrees with the model over a long run" {
  var rng = random.new(each(1..=4)), pair = Pair {}
  for step in 0..1500 {
    key = rng.below(500)
    start = rng.below(300)
    range = Range { start, end: start + rng.below(1 << rng.below(9)) }
    match rng.below(4) {
      0 => pair.remove(key)
      1 => pair.insert_cut(key, 1 + rng.below(30), range)
      else => pair.insert(key, range)
    }

    pair.expect_same_answers(range)
    if step % 100 == 99 { pair.expect_same_nesting() }
  }

  expect pair.real.size() > 200
}
