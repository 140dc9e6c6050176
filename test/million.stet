// Times a million spans in the shapes that are hardest for a nested collection, and checks the
// answers. A step that took time in proportion to the depth or to the number of children wouldn't
// finish.
import spans { Span, Spans }
import ./timing { print_time, shuffled_numbers, time_of }

const count = 1_000_000

fn timed<E>(label: Str, work: fn() -> Bool fails E) fails E {
  print_time(label, time_of(label, work))
}

fn side_by_side(keys: [Int]) {
  var all = Spans<Int, Int>.new()
  timed("side by side: insert in random order", () => {
    for n in keys { all.insert(n, Span(2 * n, 2 * n + 2)) }
    all.size() == count
  })

  timed("side by side: query each", () => keys.all(n => all.innermost_at(2 * n + 1)?.key == n))
  timed("side by side: list them", () => all.roots().size == count)
  timed("side by side: adopt and release all, each time", () => keys.all(n => {
    all.insert(-1, Span(0, 2 * count))
    all.parent(n)?.key == -1 and all.remove(-1) is not none
  }))

  timed("side by side: move them all, by a function", () => {
    _ = all.follow_edit_by(Span(0, 0), 1, position => position + 1)
    all.get(count - 1)?.span.end == 2 * count + 1
  })

  timed("side by side: remove in random order", () => keys.all(n => all.remove(n) is not none))
}

fn nested(keys: [Int]) {
  var all = Spans<Int, Int>.new()
  timed("nested: insert in random order", () => {
    for n in keys { all.insert(n, Span(n, 2 * count - n)) }
    all.size() == count
  })

  timed("nested: find each parent", () => keys.all(n => all.parent(n)?.key == Size.of(n - 1)))
  timed(
    "nested: list each one's children",
    () => keys.all(n => all.children(n).size == Int(n < count - 1)),
  )
  timed("nested: the deepest chain", () => all.chain_at(count).size == count)
  timed("nested: the outline", () => all.outline().last()?.0 == count - 1)
  timed("nested: cut a span across all of them", () => {
    all.insert_cut(Span(count, 3 * count), number => count + number).size == count + 1
  })
}

fn identical() {
  var all = Spans<Int, Int>.new()
  timed("identical: insert", () => {
    for n in 0..count { all.insert(n, Span(0, 1)) }
    all.innermost_at(0)?.key == count - 1
  })

  timed("identical: trade arrivals with one more", () => {
    all.insert(-1, Span(0, 2))
    _ = all.follow_edit(Span(1, 2), 1)
    all.get(-1)?.arrival == 0 and all.get(count - 1)?.arrival == count
  })
}

fn main() {
  keys = shuffled_numbers(count)
  side_by_side(keys)
  nested(keys)
  identical()
}
