#!/bin/sh
# Builds and releases programs whose type of position has only one or two values. No position can
# lie strictly inside a span there, and the compiler refuses a guard that could never pass.
set -eu

. test/helpers.sh
enter_new_project

cat > src/main.stet <<'STET'
import local/spans { Span, Spans }

type Bit = Int where 0 <= it <= 1

fn stays_and_then_goes<P: Ordered + Copy + Owned>(low: P, high: P) -> Bool {
  var all = Spans<Text, P>.new()
  whole = Span(low, high)
  all.insert("a", whole) catch _ { return false }
  all.follow_edit_by(whole, high, position => position).is_empty()
    and all.get("a")?.span == whole
    and all.follow_edit_by(whole, low, position => position).size == 1
    and not all.has("a")
}

fn the_only_span_stays() -> Bool {
  var all = Spans<Text, ()>.new()
  only = Span((), ())
  all.insert("a", only) catch _ { return false }
  all.follow_edit_by(only, (), position => position).is_empty() and all.get("a")?.span == only
}

fn main() -> u8 {
  results = [
    stays_and_then_goes(false, true),
    stays_and_then_goes<Bit>(0, 1),
    the_only_span_stays(),
  ]
  Console.print("{results}")
  if results.has(false) { 1 } else { 0 }
}
STET

stet build
tmp/main
release_and_run

# Whether a guard is refused depends on the type and on the call that reaches it, so this makes
# every call with every shape of small type.
cat > src/main.stet <<'STET'
import local/spans { Growth, Span, Spans }

type Bit = Int where 0 <= it <= 1
type Zero = Int where it == 0
type Trit = u8 where it <= 2
pub data Switch { is_on: Bool }
pub data Nowhere {}

Switch is Ordered
Nowhere is Ordered

fn spans_between<P: Ordered + Copy + Owned>(positions: [P]) -> List<Span<P>> {
  var found = List<Span<P>>()
  for at, start in positions {
    for end in positions[at..] { found.push(Span(start, end)) }
  }

  found
}

// Makes every call with every span that there is. What's said of them doesn't depend on the type.
fn answers<P: Ordered + Copy + Owned>(positions: [P]) -> Text {
  var all = Spans<Text, P>.new(), said = ""
  for n, span in spans_between(positions) {
    key = "{n}"
    said.add("{all.crossed_by(span)?.key else "-"} {all.pieces_of(span).size} ")
    said.add("{all.insert_cut(span, number => "{key}.{number}").size} ")
    all.insert(key, span)
    said.add("{all.chain_at(span.start).size} {all.innermost_at(span.start)?.key else "-"} ")
    said.add("{all.smallest_covering(span)?.key else "-"} {all.parent(key)?.key else "-"} ")
    said.add("{all.children(key).size} {all.roots().size} {all.outline().size} {all.has(key)} ")
    all.follow_append_by(key, span.end, position => position)
    for growth in Growth.all {
      var edited = copy all
      said.add("{edited.follow_edit_by(span, span.end, position => position, growth).size} ")
      said.add("{edited.remove(key) is none} {edited.entries().size} {edited.size()} ")
    }
  }

  said
}

fn is_like_ints<P: Ordered + Copy + Owned>(label: Str, positions: [P]) -> Bool {
  expected = answers(List.filled_by(positions.size, n => Int(n))) catch _ { return false }
  found = answers(positions) catch _ { "a failure" }
  Console.print("{label}: {found}")
  found == expected
}

fn main() -> u8 {
  results = [
    is_like_ints("truth values", [false, true]),
    is_like_ints<Bit>("0 and 1", [0, 1]),
    is_like_ints<Zero>("just 0", [0]),
    is_like_ints<Trit>("0, 1 and 2", [0, 1, 2]),
    is_like_ints("nothing", [()]),
    is_like_ints("a record of a truth value", [Switch { is_on: false }, Switch { is_on: true }]),
    is_like_ints("a record of nothing", [Nowhere {}]),
    is_like_ints("tuples", [((), false), ((), true)]),
    is_like_ints("arrays", [[false], [true]]),
  ]
  if results.has(false) { 1 } else { 0 }
}
STET

stet build
tmp/main
release_and_run
