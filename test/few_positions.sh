#!/bin/sh
# Builds and releases programs whose type of position has only one or two values. No position can
# lie strictly inside a span there, and the compiler refuses a guard that could never pass.
set -eu

package=$PWD
project=$(mktemp -d)
trap 'rm -rf "$project"' EXIT
cd "$project"
stet new . tool empty
stet add "$package" local/spans > added 2>&1 || { cat added; exit 1; }

cat > src/main.stet <<'STET'
import local/spans { Span, Spans }

type Bit = Int where 0 <= it <= 1

fn stays_and_then_goes<P: Ordered + Copy + Owned>(low: P, high: P) -> Bool {
  var all = Spans<Text, P>.new()
  whole = Span(low, high)
  all.insert("a", whole) catch _ { return false }
  all.follow_edit_by(whole, high, position => position).is_empty()
    and all.get("a")?.span == whole
    and all.follow_edit_by(whole, low, position => position).size == 1
    and not all.has("a")
}

fn the_only_span_stays() -> Bool {
  var all = Spans<Text, ()>.new()
  only = Span((), ())
  all.insert("a", only) catch _ { return false }
  all.follow_edit_by(only, (), position => position).is_empty() and all.get("a")?.span == only
}

fn main() -> u8 {
  results = [
    stays_and_then_goes(false, true),
    stays_and_then_goes<Bit>(0, 1),
    the_only_span_stays(),
  ]
  Console.print("{results}")
  if results.has(false) { 1 } else { 0 }
}
STET

stet build
tmp/main
stet release
out/main
