#!/bin/sh
# Adds the package to a new project, as a user would, and releases and runs a program that makes
# every call with each kind of position.
set -eu

. test/helpers.sh
enter_new_project

# Every loop has to be seen to end without the claims, or it stops a user who says `must terminate`.
if grep 'may not terminate' added; then exit 1; fi

# The README's example has to print what its comments say, and give a user no warning.
sed -n '/^```stet$/,/^```$/ { /^```/!p; }' "$package/README.md" > src/main.stet
sed -n 's|.*Console.print.*  // ||p' src/main.stet > expected
stet run > printed
diff expected printed
stet check > checked 2>&1 || { cat checked; exit 1; }
if grep 'warning' checked; then exit 1; fi

cat > src/main.stet <<'STET'
import local/spans { Entry, Span, Spans }

pub data Verse { chapter: Int, number: Int }

Verse is Ordered

fn keys_of<P: Ordered + Copy + Owned>(entries: [Entry<Text, P>]) -> Text {
  entries.map(entry => entry.key).join(",")
}

// `at` has five positions, in rising order.
fn answers<P: Ordered + Copy + Owned>(at: [P]) -> Text {
  var all = Spans<Text, P>.new(), said = List<Text>()
  all.insert("inner", Span(at[1], at[3]))
  all.insert("outer", Span(at[0], at[4]))
  crossing = Span(at[2], at[4])
  all.insert("bold", crossing) catch :crosses(other) { said.push(other.key) }
  said.push(all.crossed_by(crossing)?.key else "-")
  said.push("{all.pieces_of(crossing).size}")
  said.push(keys_of(all.insert_cut(crossing, number => "bold{number}")))
  said.push(keys_of(all.chain_at(at[2])))
  said.push(all.innermost_at(at[3])?.key else "-")
  said.push(all.smallest_covering(crossing)?.key else "-")
  said.push(all.remove("inner")?.key else "-")
  said.push(all.parent("bold0")?.key else "-")
  said.push(keys_of(all.children("outer")))
  said.push(keys_of(all.roots()))
  said.push(keys_of(all.entries()))
  said.push(all.outline().map(((depth, _)) => "{depth}").join(","))
  said.push("{all.size()},{all.has("inner")},{all.get("outer") is not none}")
  said.push(keys_of(all.follow_edit_by(Span(at[1], at[3]), at[2], _ => at[3])))
  said.push("{all.get("bold1")?.span == Span(at[2], at[3])}")
  all.follow_append_by("bold1", at[4], position => position)
  said.push(keys_of(all.chain_at(at[3])))
  said.join(" ")
}

// Integers need no function.
fn follows_a_keystroke() -> Bool {
  var ints = Spans<Text, Int>.new(), bytes = Spans<Text, u8>.new()
  ints.insert("word", Span(0, 4)) catch _ { return false }
  bytes.insert("word", Span<u8>.new(0, 4)) catch _ { return false }
  _ = ints.follow_edit(Span(4, 4), 5, :ending_there)
  _ = bytes.follow_edit(Span<u8>.new(4, 4), 5, :ending_there)
  if ints.get("word")?.span.end != 5 or bytes.get("word")?.span.end != 5 { return false }
  ints.follow_append("word", 7)
  bytes.follow_append("word", 7)
  ints.get("word")?.span.end == 7 and bytes.get("word")?.span.end == 7
}

fn is_right<P: Ordered + Copy + Owned>(label: Str, at: [P]) -> Bool {
  expected = "inner inner 2 bold0,bold1 outer,inner,bold0 bold1 outer inner outer bold0,bold1 "
    + "outer outer,bold0,bold1 0,1,1 3,false,true bold0 true outer,bold1"
  found = answers(at) catch _ { "a failure" }
  Console.print("{label}: {found}")
  found == expected
}

fn main() -> u8 {
  steps: List<Int> = [0, 1, 2, 3, 4]
  results = [
    follows_a_keystroke(),
    is_right("integers", steps),
    is_right("bytes", steps.map(n => u8(n))),
    is_right("floats", steps.map(n => F64(n) / 4.0)),
    is_right("text", steps.map(n => "page {n}")),
    is_right("times", steps.map(n => Moment.from_ms(n))),
    is_right("tuples", steps.map(n => (n / 2, n % 2))),
    is_right("tuples with a float", steps.map(n => (n / 2, F64(n % 2)))),
    is_right("lists", steps.map(n => List.filled(n, 1))),
    is_right("lists of text", steps.map(n => List.filled(n, "part {n}"))),
    is_right("lists of floats", steps.map(n => [1.0, F64(n)].list())),
    is_right("arrays of floats", steps.map(n => [1.0, F64(n)])),
    is_right("records", steps.map(n => Verse { chapter: n / 2, number: n % 2 })),
  ]
  if results.has(false) { 1 } else { 0 }
}
STET

release_and_run

# A program that has a claim also proves, for its own types, each type's claim and `proved require`
# that it reaches in the package. There's always a type for which a long proof fails, so the
# package mustn't leave it any: the release has to prove the program's one claim, and no other.
cp src/main.stet calls
cat - calls > src/main.stet <<'STET'
// This covers the loops in the package too.
must terminate

STET
cat >> src/main.stet <<'STET'

pub fn twice(n: Size) -> Int {
  claim result >= n

  2 * n
}
STET

stet release > released 2>&1 || { cat released; exit 1; }
grep '^Proved  *1 claim,' released || { cat released; exit 1; }
out/main
