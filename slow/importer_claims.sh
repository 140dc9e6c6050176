#!/bin/sh
# Releases and runs programs whose claims rest on the package's, so that each release proves those
# again for its own types. That takes several minutes in all, so the gate only runs the quick one in
# test/. Run this from the package's folder after changing a claim or a proof step.
set -eu

. test/helpers.sh
enter_new_project

# A program can choose to rely on the package's claims, in the ways that the README gives.
cat > src/main.stet <<'STET'
import local/spans { Span, Spans }

type Document { regions: Spans<Text, Int>, volumes: Spans<Text, Text> }
  claim @regions.is_valid() and @volumes.is_valid()

fn type_at(edit document: Document, at: Span<Int>, new_end: Int) {
  _ = document.regions.follow_edit(at, new_end)
}

fn refile(edit document: Document) {
  _ = document.volumes.follow_edit_by(Span<Text>.new("a", "b"), "c", word => "z{word}")
}

fn type_into(edit document: Document, key: Text, new_end: Int) {
  document.regions.follow_append(key, new_end)
}

fn extend_volume(edit document: Document, key: Text) {
  document.volumes.follow_append_by(key, "d", word => "z{word}")
}

fn main() {
  var document = Document { regions: Spans.new(), volumes: Spans.new() }
  refile(edit document)
  mark(edit document.regions, "title", Span(0, 5))
  type_at(edit document, Span(2, 2), 3)
  type_into(edit document, "title", 7)
  document.volumes.insert("first", Span<Text>.new("a", "c")) catch _ { panic("it's the only one") }
  extend_volume(edit document, "first")
}
STET

add_mark_function
release_and_run --fresh

# Floats are the hardest to prove, since 0.0 and -0.0 are equal without being the same.
cat > src/main.stet <<'STET'
import local/spans { Span, Spans }

type Timeline { phases: Spans<Text, F64> }
  claim @phases.is_valid()

fn stretch(edit timeline: Timeline, replaced: Span<F64>, new_end: F64) {
  _ = timeline.phases.follow_edit_by(replaced, new_end, time => time + 0.5)
}

fn prolong(edit timeline: Timeline, key: Text, new_end: F64) {
  timeline.phases.follow_append_by(key, new_end, time => time + 0.5)
}

fn main() -> u8 {
  var timeline = Timeline { phases: Spans.new() }
  timeline.phases.insert("phase", Span(0.0, 4.0))
  stretch(edit timeline, Span(1.0, 2.0), 2.5)
  if timeline.phases.get("phase")?.span != Span(0.0, 4.5) { return 1 }
  prolong(edit timeline, "phase", 5.0)
  if timeline.phases.get("phase")?.span == Span(0.0, 5.0) { 0 } else { 1 }
}
STET

release_and_run --fresh

# This one rests on what's claimed of every call that changes a collection or lists its nesting.
cat > every_call <<'STET'
type Document { regions: Spans<Int, Position> }
  claim @regions.is_valid()

fn mark(edit document: Document, key: Int, span: Span<Position>) {
  claim if succeeds { (old document).regions.fits(span) }

  document.regions.insert(key, span)
}

fn remark(edit document: Document, key: Int, span: Span<Position>) {
  _ = document.regions.remove(key)
  _ = document.regions.insert_cut(span, _ => key)
}

fn retype(edit document: Document, replaced: Span<Position>, new_end: Position) {
  claim if succeeds { document.regions.nests_like((old document).regions) }
  claim if fails { identical(document, old document) }

  _ = document.regions.follow_edit_by(replaced, new_end, later)
}

fn extend(edit document: Document, key: Int, new_end: Position) {
  claim if succeeds { document.regions.nests_like((old document).regions) }

  document.regions.follow_append_by(key, new_end, later)
}

fn contents(document: Document) -> List<(Size, Entry<Int, Position>)> {
  claim document.regions.are_right_depths(result)

  document.regions.outline()
}

fn chapters(document: Document) -> List<Entry<Int, Position>> {
  claim every chapter in result { document.regions.is_parent(none, chapter) }

  document.regions.roots()
}

fn main() -> u8 {
  var document = Document { regions: Spans.new() }
  span = Span(first(), later(first()))
  mark(edit document, 1, span)
  remark(edit document, 1, span)
  retype(edit document, span, span.end)
  extend(edit document, 1, span.end)
  if contents(document).size == 1 and chapters(document).size == 1 { 0 } else { 1 }
}
STET

# It's given a type of position, one of its values, and the position that comes after `position`.
release_with() {
  cat - every_call > src/main.stet <<STET
import local/spans { Entry, Span, Spans }

type Position = $1

fn first() -> Position { $2 }

fn later(position: Position) -> Position { $3 }

STET
  release_and_run --fresh
}

release_with F64 0.0 'position + 0.5'
release_with F32 1.0 'position * 2.0'
release_with Text '"a"' '"z{position}"'
release_with u32 0 'position + 1'

# No rule promises these other types, but they can be released, so a change mustn't lose them.
release_with '(Int, F64)' '(0, 0.0)' position

cat > src/main.stet <<'STET'
import local/spans { Entry, Span, Spans }

fn around(nodes: Spans<Text, List<Int>>, path: List<Int>) -> List<Entry<Text, List<Int>>> {
  proved require nodes.is_valid()
  claim every entry in result { nodes.holds(entry) and entry.span.has(path) }

  nodes.chain_at(path)
}

fn main() -> u8 {
  var nodes = Spans<Text, List<Int>>.new()
  nodes.insert("first", Span<List<Int>>.new([1], [2]))
  if around(nodes, [1, 0]).size == 1 { 0 } else { 1 }
}
STET

release_and_run --fresh
