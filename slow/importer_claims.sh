#!/bin/sh
# Releases and runs a program whose claims rest on the package's, so that its release proves those
# again for its own types. With nothing cached that takes nearly two minutes, so the gate doesn't
# run it. Run it from the package's folder after changing a claim or a proof step.
set -eu

package=$PWD
project=$(mktemp -d)
trap 'rm -rf "$project"' EXIT
cd "$project"
stet new . tool empty
stet add "$package" local/spans > added 2>&1 || { cat added; exit 1; }

# A program can choose to rely on the package's claims, in the ways that the README gives.
cat > src/main.stet <<'STET'
import local/spans { Span, Spans }

type Document { regions: Spans<Text, Int>, volumes: Spans<Text, Text> }
  claim @regions.is_valid() and @volumes.is_valid()

fn mark(edit regions: Spans<Text, Int>, key: Text, span: Span<Int>) {
  proved require regions.is_valid()
  claim regions.is_valid()
  claim if succeeds { (old regions).fits(span) }

  regions.insert(key, span)
}

fn type_at(edit document: Document, at: Span<Int>, new_end: Int) {
  _ = document.regions.follow_edit(at, new_end)
}

fn refile(edit document: Document) {
  _ = document.volumes.follow_edit_by(Span<Text>.new("a", "b"), "c", word => "z{word}")
}

fn type_into(edit document: Document, key: Text, new_end: Int) {
  document.regions.follow_append(key, new_end)
}

fn extend_volume(edit document: Document, key: Text) {
  document.volumes.follow_append_by(key, "d", word => "z{word}")
}

fn main() {
  var document = Document { regions: Spans.new(), volumes: Spans.new() }
  refile(edit document)
  mark(edit document.regions, "title", Span(0, 5))
  type_at(edit document, Span(2, 2), 3)
  type_into(edit document, "title", 7)
  document.volumes.insert("first", Span<Text>.new("a", "c")) catch _ { panic("it's the only one") }
  extend_volume(edit document, "first")
}
STET

stet release
out/main

# Floats are the hardest to prove, since 0.0 and -0.0 are equal without being the same.
cat > src/main.stet <<'STET'
import local/spans { Span, Spans }

type Timeline { phases: Spans<Text, F64> }
  claim @phases.is_valid()

fn stretch(edit timeline: Timeline, replaced: Span<F64>, new_end: F64) {
  _ = timeline.phases.follow_edit_by(replaced, new_end, time => time + 0.5)
}

fn prolong(edit timeline: Timeline, key: Text, new_end: F64) {
  timeline.phases.follow_append_by(key, new_end, time => time + 0.5)
}

fn main() -> u8 {
  var timeline = Timeline { phases: Spans.new() }
  timeline.phases.insert("phase", Span(0.0, 4.0))
  stretch(edit timeline, Span(1.0, 2.0), 2.5)
  if timeline.phases.get("phase")?.span != Span(0.0, 4.5) { return 1 }
  prolong(edit timeline, "phase", 5.0)
  if timeline.phases.get("phase")?.span == Span(0.0, 5.0) { 0 } else { 1 }
}
STET

stet release
out/main
