#!/bin/sh
# Releases and runs a program whose claims rest on the package's. It only inserts, with Ints as
# positions, so it takes seconds. slow/importer_claims.sh covers edits, appends and other types.
set -eu

package=$PWD
project=$(mktemp -d)
trap 'rm -rf "$project"' EXIT
cd "$project"
stet new . tool empty
stet add "$package" local/spans > added 2>&1 || { cat added; exit 1; }

# A program can choose to rely on the package's claims, in the ways that the README gives.
cat > src/main.stet <<'STET'
import local/spans { Span, Spans }

type Document { regions: Spans<Text, Int> }
  claim @regions.is_valid()

fn mark(edit regions: Spans<Text, Int>, key: Text, span: Span<Int>) {
  proved require regions.is_valid()
  claim regions.is_valid()
  claim if succeeds { (old regions).fits(span) }

  regions.insert(key, span)
}

fn add_title(edit document: Document, span: Span<Int>) {
  mark(edit document.regions, "title", span)
}

fn main() -> u8 {
  var document = Document { regions: Spans.new() }
  add_title(edit document, Span(0, 5))
  if document.regions.innermost_at(2)?.key == "title" { 0 } else { 1 }
}
STET

stet release
out/main
