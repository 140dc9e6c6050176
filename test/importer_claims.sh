#!/bin/sh
# Releases and runs a program whose claims rest on the package's. It only inserts, with Ints as
# positions, so it takes seconds. slow/importer_claims.sh covers edits, appends and other types.
set -eu

. test/helpers.sh
enter_new_project

# A program can choose to rely on the package's claims, in the ways that the README gives.
cat > src/main.stet <<'STET'
import local/spans { Span, Spans }

type Document { regions: Spans<Text, Int> }
  claim @regions.is_valid()

fn add_title(edit document: Document, span: Span<Int>) {
  mark(edit document.regions, "title", span)
}

fn main() -> u8 {
  var document = Document { regions: Spans.new() }
  add_title(edit document, Span(0, 5))
  if document.regions.innermost_at(2)?.key == "title" { 0 } else { 1 }
}
STET

add_mark_function
release_and_run
