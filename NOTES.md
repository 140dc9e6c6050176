# Notes

## Open questions about the spec
None.

## Rules that must always hold
An append counts as an edit here: it's one that replaces nothing.

1. No two stored spans ever partly overlap.
2. A span is refused only for cause, and a refusal for crossing names a stored span that it really
   crosses.
3. A change happens wholly or not at all, so a refusal or a failure changes nothing.
4. Each span sits under the smallest span that encloses it, in whatever order they were inserted.
   Identical spans nest by arrival.
5. A query gives exactly the spans around a point, or the smallest one that covers a selection.
6. Cut pieces cover the requested span exactly, with no gap, no overlap and no needless cut.
7. Removing a span hands its children to its parent in order, and disturbs no other span.
8. After an edit, every remaining span has the same parent and the same order among its siblings.
9. Each point of the old text that an edit doesn't replace is, at its new position, in exactly the
   spans that had it before.
10. After an append, the named span has all of the new text, and no span inside it has any.
11. Every call ends, and no span, key or point makes one panic.
12. A program that imports the package can be released, whatever its type of position. That holds if
    it says `must terminate`, or has claims of its own that don't rest on the package's. With
    integers, text or floats as positions, it holds even if they do.
13. In native code, with 100,000 spans and Int positions, an edit at the very start takes under a
    tenth of a second. That holds for keys as large as a path of eight short texts or a text of 500
    bytes, though an edit may pay extra for the keys of the spans that it removes. A script has no
    such limit, but mustn't get slower than README.md says.
14. An edit near the end doesn't pay for the spans that lie wholly before it. Where integers move by
    themselves and the new end is the old one, an edit pays only for the spans that it changes or
    makes identical.

## Other rules
- Saving spans is left to the caller.
- A span that's removed and inserted again is a new arrival.
- Cut pieces are ordinary spans. They stay separate, even after the spans that forced the cuts are
  removed.
- An empty span at the end of a nonempty replaced span lies after it, and moves.
- Positions of a type with a `where`, such as Size, don't move by themselves. An edit of them is
  given a function.
- A function's answers are judged after the last, so its failure is passed on even if an earlier
  answer was bad. Of equal positions, such as 0.0 and -0.0, it's asked about just one.
- An append that adds no text still asks its function about the later positions, and that may move
  them.
