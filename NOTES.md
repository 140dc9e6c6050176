# Notes

## Open questions about the spec
None.

## Rules that must always hold
1. No two stored spans ever partly overlap.
2. A span is refused only for cause. A refusal for crossing names a stored span that it really
   crosses, and no refusal changes anything.
3. Each span sits under the smallest span that encloses it, in whatever order they were inserted.
   Identical spans nest by arrival.
4. A query gives exactly the spans around a point, or the smallest one that covers a selection.
5. Cut pieces cover the requested span exactly, with no gap, no overlap and no needless cut.
6. Removing a span hands its children to its parent in order, and disturbs no other span.
7. Every call ends, and no span, key or point makes one panic.
8. A program that imports the package can be released, whatever its type of position. That holds if
   it says `must terminate`, or has claims of its own that don't rest on the package's. With
   integers, text or floats as positions, it holds even if they do.
9. After an edit, every remaining span has the same parent and the same order among its siblings.
10. Each point outside an edit's replaced span is, at its new position, in exactly the spans that
    had it before.
11. An edit happens wholly or not at all: a refusal or a failure changes nothing.
12. In native code, with 100,000 spans and Int positions, an edit at the very start takes under a
    tenth of a second. That holds for keys as large as a path of eight short texts or a text of 500
    bytes, though an edit may pay extra for the keys of the spans that it removes. A script has no
    such limit, but mustn't get slower than README.md says. An edit near the end doesn't pay for the
    spans that lie wholly before it. Where integers move by themselves and the new end is the old
    one, an edit pays only for the spans that it changes or makes identical.
13. After an append, the named span has all of the new text, and no span inside it has any.
14. An append is an edit that replaces nothing, so rules 9 to 12 hold for it. Each point of the old
    text is, at its new position, in exactly the spans that had it before.

## Other rules
- A span doesn't include its end. So 0..5 and 5..9 stay apart, and cut pieces can meet without
  sharing a point, even in a type that has no "next value".
- Of two identical spans, the one that arrived first is outside.
- A span may be empty, and nests where its position does: 5..5 is inside 5..9, and not inside 0..5.
  So a phase that takes no time at the very end of another isn't its child, and nothing covers a
  cursor at the end of a document.
- The caller gives each cut piece its own key, and from then on each is an ordinary span.
- A program that says `must not panic` can't use the package.
- Saving spans is left to the caller.
- If a span crosses several, the refusal names the innermost one that's crossed at its start, or
  else the innermost at its end.
- If several of a cut's keys are in use or repeat an earlier one, the refusal names the first.
- If a key is in use and the span also crosses one, the refusal is for the key.
- A span that's removed and inserted again is a new arrival.
- Cut pieces stay separate, even after the spans that forced the cuts are removed.
- An edit of a nonempty span removes the spans that it encloses, but an identical one becomes the
  new text if there is any. One that encloses it keeps its start, and one that crosses it keeps just
  its part outside. An empty span at its end lies after it, and moves.
- An insertion removes nothing. Its text goes to the spans that run across it, and by the caller's
  choice to the nonempty ones that end there, those that start there, or neither. With no choice
  given, it's neither. An empty span there goes where the starts go.
- Spans that an edit makes identical trade arrival numbers, the earliest going to the outermost.
- The ordinary integers, which move by themselves, are Int, i8 to i32 and u8 to u64, each with its
  own range. An edit of any other type, such as Size or another with a `where`, is given a function.
- An edit with a bad end is refused for that, before any later position is looked at.
- An edit's function is asked once about each stored position beyond the replaced span's end, in
  rising order. Its answers are judged after the last, so its failure is passed on even if an
  earlier answer was bad. Of equal positions, such as 0.0 and -0.0, it's asked about just one.
- An append's text goes to the named span and to every span above it, since they would otherwise
  lose it as a child. That includes one that ends where it did, an identical one that arrived
  earlier, and one that starts just where an empty named span is.
- An append leaves the spans inside the named one and before it as they are, and moves those after
  it. It removes nothing, and keeps every arrival number.
- An append is refused for an unknown key first, and then as an edit is. One that adds no text is
  allowed, and its function is still asked about the later positions, and may move them.
