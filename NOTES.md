# Notes

## Open questions about the spec
- **Does a span include its end?** Taken as no. So 0..5 and 5..9 stay apart, and cut pieces can meet
  without sharing a point, even in a type that has no "next value".
- **Which of two identical spans is outside?** Taken as the one that arrived first, since a new span
  goes under the smallest one that encloses it.
- **May a span be empty?** Taken as yes, since a phase can take no measurable time. It nests where
  its position does: 5..5 is inside 5..9, and not inside 0..5. So a phase that takes no time at the
  very end of another isn't its child, and nothing covers a cursor at the end of a document.
- **What keys do cut pieces have?** The caller gives each piece its own, and from then on each is an
  ordinary span.
- **Must a program that says `must not panic` be able to use the package?** Taken as no. Today it's
  refused, since the search tree is recursive and the package calls `panic`.

## Rules that must always hold
1. No two stored spans ever partly overlap.
2. A span is refused only for cause. A refusal for crossing names a stored span that it really
   crosses, and no refusal changes anything.
3. Each span sits under the smallest span that encloses it, in whatever order they were inserted.
   Identical spans nest by arrival.
4. A query gives exactly the spans around a point, or the smallest one that covers a selection.
5. Cut pieces cover the requested span exactly, with no gap, no overlap and no needless cut.
6. Removing a span hands its children to its parent in order, and disturbs no other span.
7. Every call ends, and no span, key or point makes one panic.
8. A program that imports the package can be released, whatever its type of position. That holds if
   it says `must terminate`, or has claims of its own that don't rest on the package's.

## Other rules
- If a span crosses several, the refusal names the innermost one that's crossed at its start, or
  else the innermost at its end.
- If several of a cut's keys are in use or repeat an earlier one, the refusal names the first.
- If a key is in use and the span also crosses one, the refusal is for the key.
- A span that's removed and inserted again is a new arrival.
- Cut pieces stay separate, even after the spans that forced the cuts are removed.
