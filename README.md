# spans
This package keeps spans that have to nest or stay apart, such as the regions of a program, the
sections of a document or the phases of a timeline. You insert each span under a key, in any order.
It goes under the smallest span that encloses it, and adopts the spans that it encloses. You can
then ask for a span's parent and children, or for the spans around a point.

A span that would partly overlap another is refused or, if you ask, cut into pieces that fit. When
the text under the spans is edited, one call moves them all.

## How to use it
Add the package to a project with `stet add DIR local/spans`, where DIR is this folder. This program
prints what its comments say.

```stet
import local/spans { Span, Spans }

fn main() {
  // The keys are Text, and the positions are Ints.
  var book = Spans<Text, Int>.new()
  book.insert("paragraph", Span(2, 6))
  book.insert("chapter", Span(0, 10))  // This adopts the paragraph.
  Console.print(book.chain_at(4).map(entry => entry.key).join(" > "))  // chapter > paragraph
  Console.print(book.innermost_at(8)?.key else "nothing")  // chapter

  // This span runs over the paragraph's end, so it's refused, and is then stored in two pieces.
  bold = Span(4, 8)
  book.insert("bold", bold) catch :crosses(other) {
    Console.print("bold crosses {other.key}")  // bold crosses paragraph
    pieces = book.insert_cut(bold, number => "bold {number}")
    Console.print("{pieces.map(entry => entry.span)}")  // [4..6, 6..8]
  }

  // A span that's removed hands its children to its parent.
  _ = book.remove("paragraph")
  Console.print(book.children("chapter").map(entry => entry.key).join(", "))  // bold 0, bold 1

  // The text at 3..6 is replaced, and is now 3..4. That removes one span, and moves the others.
  gone = book.follow_edit(Span(3, 6), 4)
  Console.print(gone.map(entry => entry.key).join(", "))  // bold 0
  Console.print("{book.entries().map(entry => entry.span)}")  // [0..8, 4..6]

  // Text is typed at the end of "bold 1", and the link that ends there doesn't get it.
  book.insert("link", Span(5, 6))
  book.follow_append("bold 1", 7)
  Console.print("{book.entries().map(entry => entry.span)}")  // [0..9, 4..7, 5..6]
}
```
A span includes its start but not its end, so 0..5 and 5..9 stay apart. Positions can be of any
ordered type, such as numbers, times, text, or tuples like (line, column). The calls answer with
entries, each of which has a `key`, a `span` and an `arrival` number that counts the insertions.

demo/main.stet is a longer example, which draws the structure of a line of code as it's edited. The
[reference](#reference) lists every call, and gives the rules for close cases.

## What's proved
These rules are proved for Int positions.
- No two stored spans ever partly overlap. A span is refused only if it would cross a stored one or
  its key is in use, and the refusal names that span or key.
- A span's parent is the smallest span that encloses it, in whatever order they were inserted.
  Identical spans nest by arrival. Removing a span hands its children to its parent.
- A query gives exactly the spans around a point, or the smallest one that covers a selection.
- Cut pieces cover the requested span exactly, with no gap, no overlap and no needless cut.
- An edit or an append changes each span as the reference says. Every span that remains keeps its
  parent and its order.
- A call that's refused or fails changes nothing.
- Every call ends without a panic. The exceptions are running out of memory, stack or arrival
  numbers, and a function of yours that panics or loops.

For F64 positions, it's proved that no two stored spans partly overlap.
[The proofs in detail](#the-proofs-in-detail) gives each rule in full, and says where the proofs
stop.

## What's only tested
- Other types of position are compared with a plain model, as Ints are, on generated inserts, cuts,
  removals, edits, appends and queries. Those types are floats, tuples, tuples that hold a float,
  text, times, lists and records. `follow_edit` and `follow_append` on other integers have a few
  examples.
- Tests cover the refusal of NaNs, rebuilding from `entries`, how your functions are called, and the
  words of a refusal.
- Speed is measured with a million spans, and for edits and appends with 100,000.
- A program that imports the package is released with twelve types of position, even if it has a
  claim of its own or says `must terminate`. So are programs whose type has only one, two or three
  values.
- Programs whose claims rest on the package's are released with integers, text and floats. So are
  one with tuples and one with lists.

## Reference
### Spans
`Span(start, end)` fails with `OutOfOrder` if the end is before the start, or either is a NaN.

Of identical spans, the first to arrive is outermost. An empty span such as 5..5 has no points, and
nests where its position does: inside 5..9, and not inside 0..5.

### Calls
| Call | What it does |
|-|-|
| `insert(key, span)` | Stores a span, or fails with `:key_in_use(key)` or `:crosses(entry)`. |
| `insert_cut(span, key_for)` | Stores a span as the fewest pieces that fit, and returns them. `key_for` gets each piece's number, from 0. If a key is in use or repeats, it fails with `:key_in_use(key)` and stores nothing. |
| `crossed_by(span)`, `pieces_of(span)` | Say what a span would cross, and how it would be cut, without storing it. |
| `remove(key)` | Removes a span and returns it. Its children take its place. |
| `follow_edit(replaced, new_end, growth)` | Moves spans with integer positions to follow an edit of the text, and returns those that it removes. See below. |
| `follow_edit_by(replaced, new_end, new_position, growth)` | The same for any type of position, given a function from old position to new. |
| `follow_append(key, new_end)` | Gives new text to the end of one span, even an empty one, and moves later integer positions. See below. |
| `follow_append_by(key, new_end, new_position)` | The same for any type of position. |
| `innermost_at(point)`, `chain_at(point)` | The smallest span around a point, or all of them, outermost first. |
| `smallest_covering(selection)` | The smallest span that encloses a selection. |
| `parent(key)`, `children(key)` | The spans directly above and below one. They fail with `UnknownKey` if there's no such span. |
| `roots()` | The spans that have no parent. Like children, they're in order of position. |
| `entries()`, `outline()` | Every span, with parents before their children. `outline` pairs each with its depth. Inserting them in this order rebuilds the same nesting. |
| `get(key)`, `has(key)`, `size()` | As for a Map. |

A refusal has the collection's own types, so a function that inserts into collections of two
different types has to catch the refusals of at least one.

### Edits
An edit names the span that's replaced and where its new text ends. So
`follow_edit(Span(6, 10), 13)` makes that text 6..13, and an end of 6 deletes it. The replaced span
may cross stored ones.

| A stored span that | |
|-|-|
| is identical to the replaced one | becomes the new text, or is removed if there is none |
| is inside it, even if empty and at its start | is removed |
| encloses it | keeps its start, and its end moves |
| crosses it | keeps just its part outside |
| lies before it, or after it | stays, or moves |

If the replaced span is empty, the edit is an insertion, and removes nothing. Spans that run across
the position grow, and `growth` says who else does: the nonempty spans `:ending_there`, those
`:starting_there`, or `:neither`, which is the default. A span that starts there and doesn't grow
moves past the new text. An empty span there stays empty, and goes where those starts go.

The removed spans are returned as they were, in outline order. The rest keep their keys, parents
and order. They keep their arrival numbers too, except that spans which become identical trade
theirs, so that the earliest is outermost.

`follow_edit` takes Int, i8 to i32 and u8 to u64, and moves later positions as far as the replaced
span's end moved. `follow_edit_by` asks `new_position` instead, once about each stored position
beyond that end, in rising order. If that fails, its failure is passed on. A failure changes
nothing, and nor does an `EditRefusal`:

| Refusal | Why |
|-|-|
| `:bad_end` | The new end is before the replaced span's start, or is a NaN. |
| `:out_of_range` | A stored position would move past the largest integer of its type. |
| `:bad_answers` | The function's answers hold a NaN, or aren't distinct, in order and beyond the new end. |

### Appends
An insertion goes to all the spans that end at its position or to none, and never to an empty one.
An append names the one span that the text belongs to, such as a sentence and not the link that ends
it, or a placeholder. The new text runs from that span's present end to `new_end`, which may be the
same.

| A stored span that | |
|-|-|
| is the named one | keeps its start and gets the text, even if it was empty |
| is above it, as is any that runs across the position | keeps its start and gets the text too |
| is inside it, even if it ends there too | stays |
| lies before it | stays |
| lies after it, even if it starts just there | moves |

The nesting decides the close cases. Of identical spans, an earlier arrival is above the named one,
and a later one is inside. A placeholder at 5..5 is inside 5..9, so that span grows with it.

Nothing is removed, and every span keeps its key, arrival number, parent and order.

Later positions move as in an edit: by themselves in `follow_append`, which takes the same integers
as `follow_edit`, and by `new_position` in `follow_append_by`. An append fails with `UnknownKey` if
there's no such span, before anything else is checked. Otherwise it's refused as an edit is, with
`:bad_end` if the new end is before the present one, and a function's failure is passed on. None of
those changes anything.

### How long calls take
Inserts, removals and lookups take logarithmic time, however deep the nesting is and however many
children change hands. A list takes at most that for each item. With a million spans in random
order, a call took 2 to 7 microseconds, depending on the machine (test/million.stet).

An edit takes time for the spans that it changes or makes identical, and none for the others before
it. If `follow_edit`'s new end is the old one, as when a character is typed over, it takes none for
the other spans at all. `follow_edit_by` always asks about every later position, and pays for that.

An append takes time for the spans that grow or move, and none for those inside the named one or
before it. A `follow_append` that adds nothing only looks up its key.

In native code, with 100,000 spans and integer positions, an edit or an append at the very start
takes under a tenth of a second. That holds for keys as large as a path of eight short texts or a
text of 500 bytes. Larger keys may miss it, since some keys are still looked up: all of those that
move if that's under a quarter of the spans, and otherwise a few, once there have been several times
as many inserts as there are spans. An edit also pays for the keys of the spans that it removes.

There's no such limit for a script. These are the measured times, with keys of about 40 bytes unless
the row says otherwise. Most of each is waiting for memory, so it varies with how busy the machine
is.

| 100,000 spans | Native (test/keystrokes.stet) | A script, on node 22 (slow/script_times.stet) |
|-|-|-|
| An insertion at the start | 10 to 30 ms | 135 to 465 ms |
| An append to the first span | 10 to 30 ms | 135 to 420 ms |
| An insertion at the start, by a function | 20 to 70 ms | 235 to 530 ms |
| An insertion or an append there, with those large keys | 10 to 65 ms | |
| An edit that removes them all | 35 to 80 ms | |
| An edit or an append near the end, or one that moves nothing | under 5 microseconds | |

### If your program has claims
Most of the package's claims begin with `if @is_valid()`. That's true of every collection, but your
proofs have to be told: put `claim @regions.is_valid()` on the type that holds one, or
`proved require regions.is_valid()` on a function that's given one.

Your release proves the claims that yours rest on again, for your own types. With integers, text
or floats as positions, that takes seconds, or up to a minute if it covers edits or appends. It can
fail with other types, such as lists of text. A claim that doesn't rest on them isn't held up,
though if its function calls the package, the first release can take a minute.

### The proofs in detail
These are proved for Int positions. For F64, it's also proved that inserts, cuts, removals, edits
and appends keep a collection valid, so that no two spans partly overlap. "Where the proofs stop",
below, has the other limits.

These rules are about storing and finding spans.
- No two stored spans ever partly overlap.
- `insert` refuses a span exactly when its key is in use or it crosses a stored span, and then
  changes nothing. The refusal names the key if that's in use. Otherwise it names what `crossed_by`
  does: the innermost span that's crossed at the start, or else the innermost at the end.
- A span's parent is the innermost span that encloses it, and identical spans nest by arrival.
  `children` and `roots` agree with that, and are in order of position.
- A new span adopts the spans that it encloses and that would otherwise be its siblings. Removing a
  span hands its children to its parent. Either way, every other span keeps its parent.
- `chain_at` gives exactly the spans around a point, outermost first. `innermost_at` and
  `smallest_covering` give the innermost span that qualifies, and none only if none does.
- Cut pieces hold each point of the requested span once, and no other point. They cross nothing, and
  no cut could be left out. `insert_cut` stores all of them or none, even if `key_for` fails. If
  `key_for` gives every key, the cut fails only if one is in use or repeats, and names the first.
- `entries` gives each stored span once, in order, with parents before their children, and `size` is
  their number. `outline` gives the same entries, with roots at depth 0 and each child one level
  below its parent.

These are about edits and appends.
- Each span stays, moves, grows or shrinks as "Edits" and "Appends" say. An edit removes just the
  spans that it should, and returns them as they were, in order. An append removes none.
- Every span that remains keeps its key, its parent and its order among the others. It keeps its
  arrival number too, except that after an edit it may have that of a span now identical to it.
- After an append, the named span has all of the new text, and no span inside it has any.
- After `follow_edit` or `follow_append`, each point of the old text that wasn't replaced is, at its
  new position, in exactly the spans that had it.
- An edit or an append fails exactly when the key is unknown, the new end is bad, a stored position
  would leave the range, or the function fails or answers badly. Then nothing changes.
- An unknown key, a bad end and a position out of range each get their own reason, and are checked
  in that order. The reason that's given when the function fails or answers badly is only tested.

Every call listed under "Calls" ends, and none panics, with the exceptions below.

### Where the proofs stop
- Each call is proved with one type of key, which is Text for most and Int for the rest.
- A function that you pass could panic or loop. `insert_cut` is proved with a `key_for` that reads a
  list of keys, and `follow_edit_by` and `follow_append_by` with a function that reads a Map.
- A call can still run out of memory or stack. The calls recurse down a search tree that's proved to
  have at most 113 levels, however deep the spans nest.
- An insert or a cut panics if the collection has run out of arrival numbers. That takes 2^63
  inserts, but the proofs don't show that it can't happen sooner.

`stet add` reports 6 calls of `panic` and 12 unproved guards, since it counts them without the
claims. One panic is for arrival numbers, and most guards are for running out of stack. For Int
positions, the claims rule out the rest. For any type, the panics and guards stay in your program as
checks at run time. So a program that says `must not panic` can't use the package.
`must only panic explicitly` is fine.

## Working on the package
Users import spans.stet, which declares the collection and says what makes one valid. Its parts hold
most of the calls. Each file has its code first, and then the definitions and lemmas for its claims.

| File | What it holds |
|-|-|
| queries.stet | The calls that list the nesting, or search by a point or a selection |
| storing.stet, cutting.stet | Inserting and removing a span, and cutting one into pieces |
| following.stet, appending.stet | The calls that follow an edit, and those that follow an append |
| reaching.stet | Finding the spans that an edit touches |
| trading.stet | Trading the arrivals of spans that an edit makes identical |
| rewriting.stet | Moving many entries at once, in the tree and in the map |
| geometry.stet, edits.stet | Private modules for how two spans lie, and what an edit does to one |
| search_tree.stet | A private module for the balanced tree that keeps entries in order |
| proved.stet | Laws about the public calls, worded by points |
| tests/ | Examples, and the comparison with a plain model. A private module's tests are beside it. |
| test/ | Scripts that time the package, and release programs that import it |

Every change has to pass `stet prove --thorough` and `stet test --thorough --scripts`. Those don't
run the two scripts in slow/, so run them by hand, from this folder.
- Run slow/importer_claims.sh after you change a claim, a proof step or the code that they cover. It
  takes a few minutes to release programs that prove the package's claims again for other types of
  position. `stet prove --prune` can remove steps that only those programs need.
- Run slow/script_times.stet before and after you change how edits or appends work, and check that a
  script is no slower. Its first lines give the command.
