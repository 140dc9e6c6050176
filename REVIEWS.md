# Reviews

## 2027-01-07, at 3cd9f54
No wrong answer, lost span or panic was found. One time limit is missed.

### Bug: with large keys, an edit at the start takes more than a tenth of a second
- **Input.** A `Spans<List<Text>, Int>` whose keys are paths of eight parts. For each n below
  100,000, in random order, insert `Span(2 * n, 2 * n + 2)` under the key
  `List.filled_by(8, i => "part {i} of {n}")`. Then call `follow_edit(Span(0, 0), 1)`.
- **Right answer.** Under 100 ms. Rule 12 in NOTES.md promises that for 100,000 spans with Int
  positions, whatever the keys are, and rule 14 promises it for appends.
- **What it did.** 20 such edits in a release took 153 to 205 ms each, on an idle machine. The spans
  came out right. These are the best of five tries with `stet build`:

| Keys | Edit at the start | Append to the first | Delete them all |
|-|-|-|-|
| Text of about 40 bytes | 31 ms | 27 ms | 46 ms |
| Text of about 200 bytes | 63 ms | 63 ms | 80 ms |
| Text of about 500 bytes | 143 ms | 133 ms | 177 ms |
| Paths of four parts | 67 ms | 75 ms | 113 ms |
| Paths of eight parts | 119 ms | 121 ms | 150 ms |

It's a small bug: short keys are well inside the limit, and edits near the end took about 10
microseconds with all of these.

### For the owner to decide
- **A placeholder at the end of a span gives its text to the next span.** With first 0..5, slot 5..5
  and second 5..9, `follow_append("slot", 7)` leaves first 0..5, second 5..11 and slot 5..7. Without
  second, the text is in slot alone. So a blank that ends a sentence can't be filled as part of that
  sentence. NOTES.md says so, and it follows from where empty spans nest. But the ticket says that a
  span which follows moves along, "even one that starts just where it ended", which could mean 7..11.
- **Some programs can't be released.** Both limits are in README.md, and both are still there. One
  that says `must not panic` is refused. One with `List<Text>` positions that claims
  `@regions.is_valid()`, inserts and appends failed after 2.5 minutes, with 10 of the package's
  claims unproved.

### What was tried
All of it was from a separate project that imports the package.
- 40,000 random inserts, cuts, removals, edits and appends, with many ties and empty spans. After
  each, the whole nesting and the queries matched a model that was written for this review.
- The same steps gave the same answers with 14 other types of position. Those include floats that
  mix 0.0 and -0.0 (alone, and in tuples, lists, arrays and records), i128, large u64s, Chars,
  Durations, text that holds NULs, and lists of empty text.
- Appends at the ends of i8's range, NaN and infinite ends, NaN points, Decimal positions, variants
  as keys, and functions that print or that fail with the package's own failures.
- Times with 100,000 spans that are side by side, nested, identical, empty, comb-shaped or start
  together, and with a million nested ones. Nothing grew faster than README.md says.
- Releases with `must only panic explicitly`, with a claim of the user's own and `List<Text>`
  positions, and with claims that rest on the package's for Int and u32 positions. All passed.
- Two slips in a copy of the package, with which `stet prove proved.stet` still passed: the fourth
  insert panics for lack of arrival numbers, and bad answers are refused as `:out_of_range`. The
  real code does neither, but README.md read as if the proofs ruled both out.

## 2027-01-07, at 7d69012
This is a second review of the same code, which looked where the one above didn't. No wrong answer,
lost span or panic was found. There are two small bugs.

### Bug: built as JavaScript, an edit at the start takes more than a tenth of a second
- **Input.** A `Spans<Text, Int>`. For each n below 100,000, in random order, insert
  `Span(2 * n, 2 * n + 2)` under the key `"a region of the document, number {n}"`, as
  test/keystrokes.stet does. Then call `follow_edit(Span(0, 0), 1)`. Release the program with
  `stet release src/main.stet --js DIR`, and run it on node 22.
- **Right answer.** Under 100 ms, by rules 12 and 14 in NOTES.md. Neither they nor README.md say
  that the limit is only for native code, and an editor may well run as JavaScript. If it is meant
  only for native code, they should say so.
- **What it did.** Every call missed the limit, even with Ints as keys. The last span's end came out
  right. These are the least and the most of 20 calls in a row (40 for JavaScript), in releases:

| Call | Native | Wasm, on node | JavaScript |
|-|-|-|-|
| `follow_edit` at the start | 55 to 82 ms | 71 to 121 ms | 138 to 327 ms |
| `follow_append` to the first | 47 to 74 ms | 68 to 121 ms | 123 to 418 ms |
| `follow_edit_by` at the start | 53 to 91 ms | 102 to 165 ms | 167 to 475 ms |
| `follow_edit`, with Ints as keys | 15 to 31 ms | 29 to 57 ms | 102 to 284 ms |

The machine's speed varied: earlier, the best native `follow_edit` took 39 ms. So Wasm is too close
to call. Edits near the end took about 10 microseconds or less on all three.

### Bug: a program that edits can't be built if its positions have only one or two values
- **Input.** A new project that adds the package, with this as src/main.stet:
  ```stet
  import local/spans { Span, Spans }

  fn main() {
    var all = Spans<Text, Bool>.new()
    all.insert("a", Span(false, true))
    _ = all.follow_edit_by(Span(false, true), true, p => p)
  }
  ```
- **Right answer.** It's released. SPEC.md allows "any ordered type", and rule 8 says that an
  importer can be released "whatever its type of position". This one has no claim or `must` line.
- **What it did.** `stet run` works, but `stet build` and `stet release` stop with
  ``following.stet:31:15: error: unproved: This call may not satisfy a `require` clause. This is in
  package `local/spans`. Its author needs to fix it.``

A release fails in the same way with `()`, `Int where 0 <= it <= 1` and a record of one Bool. It
passes with three values, or with inserts, cuts, removals and appends alone. Few users will have
such positions.

### For the owner to decide
- **The limit on importers' claims reaches plain floats.** A program with
  `claim @regions.is_valid()` on a `Spans<Text, F64>`, which calls `follow_edit_by`, fails its
  release after two minutes, at the step on following.stet:94. README.md allows that for "some
  types, such as lists of text", but floats are a usual type for a timeline. Without the edit it's
  released, and so are edits and appends with (Int, Int).
- **An edit that moves nothing still pays for every later span.** Typing over one character at the
  start of 100,000 spans took about 35 ms, as an insertion does. So did an empty edit and an empty
  append. That's within the limit, but README.md says that an edit "takes time for the spans that it
  changes".
- **Spans can't be saved as they are.** A record that holds entries can't be Json, since Span isn't.
  A user has to copy them to a type of their own, and inserting them again gives new arrivals.

### What was tried
All of it was from separate projects that import the package.
- 7,200 random inserts, cuts, removals, edits and appends, with 14 pairs of key and position types.
  The keys included optionals, nested optionals, Frozens, Boxes, recursive variants, big integers
  and Spans. The positions included Boxes, Frozens, distinct and ranged types, recursive records and
  text beyond U+FFFF. Every answer, refusal and question to the function matched those with Ints,
  and a copy that was taken before each step never changed.
- The same run in a development build, a release, JavaScript and Wasm. All four agreed.
- Releases with about 25 more types of key or position, such as Size, Decimal, dates and ranged
  floats. The 14 pairs were also released with `must terminate`, and with a claim of the user's own.
- A package that imports this one, released as a JavaScript library, and a program that imports both.
- Passing a query's own answer back to `remove`, an edit or an append, and edits across u64's range.
- Two million rounds of inserts, refusals, cuts, appends and edits, with text keys and positions.
  Memory stayed at 14 MB.
- Times for `follow_edit_by`, `follow_append_by`, (line, column) positions, cuts into 100,000 pieces
  and keys that might hash alike. Natively, every edit and append was within the limit.
