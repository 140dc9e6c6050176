# Reviews

## 2027-01-07, at 3cd9f54
No wrong answer, lost span or panic was found. One time limit is missed.

### Bug: with large keys, an edit at the start takes more than a tenth of a second
- **Input.** A `Spans<List<Text>, Int>` whose keys are paths of eight parts. For each n below
  100,000, in random order, insert `Span(2 * n, 2 * n + 2)` under the key
  `List.filled_by(8, i => "part {i} of {n}")`. Then call `follow_edit(Span(0, 0), 1)`.
- **Right answer.** Under 100 ms. Rule 12 in NOTES.md promises that for 100,000 spans with Int
  positions, whatever the keys are, and rule 14 promises it for appends.
- **What it did.** 20 such edits in a release took 153 to 205 ms each, on an idle machine. The spans
  came out right. These are the best of five tries with `stet build`:

| Keys | Edit at the start | Append to the first | Delete them all |
|-|-|-|-|
| Text of about 40 bytes | 31 ms | 27 ms | 46 ms |
| Text of about 200 bytes | 63 ms | 63 ms | 80 ms |
| Text of about 500 bytes | 143 ms | 133 ms | 177 ms |
| Paths of four parts | 67 ms | 75 ms | 113 ms |
| Paths of eight parts | 119 ms | 121 ms | 150 ms |

It's a small bug: short keys are well inside the limit, and edits near the end took about 10
microseconds with all of these.

### For the owner to decide
- **A placeholder at the end of a span gives its text to the next span.** With first 0..5, slot 5..5
  and second 5..9, `follow_append("slot", 7)` leaves first 0..5, second 5..11 and slot 5..7. Without
  second, the text is in slot alone. So a blank that ends a sentence can't be filled as part of that
  sentence. NOTES.md says so, and it follows from where empty spans nest. But the ticket says that a
  span which follows moves along, "even one that starts just where it ended", which could mean 7..11.
- **Some programs can't be released.** Both limits are in README.md, and both are still there. One
  that says `must not panic` is refused. One with `List<Text>` positions that claims
  `@regions.is_valid()`, inserts and appends failed after 2.5 minutes, with 10 of the package's
  claims unproved.

### What was tried
All of it was from a separate project that imports the package.
- 40,000 random inserts, cuts, removals, edits and appends, with many ties and empty spans. After
  each, the whole nesting and the queries matched a model that was written for this review.
- The same steps gave the same answers with 14 other types of position. Those include floats that
  mix 0.0 and -0.0 (alone, and in tuples, lists, arrays and records), i128, large u64s, Chars,
  Durations, text that holds NULs, and lists of empty text.
- Appends at the ends of i8's range, NaN and infinite ends, NaN points, Decimal positions, variants
  as keys, and functions that print or that fail with the package's own failures.
- Times with 100,000 spans that are side by side, nested, identical, empty, comb-shaped or start
  together, and with a million nested ones. Nothing grew faster than README.md says.
- Releases with `must only panic explicitly`, with a claim of the user's own and `List<Text>`
  positions, and with claims that rest on the package's for Int and u32 positions. All passed.
- Two slips in a copy of the package, with which `stet prove proved.stet` still passed: the fourth
  insert panics for lack of arrival numbers, and bad answers are refused as `:out_of_range`. The
  real code does neither, but README.md read as if the proofs ruled both out.
