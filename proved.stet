// Laws about the package, worded by points and by its public calls. This file is only here for its
// proofs, and users can't import it.
import ./edits
import ./search_tree
import ./spans { Entry, Growth, Span, Spans }

// The package's claims rest on `crosses` and `encloses`, so these two say what those mean for the
// points of a span.
pub proof fn crossing_is_partial_overlap(a: Span<Int>, b: Span<Int>) {
  claim a.crosses(b) == (share_a_point(a, b) and not has_all(a, b) and not has_all(b, a))
}

pub proof fn enclosing_is_having_every_point(outer: Span<Int>, inner: Span<Int>) {
  claim if inner.start < inner.end { outer.encloses(inner) == has_all(outer, inner) }
  claim if inner.start == inner.end {
    outer.encloses(inner) == (outer.start <= inner.start < outer.end or outer == inner)
  }
}

// If two stored spans share a point, one has all of the other's.
pub proof fn spans_nest_or_stay_apart(all: Spans<Text, Int>, first: Text, second: Text) {
  require all.is_valid()
  claim if all.get(first) is some(a)
      and all.get(second) is some(b)
      and share_a_point(a.span, b.span) {
    has_all(a.span, b.span) or has_all(b.span, a.span)
  }
}

// Each point of a cut span is in just one piece, and no other point is in any.
pub proof fn pieces_lose_and_add_nothing(all: Spans<Text, Int>, span: Span<Int>, point: Int) {
  claim all.pieces_of(span).count(piece => piece.has(point))
    == if span.start <= point < span.end { 1 } else { 0 }

  count_in_cover(all.pieces_of(span), point)
}

proof fn count_in_cover(pieces: [Span<Int>], point: Int) {
  require pieces.size > 0, every at in 1..pieces.size { pieces[at - 1].end == pieces[at].start }
  claim pieces[0].start <= pieces[pieces.size - 1].end
  claim pieces.count(piece => piece.has(point))
    == if pieces[0].start <= point < pieces[pieces.size - 1].end { 1 } else { 0 }

  if pieces.size > 1 { count_in_cover(pieces[..pieces.size - 1], point) }
}

// No cut is needless: any part of the span that ran over one would cross something.
pub proof fn every_cut_is_needed(all: Spans<Text, Int>, span: Span<Int>, joined: Span<Int>) {
  require all.is_valid() and span.start <= joined.start and joined.end <= span.end
  claim every piece in all.pieces_of(span) {
    if joined.start < piece.start < joined.end { not all.fits(joined) }
  }
}

// A span is listed under its parent, or among the roots if it has none, and nowhere else.
pub fn listed_under_its_parent(all: Spans<Text, Int>, key: Text, other: Text) -> Bool {
  require all.has(key) and all.has(other)
  proved require all.is_valid()
  claim succeeds and result

  entry = all.get(key) else return false
  parent = all.parent(key)
  all.roots().has(entry) == (parent is none)
    and all.children(other).has(entry) == (parent?.key == other)
}

// A removed span's children go to its parent, and every other span keeps the parent that it had.
pub fn remove_hands_children_up(edit all: Spans<Text, Int>, removed: Text, watched: Text) -> Bool {
  require all.has(removed) and all.has(watched) and removed != watched
  proved require all.is_valid()
  claim succeeds and result

  grandparent = copy all.parent(removed)
  parent = copy all.parent(watched)
  _ = all.remove(removed)
  all.parent(watched) == if parent?.key == removed { grandparent } else { parent }
}

// A new span adopts just those that it encloses and that had its own parent.
pub fn insert_adopts_children(
  edit all: Spans<Text, Int>,
  added: Text,
  span: Span<Int>,
  watched: Text,
) -> Bool {
  require not all.has(added) and all.crossed_by(span) is none and all.has(watched)
  proved require all.is_valid()
  claim succeeds and result

  child = copy all.get(watched) else return false
  parent = copy all.parent(watched)
  all.insert(added, span)
  is_adopted = span.encloses(child.span) and span != child.span and all.parent(added) == parent
  all.parent(watched) == if is_adopted { copy all.get(added) } else { parent }
}

// Given a fresh key for each piece, a cut is never refused, and each piece gets its own key.
// Otherwise the refusal names the first key that's in use or repeats.
pub fn cut_with_keys(
  edit all: Spans<Text, Int>,
  span: Span<Int>,
  keys: [Text],
) -> List<Entry<Text, Int>> {
  require keys.size == all.pieces_of(span).size
  proved require all.is_valid()
  claim terminates
  claim never panics except ["deep recursion", spans.out_of_arrivals, search_tree.broken]
  claim before search_tree.broken(_) { not (old all).is_valid() }
  claim succeeds == every j in 0..keys.size {
    not (old all).has(keys[j]) and every i in 0..j { keys[i] != keys[j] }
  }

  claim if succeeds { result.map(entry => entry.key) == keys }
  claim if fails { fails :key_in_use(_) }
  claim if fails :key_in_use(key) { all.is_first_taken(keys, key) }

  all.insert_cut(span, number => keys[number])
}

pub data OutOfKeys {}

// A claim about key_for is only proved for those that are passed here, so this one can fail. If it
// does, even after giving some keys, no piece is stored.
pub fn cut_with_any_keys(edit all: Spans<Text, Int>, span: Span<Int>, keys: [Text]) {
  proved require all.is_valid()
  claim if keys.size < (old all).pieces_of(span).size { fails }
  claim if fails { identical(all, old all) }

  _ = all.insert_cut(span, number => keys.get(number) else fail OutOfKeys {})
}

// Every span that an edit leaves has the parent that it had.
pub fn edit_keeps_parents(
  edit all: Spans<Text, Int>,
  replaced: Span<Int>,
  new_end: Int,
  growth: Growth,
  watched: Text,
) -> Bool {
  require all.has(watched)
  proved require all.is_valid()
  claim if succeeds { result }

  parent = copy all.parent(watched)
  _ = all.follow_edit(replaced, new_end, growth)
  not all.has(watched) or all.parent(watched)?.key == parent?.key
}

// A point outside the replaced span is, at its new position, in just the spans that had it.
pub fn edit_keeps_points(
  edit all: Spans<Text, Int>,
  replaced: Span<Int>,
  new_end: Int,
  growth: Growth,
) {
  proved require all.is_valid()
  claim if succeeds {
    every key: Text {
      every point: Int {
        (if point < replaced.start { has_point(all, key, point) == has_point(old all, key, point) })
          and if replaced.end <= point {
            has_point(all, key, point - replaced.end + new_end) == has_point(old all, key, point)
          }
      }
    }
  }

  _ = all.follow_edit(replaced, new_end, growth)
}

pub data NoAnswer {}

// A table can stand for any function from old position to new, even one that fails.
pub fn edit_by_table(
  edit all: Spans<Text, Int>,
  replaced: Span<Int>,
  new_end: Int,
  growth: Growth,
  answers: Map<Int, Int>,
) {
  proved require all.is_valid()
  claim terminates
  claim never panics except ["deep recursion", search_tree.broken, edits.ends_swapped]
  claim before search_tree.broken(_) { not (old all).is_valid() }
  claim before edits.ends_swapped() { not (old all).is_valid() }
  claim if fails { identical(all, old all) }
  claim (fails :bad_end) == (new_end < replaced.start)
  claim succeeds
    == (replaced.start <= new_end and every a: Int {
      every b: Int {
        if (old all).has_later(replaced, a) and (old all).has_later(replaced, b) {
          answers.has(a)
            and answers.has(b)
            and new_end < answers[a]
            and if a < b { answers[a] < answers[b] }
        }
      }
    })

  _ = all.follow_edit_by(replaced, new_end, at => answers.get(at) else fail NoAnswer {}, growth)
}

// The named span has all of the new text, and no span inside it has any.
pub fn append_gives_text_to_its_span(edit all: Spans<Text, Int>, key: Text, new_end: Int) {
  proved require all.is_valid()
  claim if succeeds { has_new_text(all, old all, key, new_end) }

  all.follow_append(key, new_end)
}

// Each point of the old text is, at its new position, in just the spans that had it.
pub fn append_keeps_points(edit all: Spans<Text, Int>, key: Text, new_end: Int) {
  proved require all.is_valid()
  claim if succeeds and (old all).get(key) is some(named) {
    every other: Text {
      every point: Int {
        moved = if point < named.span.end { point } else { point - named.span.end + new_end }
        has_point(all, other, moved) == has_point(old all, other, point)
      }
    }
  }

  all.follow_append(key, new_end)
}

// Every span has the parent that it had.
pub fn append_keeps_parents(
  edit all: Spans<Text, Int>,
  key: Text,
  new_end: Int,
  watched: Text,
) -> Bool {
  require all.has(watched)
  proved require all.is_valid()
  claim if succeeds { result }

  parent = copy all.parent(watched)
  all.follow_append(key, new_end)
  all.has(watched) and all.parent(watched)?.key == parent?.key
}

// As in edit_by_table, the table stands for any function.
pub fn append_by_table(
  edit all: Spans<Text, Int>,
  key: Text,
  new_end: Int,
  answers: Map<Int, Int>,
) {
  proved require all.is_valid()
  claim terminates
  claim never panics except ["deep recursion", search_tree.broken, edits.ends_swapped]
  claim before search_tree.broken(_) { not (old all).is_valid() }
  claim before edits.ends_swapped() { not (old all).is_valid() }
  claim if fails { identical(all, old all) }
  claim (fails spans.UnknownKey {}) == not (old all).has(key)
  claim if (old all).get(key) is some(named) { (fails :bad_end) == (new_end < named.span.end) }
  claim if (old all).get(key) is some(named) {
    succeeds
      == (named.span.end <= new_end and every a: Int {
        every b: Int {
          if (old all).has_later(named.span, a) and (old all).has_later(named.span, b) {
            answers.has(a)
              and answers.has(b)
              and new_end < answers[a]
              and if a < b { answers[a] < answers[b] }
          }
        }
      })
  }

  claim if succeeds { has_new_text(all, old all, key, new_end) }

  all.follow_append_by(key, new_end, at => answers.get(at) else fail NoAnswer {})
}

// A user's release proves the claims that theirs rest on again, for their own types. Floats make
// that hardest, since 0.0 and -0.0 are equal without being the same, so every change to a
// collection is proved for them here too.
pub fn timeline_stays_valid(
  edit all: Spans<Text, F64>,
  key: Text,
  span: Span<F64>,
  new_end: F64,
  growth: Growth,
  delay: F64,
) {
  proved require all.is_valid()
  claim all.is_valid()

  all.insert(key, span)
  _ = all.follow_edit_by(span, new_end, time => time + delay, growth)
  all.follow_append_by(key, new_end, time => time + delay)
  _ = all.remove(key)
  _ = all.insert_cut(span, number => "{key} {number}")
}

// Whether each point of an append's text is in the named span, and in none that was inside it.
spec fn has_new_text(
  all: Spans<Text, Int>,
  before: Spans<Text, Int>,
  key: Text,
  new_end: Int,
) -> Bool {
  before.get(key) is some(named) and every point in named.span.end..new_end {
    has_point(all, key, point) and every other: Text {
      if before.get(other) is some(inner) and named.is_above(inner) {
        not has_point(all, other, point)
      }
    }
  }
}

spec fn has_point(all: Spans<Text, Int>, key: Text, point: Int) -> Bool {
  all.get(key) is some(entry) and entry.span.start <= point < entry.span.end
}

spec fn share_a_point(a: Span<Int>, b: Span<Int>) -> Bool {
  any point: Int { a.has(point) and b.has(point) }
}

spec fn has_all(outer: Span<Int>, inner: Span<Int>) -> Bool {
  every point: Int {
    if inner.has(point) { outer.has(point) }
  }
}
