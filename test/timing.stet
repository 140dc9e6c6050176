// What the programs that time the package share, here and in slow/. It has no main, so it isn't run
// as a script.
import random
import spans { Span, Spans }

// Returns the numbers below count, in an order that's random but the same in every run.
pub fn shuffled_numbers(count: Size) -> List<Int> {
  var numbers = List.filled_by(count, n => Int(n)), rng = random.new(1)
  rng.shuffle(edit numbers)
  numbers
}

// A key of about 40 bytes.
pub fn key_of(n: Int) -> Text { "a region of the document, number {n}" }

// The ends of the nth span, in a row of them that lie side by side.
pub fn ends_in_row(n: Int) -> (Int, Int) { (2 * n, 2 * n + 2) }

// The spans arrive in random order, so that neighbors aren't near each other in memory.
pub fn shuffled_spans<K: Key + Copy + Owned>(
  count: Size,
  key_for: fn(Int) -> K,
  ends_of: fn(Int) -> (Int, Int),
) -> Spans<K, Int> {
  var all = Spans<K, Int>.new()
  for n in shuffled_numbers(count) {
    (start, end) = ends_of(n)
    all.insert(key_for(n), Span(start, end)) catch _ { panic("the spans fit") }
  }

  all
}

// Returns how long some work took. The work returns whether its answers were right.
pub fn time_of<E>(label: Str, work: fn() -> Bool fails E) -> Duration fails E {
  start = Clock.monotonic()
  if not work() { panic("wrong answer: {label}") }
  Clock.monotonic() - start
}

pub fn print_time(label: Str, time: Duration) { Console.print("{label.pad_end(60)}{time.ms()} ms") }
