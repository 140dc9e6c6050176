// Prints the times that README.md gives for a script. There's no limit on them, but a change
// mustn't make them slower, so compare them before and after one:
//   stet build slow/script_times.stet --js tmp/js && node tmp/js/script_times.js
import random
import spans { Span, Spans }

const count = 100_000

fn key_of(n: Int) -> Text { "a region of the document, number {n}" }

fn timed<E>(label: Str, work: fn(Int) fails E) fails E {
  var times = List<Duration>()
  for tries in 0..21 {
    start = Clock.monotonic()
    work(tries)
    times.push(Clock.monotonic() - start)
  }

  times.sort()
  Console.print("{label}: {times[0].ms()} to {times[20].ms()} ms, median {times[10].ms()}")
}

fn main() {
  var numbers = List.filled_by(count, n => Int(n)), rng = random.new(1)
  rng.shuffle(edit numbers)
  var all = Spans<Text, Int>.new()
  for n in numbers { all.insert(key_of(n), Span(2 * n, 2 * n + 2)) }
  timed("insert at the start", _ => { _ = all.follow_edit(Span(0, 0), 1) })
  timed("append to the first", tries => all.follow_append(key_of(0), 30 + tries))
  timed("insert by a function", _ => { _ = all.follow_edit_by(Span(0, 0), 1, at => at + 1) })
}
