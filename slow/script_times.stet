// Prints the times that README.md gives for a script. There's no limit on them, but a change
// mustn't make them slower, so compare them before and after one:
//   stet build slow/script_times.stet --js tmp/js && node tmp/js/script_times.js
import spans { Span }
import ../test/timing { ends_in_row, key_of, shuffled_spans, time_of }

fn print_spread<E>(label: Str, work: fn(Int) -> Bool fails E) fails E {
  times = List.filled_by(21, tries => time_of(label, () => work(tries))).sorted()
  Console.print("{label}: {times[0].ms()} to {times[20].ms()} ms, median {times[10].ms()}")
}

fn main() {
  var all = shuffled_spans(100_000, key_of, ends_in_row)
  print_spread("insert at the start", _ => all.follow_edit(Span(0, 0), 1).is_empty())
  print_spread("append to the first", tries => {
    all.follow_append(key_of(0), 30 + tries)
    all.get(key_of(0))?.span.end == 30 + tries
  })

  print_spread("insert by a function", _ => {
    all.follow_edit_by(Span(0, 0), 1, at => at + 1).is_empty()
  })
}
