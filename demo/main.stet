// A program that uses the package. It finds the structure of one line of code from the inside out,
// as a parser does, lays a search highlight over it, and then edits the line.
import spans { Span, Spans }

const line = "total = price(tea, 2) + tax(rate)"

fn print_outline(code: Str, regions: Spans<Text, Int>) {
  Console.print(code)
  for (depth, entry) in regions.outline() {
    underline = " ".repeat(entry.span.start) + "^".repeat(entry.span.end - entry.span.start)
    Console.print("{underline.pad_end(code.size)}  {"  ".repeat(depth)}{entry.key}")
  }
}

fn main() {
  var regions = Spans<Text, Int>.new()
  regions.insert("price arguments", Span(13, 21))
  regions.insert("price call", Span(8, 21))
  regions.insert("tax call", Span(24, 33))
  regions.insert("statement", Span(0, 33))
  regions.insert("sum", Span(8, 33))  // This goes under the statement, and adopts both calls.
  print_outline(line, regions)

  around = regions.chain_at(15).map(entry => entry.key)
  Console.print("\nAround position 15: {around.join(" > ")}")
  if regions.smallest_covering(Span(19, 27)) is some(entry) {
    Console.print("The selection 19..27 grows to the {entry.key} at {entry.span}")
  }

  highlight = Span(19, 27)
  regions.insert("highlight", highlight) catch :crosses(other) {
    Console.print("A highlight at {highlight} would cross the {other.key}, so it's cut.\n")
    _ = regions.insert_cut(highlight, number => "highlight {number}")
  }

  _ = regions.remove("sum")  // Its children move up to the statement.
  for root in regions.roots() {
    parts = regions.children(root.key).map(entry => entry.key)
    Console.print("Without the sum, the {root.key} has: {parts.join(", ")}\n")
  }

  print_outline(line, regions)

  (replaced, typed) = (Span(13, 21), "(coffee, 12)")
  Console.print("\nThe user types \"{typed}\" over {replaced}.")
  for entry in regions.follow_edit(replaced, replaced.start + typed.size) {
    Console.print("That removes {entry.key}, which was at {entry.span}.")
  }

  print_outline("{line[..replaced.start]}{typed}{line[replaced.end..]}", regions)
}
