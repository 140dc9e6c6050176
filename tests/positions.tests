// Each function here turns the model's Ints, from -1 to 999, into positions of one type. A greater
// Int always gives a greater position.

pub fn integer(n: Int) -> Int { n }

// It starts at minus infinity, and passes through the least numbers on each side of zero.
pub fn float(n: Int) -> F64 {
  match n {
    -1 => -F64.infinity()
    0 => -F64.max_value()
    1 => -0.1
    2 => -F64.from_bits(1)
    3 => -0.0
    4 => F64.from_bits(1)
    else => F64(n) / 10.0
  }
}

pub type Place = (Int, Int)  // A line and a column.

pub fn line_and_column(n: Int) -> Place { (n.floor_div(3), n.floor_mod(3)) }

pub fn page_and_height(n: Int) -> (Int, F64) { (n.floor_div(4), float(n.floor_mod(4) + 1)) }

// Some of these begin with others, and some aren't ASCII.
pub fn text(n: Int) -> Text {
  if n < 0 { "" } else { (n / 3).zero_pad(3) + ["", "z", "é"][n % 3] }
}

// These run from before 1970 to after it.
pub fn time(n: Int) -> Moment { Moment.from_ms(n - 4) }

// A place in a tree, such as [2], [2, 0] or [2, 0, 0].
pub fn path(n: Int) -> List<Int> {
  if n < 0 { [] } else { [n / 3] + List.filled(n % 3, 0) }
}

pub data Verse { chapter: Int, number: Int }

Verse is Ordered

pub fn verse(n: Int) -> Verse { Verse { chapter: n.floor_div(3), number: n.floor_mod(3) } }
