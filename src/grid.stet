// The sheet's shape.

// At two characters to a square, the sheet and its rulers fit a terminal of 80 by 24.
pub const width = 36
pub const height = 20
pub const area = width * height

// Columns and rows count from 1, at the top left, as visitors see them.
pub type Column = Int where 1 <= it <= width
pub type Row = Int where 1 <= it <= height
pub data Spot { x: Column, y: Row }

// A square's position when the rows are laid end to end.
pub type Index = Int where 0 <= it < area

pub fn Spot.index(self) -> Index { (@y - 1) * width + @x - 1 }

pub proof fn each_spot_has_its_own_square(a: Spot, b: Spot) {
  claim (a.index() == b.index()) == (a == b)
}

pub spec fn has_no_repeats(spots: [Spot]) -> Bool { spots.all_distinct(spot => spot) }

// Whether each square touches the one before it, by a side or a corner.
pub spec fn is_unbroken(line: [Spot]) -> Bool {
  every i in 1..line.size { distance(line[i - 1], line[i]) <= 1 }
}

spec fn distance(a: Spot, b: Spot) -> Int { max((a.x - b.x).abs(), (a.y - b.y).abs()) }

// The squares on straight lines from each corner to the next. Each is listed once, even where the
// path crosses itself.
pub fn path_through(corners: [Spot]) -> List<Spot> {
  claim has_no_repeats(result)
  claim if corners.size == 2 { is_unbroken(result) }

  var spots = Set.of(corners.first_items(1))
  for i in 1..corners.size {
    invariant if i == 1 { spots.keys() == corners.first_items(1) }
    invariant if i == 2 { is_unbroken(spots.keys()) }

    (from, to) = (corners[i - 1], corners[i])
    steps = max((to.x - from.x).abs(), (to.y - from.y).abs())
    for step in 1..=steps {
      // The first line never comes back to a square, so each step adds one.
      invariant if i == 1 and steps > 0 {
        is_unbroken(spots.keys())
          and spots.keys().last() is some(last)
          and last.x == part_way(from.x, to.x, step - 1, steps)
          and last.y == part_way(from.y, to.y, step - 1, steps)
          and every spot in spots.keys() { distance(from, spot) < step }
      }

      proof a_line_moves_a_square_at_a_time(from.x, to.x, step, steps)
      proof a_line_moves_a_square_at_a_time(from.y, to.y, step, steps)
      x = part_way(from.x, to.x, step, steps)
      y = part_way(from.y, to.y, step, steps)
      spots.add(Spot { x, y })
    }
  }

  spots.keys()
}

// The squares from one end of a straight line to the other.
pub type Line { pub readonly spots: List<Spot> }
  claim has_no_repeats(@spots) and is_unbroken(@spots)

pub Line is Equal

pub fn Line.new(from: Spot, to: Spot) -> Line { Line { spots: path_through([from, to]) } }

// Rounds to the nearest, and a half upward, so a line is the same from either end.
fn part_way(from: Int, to: Int, step: Int, steps: Int) -> Int {
  from + (2 * (to - from) * step + steps).floor_div(2 * steps)
}

proof fn a_line_moves_a_square_at_a_time(from: Int, to: Int, step: Int, steps: Int) {
  require (to - from).abs() <= steps, 1 <= step <= steps

  claim (part_way(from, to, step, steps) - part_way(from, to, step - 1, steps)).abs() <= 1
  claim (part_way(from, to, step, steps) - from).abs() <= step
  claim if (to - from).abs() == steps { (part_way(from, to, step, steps) - from).abs() == step }
}

spec fn is_between(n: Int, a: Int, b: Int) -> Bool { a <= n <= b or b <= n <= a }

// The squares of the rectangle that has these opposite corners.
pub fn rectangle(a: Spot, b: Spot) -> List<Spot> {
  claim has_no_repeats(result)
  claim every spot: Spot {
    result.has(spot) == (is_between(spot.x, a.x, b.x) and is_between(spot.y, a.y, b.y))
  }

  var spots = List<Spot>()
  for y in min(a.y, b.y)..=max(a.y, b.y) {
    for x in min(a.x, b.x)..=max(a.x, b.x) {
      invariant every spot: Spot {
        spots.has(spot)
          == ((is_between(spot.x, a.x, b.x) and min(a.y, b.y) <= spot.y < y)
            or (spot.y == y and min(a.x, b.x) <= spot.x < x))
      }

      spots.push(Spot { x, y })
    }
  }

  spots
}

// At the edge of the sheet a square is its own neighbor, so nothing flows off the paper.
pub fn left_of(at: Index) -> Index {
  if at % width > 0 { at - 1 } else { at }
}

pub fn right_of(at: Index) -> Index {
  if at % width < width - 1 { at + 1 } else { at }
}

pub fn above(at: Index) -> Index {
  if at >= width { at - width } else { at }
}

pub fn below(at: Index) -> Index {
  if at < area - width { at + width } else { at }
}

// The claims about spreading use the same four functions as the code, so this says what they mean.
pub proof fn neighbors_share_a_side(spot: Spot) {
  claim left_of(spot.index()) == Spot { ..spot, x: max(spot.x - 1, 1) }.index()
  claim right_of(spot.index()) == Spot { ..spot, x: min(spot.x + 1, width) }.index()
  claim above(spot.index()) == Spot { ..spot, y: max(spot.y - 1, 1) }.index()
  claim below(spot.index()) == Spot { ..spot, y: min(spot.y + 1, height) }.index()
}
