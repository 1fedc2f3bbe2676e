fn pairs(spots: [Spot]) -> List<(Int, Int)> { spots.map(spot => (Int(spot.x), Int(spot.y))) }

fn spot(x: Column, y: Row) -> Spot { Spot { x, y } }

test "a path joins its corners, and lists each square once" {
  expect pairs(path_through([spot(3, 4)])) == [(3, 4)]
  expect pairs(path_through([spot(3, 4), spot(3, 4)])) == [(3, 4)]
  expect pairs(path_through([spot(1, 1), spot(4, 2)])) == [(1, 1), (2, 1), (3, 2), (4, 2)]
  expect pairs(path_through([spot(1, 1), spot(3, 1), spot(1, 3), spot(1, 1)]))
    == [(1, 1), (2, 1), (3, 1), (2, 2), (1, 3), (1, 2)]
}

test "a line has no gaps, and is the same from either end" (from: Spot, to: Spot) {
  line = path_through([from, to])
  expect line.first() == from and line.last() == to
  for i in 1..line.size {
    expect max((line[i].x - line[i - 1].x).abs(), (line[i].y - line[i - 1].y).abs()) == 1
  }

  expect path_through([to, from]) == line.reversed()
}

test "a rectangle can be given by any two opposite corners" {
  expect pairs(rectangle(spot(3, 1), spot(2, 2))) == [(2, 1), (3, 1), (2, 2), (3, 2)]
  expect rectangle(spot(width, height), spot(1, 1)).map(it => Int(it.index()))
    == List.filled_by(area, i => i)
}

test "a square's neighbors are the four that share a side with it" {
  for here in rectangle(spot(1, 1), spot(width, height)) {
    expect left_of(here.index()) == spot(max(here.x - 1, 1), here.y).index()
    expect right_of(here.index()) == spot(min(here.x + 1, width), here.y).index()
    expect above(here.index()) == spot(here.x, max(here.y - 1, 1)).index()
    expect below(here.index()) == spot(here.x, min(here.y + 1, height)).index()
  }
}
