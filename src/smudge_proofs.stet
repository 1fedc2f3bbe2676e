// What a smudge should do. Amounts here are signed: acid is positive, and alkali is negative. None
// of this is in the built program.
part of sheet

// What's free in a square once this much has arrived and reacted.
spec fn free_after(was: Square, arriving: Int) -> Int {
  sourness = was.acid - was.alkali + arriving
  max(sourness - was.buffer, 0) - max(-sourness - was.buffer, 0)
}

spec fn is_wax_in_the_way(sheet: Sheet, from: Spot, to: Spot) -> Bool {
  sheet.at(from).is_waxed
    or sheet.at(to).is_waxed
    or (sheet.at(Spot { ..from, x: to.x }).is_waxed and sheet.at(Spot { ..from, y: to.y }).is_waxed)
}

// What the finger carries onto `line[step]`, if the smudge began on this sheet.
spec fn carried(sheet: Sheet, line: [Spot], step: Int) -> Int {
  if step <= 0 or step >= line.size { return 0 }
  (from, to) = (line[step - 1], line[step])
  if sheet.at(from).water == 0 or is_wax_in_the_way(sheet, from, to) { return 0 }
  half = free_after(sheet.at(from), carried(sheet, line, step - 1)) / 2
  if (sheet.at(to).acid - sheet.at(to).alkali + half).abs() > 100_000 { 0 } else { half }
}

// Whether `now` is `was` after one amount has arrived and reacted, and another has left.
spec fn is_passed_over(was: Square, now: Square, arriving: Int, leaving: Int) -> Bool {
  (now.is_waxed, now.water) == (was.is_waxed, was.water)
    and now.acid - now.alkali == free_after(was, arriving) - leaving
    and now.buffer == max(was.buffer - (was.acid - was.alkali + arriving).abs(), 0)
    and square.all(now, :acid) == square.all(was, :acid) + max(arriving, 0) - max(leaving, 0)
    and square.all(now, :alkali) == square.all(was, :alkali) + max(-arriving, 0) - max(-leaving, 0)
    and square.all_buffer(now) == square.all_buffer(was)
}

// Whether `after` is `before` once the finger has touched the first `reached` squares of the line,
// and whether `count` is how many of its steps moved anything.
spec fn is_smudged_so_far(
  line: [Spot],
  reached: Int,
  before: Sheet,
  after: Sheet,
  count: Int,
) -> Bool {
  0 <= reached <= line.size
    and count == range_list(0, reached).count(step => carried(before, line, step) != 0)
    and every i in 0..reached {
      leaving = if i + 1 < reached { carried(before, line, i + 1) } else { 0 }
      is_passed_over(before.at(line[i]), after.at(line[i]), carried(before, line, i), leaving)
    }
    and every i in 0..area {
      if not line[..reached].any(spot => spot.index() == i) {
        after.squares[i] == before.squares[i]
      }
    }
}

pub spec fn is_one_smudge(line: [Spot], before: Sheet, after: Sheet, count: Int) -> Bool {
  is_smudged_so_far(line, line.size, before, after, count)
}

// **Fences.** A finger carries nothing into a fence of wax or out of it, even a diagonal one.
pub proof fn no_smudge_crosses_a_fence(sheet: Sheet, inside: [Bool], line: Line, step: Int) {
  require is_fenced(sheet, inside), 1 <= step < line.spots.size

  claim if carried(sheet, line.spots, step) != 0 {
    inside[line.spots[step - 1].index()] == inside[line.spots[step].index()]
  }

  // A step that carries anything has a bare square that shares a side with both of its ends.
  (from, to) = (line.spots[step - 1], line.spots[step])
  grid.neighbors_share_a_side(from)
  grid.neighbors_share_a_side(to)
  grid.neighbors_share_a_side(Spot { ..from, x: to.x })
  grid.neighbors_share_a_side(Spot { ..from, y: to.y })
}
