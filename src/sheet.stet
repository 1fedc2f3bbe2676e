// The whole sheet of paper.
must only panic explicitly

part sheet_proofs, smudge_proofs

import bytes { Bytes }
import ./grid { area, Index, Line, Spot, width }
import ./square { Neighbors, Outcome, Solute, Square, Tool }

const new_sheet_water = 60

pub type Sheet { pub readonly squares: List<Square> } where squares.size == area

pub Sheet is Bytes, Equal

// A damp sheet that nobody has painted on.
pub fn Sheet.new() -> Sheet {
  Sheet { squares: List.filled(area, Square.blank(new_sheet_water)) }
}

pub fn Sheet.at(self, spot: Spot) -> Square { @squares[spot.index()] }

pub spec fn total(squares: [Square], solute: Solute) -> Int {
  squares.sum(it => square.all(it, solute))
}

pub spec fn total_buffer(squares: [Square]) -> Int { squares.sum(it => square.all_buffer(it)) }

spec fn loses_nothing(was: Square, now: Square) -> Bool {
  square.all(now, :acid) >= square.all(was, :acid)
    and square.all(now, :alkali) >= square.all(was, :alkali)
    and square.all_buffer(now) >= square.all_buffer(was)
}

pub spec fn no_square_loses_anything(before: Sheet, after: Sheet) -> Bool {
  every at, was in before.squares { loses_nothing(was, after.squares[at]) }
}

// Whether `after` is `before` with the tool used once on each spot, and nothing else touched, and
// whether `outcomes` tells truly what came of each.
pub spec fn is_one_stroke(
  tool: Tool,
  spots: [Spot],
  before: Sheet,
  after: Sheet,
  outcomes: [Outcome],
) -> Bool {
  outcomes.size == spots.size
    and every i, spot in spots {
      outcomes[i] == square.outcome_of(tool, before.at(spot))
        and square.is_one_use(tool, before.at(spot), after.at(spot))
    }
    and every i in 0..area {
      if not spots.any(spot => spot.index() == i) { after.squares[i] == before.squares[i] }
    }
}

// Uses the tool on each spot, and returns what came of each.
pub fn Sheet.paint(edit self, tool: Tool, spots: [Spot]) -> List<Outcome> {
  // **Strokes.** Each of its squares gets one drop, and it touches no others.
  claim if grid.has_no_repeats(spots) { is_one_stroke(tool, spots, old self, self, result) }

  claim every i in 0..area {
    if not spots.any(spot => spot.index() == i) { @squares[i] == (old @squares)[i] }
  }

  claim no_square_loses_anything(old self, self)

  // Only scraping does anything to a waxed square.
  claim every at, before in old @squares {
    if before.is_waxed and tool is not :scrape { @squares[at] == before }
  }

  // It adds just the acid and alkali of the drops that it reports as taken.
  claim every solute: Solute {
    total(@squares, solute)
      == total(old @squares, solute) + square.dose(tool, solute) * result.count(it => it is :taken)
  }

  // The same goes for buffer.
  claim total_buffer(@squares)
    == total_buffer(old @squares) + square.buffer_dose(tool) * result.count(it => it is :taken)

  var outcomes = List<Outcome>()
  for done, spot in spots {
    invariant if grid.has_no_repeats(spots) {
      is_one_stroke(tool, spots[..done], old self, self, outcomes)
    }

    outcomes.push(@squares[spot.index()].apply(tool))
  }

  outcomes
}

// Drags a finger along the line, and returns how many of its steps moved anything.
pub fn Sheet.smudge(edit self, line: Line) -> Int {
  claim is_one_smudge(line.spots, old self, self, result)

  // **Smudging.** It adds no paint and loses none.
  claim every solute: Solute { total(@squares, solute) == total(old @squares, solute) }
  claim total_buffer(@squares) == total_buffer(old @squares)

  // It changes no square that's off its line.
  claim every i in 0..area {
    if not line.spots.any(spot => spot.index() == i) { @squares[i] == (old @squares)[i] }
  }

  // Nothing enters or leaves a waxed square.
  claim every at, before in old @squares {
    if before.is_waxed { @squares[at] == before }
  }

  // Nothing leaves a dry square.
  claim every at, before in old @squares {
    if before.water == 0 { loses_nothing(before, @squares[at]) }
  }

  claim if (old self).is_dry() { self == old self }

  var count = 0
  for step in 1..line.spots.size {
    invariant is_smudged_so_far(line.spots, min(step, line.spots.size), old self, self, count)

    (from, to) = (line.spots[step - 1], line.spots[step])

    // The finger hasn't touched the next square yet, and it never moves wax.
    prove @at(to) == (old self).at(to)
    prove is_wax_in_the_way(self, from, to) == is_wax_in_the_way(old self, from, to)
    has_moved = @smudge_step(from, to)
    prove has_moved == (carried(old self, line.spots, step) != 0)
    if has_moved { count += 1 }
  }

  count
}

fn Sheet.smudge_step(edit self, from: Spot, to: Spot) -> Bool {
  proved require from != to

  // A diagonal line of wax is a seal, so paint can't slip between two of its squares.
  if @at(Spot { x: from.x, y: to.y }).is_waxed and @at(Spot { x: to.x, y: from.y }).is_waxed {
    return false
  }

  @squares.edit_two(from.index(), to.index(), (here, next) => here.smudge_onto(edit next))
}

// ## Time

// Whether all the bare paper is dry, so that time no longer changes the sheet.
pub fn Sheet.is_dry(self) -> Bool { not @squares.any(it => it.is_drying()) }

spec fn is_no_wetter_than(sheet: Sheet, level: Int) -> Bool {
  every it in sheet.squares { it.is_waxed or it.water <= level }
}

fn Sheet.neighbors(self, at: Index) -> Neighbors {
  Neighbors {
    left: @squares[grid.left_of(at)],
    right: @squares[grid.right_of(at)],
    above: @squares[grid.above(at)],
    below: @squares[grid.below(at)],
  }
}

// Every square changes at once, going by the sheet as it was, so no direction is favored.
pub fn Sheet.a_minute_later(self) -> Sheet {
  claim every at in 0..area {
    result.squares[at] == @squares[at].a_minute_later(@neighbors(at))
  }

  claim every solute: Solute { total(result.squares, solute) == total(@squares, solute) } by {
    gains_add_up_to_zero(self, solute)
  }

  claim total_buffer(result.squares) == total_buffer(@squares)
  claim every at, before in @squares {
    square.all_buffer(result.squares[at]) == square.all_buffer(before)
  }

  // **Dry squares.** Nothing leaves a square that's dry.
  claim every at, before in @squares {
    if before.water == 0 { square.same_but_for_water(result.squares[at], before) }
  }

  // **Wax.** Nothing enters or leaves a waxed square.
  claim every at, before in @squares {
    if before.is_waxed { result.squares[at] == before }
  }

  claim every level: Int {
    if is_no_wetter_than(self, level) { is_no_wetter_than(result, max(level - 1, 0)) }
  }

  // So `pass_minutes` can stop early.
  claim if @is_dry() { result == self }

  var next = List<Square>()
  for at in 0..area {
    invariant next.size == at
    invariant every solute: Solute {
      total(next, solute) == total(@squares[..at], solute) + gains(self, solute, at)
    }

    next.push(@squares[at].a_minute_later(@neighbors(at)))
  }

  Sheet { squares: next }
}

// The sheet after `a_minute_later` has been repeated this many times. It's none only if a square's
// count of what has reacted would overflow on the way, which a dry sheet's can't.
pub spec fn Sheet.after(self, minutes: Int) -> Sheet? {
  if minutes <= 0 { return self }
  before = try @after(minutes - 1)
  if before.is_dry() { return before }
  if before.a_minute_later() returns _ { before.a_minute_later() } else { none }
}

// A wait that has been worked out already.
pub type Wait { from: Sheet, minutes: Int, pub readonly to: Sheet }
  claim @from.after(@minutes) == @to

pub fn Wait.new(take from: Sheet, minutes: Int, take to: Sheet) -> Wait {
  proved require from.after(minutes) == to

  Wait { from, minutes, to }
}

// However long the wait, this is quick, since the wettest sheet dries in `max_water` minutes. If
// `known` is the same wait or the first part of it, this goes on from where that ended.
pub fn Sheet.pass_minutes(edit self, minutes: Int, known: Frozen<Wait>? = none) {
  // A wait is just one minute after another, so what's proved of `after` holds for it.
  claim (old self).after(minutes) == self
  claim if (old self).is_dry() { self == old self }

  // **Spreading.** No acid or alkali is ever created or lost.
  claim every solute: Solute { total(@squares, solute) == total(old @squares, solute) }

  // **Buffer.** Each square keeps its own, counting what has been used up.
  claim total_buffer(@squares) == total_buffer(old @squares)
  claim every at, before in old @squares {
    square.all_buffer(@squares[at]) == square.all_buffer(before)
  }

  claim every at, before in old @squares {
    if before.is_waxed { @squares[at] == before }
  }

  // **Drying.** Each minute leaves the wettest bare square drier, until all of them are dry.
  claim is_no_wetter_than(self, max(square.max_water - max(minutes, 0), 0))

  var done = 0
  if known is some(wait) and 0 <= wait.minutes <= minutes and wait.from == self {
    proof what_a_wait_keeps(self, wait.minutes)
    self = wait.to
    done = wait.minutes
  }

  for minute in done..minutes {
    invariant (old self).after(minute) == self  // Each turn is one step of `after`.

    if @is_dry() {
      // The rest of the wait would change nothing.
      proof a_dry_sheet_stays(self, minutes - minute)
      proof waits_add_up(old self, minute, minutes - minute)
      return
    }

    self = @a_minute_later()
  }
}
