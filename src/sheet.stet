// The whole sheet of paper.
must only panic explicitly

import bytes { Bytes }
import ./grid { area, Index, Spot, width }
import ./square { Neighbors, Outcome, Solute, Square, Tool }

const new_sheet_water = 60

pub type Sheet { pub readonly squares: List<Square> } where squares.size == area

pub Sheet is Bytes, Equal

// A damp sheet that nobody has painted on.
pub fn Sheet.new() -> Sheet {
  Sheet { squares: List.filled(area, Square.blank(new_sheet_water)) }
}

pub fn Sheet.at(self, spot: Spot) -> Square { @squares[spot.index()] }

// Whether `after` is `before` with the tool used once on each spot, and nothing else touched, and
// whether `outcomes` tells truly what came of each.
pub spec fn is_one_stroke(
  tool: Tool,
  spots: [Spot],
  before: Sheet,
  after: Sheet,
  outcomes: [Outcome],
) -> Bool {
  outcomes.size == spots.size
    and every i, spot in spots {
      outcomes[i] == square.outcome_of(tool, before.at(spot))
        and square.is_one_use(tool, before.at(spot), after.at(spot))
    }
    and every i in 0..area {
      if not spots.any(spot => spot.index() == i) { after.squares[i] == before.squares[i] }
    }
}

// Uses the tool on each spot, and returns what came of each.
pub fn Sheet.paint(edit self, tool: Tool, spots: [Spot]) -> List<Outcome> {
  // **Strokes.** Each of its squares gets one drop, and it touches no others.
  claim if grid.has_no_repeats(spots) { is_one_stroke(tool, spots, old self, self, result) }

  claim every i in 0..area {
    if not spots.any(spot => spot.index() == i) { @squares[i] == (old @squares)[i] }
  }

  // Only scraping does anything to a waxed square.
  claim every at, before in old @squares {
    if before.is_waxed and tool is not :scrape { @squares[at] == before }
  }

  // It adds just the acid and alkali of the drops that it reports as taken.
  claim every solute: Solute {
    total(@squares, solute)
      == total(old @squares, solute) + square.dose(tool, solute) * result.count(it => it is :taken)
  }

  // The same goes for buffer.
  claim total_buffer(@squares)
    == total_buffer(old @squares) + square.buffer_dose(tool) * result.count(it => it is :taken)

  var outcomes = List<Outcome>()
  for done, spot in spots {
    invariant if grid.has_no_repeats(spots) {
      is_one_stroke(tool, spots[..done], old self, self, outcomes)
    }

    outcomes.push(@squares[spot.index()].apply(tool))
  }

  outcomes
}

// ## Time

// Whether all the bare paper is dry, so that time no longer changes the sheet.
pub fn Sheet.is_dry(self) -> Bool { not @squares.any(it => it.is_drying()) }

spec fn is_no_wetter_than(sheet: Sheet, level: Int) -> Bool {
  every it in sheet.squares { it.is_waxed or it.water <= level }
}

fn Sheet.neighbors(self, at: Index) -> Neighbors {
  Neighbors {
    left: @squares[grid.left_of(at)],
    right: @squares[grid.right_of(at)],
    above: @squares[grid.above(at)],
    below: @squares[grid.below(at)],
  }
}

// Every square changes at once, going by the sheet as it was, so no direction is favored.
pub fn Sheet.a_minute_later(self) -> Sheet {
  claim every at in 0..area {
    result.squares[at] == @squares[at].a_minute_later(@neighbors(at))
  }

  claim every solute: Solute { total(result.squares, solute) == total(@squares, solute) } by {
    gains_add_up_to_zero(self, solute)
  }

  claim total_buffer(result.squares) == total_buffer(@squares)
  claim every at, before in @squares {
    square.all_buffer(result.squares[at]) == square.all_buffer(before)
  }

  // **Dry squares.** Nothing leaves a square that's dry.
  claim every at, before in @squares {
    if before.water == 0 { square.same_but_for_water(result.squares[at], before) }
  }

  // **Wax.** Nothing enters or leaves a waxed square.
  claim every at, before in @squares {
    if before.is_waxed { result.squares[at] == before }
  }

  claim every level: Int {
    if is_no_wetter_than(self, level) { is_no_wetter_than(result, max(level - 1, 0)) }
  }

  // So `pass_minutes` can stop early.
  claim if @is_dry() { result == self }

  var next = List<Square>()
  for at in 0..area {
    invariant next.size == at
    invariant every i in 0..at { next[i] == @squares[i].a_minute_later(@neighbors(i)) }
    invariant every solute: Solute {
      total(next, solute) == total(@squares[..at], solute) + gains(self, solute, at)
    }

    invariant total_buffer(next) == total_buffer(@squares[..at])

    next.push(@squares[at].a_minute_later(@neighbors(at)))
  }

  Sheet { squares: next }
}

// The sheet after `a_minute_later` has been repeated this many times. It's none only if a square's
// count of what has reacted would overflow on the way, which a dry sheet's can't.
pub spec fn Sheet.after(self, minutes: Int) -> Sheet? {
  if minutes <= 0 { return self }
  before = try @after(minutes - 1)
  if before.is_dry() { return before }
  if before.a_minute_later() returns _ { before.a_minute_later() } else { none }
}

// However long the wait, this is quick, since the wettest sheet dries in `max_water` minutes.
pub fn Sheet.pass_minutes(edit self, minutes: Int) {
  // A wait is just one minute after another, so what's proved of `after` below holds for it.
  claim (old self).after(minutes) == self

  // **Spreading.** No acid or alkali is ever created or lost.
  claim every solute: Solute { total(@squares, solute) == total(old @squares, solute) }

  // **Buffer.** Each square keeps its own, counting what has been used up.
  claim total_buffer(@squares) == total_buffer(old @squares)
  claim every at, before in old @squares {
    square.all_buffer(@squares[at]) == square.all_buffer(before)
  }

  claim every at, before in old @squares {
    if before.is_waxed { @squares[at] == before }
  }

  // **Drying.** Each minute leaves the wettest bare square drier, until all of them are dry.
  claim is_no_wetter_than(self, max(square.max_water - max(minutes, 0), 0))

  for minute in 0..minutes {
    invariant is_no_wetter_than(self, max(square.max_water - minute, 0))
    invariant (old self).after(minute) == self

    if @is_dry() {
      proof a_dry_sheet_stays(self, minutes - minute)
      proof waits_add_up(old self, minute, minutes - minute)
      return
    }

    self = @a_minute_later()
  }
}

// ## Waits of any length

// Stopping early on a dry sheet makes no difference.
pub proof fn each_minute_follows_the_last(sheet: Sheet, minutes: Int) {
  require minutes >= 0

  claim if sheet.after(minutes) is some(before) and before.a_minute_later() returns next {
    sheet.after(minutes + 1) == next
  }
}

pub proof fn waits_add_up(sheet: Sheet, first: Int, second: Int) {
  require first >= 0, second >= 0

  claim if sheet.after(first) is some(midway) {
    midway.after(second) == sheet.after(first + second)
  }

  if second > 0 { waits_add_up(sheet, first, second - 1) }
}

pub proof fn a_dry_sheet_stays(sheet: Sheet, minutes: Int) {
  require sheet.is_dry()

  claim sheet.after(minutes) == sheet

  if minutes > 0 { a_dry_sheet_stays(sheet, minutes - 1) }
}

// **Dry squares.** A square keeps all that it holds until a minute begins with it wet, however long
// that takes.
pub proof fn nothing_leaves_a_dry_square(sheet: Sheet, at: Index, minutes: Int) {
  require every minute in 0..minutes {
    if sheet.after(minute) is some(meanwhile) { meanwhile.squares[at].water == 0 }
  }

  claim if sheet.after(minutes) is some(later) {
    square.same_but_for_water(later.squares[at], sheet.squares[at])
  }

  if minutes > 0 { nothing_leaves_a_dry_square(sheet, at, minutes - 1) }
}

// ## Why nothing crosses wax

// Whether wax and the sheet's edges shut in the squares that `inside` marks. The wax is marked too.
spec fn is_fenced(sheet: Sheet, inside: [Bool]) -> Bool {
  inside.size == area and every at in 0..area {
    if inside[at] and not sheet.squares[at].is_waxed {
      inside[grid.left_of(at)]
        and inside[grid.right_of(at)]
        and inside[grid.above(at)]
        and inside[grid.below(at)]
    }
  }
}

spec fn agree(a: Sheet, b: Sheet, inside: [Bool]) -> Bool {
  inside.size == area and every at in 0..area {
    if inside[at] { a.squares[at] == b.squares[at] }
  }
}

// **Fences.** What happens inside a fence of wax doesn't depend on anything outside it. The fence
// still stands afterward, so the same goes for every later minute.
pub proof fn nothing_crosses_a_fence(a: Sheet, b: Sheet, inside: [Bool]) {
  require is_fenced(a, inside), agree(a, b, inside)

  claim agree(a.a_minute_later(), b.a_minute_later(), inside)
  claim is_fenced(a.a_minute_later(), inside)
}

// `after` stops on a dry sheet, while one that agrees with it may still be wet outside the fence.
proof fn dry_paper_in_a_fence_stays(sheet: Sheet, inside: [Bool]) {
  require is_fenced(sheet, inside)

  claim if every at in 0..area { not (inside[at] and sheet.squares[at].is_drying()) } {
    agree(sheet.a_minute_later(), sheet, inside)
  }
}

pub proof fn a_fence_holds_through_any_wait(a: Sheet, b: Sheet, inside: [Bool], minutes: Int) {
  require is_fenced(a, inside), agree(a, b, inside)

  claim if a.after(minutes) is some(later_a) and b.after(minutes) is some(later_b) {
    agree(later_a, later_b, inside) and is_fenced(later_a, inside)
  }

  if minutes > 0 { a_fence_holds_through_any_wait(a, b, inside, minutes - 1) }
  if minutes > 0 and a.after(minutes - 1) is some(last_a) and b.after(minutes - 1) is some(last_b) {
    nothing_crosses_a_fence(last_a, last_b, inside)
    dry_paper_in_a_fence_stays(last_a, inside)
    dry_paper_in_a_fence_stays(last_b, inside)
  }
}

// ## Why spreading loses nothing

pub spec fn total(squares: [Square], solute: Solute) -> Int {
  squares.sum(it => square.all(it, solute))
}

pub spec fn total_buffer(squares: [Square]) -> Int { squares.sum(it => square.all_buffer(it)) }

// What the first `count` squares gain from all their neighbors in a minute.
spec fn gains(sheet: Sheet, solute: Solute, count: Int) -> Int {
  if count <= 0 or count > area { return 0 }
  at = count - 1
  gains(sheet, solute, at) + sheet.squares[at].gain(sheet.neighbors(at), solute)
}

// What they gain from just the squares below them.
spec fn gains_from_below(sheet: Sheet, solute: Solute, count: Int) -> Int {
  if count <= 0 or count > area { return 0 }
  at = count - 1
  gains_from_below(sheet, solute, at)
    + sheet.squares[at].gain_from(sheet.neighbors(at).below, solute)
}

// Trades among the first `count` squares cancel out. That leaves what the last of them gets from
// its right, and what the last `width` of them get from below.
proof fn only_the_border_counts(sheet: Sheet, solute: Solute, count: Int) {
  require 1 <= count <= area

  claim gains(sheet, solute, count)
    == sheet.squares[count - 1].gain_from(sheet.neighbors(count - 1).right, solute)
      + gains_from_below(sheet, solute, count)
      - gains_from_below(sheet, solute, count - width)

  if count > 1 { only_the_border_counts(sheet, solute, count - 1) }
}

proof fn nothing_is_below_the_last_row(sheet: Sheet, solute: Solute, count: Int) {
  require area - width <= count <= area

  claim gains_from_below(sheet, solute, count) == gains_from_below(sheet, solute, area - width)

  if count > area - width { nothing_is_below_the_last_row(sheet, solute, count - 1) }
}

proof fn gains_add_up_to_zero(sheet: Sheet, solute: Solute) {
  claim gains(sheet, solute, area) == 0

  only_the_border_counts(sheet, solute, area)
  nothing_is_below_the_last_row(sheet, solute, area)
}
