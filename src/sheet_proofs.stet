// Lemmas about the sheet. None of this is in the built program.
part of sheet

// ## Waits of any length

// Stopping early on a dry sheet makes no difference.
pub proof fn each_minute_follows_the_last(sheet: Sheet, minutes: Int) {
  require minutes >= 0

  claim if sheet.after(minutes) is some(before) and before.a_minute_later() returns next {
    sheet.after(minutes + 1) == next
  }
}

pub proof fn waits_add_up(sheet: Sheet, first: Int, second: Int) {
  require first >= 0, second >= 0

  claim if sheet.after(first) is some(midway) {
    midway.after(second) == sheet.after(first + second)
  }

  if second > 0 { waits_add_up(sheet, first, second - 1) }
}

pub proof fn a_dry_sheet_stays(sheet: Sheet, minutes: Int) {
  require sheet.is_dry()

  claim sheet.after(minutes) == sheet

  if minutes > 0 { a_dry_sheet_stays(sheet, minutes - 1) }
}

// So a wait that's remembered keeps the same rules as one that's worked out afresh.
proof fn what_a_wait_keeps(sheet: Sheet, minutes: Int) {
  claim if sheet.after(minutes) is some(later) {
    (if sheet.is_dry() { later == sheet })
      and every solute: Solute { total(later.squares, solute) == total(sheet.squares, solute) }
      and total_buffer(later.squares) == total_buffer(sheet.squares)
      and every at, before in sheet.squares {
        square.all_buffer(later.squares[at]) == square.all_buffer(before)
          and if before.is_waxed { later.squares[at] == before }
      }
      and is_no_wetter_than(later, max(square.max_water - max(minutes, 0), 0))
  }

  if minutes > 0 { what_a_wait_keeps(sheet, minutes - 1) }
}

// **Dry squares.** A square keeps all that it holds until a minute begins with it wet, however long
// that takes.
pub proof fn nothing_leaves_a_dry_square(sheet: Sheet, at: Index, minutes: Int) {
  require every minute in 0..minutes {
    if sheet.after(minute) is some(meanwhile) { meanwhile.squares[at].water == 0 }
  }

  claim if sheet.after(minutes) is some(later) {
    square.same_but_for_water(later.squares[at], sheet.squares[at])
  }

  if minutes > 0 { nothing_leaves_a_dry_square(sheet, at, minutes - 1) }
}

// ## Why nothing crosses wax

// Whether wax and the sheet's edges shut in the squares that `inside` marks. The wax is marked too.
spec fn is_fenced(sheet: Sheet, inside: [Bool]) -> Bool {
  inside.size == area and every at in 0..area {
    if inside[at] and not sheet.squares[at].is_waxed {
      inside[grid.left_of(at)]
        and inside[grid.right_of(at)]
        and inside[grid.above(at)]
        and inside[grid.below(at)]
    }
  }
}

spec fn agree(a: Sheet, b: Sheet, inside: [Bool]) -> Bool {
  inside.size == area and every at in 0..area {
    if inside[at] { a.squares[at] == b.squares[at] }
  }
}

// **Fences.** What happens inside a fence of wax doesn't depend on anything outside it. The fence
// still stands afterward, so the same goes for every later minute.
pub proof fn nothing_crosses_a_fence(a: Sheet, b: Sheet, inside: [Bool]) {
  require is_fenced(a, inside), agree(a, b, inside)

  claim agree(a.a_minute_later(), b.a_minute_later(), inside)
  claim is_fenced(a.a_minute_later(), inside)
}

// `after` stops on a dry sheet, while one that agrees with it may still be wet outside the fence.
proof fn dry_paper_in_a_fence_stays(sheet: Sheet, inside: [Bool]) {
  require is_fenced(sheet, inside)

  claim if every at in 0..area { not (inside[at] and sheet.squares[at].is_drying()) } {
    agree(sheet.a_minute_later(), sheet, inside)
  }
}

pub proof fn a_fence_holds_through_any_wait(a: Sheet, b: Sheet, inside: [Bool], minutes: Int) {
  require is_fenced(a, inside), agree(a, b, inside)

  claim if a.after(minutes) is some(later_a) and b.after(minutes) is some(later_b) {
    agree(later_a, later_b, inside) and is_fenced(later_a, inside)
  }

  if minutes > 0 { a_fence_holds_through_any_wait(a, b, inside, minutes - 1) }
  if minutes > 0 and a.after(minutes - 1) is some(last_a) and b.after(minutes - 1) is some(last_b) {
    nothing_crosses_a_fence(last_a, last_b, inside)
    dry_paper_in_a_fence_stays(last_a, inside)
    dry_paper_in_a_fence_stays(last_b, inside)
  }
}

// ## Why spreading loses nothing

// What the first `count` squares gain from all their neighbors in a minute.
spec fn gains(sheet: Sheet, solute: Solute, count: Int) -> Int {
  if count <= 0 or count > area { return 0 }
  at = count - 1
  gains(sheet, solute, at) + sheet.squares[at].gain(sheet.neighbors(at), solute)
}

// What they gain from just the squares below them.
spec fn gains_from_below(sheet: Sheet, solute: Solute, count: Int) -> Int {
  if count <= 0 or count > area { return 0 }
  at = count - 1
  gains_from_below(sheet, solute, at)
    + sheet.squares[at].gain_from(sheet.neighbors(at).below, solute)
}

// Trades among the first `count` squares cancel out. That leaves what the last of them gets from
// its right, and what the last `width` of them get from below.
proof fn only_the_border_counts(sheet: Sheet, solute: Solute, count: Int) {
  require 1 <= count <= area

  claim gains(sheet, solute, count)
    == sheet.squares[count - 1].gain_from(sheet.neighbors(count - 1).right, solute)
      + gains_from_below(sheet, solute, count)
      - gains_from_below(sheet, solute, count - width)

  if count > 1 { only_the_border_counts(sheet, solute, count - 1) }
}

proof fn nothing_is_below_the_last_row(sheet: Sheet, solute: Solute, count: Int) {
  require area - width <= count <= area

  claim gains_from_below(sheet, solute, count) == gains_from_below(sheet, solute, area - width)

  if count > area - width { nothing_is_below_the_last_row(sheet, solute, count - 1) }
}

proof fn gains_add_up_to_zero(sheet: Sheet, solute: Solute) {
  claim gains(sheet, solute, area) == 0

  only_the_border_counts(sheet, solute, area)
  nothing_is_below_the_last_row(sheet, solute, area)
}
