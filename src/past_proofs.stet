// Why the kept sheets give back every minute. None of this is in the built program.
part of past

// The minute of the last stroke up to the end of this minute, or 0 if there's none.
spec fn last_stroke(tallies: [Tally], minute: Int) -> Int {
  claim result == 0 or (result <= minute and has_minute(tallies, result))
  claim if tallies.first() is some(first) and first.minute <= minute { has_minute(tallies, result) }

  last = tallies.last() else return 0
  if last.minute <= minute { last.minute } else { last_stroke(tallies[..tallies.size - 1], minute) }
}

proof fn the_oldest_minute_can_go(tallies: [Tally], minute: Int) {
  claim if tallies.size >= 2 and tallies[1].minute <= minute {
    last_stroke(tallies[1..], minute) == last_stroke(tallies, minute)
  }

  if tallies.size > 2 {
    the_oldest_minute_can_go(tallies[..tallies.size - 1], minute)
  }
}

// What the record gives for a minute, or none if the sheet that it needs isn't there.
pub spec fn Past.sheet_in(self, minute: Int) -> Sheet? {
  start = last_stroke(@history.tallies, minute)
  kept = try @sheets.row(start)
  kept.after(minute - start)
}

// Whether this can be the past of a mural that's now in this minute, with this sheet.
pub spec fn Past.leads_to(self, minute: Int, present: Sheet) -> Bool {
  tallies = @history.tallies
  0 <= @earliest <= minute
    and (@earliest == 0 or tallies.first()?.minute == @earliest)
    and tallies.size <= 1_000
    and history.is_in_order(tallies)
    and every tally in tallies { @earliest <= tally.minute <= minute }
    and (last_stroke(tallies, minute) == minute or @sheet_in(minute) == present)
    // It has every sheet that it needs and no others, so it doesn't grow for ever.
    and every kept: Int {
      (@sheets.row(kept) is not none)
        == (kept < minute and (kept == @earliest or has_minute(tallies, kept)))
    }
}

// So `wait_leading_to` finds the sheet that it starts from.
pub proof fn no_minute_is_missing(past: Past, minute: Int, present: Sheet, asked: Int) {
  require past.leads_to(minute, present), past.earliest <= asked < minute

  claim past.sheets.row(last_stroke(past.history.tallies, asked)) is not none
}

// Whether `after` is `before` with the sheet kept, if this minute needs one.
pub spec fn has_ended(before: Past, after: Past, minute: Int, present: Sheet) -> Bool {
  (after.history, after.earliest) == (before.history, before.earliest) and every kept: Int {
    is_new = kept == minute and last_stroke(before.history.tallies, minute) == minute
    after.sheets.row(kept) == if is_new { some(present) } else { before.sheets.row(kept) }
  }
}

pub proof fn ending_a_minute_records_it(
  before: Past,
  after: Past,
  minute: Int,
  present: Sheet,
  asked: Int,
) {
  require before.leads_to(minute, present), has_ended(before, after, minute, present), asked >= 0

  claim after.sheet_in(asked)
    == if asked < minute { before.sheet_in(asked) } else { present.after(asked - minute) }

  // If this minute had no strokes, waiting on from it is one longer wait from the last kept sheet.
  start = last_stroke(before.history.tallies, minute)
  if asked >= minute and before.sheets.row(start) is some(kept) {
    sheet.waits_add_up(kept, minute - start, asked - minute)
  }
}
