// Why the past never changes, and why a look leaves no trace. None of this is in the built program.
part of state

// ## What a change may do to the past
// Each change claims `keeps_the_past` or `is_same_painting` for itself, since the prover can't
// follow `Sheet.after` from `State.rules`, so a new one has to too.

// Whether the record of the past leads up to the sheet.
spec fn State.is_valid(self) -> Bool { @past.leads_to(@minute, @sheet) }

// A new mural has the default minute and past, and so does one that was saved without them.
pub proof fn every_mural_begins_valid(paper: Sheet, minute_began: Moment?, speed: Speed) {
  claim State { sheet: paper, minute_began, speed }.is_valid()
}

// The sheet at the end of a minute. For one that isn't over, it's the sheet if nobody paints again.
spec fn State.sheet_in(self, minute: Int) -> Sheet? {
  if minute < @minute { @past.sheet_in(minute) } else { @sheet.after(minute - @minute) }
}

// **The past.** A minute that was over looks as it did, until it's forgotten. One that has ended
// since looks as a visitor would have found the sheet then.
spec fn keeps_the_past(before: State, after: State) -> Bool {
  if before.is_valid() {
    after.is_valid()
      and after.past.earliest >= before.past.earliest
      and every minute in after.past.earliest..after.minute {
        after.sheet_in(minute) == before.sheet_in(minute)
      }
  }
}

// Whether only time has passed: every minute, past or to come, is as it would have been.
spec fn is_same_painting(before: State, after: State) -> Bool {
  (after.past.history, after.past.earliest) == (before.past.history, before.past.earliest)
    and if before.is_valid() {
      after.is_valid()
        and every minute: Minute { after.sheet_in(minute) == before.sheet_in(minute) }
    }
}

proof fn waiting_keeps_the_painting(before: State, after: State) {
  require past.has_ended(before.past, after.past, before.minute, before.sheet)
  require after.minute > before.minute
  require before.sheet.after(after.minute - before.minute) == after.sheet

  claim is_same_painting(before, after)

  if before.is_valid() {
    past.ending_a_minute_records_it(
      before.past, after.past, before.minute, before.sheet, after.minute,
    )
    prove every minute: Minute { after.sheet_in(minute) == before.sheet_in(minute) } by {
      if minute >= after.minute {
        sheet.waits_add_up(before.sheet, after.minute - before.minute, minute - after.minute)
      }
    }
  }
}

// ## What a look may do to the future

spec fn is_same_now(a: State, b: State) -> Bool {
  (a.sheet, a.minute_began, a.speed, a.minute) == (b.sheet, b.minute_began, b.speed, b.minute)
}

// **Looking.** A look leaves no trace in what any later visit finds, and so no number of looks
// does.
pub proof fn a_look_changes_nothing(state: State, look: Moment, later: Moment) {
  require look <= later, if state.minute_began is some(began) { began <= look }

  claim is_same_now(state.caught_up(look).caught_up(later), state.caught_up(later))

  if state.minute_began is some(began) and state.caught_up(look).minute_began is some(moved) {
    first = minutes_between(began, look, state.speed)
    second = minutes_between(moved, later, state.speed)
    whole_minutes_come_off(later.micros() - began.micros(), first, micros_in_a_minute(state.speed))

    // The look splits the wait in two, and no minute is lost or counted twice.
    prove minutes_between(began, later, state.speed) == first + second
    sheet.waits_add_up(state.sheet, first, second)
  }
}

proof fn whole_minutes_come_off(span: Int, minutes: Int, length: Int) {
  require length > 0

  claim (span - minutes * length).floor_div(length) == span.floor_div(length) - minutes
}
