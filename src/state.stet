// What the server saves, and the rules that every change to it keeps.
part clock, doubt, keeper, requests, state_proofs, unsaved

import error
import tasks
import server/rules
import server/saved_state
import server/store
import ./history { History }
import ./past { Past }
import ./sheet { Sheet, Wait }
import ./square { Liquid, Units }
import ./stroke { Effect, Stroke }

// How many of the paper's minutes pass in one real minute.
pub type Speed = Int where 1 <= it <= 3_600

pub type Minute = Int where it >= 0

pub type State {
  sheet: Sheet = Sheet(),

  // When the sheet's current minute began. A new sheet stays damp until its first stroke.
  minute_began: Moment? = none,

  // It's saved, so that a restart can't count time that has already passed at another speed.
  speed: Speed = 1,

  // The number of the sheet's current minute.
  pub readonly minute: Minute = 0,

  pub readonly past: Past = Past(),

  // Counting them tells when a doubt is over, and makes every change write to the disk.
  saves: Int = 0,
}

pub State is store.Tables

pub State is saved_state.Stored {
  fn add_to_change(_before: State, edit after: State, edit _tx: saved_state.Tx) { after.saves += 1 }

  // These are proved of every change that's saved, even one that's added later. They never run.
  fn rules(before: State, after: State, edit tx: saved_state.Tx) {
    proved require gains_only_whole_drops(before.sheet, after.sheet)
    proved require keeps_what_is_under_wax(before.sheet, after.sheet)
    proved require if before.sheet.is_dry() {
      sheet.no_square_loses_anything(before.sheet, after.sheet)
    }

    // A change brings the paper up to its own time, unless it leaves a new sheet untouched.
    proved require if after.minute_began is none {
      before.minute_began is none and after.sheet == before.sheet
    } else {
      after.minute_includes(tx.now)
    }

    proved require after.minute >= before.minute
  }
}

spec fn gains_only_whole_drops(before: Sheet, after: Sheet) -> Bool {
  acid = sheet.total(after.squares, :acid) - sheet.total(before.squares, :acid)
  alkali = sheet.total(after.squares, :alkali) - sheet.total(before.squares, :alkali)
  buffer = sheet.total_buffer(after.squares) - sheet.total_buffer(before.squares)
  is_whole_drops(acid, Liquid.lemon.acid)
    and is_whole_drops(alkali, Liquid.soda.alkali)
    and is_whole_drops(buffer, Liquid.buffer.buffering)
}

spec fn is_whole_drops(units: Int, drop: Units) -> Bool {
  units >= 0 and drop > 0 and units % drop == 0
}

// The wax itself may be scraped off.
spec fn keeps_what_is_under_wax(before: Sheet, after: Sheet) -> Bool {
  every at, was in before.squares {
    if was.is_waxed { square.same_but_for_wax(after.squares[at], was) }
  }
}

pub const database = saved_state.Database<State>.new()

// A stroke can't land before the minute in which it was sent, even if the clock is set back while
// it waits its turn. The first stroke starts the count.
spec fn State.landing_minute(self, now: Moment, sent: Int) -> Int {
  if @minute_began is none { @minute } else { max(@minute_due(now), sent) }
}

spec fn State.landing_sheet(self, now: Moment, sent: Int) -> Sheet? {
  @sheet.after(@landing_minute(now, sent) - @minute)
}

fn State.paint(edit self, now: Moment, stroke: Stroke, sent: Int = 0) -> Effect {
  // A stroke lands on the sheet as it is now, and doesn't age by the time that passed before it.
  claim if stroke.is_well_formed() {
    (old self).landing_sheet(now, sent) is some(found) and stroke.makes(found, @sheet, result)
  }

  claim @minute_includes(now) and @minute == (old self).landing_minute(now, sent)
  claim keeps_the_past(old self, self)
  claim if stroke.is_well_formed() { keeps_what_is_under_wax(old @sheet, @sheet) }

  // It goes on record once, even if it changed nothing.
  claim history.is_recorded(old @past.history.tallies, @past.history.tallies, @minute)

  // It doesn't put off the paper's next minute, or bring it forward.
  claim if old @minute_began is none {
    @minute_began == now
  } else {
    @minute_began == (old self).caught_up(now).minute_began
  }

  @catch_up(now)
  spec due = @minute
  if @minute_began is none { @minute_began = now } else { @pass_minutes(sent - @minute) }
  proof sheet.waits_add_up(old @sheet, due - old @minute, @minute - due)
  prove every at, was in (old @sheet).squares {
    if was.is_waxed { @sheet.squares[at] == was }
  }

  @past.add_stroke(@minute)
  stroke.apply(edit @sheet)
}

// The wait that leads to the sheet at the end of a minute, or as it is so far in the current one.
// It can be quicker if `known` is the wait that led to an earlier minute.
pub fn State.wait_leading_to(self, minute: Int, known: Frozen<Wait>? = none) -> Wait {
  require @past.earliest <= minute <= @minute

  claim @sheet_in(minute) == result.to

  if minute == @minute { Wait(@sheet, 0, @sheet) } else { @past.wait_leading_to(minute, known) }
}
