// What the server saves, and how the paper keeps up with the clock. The minutes that have passed
// are worked out when a visitor paints or looks, and the server looks once a minute itself.
part keeper, state_proofs, unsaved

import tasks
import server/rules
import server/saved_state
import server/store
import ./history { History }
import ./past { Past }
import ./pending { Pending }
import ./sheet { Sheet, Wait }
import ./square { Liquid, Units }
import ./stroke { Effect, Stroke }

// How many of the paper's minutes pass in one real minute.
pub type Speed = Int where 1 <= it <= 3_600

pub type Minute = Int where it >= 0

pub type State {
  sheet: Sheet = Sheet(),

  // When the sheet's current minute began. A new sheet stays damp until its first stroke.
  minute_began: Moment? = none,

  // It's saved, so that a restart can't count time that has already passed at another speed.
  speed: Speed = 1,

  // The number of the sheet's current minute.
  pub readonly minute: Minute = 0,

  pub readonly past: Past = Past(),

  // Counting them tells when a doubt is over, and makes every change write to the disk.
  saves: Int = 0,
}

pub State is store.Tables

pub State is saved_state.Stored {
  fn add_to_change(_before: State, edit after: State, edit _tx: saved_state.Tx) { after.saves += 1 }

  // These are proved of every change that's saved, even one that's added later. They never run.
  fn rules(before: State, after: State, edit tx: saved_state.Tx) {
    proved require gains_only_whole_drops(before.sheet, after.sheet)
    proved require keeps_what_is_under_wax(before.sheet, after.sheet)
    proved require if before.sheet.is_dry() {
      sheet.no_square_loses_anything(before.sheet, after.sheet)
    }

    // A change brings the paper up to its own time, unless it leaves a new sheet untouched.
    proved require if after.minute_began is none {
      before.minute_began is none and after.sheet == before.sheet
    } else {
      after.is_in_step(tx.now)
    }

    proved require after.minute >= before.minute
  }
}

spec fn gains_only_whole_drops(before: Sheet, after: Sheet) -> Bool {
  acid = sheet.total(after.squares, :acid) - sheet.total(before.squares, :acid)
  alkali = sheet.total(after.squares, :alkali) - sheet.total(before.squares, :alkali)
  buffer = sheet.total_buffer(after.squares) - sheet.total_buffer(before.squares)
  is_whole_drops(acid, Liquid.lemon.acid)
    and is_whole_drops(alkali, Liquid.soda.alkali)
    and is_whole_drops(buffer, Liquid.buffer.buffering)
}

spec fn is_whole_drops(units: Int, drop: Units) -> Bool {
  units >= 0 and drop > 0 and units % drop == 0
}

// The wax itself may be scraped off.
spec fn keeps_what_is_under_wax(before: Sheet, after: Sheet) -> Bool {
  every at, was in before.squares {
    if was.is_waxed { square.same_but_for_wax(after.squares[at], was) }
  }
}

pub const database = saved_state.Database<State>.new()

fn minute_at(speed: Speed) -> Duration { 1m / speed }

fn whole_minutes(span: Duration, speed: Speed) -> Int {
  span.micros().floor_div(minute_at(speed).micros())
}

spec fn micros_in_a_minute(speed: Speed) -> Int { 60_000_000 / speed }

// The whole minutes that pass on the paper between two times.
spec fn minutes_between(from: Moment, to: Moment, speed: Speed) -> Int {
  (to.micros() - from.micros()).floor_div(micros_in_a_minute(speed))
}

// The minute that the paper should be in at this time, if it's known to have reached `reached`.
spec fn State.minute_due(self, now: Moment, reached: Int) -> Int {
  began = @minute_began else return @minute
  max(@minute + max(minutes_between(began, now, @speed), 0), reached)
}

// The sheet as a visitor should find it at this time, if nobody has painted since it was saved.
spec fn State.sheet_at(self, now: Moment, reached: Int) -> Sheet? {
  @sheet.after(@minute_due(now, reached) - @minute)
}

// Whether `now` falls in the sheet's current minute.
spec fn State.is_in_step(self, now: Moment) -> Bool {
  @minute_began is some(began) and minutes_between(began, now, @speed) == 0
}

// This is negative if the clock has been set back.
fn State.minutes_behind(self, now: Moment) -> Int {
  began = @minute_began else return 0
  whole_minutes(now - began, @speed)
}

// The minute that a visitor would be told at this time.
fn State.minute_now(self, now: Moment, shown: Shown?) -> Int {
  claim result == @resumed(shown).minute_due(now, 0)

  began = @minute_began else return @minute
  (minute, since) = if shown is some(last) and @is_behind(last) {
    (last.minute, last.began)
  } else {
    (@minute, began)
  }

  minute + max(whole_minutes(now - since, @speed), 0)
}

fn State.is_up_to_date(self, now: Moment, shown: Shown?) -> Bool {
  claim if result { @resumed(shown).minute_due(now, 0) == @minute }

  @minutes_behind(now) == 0 and not (shown is some(last) and @is_behind(last))
}

// Whether the sheet can be shown as it was saved.
fn State.is_current(self, now: Moment, shown: Shown?) -> Bool {
  claim if result { @resumed(shown).sheet_at(now, 0) == @sheet } by {
    prove every wait: Int {
      if @sheet.is_dry() { @sheet.after(wait) == @sheet }
    }
  }

  @sheet.is_dry() or @is_up_to_date(now, shown)
}

// Ages the sheet and moves the count on together. Neither goes backward.
fn State.pass_minutes(edit self, minutes: Int, known: Frozen<Wait>? = none) {
  claim is_same_painting(old self, self)

  if minutes <= 0 { return }
  @past.end_minute(@minute, @sheet)
  @sheet.pass_minutes(minutes, known)
  @minute += minutes
  proof waiting_keeps_the_painting(old self, self)
}

// If the clock has been set back, the paper carries on from the new time without changing.
fn State.catch_up(edit self, now: Moment, reached: Int = 0) {
  claim (old self).sheet_at(now, reached) == @sheet
    and (old self).minute_due(now, reached) == @minute
  claim is_same_painting(old self, self)
  claim if old @minute_began is none { @minute_began is none } else { @is_in_step(now) }

  // What's left over of a minute counts toward the next.
  claim if old @minute_began is some(before) and before <= now {
    @minute_began is some(after)
      and after.micros() - before.micros()
        == minutes_between(before, now, @speed) * micros_in_a_minute(@speed)
  }

  began = @minute_began else return
  minutes = @minutes_behind(now)
  @pass_minutes(max(minutes, reached - @minute))
  @minute_began = began + minute_at(@speed) * minutes
}

fn State.paint(edit self, now: Moment, stroke: Stroke, reached: Int = 0) -> Effect {
  // A stroke lands on the sheet as it is now, and doesn't age by the time that passed before it.
  claim if stroke.is_well_formed() {
    (old self).sheet_at(now, reached) is some(found) and stroke.makes(found, @sheet, result)
  }

  claim @is_in_step(now) and @minute == (old self).minute_due(now, reached)
  claim keeps_the_past(old self, self)

  // It goes on record once, even if it changed nothing.
  claim past.is_recorded(old @past.history.tallies, @past.history.tallies, @minute)

  // It doesn't put off the paper's next minute, or bring it forward.
  claim if old @minute_began is none {
    @minute_began == now
  } else {
    @minute_began == (old self).caught_up(now).minute_began
  }

  @catch_up(now, reached)
  if @minute_began is none { @minute_began = now }
  @past.add_stroke(@minute)
  stroke.apply(edit @sheet)
}

// How long a part of the paper's minute takes at another speed.
fn rescaled(part: Duration, from: Speed, to: Speed) -> Duration {
  require 0s <= part < minute_at(from)

  claim 0s <= result < minute_at(to)

  // It's the same share of a minute, rounded down to a microsecond.
  claim result.micros() == part.micros() * micros_in_a_minute(to) / micros_in_a_minute(from)

  part * minute_at(to).micros() / minute_at(from).micros()
}

fn State.set_speed(edit self, now: Moment, speed: Speed) {
  // **Speed.** The time until now counts at the old speed.
  claim @speed == speed and (old self).sheet_at(now, 0) == @sheet
  claim if old @minute_began is none { @minute_began is none } else { @is_in_step(now) }
  claim is_same_painting(old self, self) and @minute == (old self).minute_due(now, 0)

  // A minute that was half over still is.
  claim if (old self).caught_up(now).minute_began is some(before) {
    @minute_began == now - rescaled(now - before, old @speed, speed)
  }

  @catch_up(now)
  if @minute_began is some(began) { @minute_began = now - rescaled(now - began, @speed, speed) }
  @speed = speed
}

fn State.caught_up(self, now: Moment) -> State {
  var state = copy self
  state.catch_up(now)
  state
}

// The wait that leads to the sheet at the end of a minute, or as it is so far in the current one.
// It can be quicker to give it the result for an earlier minute.
pub fn State.recall(self, minute: Int, earlier: Frozen<Wait>? = none) -> Wait {
  require @past.earliest <= minute <= @minute

  claim @sheet_in(minute) == result.to

  if minute == @minute { Wait(@sheet, 0, @sheet) } else { @past.recall(minute, earlier) }
}

spec fn is_same_now(a: State, b: State) -> Bool {
  (a.sheet, a.minute_began, a.speed, a.minute) == (b.sheet, b.minute_began, b.speed, b.minute)
}

// **Looking.** A look leaves no trace in what any later visit finds, and so no number of looks
// does.
pub proof fn a_look_changes_nothing(state: State, look: Moment, later: Moment) {
  require look <= later, if state.minute_began is some(began) { began <= look }

  claim is_same_now(state.caught_up(look).caught_up(later), state.caught_up(later))

  if state.minute_began is some(began) and state.caught_up(look).minute_began is some(moved) {
    first = minutes_between(began, look, state.speed)
    second = minutes_between(moved, later, state.speed)
    whole_minutes_come_off(later.micros() - began.micros(), first, micros_in_a_minute(state.speed))

    // The look splits the wait in two, and no minute is lost or counted twice.
    prove minutes_between(began, later, state.speed) == first + second
    sheet.waits_add_up(state.sheet, first, second)
  }
}

proof fn whole_minutes_come_off(span: Int, minutes: Int, length: Int) {
  require length > 0

  claim (span - minutes * length).floor_div(length) == span.floor_div(length) - minutes
}

// This is in whole milliseconds, so that it's never later than the next change's `tx.now`.
fn read_clock() -> Moment { Moment.from_ms(Clock.now().ms()) }

// A stroke on its way to the disk. However its task ends, it's in doubt unless its fate is known.
unique type Sending { id: tasks.Notify } cleanup doubt_if_pending(id)

fn doubt_if_pending(id: tasks.Notify) { Pending.put_in_doubt(id, database.state().saves) }

// Returns once the stroke is on disk.
pub fn paint(stroke: Stroke) -> Effect {
  proved require stroke.is_well_formed()

  // The whole stroke is one change, and it succeeds only if the store has saved that.
  claim saved_state.Database.change.calls.size <= 1
  claim if succeeds { saved_state.Database.change returned _ }

  // It can't land before the minute in which it's sent, even if the clock is set back meanwhile.
  shown = Unsaved.shown()
  sent = database.state().minute_now(read_clock(), shown)
  sending = Sending { id: tasks.Notify.new() }
  Pending.add(sending.id, sent)
  effect = database.change(rules.no_caller(), (state, tx) => {
    claim if stroke.is_well_formed() {
      (old state).resumed(shown).sheet_at(tx.now, sent) is some(found)
        and stroke.makes(found, state.sheet, result)
    }

    claim keeps_the_past(old state, state)

    state.resume(shown)
    state.paint(tx.now, stroke, sent)
  }) catch e {
    note_failed_save()
    if e.had_no_effect() { Pending.remove(sending.id) }
    fail e
  }

  Pending.remove(sending.id)
  effect
}

// The first minute that can't be shown, since a restart may find a stroke there that this lacks.
pub fn State.first_doubted_minute(self) -> Int? { Pending.first_doubted_minute(@saves) }

// Whether time has passed since the last save. A save also ends a doubt, so then one is due anyway.
fn is_save_due() -> Bool {
  now = read_clock()
  _ = Unsaved.follow_clock(now)
  saved = database.state()
  not saved.is_up_to_date(now, Unsaved.shown()) or saved.first_doubted_minute() is not none
}

// Returns the mural as it is now. Any minutes that this has to work out are saved first, even on a
// dry sheet, so that a clock set back can't take away a minute that a visitor was told.
pub fn current() -> Frozen<State> {
  if not is_save_due() { return database.state() }
  is_saved = not has_just_failed() and wait_for_round() and last_failure() is none
  if is_saved { database.state() } else { current_unsaved() }
}

// Like `current`, but each stroke that could land in a minute that's over has either been saved,
// failed or fallen into doubt. Returns none if it's canceled before then.
pub fn settled() -> Frozen<State>? {
  loop {
    mural = current()

    // No stroke can land before the saved minute.
    if mural.minute == database.state().minute { return mural }
    if not pending.save_ended.wait_until(() => not Pending.is_saving_before(mural.minute)) {
      return none
    }

    if database.state().saves == mural.saves { return mural }
  }
}

// Returns none while a stroke is in doubt.
pub fn saved_history() -> History? {
  if database.state().first_doubted_minute() is not none { _ = current() }
  saved = database.state()
  if saved.first_doubted_minute() is none { saved.past.history } else { none }
}

// Returns the sheet as it is now. This tells no minute, so a dry sheet needn't wait for a save.
pub fn current_sheet() -> Sheet {
  saved = database.state()
  if saved.is_current(read_clock(), Unsaved.shown()) { saved.sheet } else { current().sheet }
}

// Returns once the speed is on disk. If it's there already, this works even on a full disk.
pub fn set_speed(speed: Speed) {
  if database.state().speed == speed { return }
  database.change(rules.no_caller(), (state, tx) => {
    claim is_same_painting(old state, state)

    state.set_speed(tx.now, speed)
  })
}
