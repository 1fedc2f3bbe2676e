// How the paper keeps up with the clock. The minutes that have passed are worked out when a visitor
// paints or looks, and the server looks once a minute itself. Nothing here reads the real clock.
part of state

// How long one of the paper's minutes takes in real time.
fn minute_length(speed: Speed) -> Duration { 1m / speed }

fn whole_minutes(span: Duration, speed: Speed) -> Int {
  span.micros().floor_div(minute_length(speed).micros())
}

spec fn micros_in_a_minute(speed: Speed) -> Int { 60_000_000 / speed }

// The whole minutes that pass on the paper between two times.
spec fn minutes_between(from: Moment, to: Moment, speed: Speed) -> Int {
  (to.micros() - from.micros()).floor_div(micros_in_a_minute(speed))
}

// The minute that the paper should be in at this time.
spec fn State.minute_due(self, now: Moment) -> Int {
  began = @minute_began else return @minute
  @minute + max(minutes_between(began, now, @speed), 0)
}

// The sheet as a visitor should find it at this time, if nobody has painted since it was saved.
spec fn State.sheet_due(self, now: Moment) -> Sheet? { @sheet.after(@minute_due(now) - @minute) }

// Whether `now` falls in the sheet's current minute.
spec fn State.minute_includes(self, now: Moment) -> Bool {
  @minute_began is some(began) and minutes_between(began, now, @speed) == 0
}

// The whole minutes since the sheet's current one began. It's negative if the clock was set back.
fn State.minutes_elapsed(self, now: Moment) -> Int {
  began = @minute_began else return 0
  whole_minutes(now - began, @speed)
}

// Ages the sheet and moves the count on together. Neither goes backward.
fn State.pass_minutes(edit self, minutes: Int, known: Frozen<Wait>? = none) {
  claim is_same_painting(old self, self)

  if minutes <= 0 { return }
  @past.end_minute(@minute, @sheet)
  @sheet.pass_minutes(minutes, known)
  @minute += minutes
  proof waiting_keeps_the_painting(old self, self)
}

// If the clock has been set back, the paper carries on from the new time without changing.
fn State.catch_up(edit self, now: Moment) {
  claim (old self).sheet_due(now) == @sheet and (old self).minute_due(now) == @minute
  claim is_same_painting(old self, self)
  claim if old @minute_began is none { @minute_began is none } else { @minute_includes(now) }

  // What's left over of a minute counts toward the next.
  claim if old @minute_began is some(before) and before <= now {
    @minute_began is some(after)
      and after.micros() - before.micros()
        == minutes_between(before, now, @speed) * micros_in_a_minute(@speed)
  }

  began = @minute_began else return
  minutes = @minutes_elapsed(now)
  @pass_minutes(minutes)
  @minute_began = began + minute_length(@speed) * minutes
}

// How long a part of the paper's minute takes at another speed.
fn rescaled(part: Duration, from: Speed, to: Speed) -> Duration {
  require 0s <= part < minute_length(from)

  claim 0s <= result < minute_length(to)

  // It's the same share of a minute, rounded down to a microsecond.
  claim result.micros() == part.micros() * micros_in_a_minute(to) / micros_in_a_minute(from)

  part * minute_length(to).micros() / minute_length(from).micros()
}

fn State.set_speed(edit self, now: Moment, speed: Speed) {
  // **Speed.** The time until now counts at the old speed.
  claim @speed == speed and (old self).sheet_due(now) == @sheet
  claim if old @minute_began is none { @minute_began is none } else { @minute_includes(now) }
  claim is_same_painting(old self, self) and @minute == (old self).minute_due(now)

  // A minute that was half over still is.
  claim if (old self).caught_up(now).minute_began is some(before) {
    @minute_began == now - rescaled(now - before, old @speed, speed)
  }

  @catch_up(now)
  if @minute_began is some(began) { @minute_began = now - rescaled(now - began, @speed, speed) }
  @speed = speed
}

fn State.caught_up(self, now: Moment) -> State {
  var state = copy self
  state.catch_up(now)
  state
}
