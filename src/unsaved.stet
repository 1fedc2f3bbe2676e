// How far the paper has got while nothing could be saved. Each look and each change goes on from
// there, so the paper keeps the same time as it would with room, until the server stops.
part of state

// After a save fails, looks don't try another for this long. The store would make them wait.
const rest_after_failure = 200ms

pub shared port Unsaved = UnsavedTime {
  note_reading,
  is_clock_held,
  progress,
  set_progress,
  failure,
  set_failure,
}

pub type UnsavedTime {
  latest_reading: Moment? = none,
  last_progress: Progress? = none,
  last_failure: Failure? = none,
}

// The latest minute that was worked out and couldn't be saved, when it began, and the wait that led
// there from the saved sheet. Nobody need have been shown it, since the keeper works it out too.
type Progress { minute: Minute, began: Moment, wait: Frozen<Wait> }

// When a save failed, and how many had worked.
type Failure { at: Moment, saves: Int }

pub fn UnsavedTime.new() -> UnsavedTime { UnsavedTime {} }

// The store's clock stands still through a step back of up to a minute. The paper has to as well,
// or the next save would move it on. So a reading that's in such a step is left out.
fn UnsavedTime.note_reading(edit self, now: Moment) {
  if not @is_clock_held(now) { @latest_reading = now }
}

fn UnsavedTime.is_clock_held(self, now: Moment) -> Bool {
  @latest_reading is some(latest) and 0s < latest - now <= 1m
}

fn UnsavedTime.progress(self) -> Progress? { @last_progress }
fn UnsavedTime.set_progress(edit self, take progress: Progress) { @last_progress = progress }

fn UnsavedTime.failure(self) -> Failure? { @last_failure }
fn UnsavedTime.set_failure(edit self, failure: Failure) { @last_failure = failure }

// This is in whole milliseconds, so that it's never later than the next change's `tx.now`.
fn read_clock() -> Moment { Moment.from_ms(Clock.now().ms()) }

// Reads the clock and remembers what it said, so that a small step back can be noticed later.
fn note_clock() -> Moment {
  now = read_clock()
  Unsaved.note_reading(now)
  now
}

fn note_failed_save() {
  Unsaved.set_failure(Failure { at: read_clock(), saves: database.state().saves })
}

// When a save last failed, unless one has worked since.
fn last_failure() -> Moment? {
  failure = try Unsaved.failure()
  if failure.saves == database.state().saves { failure.at } else { none }
}

fn has_just_failed() -> Bool {
  last_failure() is some(at) and 0s <= read_clock() - at < rest_after_failure
}

// Within a minute, its beginning only moves when the clock is set back, so the earlier is the
// newer.
fn Progress.is_ahead_of(self, saved: State) -> Bool {
  began = saved.minute_began else return false
  @minute > saved.minute or (@minute == saved.minute and @began < began)
}

fn State.resume(edit self, progress: Progress?) {
  claim is_same_painting(old self, self)
  claim (old self).sheet.after(@minute - old @minute) == @sheet
  claim if progress is some(last) and old @minute_began is not none {
    @minute == max(old @minute, last.minute)
  } else {
    @minute == old @minute
  }

  if progress is some(last) and last.is_ahead_of(self) {
    @pass_minutes(last.minute - @minute, last.wait)
    @minute_began = last.began
  }
}

fn State.resumed(self, progress: Progress?) -> State {
  var state = copy self
  state.resume(progress)
  state
}

// The minute that a visitor would be told at this time.
fn State.latest_minute(self, now: Moment, progress: Progress?) -> Int {
  claim result == @resumed(progress).minute_due(now)

  began = @minute_began else return @minute
  (minute, since) = if progress is some(last) and last.is_ahead_of(self) {
    (last.minute, last.began)
  } else {
    (@minute, began)
  }

  minute + max(whole_minutes(now - since, @speed), 0)
}

// Whether a visitor can be told the minute as it was saved.
fn State.has_latest_minute(self, now: Moment, progress: Progress?) -> Bool {
  claim if result { @resumed(progress).minute_due(now) == @minute }

  @minutes_elapsed(now) == 0 and not (progress is some(last) and last.is_ahead_of(self))
}

// Whether a visitor can be shown the sheet as it was saved. A dry one can be, however old it is.
fn State.has_latest_sheet(self, now: Moment, progress: Progress?) -> Bool {
  claim if result { @resumed(progress).sheet_due(now) == @sheet } by {
    prove every wait: Int {
      if @sheet.is_dry() { @sheet.after(wait) == @sheet }
    }
  }

  @sheet.is_dry() or @has_latest_minute(now, progress)
}

// Returns the mural as it is now without saving it, and remembers how far it has got.
fn current_unsaved() -> Frozen<State> {
  saved = database.state()
  var mural = saved.resumed(Unsaved.progress())
  spec resumed = mural
  now = note_clock()
  if not Unsaved.is_clock_held(now) { mural.catch_up(now) }
  proof sheet.waits_add_up(
    saved.sheet,
    resumed.minute - saved.minute,
    mural.minute - resumed.minute,
  )

  if mural.minute_began is some(began) {
    wait = Frozen.of(Wait(saved.sheet, mural.minute - saved.minute, mural.sheet))
    Unsaved.set_progress(Progress { minute: mural.minute, began, wait })
  }

  Frozen.of(mural)
}
