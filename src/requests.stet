// What the rest of the program asks of the saved mural.
part of state

// A stroke on its way to the disk. However its task ends, it's in doubt unless its fate is known.
unique type Sending { id: tasks.Notify } cleanup doubt_if_pending(id)

fn doubt_if_pending(id: tasks.Notify) { Pending.put_in_doubt(id, database.state().saves) }

// Returns once the stroke is on disk.
pub fn paint(stroke: Stroke) -> Effect {
  proved require stroke.is_well_formed()

  // The whole stroke is one change, and it succeeds only if the store has saved that.
  claim saved_state.Database.change.calls.size <= 1
  claim if succeeds { saved_state.Database.change returned _ }

  progress = Unsaved.progress()
  sent = database.state().latest_minute(read_clock(), progress)
  sending = Sending { id: tasks.Notify.new() }
  Pending.add(sending.id, sent)
  effect = database.change(rules.no_caller(), (state, tx) => {
    claim if stroke.is_well_formed() {
      (old state).resumed(progress).landing_sheet(tx.now, sent) is some(found)
        and stroke.makes(found, state.sheet, result)
    }

    claim keeps_the_past(old state, state)

    state.resume(progress)
    state.paint(tx.now, stroke, sent)
  }) catch e {
    note_failed_save()
    if e.had_no_effect() { Pending.remove(sending.id) }
    fail e
  }

  Pending.remove(sending.id)
  effect
}

// The first minute that can't be shown, since a restart may find a stroke there that this lacks.
pub fn State.first_doubted_minute(self) -> Int? { Pending.first_doubted_minute(@saves) }

// Returns the mural as it is now. Any minutes that this has to work out are saved first, even on a
// dry sheet, so that a clock set back can't take away a minute that a visitor was told.
pub fn current() -> Frozen<State> {
  now = note_clock()
  if not is_save_due(now) { return database.state() }
  is_saved = not has_just_failed() and wait_for_round() and last_failure() is none
  if is_saved { database.state() } else { current_unsaved() }
}

// Like `current`, but each stroke that could land in a minute that's over has either been saved,
// failed or fallen into doubt. Returns none if it's canceled before then.
pub fn settled() -> Frozen<State>? {
  loop {
    mural = current()

    // No stroke can land before the saved minute.
    if mural.minute == database.state().minute { return mural }
    if not pending.save_ended.wait_until(() => not Pending.is_saving_before(mural.minute)) {
      return none
    }

    if database.state().saves == mural.saves { return mural }
  }
}

// Returns none while a stroke is in doubt.
pub fn saved_history() -> History? {
  if database.state().first_doubted_minute() is not none { _ = current() }
  saved = database.state()
  if saved.first_doubted_minute() is none { saved.past.history } else { none }
}

// Returns the sheet as it is now. This tells no minute, so a dry sheet needn't wait for a save.
pub fn current_sheet() -> Sheet {
  saved = database.state()
  if saved.has_latest_sheet(read_clock(), Unsaved.progress()) {
    saved.sheet
  } else {
    current().sheet
  }
}

// Returns once the speed is on disk. If it's there already, this works even on a full disk.
pub fn set_speed(speed: Speed) {
  if database.state().speed == speed { return }
  database.change(rules.no_caller(), (state, tx) => {
    claim is_same_painting(old state, state)

    state.set_speed(tx.now, speed)
  })
}
