// What the rest of the program asks of the saved mural.
part of state

// Returns once the stroke is on disk.
pub fn paint(stroke: Stroke) -> Effect {
  proved require stroke.is_well_formed()

  // The whole stroke is one change, and it succeeds only if the store has saved that.
  claim saved_state.Database.change.calls.size <= 1
  claim if succeeds { saved_state.Database.change returned _ }

  progress = Unsaved.progress()
  sent = database.state().latest_minute(read_clock(), progress)
  sending = Pending.add(sent)
  effect = database.change(rules.no_caller(), (state, tx) => {
    claim if stroke.is_well_formed() {
      (old state).resumed(progress).landing_sheet(tx.now, sent) is some(found)
        and stroke.makes(found, state.sheet, result)
    }

    claim keeps_the_past(old state, state)

    state.resume(progress)
    state.paint(tx.now, stroke, sent)
  }) catch e {
    note_failed_save()
    sending.note_failure(e)
    fail e
  }

  sending.note_saved()
  effect
}

// Returns the mural as it is now. Any minutes that this has to work out are saved first, even on a
// dry sheet, so that a clock set back can't take away a minute that a visitor was told.
pub fn current() -> Frozen<State> {
  now = note_clock()
  if not is_save_due(now) { return database.state() }
  is_saved = not has_just_failed() and wait_for_round() and last_failure() is none
  if is_saved { database.state() } else { current_unsaved() }
}

// Returns the sheet as it is now. This tells no minute, so a dry sheet needn't wait for a save.
pub fn current_sheet() -> Sheet {
  saved = database.state()
  if saved.has_latest_sheet(read_clock(), Unsaved.progress()) {
    saved.sheet
  } else {
    current().sheet
  }
}

// Returns once the speed is on disk. If it's there already, this works even on a full disk.
pub fn set_speed(speed: Speed) {
  if database.state().speed == speed { return }
  database.change(rules.no_caller(), (state, tx) => {
    claim is_same_painting(old state, state)

    state.set_speed(tx.now, speed)
  })
}
