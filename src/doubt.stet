// The strokes that aren't in the saved mural, but may yet turn up in it. Some are still being
// saved, and others are in doubt: their save failed, but may have reached the disk. Nobody may be
// shown that a minute ended without one of them.
part of state

// ## Keeping track

pub shared port Pending = PendingStrokes {
  add,
  remove,
  put_in_doubt,
  is_saving_before,
  first_doubted_minute,
}

pub type PendingStrokes {
  // The minute in which each stroke that's being saved was sent, by its id.
  saving: Map<Int, Int> = Map(),

  last_id: Int = 0,
  doubt: Doubt? = none,
}

// A stroke that was sent in this minute may be on the disk, after this many saves. The store drops
// it before it saves anything else, and until then a restart may find it.
data Doubt { minute: Int, saves: Int }

// A stroke on its way to the disk. However its task ends, it's in doubt unless its fate is known.
unique type Sending { id: Int } cleanup doubt_if_pending(id)

fn Sending.note_saved(self) { Pending.remove(@id) }

fn Sending.note_failure(self, failure: error.Error) {
  if failure.had_no_effect() { Pending.remove(@id) }
}

fn doubt_if_pending(id: Int) { Pending.put_in_doubt(id, database.state().saves) }

// This is woken when a stroke is no longer being saved.
const save_ended = tasks.Notify.new()

pub fn PendingStrokes.new() -> PendingStrokes { PendingStrokes {} }

fn PendingStrokes.add(edit self, minute: Int) -> Sending {
  @last_id += 1
  @saving[@last_id] = minute
  Sending { id: @last_id }
}

// The stroke is known to have been saved, or known not to have been.
fn PendingStrokes.remove(edit self, id: Int) {
  @saving.swap_remove(id)
  save_ended.wake_all()
}

// This does nothing if the stroke has been removed.
fn PendingStrokes.put_in_doubt(edit self, id: Int, saves: Int) {
  sent = @saving.get(id) else return
  @doubt = Doubt { minute: min(sent, @first_doubted_minute(saves) else sent), saves }
  @remove(id)
}

fn PendingStrokes.is_saving_before(self, minute: Int) -> Bool {
  @saving.any((_, sent) => sent < minute)
}

// The first minute that can't be shown of a mural that has had this many saves.
fn PendingStrokes.first_doubted_minute(self, saves: Int) -> Int? {
  doubt = try @doubt
  if saves <= doubt.saves { doubt.minute } else { none }
}

// ## What may be shown

// What was asked for can't be shown, since a restart may find a stroke there that it lacks.
pub data InDoubt {}

fn State.has_doubt(self) -> Bool { Pending.first_doubted_minute(@saves) is not none }

// Fails if a stroke in doubt could change any of these minutes.
pub fn State.refuse_doubted(self, minutes: [Int]) {
  doubted = Pending.first_doubted_minute(@saves) else return
  if minutes.any(minute => minute >= doubted) { fail InDoubt {} }
}

// Fails if a stroke is in doubt.
pub fn saved_history() -> History {
  // Any save ends a doubt. `current` tries one, so this answers as soon as the disk works again.
  if database.state().has_doubt() { _ = current() }
  saved = database.state()
  if saved.has_doubt() { fail InDoubt {} }
  saved.past.history
}

// Like `current`, but each stroke that could land in a minute that's over has either been saved,
// failed or fallen into doubt. Returns none if it's canceled before then.
pub fn settled() -> Frozen<State>? {
  loop {
    mural = current()

    // No stroke can land before the saved minute.
    if mural.minute == database.state().minute { return mural }
    if not save_ended.wait_until(() => not Pending.is_saving_before(mural.minute)) { return none }

    if database.state().saves == mural.saves { return mural }
  }
}
