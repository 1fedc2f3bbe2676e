// Saves the passing of time, in one task for everyone. A change can't be interrupted while the disk
// is slow, but a visitor who is waiting for this task can give up.
part of state

pub shared port Keeper = Rounds { ask, is_asked, begin, end, has_ended }

// Each round saves the time, if that's due. They're numbered from 1.
pub data Rounds { asked: Int = 0, begun: Int = 0, ended: Int = 0 }

const round_asked = tasks.Notify.new()
const round_ended = tasks.Notify.new()

// Returns the next round's number.
fn Rounds.ask(edit self) -> Int {
  @asked = @begun + 1
  round_asked.wake_all()
  @asked
}

fn Rounds.is_asked(self) -> Bool { @asked > @begun }
fn Rounds.begin(edit self) { @begun += 1 }

fn Rounds.end(edit self) {
  @ended = @begun
  round_ended.wake_all()
}

fn Rounds.has_ended(self, round: Int) -> Bool { @ended >= round }

// Waits for a round that begins after this call. Returns false if it's canceled first.
fn wait_for_round() -> Bool {
  round = Keeper.ask()
  round_ended.wait_until(() => Keeper.has_ended(round))
}

// Whether time has passed since the last save. A save also ends a doubt, so then one is due anyway.
fn is_save_due(now: Moment) -> Bool {
  saved = database.state()
  not saved.has_latest_minute(now, Unsaved.progress()) or saved.has_doubt()
}

// Runs a round when it's asked, and once a minute anyway, until it's canceled. If the clock is set
// back, there's no telling how long it has been since the last round, so this keeps that time
// short.
pub fn keep_time() {
  while not tasks.is_canceled() {
    Keeper.begin()
    now = note_clock()
    if is_save_due(now) and (has_just_failed() or not save_time()) { _ = current_unsaved() }
    Keeper.end()
    _ = round_asked.wait_until(1m, () => Keeper.is_asked())
  }
}

// Returns whether it was saved.
fn save_time() -> Bool {
  progress = Unsaved.progress()
  database.change(rules.no_caller(), (state, tx) => {
    claim is_same_painting(old state, state)

    state.resume(progress)
    state.catch_up(tx.now)
  }) catch e {
    // Nothing is lost, since the same minutes can be worked out again.
    Log.line("can't save the passing of time: {e}")
    note_failed_save()
    return false
  }

  true
}
