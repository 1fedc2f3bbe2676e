// What the server saves, and how the paper keeps up with the clock. Nothing runs in the background:
// the minutes that have passed are worked out when a visitor next paints or looks.
import server/rules
import server/saved_state
import server/store
import ./grid { Spot }
import ./sheet { Sheet }
import ./square { Outcome, Tool }

// How many of the paper's minutes pass in one real minute.
pub type Speed = Int where 1 <= it <= 3_600

pub type State {
  sheet: Sheet = Sheet(),

  // When the sheet's current minute began. A new sheet stays damp until its first stroke.
  minute_began: Moment? = none,
}

pub State is store.Tables

pub State is saved_state.Stored {
  fn rules(_before: State, _after: State, edit _tx: saved_state.Tx) {}
}

pub const database = saved_state.Database<State>.new()

fn minute_at(speed: Speed) -> Duration { 1m / speed }

// This is negative if the clock has been set back.
fn State.minutes_behind(self, now: Moment, speed: Speed) -> Int {
  began = @minute_began else return 0
  (now - began).micros().floor_div(minute_at(speed).micros())
}

// If the clock has been set back, the paper carries on from the new time without changing.
fn State.catch_up(edit self, now: Moment, speed: Speed) {
  began = @minute_began else return
  minutes = @minutes_behind(now, speed)
  @sheet.pass_minutes(minutes)
  @minute_began = began + minute_at(speed) * minutes
}

fn State.paint(edit self, now: Moment, speed: Speed, tool: Tool, spots: [Spot]) -> List<Outcome> {
  if @minute_began is none { @minute_began = now }
  @catch_up(now, speed)
  @sheet.paint(tool, spots)
}

// Returns once the stroke is on disk.
pub fn paint(speed: Speed, tool: Tool, spots: [Spot]) -> List<Outcome> {
  database.change(rules.no_caller(), (state, tx) => state.paint(tx.now, speed, tool, spots))
}

// Returns the sheet as it is now. Any minutes that this has to work out are saved, so that the next
// visitor needn't repeat them.
pub fn current_sheet(speed: Speed) -> Sheet {
  saved = database.state()
  if saved.sheet.is_dry() or saved.minutes_behind(Clock.now(), speed) == 0 { return saved.sheet }

  database.change(rules.no_caller(), (state, tx) => {
    state.catch_up(tx.now, speed)
    state.sheet
  }) catch e {
    // Nothing is lost, since the same minutes can be worked out again.
    Log.line("can't save the passing of time: {e}")
    var unsaved: State = copy database.state()
    unsaved.catch_up(Clock.now(), speed)
    unsaved.sheet
  }
}
