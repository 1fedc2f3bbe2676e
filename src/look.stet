// Shows a visitor the sheet or a square, as it is now or as it was.
import cores
import tasks
import server/listener
import server/saved_state
import server/slots
import ./protocol { Sight }
import ./report
import ./sheet { Sheet, Wait }
import ./state
import ./view
import ./when { When }

pub fn now(sight: Sight) -> Text { show(sight, state.current_sheet()) }

fn show(sight: Sight, sheet: Sheet) -> Text {
  match sight {
    :picture(style) => view.draw(sheet, style)
    :probe(spot) => report.of_square(spot, sheet.at(spot))
  }
}

// ## Looking back

// Fails with `state.InDoubt` if a stroke in doubt could change what it would show.
pub fn back(sight: Sight, asked: When, edit connection: listener.Connection) -> Text {
  // All that it may save is the passing of time.
  claim never uses saved_state.Store except [state.settled]

  tasks.limit_waits(lane_for(asked).time_limit, () => show_past(sight, asked, edit connection))
    else "Sorry: the server is too busy to look back, or is closing."
}

// Returns none if time or memory runs out.
fn show_past(sight: Sight, asked: When, edit connection: listener.Connection) -> Text? {
  // The whole reply comes from this one state, so a stroke can't make it forget a minute midway.
  mural = try state.settled()
  minutes = asked.minutes(mural.past.earliest, mural.minute)
    else return "Sorry: you can look at minutes {mural.past.earliest} to {mural.minute}."

  mural.refuse_doubted(minutes)
  lane_for(asked).run_in_turn(edit connection, () => show_minutes(sight, mural, minutes))
}

// Returns none if time runs out.
fn show_minutes(sight: Sight, mural: Frozen<state.State>, minutes: [Int]) -> Text? {
  var parts = List<Text>(), known: Frozen<Wait>? = none
  for minute in minutes {
    // This may work out ten hours of bleeding, and others shouldn't have to wait for that.
    (wait, shown) = try cores.compute(() => {
      next = Frozen.of(mural.wait_leading_to(minute, known))
      (next, show(sight, next.to))
    })

    known = wait
    parts.push("Minute {minute}:\n{shown}")
  }

  parts.join("\n")
}

// ## Waiting in line

// Replays wait in a line of their own, so that they can't keep a single look waiting. The limits
// leave time to send the reply within a second, or within ten.
table Lane | time_limit: Duration {
  looks    | 700ms
  replays  | 9s
}

// The longest replay in color is some 400 KB, and is copied twice on its way out.
const replay_memory = 1_200_000

fn lane_for(asked: When) -> Lane {
  if asked is :replay(_) { :replays } else { :looks }
}

// Returns none if time runs out before its turn comes, or if there's no memory for a replay.
fn Lane.run_in_turn(self, edit connection: listener.Connection, work: fn() -> Text?) -> Text? {
  // With one to a core, a single look only has to wait for one picture of a replay.
  try slots.run_when_free(@name, () => cores.count(), forever, () => {
    if self is :replays {
      connection.reserve_memory(replay_memory) catch _ { return none }
    }

    work()
  })
}
