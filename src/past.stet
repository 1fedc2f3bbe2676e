// What the mural remembers of its past. A sheet is kept for minute 0 and for each minute that had
// strokes. Any other minute's is worked out from the last one before it, which is quick however
// long ago that was, since a sheet stops changing once it's dry.
part past_proofs

import server/store
import ./history { ends_with, has_minute, History, is_recorded, Tally }
import ./sheet { Sheet, Wait }

pub type Past {
  pub readonly history: History = History {},

  // The minutes before this one are forgotten.
  pub readonly earliest: Int = 0,

  // Each is the sheet at the end of its minute, so the current minute has none yet.
  sheets: store.Table<Int, Sheet> = store.Table(),
}

// Murals on disk have the history under this name, from when it was a list of strokes.
pub Past is store.Tables { history as "strokes" }

pub fn Past.new() -> Past { Past {} }

pub fn Past.add_stroke(edit self, minute: Int) {
  claim is_recorded(old @history.tallies, @history.tallies, minute)

  // **Forgetting.** After more than 1,000 minutes with strokes, the past reaches back to the
  // 1,000th latest. The sheets before that are dropped, and no others.
  spec was = (old @history).tallies
  spec forgets = was.size >= 1_000 and not ends_with(was, minute)
  claim @earliest == if forgets { @history.tallies[0].minute } else { old @earliest }
  claim every kept: Int {
    @sheets.row(kept) == if forgets and kept < @earliest { none } else { (old @sheets).row(kept) }
  }

  // A stroke changes no earlier minute that's still remembered.
  claim every before: Sheet, after: Sheet {
    if (old self).leads_to(minute, before) {
      @leads_to(minute, after)
        and @earliest >= old @earliest
        and every asked in @earliest..minute { @sheet_in(asked) == (old self).sheet_in(asked) }
    }
  }

  has_dropped_oldest = @history.record_stroke(minute)
  if not has_dropped_oldest { return }
  @earliest = @history.tallies[0].minute
  _ = @sheets.remove_range(:before(@earliest))
  prove every asked in @earliest..minute {
    last_stroke(@history.tallies, asked) == last_stroke(was, asked)
  } by {
    the_oldest_minute_can_go(was, asked)
  }
}

// The latest minute, up to this one, whose sheet is kept once it's over.
fn Past.last_kept(self, minute: Int) -> Int {
  claim result == last_stroke(@history.tallies, minute)

  for tally in reverse @history.tallies {
    if tally.minute <= minute { return tally.minute }
  }

  0
}

pub fn Past.end_minute(edit self, minute: Int, sheet: Sheet) {
  claim has_ended(old self, self, minute, sheet)

  if @last_kept(minute) == minute { @sheets.put(minute, sheet) }
}

// The wait that leads to the end of a minute that's over, and isn't forgotten.
pub fn Past.wait_leading_to(self, minute: Int, known: Frozen<Wait>?) -> Wait {
  claim @sheet_in(minute) == result.to

  start = @last_kept(minute)
  kept = @sheets.get(start) else panic("that minute isn't on record")
  var later = copy kept
  later.pass_minutes(minute - start, known)
  Wait(kept, minute - start, later)
}
