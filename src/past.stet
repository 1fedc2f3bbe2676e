// What the mural remembers of its past. A sheet is kept for minute 0 and for each minute that had
// strokes. Any other minute's is worked out from the last one before it, which is quick however
// long ago that was, since a sheet stops changing once it's dry.
part past_proofs

import server/store
import ./sheet { Sheet }

const max_strokes = 1_000

pub type Past {
  // The minute of each of the latest strokes, oldest first.
  pub readonly strokes: List<Int> = [],

  // The minutes before this one are forgotten.
  pub readonly earliest: Int = 0,

  // Each is the sheet at the end of its minute, so the current minute has none yet.
  sheets: store.Table<Int, Sheet> = store.Table(),
}

pub Past is store.Tables

pub fn Past.new() -> Past { Past {} }

pub fn Past.add_stroke(edit self, minute: Int) {
  // **Forgetting.** After more than 1,000 strokes, the past reaches back to the 1,000th latest.
  claim if old @strokes.size < 1_000 {
    @strokes == old @strokes + [minute] and @earliest == old @earliest
  } else {
    @strokes == (old @strokes)[1..] + [minute] and @earliest == @strokes[0]
  }

  // The sheets before that are dropped, and no others.
  claim every kept: Int {
    is_dropped = old @strokes.size >= 1_000 and kept < @earliest
    @sheets.row(kept) == if is_dropped { none } else { (old @sheets).row(kept) }
  }

  // A stroke changes no earlier minute that's still remembered.
  claim every before: Sheet, after: Sheet {
    if (old self).leads_to(minute, before) {
      @leads_to(minute, after)
        and @earliest >= old @earliest
        and every asked in @earliest..minute { @sheet_in(asked) == (old self).sheet_in(asked) }
    }
  }

  @strokes.push(minute)
  if @strokes.size <= max_strokes { return }
  _ = @strokes.remove(0)
  @earliest = @strokes[0]
  _ = @sheets.remove_range(:before(@earliest))
  prove every asked in @earliest..minute {
    last_stroke(@strokes, asked) == last_stroke(old @strokes, asked)
  } by {
    the_oldest_stroke_can_go(old @strokes + [minute], asked)
  }
}

// The latest minute, up to this one, whose sheet is kept once it's over.
fn Past.last_kept(self, minute: Int) -> Int {
  claim result == last_stroke(@strokes, minute)

  for stroke in reverse @strokes {
    if stroke <= minute { return stroke }
  }

  0
}

pub fn Past.end_minute(edit self, minute: Int, sheet: Sheet) {
  claim has_ended(old self, self, minute, sheet)

  if @last_kept(minute) == minute { @sheets.put(minute, sheet) }
}

// The sheet at the end of a minute that's over, and isn't forgotten.
pub fn Past.recall(self, minute: Int) -> Sheet {
  claim @sheet_in(minute) == result

  start = @last_kept(minute)
  var sheet = @sheets.get(start) else panic("that minute isn't on record")
  sheet.pass_minutes(minute - start)
  sheet
}
