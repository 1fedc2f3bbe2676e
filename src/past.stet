// What the mural remembers of its past.
import server/store

const max_strokes = 1_000

pub type Past {
  // The minute of each of the latest strokes, oldest first.
  pub readonly strokes: List<Int> = [],

  // The minutes before this one are forgotten.
  pub readonly earliest: Int = 0,
}

pub Past is store.Tables

pub fn Past.new() -> Past { Past {} }

pub fn Past.add_stroke(edit self, minute: Int) {
  @strokes.push(minute)
  if @strokes.size <= max_strokes { return }
  _ = @strokes.remove(0)
  @earliest = @strokes[0]
}
