// The strokes that aren't in the saved mural, but may yet turn up in it. Nobody may be shown that a
// minute ended without one of them.
import tasks

pub shared port Pending = PendingStrokes {
  add,
  remove,
  put_in_doubt,
  is_saving_before,
  first_doubted_minute,
}

// This is woken when a stroke is no longer being saved.
pub const save_ended = tasks.Notify.new()

pub type PendingStrokes {
  // The minute in which each stroke that's being saved was sent.
  saving: Map<tasks.Notify, Int> = Map(),

  doubt: Doubt? = none,
}

// A stroke that was sent in this minute may be on the disk, after this many saves. The store drops
// it before it saves anything else, and until then a restart may find it.
data Doubt { minute: Int, saves: Int }

pub fn PendingStrokes.new() -> PendingStrokes { PendingStrokes {} }

fn PendingStrokes.add(edit self, stroke: tasks.Notify, minute: Int) { @saving[stroke] = minute }

// The stroke is known to have been saved, or known not to have been.
fn PendingStrokes.remove(edit self, stroke: tasks.Notify) {
  @saving.swap_remove(stroke)
  save_ended.wake_all()
}

// This does nothing if the stroke has been removed.
fn PendingStrokes.put_in_doubt(edit self, stroke: tasks.Notify, saves: Int) {
  sent = @saving.get(stroke) else return
  @doubt = Doubt { minute: min(sent, @first_doubted_minute(saves) else sent), saves }
  @remove(stroke)
}

fn PendingStrokes.is_saving_before(self, minute: Int) -> Bool {
  @saving.any((_, sent) => sent < minute)
}

// The first minute that can't be shown of a mural that has had this many saves.
fn PendingStrokes.first_doubted_minute(self, saves: Int) -> Int? {
  doubt = try @doubt
  if saves <= doubt.saves { doubt.minute } else { none }
}
