// How many strokes each minute had, for the latest minutes that had any.
import server/store

const max_painted_minutes = 1_000

pub data Tally { minute: Int, count: Int }

// The oldest is first.
pub data History { tallies: List<Tally> = [] }

pub History is store.Row {
  version = 2

  // Older murals saved the minute of each stroke.
  fn upgrade(take strokes: List<Int>) -> History {
    // Each minute keeps its count, and none is added or put out of order.
    claim if strokes.is_sorted() { is_summary(result.tallies, strokes) }

    var history = History {}
    for done, minute in strokes {
      invariant if strokes.is_sorted() { is_summary(history.tallies, strokes[..done]) }

      _ = history.add_stroke(minute)
    }

    history
  }
}

spec fn is_summary(tallies: [Tally], strokes: [Int]) -> Bool {
  is_in_order(tallies)
    and tallies.last()?.minute == strokes.last()
    and every minute in strokes { has_minute(tallies, minute) }
    and every tally in tallies {
      tally.count > 0 and tally.count == strokes.count(minute => minute == tally.minute)
    }
}

pub spec fn is_in_order(tallies: [Tally]) -> Bool {
  every i in 0..tallies.size, j in 0..i { tallies[j].minute < tallies[i].minute }
}

pub spec fn has_minute(tallies: [Tally], minute: Int) -> Bool {
  any tally in tallies { tally.minute == minute }
}

pub spec fn ends_with(tallies: [Tally], minute: Int) -> Bool { tallies.last()?.minute == minute }

// Whether `after` counts one more stroke in this minute than `before`. Only a minute's first stroke
// takes up a place, and then the oldest of 1,000 minutes gives way.
pub spec fn is_recorded(before: [Tally], after: [Tally], minute: Int) -> Bool {
  latest = after.last() else return false
  earlier = after[..after.size - 1]
  latest.minute == minute
    and if ends_with(before, minute) {
      latest.count == before[before.size - 1].count + 1 and earlier == before[..before.size - 1]
    } else {
      latest.count == 1 and earlier == if before.size < 1_000 { before } else { before[1..] }
    }
}

// Counts a stroke, and returns whether the oldest minute was dropped to make room for it.
pub fn History.record_stroke(edit self, minute: Int) -> Bool {
  claim is_recorded(old @tallies, @tallies, minute)
  claim result == ((old @tallies).size >= 1_000 and not ends_with(old @tallies, minute))

  is_first = @add_stroke(minute)
  if not is_first or @tallies.size <= max_painted_minutes { return false }
  _ = @tallies.remove(0)
  true
}

// Counts a stroke without dropping any minute. Returns whether it's the minute's first stroke.
pub fn History.add_stroke(edit self, minute: Int) -> Bool {
  if edit @tallies.last() is some(latest) and latest.minute == minute {
    latest.count += 1
    return false
  }

  @tallies.push(Tally { minute, count: 1 })
  true
}
