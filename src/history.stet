// How many strokes each minute had, for the latest minutes that had any.
import server/store

pub data Tally { minute: Int, count: Int }

// The oldest is first.
pub data History { tallies: List<Tally> = [] }

pub History is store.Row {
  version = 2

  // Older murals saved the minute of each stroke.
  fn upgrade(take strokes: List<Int>) -> History {
    // Each minute keeps its count, and none is added or put out of order.
    claim if strokes.is_sorted() { is_summary(result.tallies, strokes) }

    var history = History {}
    for done, minute in strokes {
      invariant if strokes.is_sorted() { is_summary(history.tallies, strokes[..done]) }

      _ = history.add_stroke(minute)
    }

    history
  }
}

spec fn is_summary(tallies: [Tally], strokes: [Int]) -> Bool {
  is_in_order(tallies)
    and tallies.last()?.minute == strokes.last()
    and every minute in strokes { has_minute(tallies, minute) }
    and every tally in tallies {
      tally.count > 0 and tally.count == strokes.count(minute => minute == tally.minute)
    }
}

pub spec fn is_in_order(tallies: [Tally]) -> Bool {
  every i in 0..tallies.size, j in 0..i { tallies[j].minute < tallies[i].minute }
}

pub spec fn has_minute(tallies: [Tally], minute: Int) -> Bool {
  any tally in tallies { tally.minute == minute }
}

// Returns whether it's the minute's first stroke.
pub fn History.add_stroke(edit self, minute: Int) -> Bool {
  if edit @tallies.last() is some(latest) and latest.minute == minute {
    latest.count += 1
    return false
  }

  @tallies.push(Tally { minute, count: 1 })
  true
}
