test "the past reaches back to minute 0 until more than 1,000 minutes have had strokes" {
  var past = Past()
  for minute in 9..1_009 { past.add_stroke(minute) }
  expect past.earliest == 0
  past.add_stroke(2_000)
  expect past.earliest == 10 and past.history.tallies.size == 1_000
}

test "a sheet is kept just as long as its minute is remembered" {
  (first, strokes_a_minute) = (each(0, 9), each(1, 3))
  var past = Past()
  for minute in 0..1_100 {
    if minute >= first {
      for _ in 0..strokes_a_minute { past.add_stroke(minute) }
    }

    past.end_minute(minute, Sheet())
  }

  expect past.earliest == 100
  expect past.sheets.all().keys() == List.filled_by(1_000, i => 100 + i)
}

type Quiet = Int where 0 <= it <= 1_001
type Gap = Int where 1 <= it <= 3
type BurstSize = Int where 1 <= it <= 1_200
data Burst { after: Gap, size: BurstSize }
type Bursts = List<Burst> where it.size <= 6

// `lull` is how many fewer than 1,001 minutes had a stroke before the bursts.
test "a minute costs the past the same however many strokes it has" (lull: Quiet, bursts: Bursts) {
  var past = Past(), painted = List.filled_by(1_001 - lull, minute => minute)
  for minute in painted { past.add_stroke(minute) }
  for burst in bursts {
    minute = (painted.last() else 0) + burst.after
    painted.push(minute)
    for _ in 0..burst.size { past.add_stroke(minute) }

    expect past.earliest == if painted.size > 1_000 { painted[painted.size - 1_000] } else { 0 }
    expect past.history.tallies.size == min(painted.size, 1_000)
  }
}
