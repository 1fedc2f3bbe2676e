test "the past reaches back to minute 0 until there are more than 1,000 strokes" {
  var past = Past()
  for minute in 9..1_009 { past.add_stroke(minute) }
  expect past.earliest == 0
  past.add_stroke(2_000)
  expect past.earliest == 10 and past.strokes.size == 1_000
}
