import ./grid

type Seconds = Int where 0 <= it <= 600

fn wet_mural(now: Moment, speed: Speed) -> State {
  var state = State {}
  patch = grid.rectangle(Spot { x: 1, y: 1 }, Spot { x: 4, y: 4 })
  _ = state.paint(now, speed, :drop(:lemon), patch)
  state
}

test "the paper ages the same however often it's looked at" (gaps: [Seconds; 4], is_fast: Bool) {
  speed: Speed = if is_fast { 7 } else { 1 }
  var now = Moment.epoch(), watched = wet_mural(now, speed), unwatched = copy watched
  for gap in gaps {
    now = now + 1s * gap
    watched.catch_up(now, speed)
  }

  unwatched.catch_up(now, speed)
  expect watched.sheet == unwatched.sheet
  expect watched.minute_began == unwatched.minute_began
}

test "a stroke doesn't age by the time that passed before it" {
  var state = wet_mural(Moment.epoch(), 1)
  spot = Spot { x: 20, y: 10 }
  _ = state.paint(Moment.epoch() + 24h * 365_000, 1, :drop(:soda), [spot])
  expect state.sheet.at(spot).water == 100
}
