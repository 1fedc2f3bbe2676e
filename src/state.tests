import ./grid { Spot }
import ./model
import ./protocol
import ./square { Square }

type Seconds = Int where 0 <= it <= 600

fn wet_mural(now: Moment, speed: Speed) -> State {
  var state = State { speed }
  patch = grid.rectangle(Spot { x: 1, y: 1 }, Spot { x: 4, y: 4 })
  _ = state.paint(now, :tool(:drop(:lemon), patch))
  state
}

test "the paper ages the same however often it's looked at" (gaps: [Seconds; 4], is_fast: Bool) {
  speed: Speed = if is_fast { 7 } else { 1 }
  var now = Moment.epoch(), watched = wet_mural(now, speed), unwatched = copy watched
  for gap in gaps {
    now = now + 1s * gap
    watched.catch_up(now)
  }

  unwatched.catch_up(now)
  expect watched.sheet == unwatched.sheet
  expect watched.minute == unwatched.minute
  expect watched.minute_began == unwatched.minute_began
}

test "a stroke doesn't age by the time that passed before it" {
  var state = wet_mural(Moment.epoch(), 1)
  spot = Spot { x: 20, y: 10 }
  _ = state.paint(Moment.epoch() + 24h * 365_000, :tool(:drop(:soda), [spot]))
  expect state.sheet.at(spot).water == 100
}

test "a stroke lands no earlier than the minute in which it was sent, whatever the clock says" {
  (clock, minute) = each((-5h, 7), (3m, 7), (7m, 7), (9m, 9))
  var state = wet_mural(Moment.epoch(), 1)
  spot = Spot { x: 20, y: 10 }
  _ = state.paint(Moment.epoch() + clock, :tool(:drop(:soda), [spot]), sent: 7)
  expect state.minute == minute and state.sheet.at(spot).water == 160 - minute
}

type Tenths = Int where 0 <= it <= 150  // Tenths of the paper's minute.

type Step =
  | stroke(model.ToolName, model.Patch, model.Drops)
  | smudge(model.Streak)
  | pause(Tenths)
  | look

type Steps = List<Step> where it.size <= 10

fn stroke_in(line: Str) -> Stroke {
  :paint(stroke) = protocol.parse(line) else panic("not a stroke")
  stroke
}

fn expect_same_squares(real: Sheet, plain: model.Mural) {
  for spot in grid.rectangle(Spot { x: 1, y: 1 }, Spot { x: 36, y: 20 }) {
    Square { is_waxed, water, acid, alkali, buffer, .. } = real.at(spot)
    expect model.Cell { is_waxed, water, acid, alkali, buffer } == plain.at(spot.x, spot.y)
  }
}

test "the mural agrees with a plain one, square by square" (steps: Steps, speed: Speed) {
  var state = State { speed }, plain = model.Mural(), now = Moment.from_seconds(1_800_000_000)
  var first_stroke: Moment? = none, minutes = 0
  for step in steps + [Step.pause(35), :look] {
    match step {
      :stroke(name, patch, drops) => {
        if first_stroke is none { first_stroke = now }
        stroke = stroke_in(patch.command(name))
        for _ in 0..drops {
          :used(_, outcomes) = state.paint(now, stroke) else panic("not a tool")
          expect outcomes.count(it => it is :taken) == plain.fill(name.name, patch)
        }
      }
      :smudge(streak) => {
        if first_stroke is none { first_stroke = now }
        expect state.paint(now, stroke_in(streak.drag.command()))
          == :smudged(plain.smudge(streak.drag))
      }
      :pause(tenths) => {
        now = now + 6s * tenths / speed
        due = (now - (first_stroke else now)).micros() / (60_000_000 / speed)
        plain.wait(due - replace(edit minutes, due))
        continue
      }
      :look => state.catch_up(now)
    }

    expect state.minute == minutes
    expect_same_squares(state.sheet, plain)
  }

  for minute in 0..=minutes {
    expect_same_squares(state.wait_leading_to(minute).to, plain.as_of(minute))
  }
}

data Dab { tool: model.ToolName, drops: model.Drops, is_skipped: Bool, is_waxed: Bool }

// The patches are too coarse for a finger to meet diagonal wax, or wet and dry squares by turns.
test "smudges agree with the plain mural's on a crowded corner" (dabs: [Dab; 9]) {
  var sheet = Sheet(), plain = model.Mural()
  if each(false, true) {
    plain.dab("scrape", 1, 1)  // This starts its clock.
    plain.wait(60)
    sheet.pass_minutes(60)
  }

  for i, dab in dabs {
    (x, y) = (i % 3 + 1, i / 3 + 1)
    var tools = List.filled(if dab.is_skipped { 0 } else { dab.drops }, dab.tool)
    if dab.is_waxed { tools.push(:wax) }
    for tool in tools {
      _ = stroke_in("{tool.name} {x} {y}").apply(edit sheet)
      plain.dab(tool.name, x, y)
    }
  }

  corner = grid.rectangle(Spot { x: 1, y: 1 }, Spot { x: 3, y: 3 })
  for from in corner {
    for to in corner {
      drag = model.Drag { x: from.x, y: from.y, to_x: to.x, to_y: to.y }
      expect stroke_in(drag.command()).apply(edit sheet) == :smudged(plain.smudge(drag))
    }

    expect_same_squares(sheet, plain)
  }
}
