import ./color
import ./protocol

// Follows a script, each of whose lines is a stroke or a number of minutes to wait.
fn painted(script: [Str]) -> Sheet {
  var sheet = Sheet()
  for line in script {
    if line.to_int() is some(minutes) {
      sheet.pass_minutes(minutes)
      continue
    }

    :paint(stroke) = protocol.parse(line) else panic("not a stroke")
    _ = stroke.apply(edit sheet)
  }

  sheet
}

fn Sheet.row(self, y: grid.Row) -> Text {
  List.filled_by(width, i => color.of(@at(Spot { x: i + 1, y })).letter).join("")
}

fn Sheet.acid(self) -> Int { @squares.sum(it => it.acid + it.salt + it.absorbed_acid) }
fn Sheet.alkali(self) -> Int { @squares.sum(it => it.alkali + it.salt + it.absorbed_alkali) }

test "a new sheet is damp, and dries in an hour" {
  expect not painted(["59"]).is_dry()
  expect painted(["60"]).is_dry()
}

test "the wettest sheet dries in ten hours, and then time changes nothing" {
  var sheet = painted(["water fill 1 1 36 20", "water fill 1 1 36 20", "lemon 9 9", "599"])
  expect not sheet.is_dry()
  sheet.pass_minutes(Int.max_value())
  expect sheet.is_dry() and sheet.a_minute_later() == sheet
}

test "a line stays sharp on dry paper, and bleeds on wet" {
  expect painted(["60", "soda 9 1 9 20", "600"]).row(10).starts_with(".......bGb.......")
  expect painted(["water fill 1 1 18 20", "soda 9 1 9 20", "60"])
    .row(10)
    .starts_with(".....bbGGGbb.....")
}

test "a drop bleeds equally in every direction" {
  sheet = painted(["water fill 5 5 15 15", "lemon 10 10", "lemon 10 10", "90"])
  expect sheet.at(Spot { x: 12, y: 11 }).acid > 0
  for spot in grid.rectangle(Spot { x: 1, y: 1 }, Spot { x: 19, y: 19 }) {
    expect sheet.at(spot) == sheet.at(Spot { x: 20 - spot.x, y: spot.y })
    expect sheet.at(spot) == sheet.at(Spot { x: spot.y, y: spot.x })
  }
}

test "nothing runs off an edge or wraps around it" {
  sheet = painted(["water fill 1 1 36 20", "lemon 36 1 36 3", "soda 1 18 1 20", "600"])
  expect sheet.acid() == 30_000 and sheet.alkali() == 30_000
  expect sheet.at(Spot { x: 1, y: 2 }).acid == 0 and sheet.at(Spot { x: 36, y: 19 }).alkali == 0
}

test "dried paint stays put until it's wet again" {
  dried = painted(["60", "lemon 9 9", "600"])
  rewetted = painted(["60", "lemon 9 9", "600", "water fill 7 7 11 11", "60"])
  expect dried.row(9).starts_with("........P........")
  expect rewetted.row(9).starts_with("......mmmmm......")
}

test "a hidden buffer drawing emerges hours later" {
  script = [
    "buffer 9 8 9 12",
    "water fill 1 1 36 20",
    "lemon fill 1 4 18 5",
    "lemon fill 1 15 18 16",
  ]
  var sheet = painted(script)
  sheet.pass_minutes(30)
  expect sheet.row(10).starts_with("................")
  sheet.pass_minutes(150)
  expect sheet.row(10).starts_with("mmmmmmmm.mmmmmmm")
}

test "a diagonal fence of wax keeps everything in" {
  fence = "wax 10 5 15 10 10 15 5 10 10 5"
  sheet = painted([fence, "water fill 1 1 36 20", "lemon fill 9 9 11 11", "600"])
  expect sheet.row(10).starts_with(".....PPPPPPPPP.....")
  for spot in grid.rectangle(Spot { x: 1, y: 1 }, Spot { x: width, y: grid.height }) {
    is_inside = (spot.x - 10).abs() + (spot.y - 10).abs() < 5
    expect (sheet.at(spot).acid > 0) == is_inside
  }
}

test "color leaks through a gap that's scraped in the wax" {
  script = ["wax 5 1 5 20", "scrape 5 10", "water fill 1 1 36 20", "soda fill 1 1 4 20", "90"]
  sheet = painted(script)
  expect sheet.at(Spot { x: 6, y: 10 }).alkali > 0
  expect sheet.at(Spot { x: 6, y: 1 }).alkali == 0
}

test "wax keeps a square as it was, even wet, until it's scraped" {
  spot = Spot { x: 3, y: 3 }
  sheet = painted(["lemon 3 3", "wax 3 3", "soda fill 1 1 5 5", "1000", "scrape 3 3"])
  expect sheet.at(spot) == painted(["lemon 3 3"]).at(spot)
}

// ## Smudging

fn Sheet.drag(edit self, from: (grid.Column, grid.Row), to: (grid.Column, grid.Row)) -> Int {
  @smudge(Line(Spot { x: from.0, y: from.1 }, Spot { x: to.0, y: to.1 }))
}

// The free acid of the first squares of the top row. Alkali counts as negative.
fn Sheet.sourness(self, count: Int) -> List<Int> {
  @squares[..count].map(it => it.acid - it.alkali)
}

test "each step of a smudge moves half of what's under the finger, including what was there" {
  (tool, sign) = each(("lemon", 1), ("soda", -1))
  var sheet = painted(["{tool} 1 1", "{tool} 3 1"])
  expect sheet.drag((1, 1), (4, 1)) == 3
  expect sheet.sourness(5) == [5_000, 2_500, 6_250, 6_250, 0].map(units => sign * units)
}

test "a smudge may fill a square, but a step that would overfill it moves nothing" {
  (tool, sign) = each(("lemon", 1), ("soda", -1))
  var sheet = painted(List.filled(2, "{tool} 1 1") + List.filled(9, "{tool} 2 1"))
  expect [sheet.drag((1, 1), (2, 1)), sheet.drag((1, 1), (2, 1))] == [1, 0]
  expect sheet.sourness(2) == [sign * 10_000, sign * 100_000]
}

test "a smudge takes nothing into wax or out of it, and goes on beyond it" {
  var sheet = painted(["lemon 1 1 3 1", "wax 2 1"])
  expect sheet.drag((1, 1), (4, 1)) == 1
  expect sheet.sourness(4) == [10_000, 10_000, 5_000, 5_000]
}

test "a smudge can't slip through a diagonal line of wax, but passes one waxed corner" {
  var sealed = painted(["wax 2 1 1 2", "lemon 1 1", "soda 2 2"])
  before = copy sealed
  expect sealed.drag((1, 1), (2, 2)) == 0 and sealed.drag((2, 2), (1, 1)) == 0
  expect sealed == before

  var open = painted([each("wax 2 1", "wax 1 2"), "lemon 1 1"])
  expect open.drag((1, 1), (2, 2)) == 1 and open.at(Spot { x: 2, y: 2 }).acid == 5_000
}

test "a smudge can push paint onto a dry square, but not off it until it's wet again" {
  var sheet = painted(["60", "lemon 1 1"])
  expect sheet.drag((1, 1), (4, 1)) == 1
  expect sheet.drag((2, 1), (4, 1)) == 0
  expect sheet.sourness(4) == [5_000, 5_000, 0, 0]

  _ = sheet.paint(:drop(:water), [Spot { x: 2, y: 1 }])
  expect sheet.drag((2, 1), (4, 1)) == 1
  expect sheet.sourness(4) == [5_000, 2_500, 2_500, 0]
}
