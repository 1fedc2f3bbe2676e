// A scene runs the real main on a simulated network, disk and clock. The scenes of each feature are
// in scenes/.
import server/scenarios {
  checkpoint, move_clock, power_loss, send_sigterm, start, wait, write_bytes,
}
import ./model

with scenarios

// ## Helpers that the scenes share

pub fn with_server(scenario: fn()) {
  scenarios.run(main, settings: ["--listen", "127.0.0.1:8090"], scenario)
}

pub fn with_stopped_server(scenario: fn()) { scenarios.run(main, autostart: false, scenario) }

// Stops the server first, if it's running.
pub fn start_at_speed(speed: Speed) { start(["--listen", "127.0.0.1:8090", "--speed", "{speed}"]) }

pub const not_saved = "Sorry: that couldn't be saved, so nothing was painted."

// Sends a line on the visitor's connection, which stays open. Returns the reply without the
// welcome or the empty line that ends it.
pub fn say(visitor: Str, line: Str) -> Text {
  received = scenarios
    .write_bytes_until(visitor, "{line}\n", 10s, so_far => {
      text = so_far.bytes().utf8_lossy()
      text.count("\n\n") > if text.starts_with("Welcome") { 1 } else { 0 }
    })
    .bytes()
    .utf8_lossy()
  if not received.starts_with("Welcome") { return received.trim_end() }
  (received.cut_text("\n\n").1 else "").trim_end()
}

// The letters of one row of the sheet, as this visitor sees it.
pub fn row(visitor: Str, y: Int) -> Text { say(visitor, "look").lines()[y][3..].replace(" ", "") }

pub fn minute_told(visitor: Str) -> Int {
  sentence = say(visitor, "time").cut('.').0
  sentence.trim_prefix("It's minute ").to_int() else panic("that's not a time")
}

pub fn paint_all(strokes: [Str]) {
  for stroke in strokes { expect say("ann", stroke).starts_with("Put ") }
}

// Square 1 1 is fenced in, so it keeps its acid and loses just a unit of water a minute.
pub fn paint_fenced_drop() { paint_all(["wax 2 1 1 2", "lemon 1 1"]) }

// Paints on square 1 1 in minutes 0, 10 and 20, and waits until minute 30.
pub fn paint_for_half_an_hour() {
  paint_fenced_drop()
  move_clock(10m)
  for _ in 0..2 { _ = say("ann", "soda 1 1") }
  move_clock(10m)
  _ = say("ann", "wax 1 1")
  move_clock(10m)
}

// ## A visit

test "a visitor is welcomed, sees a blank sheet and leaves" {
  with_server(() => {
    expect write_bytes("ann", "", 1s).bytes().starts_with("Welcome to the Red Cabbage Mural")
    picture = say("ann", "look")
    expect picture.lines()[0].starts_with("      2   4   6   8  10")
    expect picture.lines()[20] == "20 {" .".repeat(36)}"
    expect picture.lines().all(line => line.size < 80)

    farewell = write_bytes("ann", "quit\nlook\n", 1s)
    expect farewell.bytes() == "Goodbye.\n\n"
    expect farewell.is_closed()
  })
}

test "a typing mistake doesn't end the visit" {
  with_server(() => {
    expect say("ann", "lok") == "Sorry: I don't know that command. Try: help"
    expect say("ann", "x".repeat(5_000)) == "Sorry: a line can have at most 1024 bytes."
    expect say("ann", " \r\n HELP \r").contains("quit")
  })
}

test "help lists the ways to look back, and fits a terminal's width" {
  with_server(() => {
    help = say("ann", "help")
    for command in [
      "look at", "color at", "probe X Y at", "back N", "replay color", "time", "history",
    ] {
      expect help.contains(command)
    }

    expect help.lines().all(line => line.size < 80)
  })
}

test "help tells of smudging" {
  with_server(() => { expect say("ann", "help").contains("smudge X Y X Y") })
}

test "a web page can't paint by posting to the port" {
  with_server(() => {
    _ = write_bytes("browser", "POST / HTTP/1.1\r\nHost: localhost\r\n\r\nlemon 1 1\n", 1s)
    expect row("ann", 1).starts_with("..")
  })
}

test "a visitor may be silent for six hours, but has five minutes to finish a line" {
  with_server(() => {
    (typed, patience) = each(("", 6h), ("\n", 6h), ("look\n", 6h), ("lemon 1 1", 5m))
    _ = write_bytes("ann", typed, 1s)
    wait(patience - 1m, jumps: 10)
    expect not write_bytes("ann", "", 1s).is_closed()
    wait(2m)
    expect write_bytes("ann", "", 1s).bytes() == "You've been quiet for a long time. Goodbye.\n\n"
    expect row("bob", 1).starts_with("..")
  })
}

test "a shutdown says goodbye to an idle visitor, and doesn't wait for them" {
  with_server(() => {
    _ = say("ann", "help")
    since = checkpoint()
    send_sigterm()
    expect since.exit_codes() == [0]
    expect checkpoint().at - since.at < 1_000
    expect write_bytes("ann", "", 1s).bytes() == "The mural is closing for now. Goodbye.\n\n"
  })
}

// ## The whole server against a plain mural

type HalfMinutes = Int where 1 <= it <= 150

type Event =
  | stroke(model.ToolName, model.Patch)
  | smudge(model.Streak)
  | pause(HalfMinutes)
  | look
  | power_cut
  | restart

type Events = List<Event> where it.size <= 10

// `time` is what follows each command, such as " at 5".
fn expect_same_sheet(visitor: Str, plain: model.Mural, time: Str = "") {
  picture = say(visitor, "look{time}")
  top = if time.is_empty() { 1 } else { 2 }
  expect picture.lines()[top..top + 20].map(line => "{line[3..]}")
    == List.filled_by(20, i => plain.letters(i + 1))

  cell = plain.at(3, 2)
  wetness = if cell.water == 0 and not cell.is_waxed { "dry" } else { "with {cell.water} unit" }
  expect say(visitor, "probe 3 2{time}").contains(wetness)
}

// The talking takes a few seconds in all, so only the pauses can complete a minute.
test "the server agrees with a plain mural, through pauses and restarts" (events: Events) {
  with_server(() => {
    var plain = model.Mural(), half_minutes = 0, event_minutes = Set<Int>()
    for i, event in [Event.stroke(:lemon, :across)] + events {
      visitor = "visitor-{i}"
      event_minutes.add(plain.minute())
      match event {
        :stroke(tool, patch) => {
          count = plain.fill(tool.name, patch)
          expect say(visitor, patch.command(tool)).cut('.').0.words().has("{count}")
        }
        :smudge(streak) => {
          count = plain.smudge(streak.drag)
          expect say(visitor, streak.drag.command()).starts_with("Smudged paint onto {count} ")
        }
        :pause(length) => {
          move_clock(30s * length)
          plain.wait((half_minutes + length) / 2 - half_minutes / 2)
          half_minutes += length
        }
        :look => expect_same_sheet(visitor, plain)
        :restart => start([])
        :power_cut => {
          power_loss()
          start([])
        }
      }
    }

    expect_same_sheet("bob", plain)
    expect minute_told("bob") == plain.minute()
    for minute in event_minutes {
      for earlier in max(minute - 1, 0)..=minute {
        expect_same_sheet("bob", plain.as_of(earlier), " at {earlier}")
      }
    }
  })
}
