// Smudges, through the whole server.
import tasks
import server/scenarios { kill, move_clock, power_loss, set_disk_fault, start }
import ../main { not_saved, paint_all, row, say, with_server }

with scenarios

// The free acid or alkali that a probe finds. `place` is what follows the command, such as "5 3".
fn free(solute: Str, place: Str) -> Int {
  reply = say("bob", "probe {place}")
  contents = reply.cut_text("It holds ").1 else panic("that's not a square without buffer")
  if not contents.lines()[0].ends_with("of free {solute}.") { return 0 }
  contents.cut(' ').0.replace(",", "").to_int() else panic("that's not an amount")
}

// ## What a smudge moves

test "a smudge pulls a fading streak out of a drop, and leaves the water behind" {
  with_server(() => {
    paint_all(["lemon 5 5"])
    expect say("ann", "smudge 5 5 8 5") == "Smudged paint onto 3 squares."
    for (x, acid, water) in [(5, 5_000, 160), (6, 2_500, 60), (7, 1_250, 60), (8, 1_250, 60)] {
      expect free("acid", "{x} 5") == acid
      expect say("bob", "probe {x} 5").contains("is pink, and wet with {water} units")
    }
  })
}

test "a smudge rounds down, so a long one runs out of paint" {
  with_server(() => {
    paint_all(["soda 1 1"])
    expect say("ann", "SMUDGE 1 1 36 1") == "Smudged paint onto 13 squares."
    expect row("bob", 1).starts_with("GGGbb.")
    streak: List<Int> = [5_000, 2_500, 1_250, 625, 313, 156, 78, 39, 20, 10, 5, 2, 1, 1]
    expect List.filled_by(36, i => free("alkali", "{i + 1} 1")) == streak + List.filled(22, 0)
  })
}

test "smudged paint reacts at once, and the next step starts from what's left" {
  with_server(() => {
    paint_all(["lemon 5 5", "soda 6 5"])
    expect say("ann", "smudge 5 5 7 5") == "Smudged paint onto 2 squares."
    expect free("acid", "5 5") == 5_000
    expect free("alkali", "6 5") == 2_500 and free("alkali", "7 5") == 2_500
    expect row("bob", 5).starts_with("....PGG.")
    expect say("bob", "probe 6 5").contains("canceled here, 5,000 units of each")

    paint_all(["lemon 5 7", "buffer 6 7"])
    expect say("ann", "smudge 5 7 7 7") == "Smudged paint onto 1 square."
    expect say("bob", "probe 6 7").lines()[..3] == [
      "Square 6 7 is purple, and wet with 160 units of water.",
      "It hides buffer that can absorb 15,000 units of acid or alkali.",
      "Buffer has absorbed 5,000 units of acid here.",
    ]
    expect say("bob", "probe 7 7").contains("It holds no free acid, alkali or buffer.")
  })
}

test "a smudge on a slant goes from its first square to its second, and paints no others" {
  with_server(() => {
    paint_all(["lemon 10 10"])
    expect say("ann", "smudge 10 10 6 8") == "Smudged paint onto 4 squares."

    // These add up to the whole drop.
    expect ["10 10", "9 10", "8 9", "7 9", "6 8"].map(place => free("acid", place))
      == [5_000, 2_500, 1_250, 625, 625]
    expect say("bob", "look").lines()[1..21].sum(line => line.count(".")) == 720 - 5
  })
}

test "the finger goes on past a square that can hold no more" {
  with_server(() => {
    paint_all(["lemon 1 1", "lemon 1 1"])
    for _ in 0..9 { paint_all(["lemon 2 1"]) }
    expect say("ann", "smudge 1 1 2 1") == "Smudged paint onto 1 square."
    expect [1, 2].map(x => free("acid", "{x} 1")) == [10_000, 100_000]
    expect say("ann", "smudge 1 1 3 1") == "Smudged paint onto 1 square."
    expect [1, 2, 3].map(x => free("acid", "{x} 1")) == [10_000, 50_000, 50_000]
  })
}

// ## A smudge is a stroke

test "a smudge that moves nothing is a stroke and starts the clock, but a refused one isn't" {
  with_server(() => {
    for ends in ["", " 5 5", " 5 5 8", " 5 5 8 5 8 8", " fill 5 5 8 8", " 5 5 37 5"] {
      reply = say("ann", "smudge{ends}")
      expect reply.starts_with("Sorry:") and reply.lines().size == 1
    }

    expect say("ann", "history") == "No strokes are on record."
    expect say("ann", "smudge 5 5 8 5") == "Smudged paint onto 0 squares."
    expect say("ann", "smudge 5 5 5 5") == "Smudged paint onto 0 squares."
    expect say("ann", "history") == "Minute 0: 2 strokes."
    move_clock(3m)
    expect say("ann", "time") == "It's minute 3. You can look back to minute 0."
  })
}

test "a smudge survives a crash, and the past shows it from its own minute on" {
  with_server(() => {
    paint_all(["lemon 5 5"])
    move_clock(10m)
    expect say("ann", "smudge 5 5 8 5") == "Smudged paint onto 3 squares."
    if each(true, false) { kill() } else { power_loss() }
    move_clock(10m)
    start([])
    for (minute, shade, acid) in [(9, "purple", 1), (10, "mauve", 899), (15, "mauve", 726)] {
      expect say("bob", "probe 8 5 at {minute}").contains("Square 8 5 is {shade},")
      expect free("acid", "8 5 at {minute}") == acid
    }

    expect say("bob", "history") == "Minute 0: 1 stroke.\nMinute 10: 1 stroke."
  })
}

test "a smudge that can't be saved moves nothing" {
  with_server(() => {
    paint_all(["lemon 1 1"])
    set_disk_fault(:full)
    expect say("ann", "smudge 1 1 2 1") == not_saved
    expect free("acid", "1 1") == 10_000
    expect say("ann", "history") == "Minute 0: 1 stroke."
  })
}

test "when visitors smudge and paint at once, they take turns" {
  with_server(() => {
    paint_all(["lemon 1 1"])
    lines = ["smudge 1 1 2 1", "smudge 1 1 1 2", "lemon 1 1"]
    _ = simulate(only: [], () => tasks.map(lines, line => say(line, line)))

    // The second drop lands before both smudges, between them or after them.
    taken = ["2 1", "1 2"].map(place => free("acid", place)).sorted()
    expect taken[..] is [5_000, 10_000] | [5_000, 7_500] | [2_500, 5_000]
    expect free("acid", "1 1") == 20_000 - taken.sum()
  })
}

test "whatever fails, a smudge lands whole and at most once, and the visitor isn't misled" {
  with_server(() => {
    paint_all(["lemon 1 1"])
    reply = simulate(() => say("ann", "smudge 1 1 3 1"))
    power_loss()
    start([])

    // A fault may have cost a minute, in which the paint bled.
    streak = [1, 2, 3].map(x => free("acid", "{x} 1 at 0"))
    has_landed = streak == [5_000, 2_500, 2_500]
    expect has_landed or streak == [10_000, 0, 0]
    expect say("bob", "history") == "Minute 0: {if has_landed { "2 strokes" } else { "1 stroke" }}."
    if reply.starts_with("Smudged ") { expect has_landed }
    if reply.contains("nothing was painted") { expect not has_landed }
  })
}
