// Looks back, replays and the record of strokes, through the whole server.
import tasks
import server/scenarios { checkpoint, kill, move_clock, set_disk_fault, start }
import ../main {
  paint_all, paint_fenced_drop, paint_for_half_an_hour, say, start_at_speed, with_server,
  with_stopped_server,
}

with scenarios

// ## Looks back and replays

test "a new sheet has just minute 0 to look at" {
  with_server(() => {
    move_clock(1h)
    expect say("ann", "look at 0") == "Minute 0:\n{say("ann", "look")}"
    for line in [
      "look at 1",
      "look back 1",
      "look at {"9".repeat(23)}",
      "color back {"9".repeat(1_000)}",
    ] {
      expect say("ann", line) == "Sorry: you can look at minutes 0 to 0."
    }

    expect say("ann", "look at {"9".repeat(5_000)}") == "Sorry: a line can have at most 1024 bytes."
    expect say("ann", "color back 0") == "Minute 0:\n{say("ann", "color")}"
  })
}

test "a probe finds a square as it was at the end of a minute, even on a full disk" {
  with_server(() => {
    paint_for_half_an_hour()
    if each(false, true) { set_disk_fault(:full) }
    for line in ["probe 1 1 at 9", "PROBE 1 1 BACK 21"] {
      expect say(line, line).lines() == [
        "Minute 9:",
        "Square 1 1 is pink, and wet with 151 units of water.",
        "It holds 10,000 units of free acid.",
        "A drop of lemon would turn it red.",
        "A drop of soda would turn it purple.",
      ]
    }

    expect say("bob", "probe 1 1 at 0").contains("is pink, and wet with 160 units")
    expect say("bob", "probe 1 1 at 10").contains("is green, and wet with 350 units")
    expect say("bob", "probe 1 1 at 10").contains("canceled here, 10,000 units of each")
    expect say("bob", "probe 1 1 at 19").contains("wet with 341 units")
    expect say("bob", "probe 1 1 at 20").contains("sealed under wax with 340 units")
    expect say("bob", "probe 1 1 at 30") == "Minute 30:\n{say("bob", "probe 1 1")}"
    expect say("bob", "time") == "It's minute 30. You can look back to minute 0."
    expect say("bob", "history").ends_with("Minute 20: 1 stroke.")
  })
}

test "a replay is one look back after another, in one reply" {
  with_server(() => {
    paint_for_half_an_hour()
    if each(false, true) { set_disk_fault(:full) }
    pictures = [0, 10, 20].map(minute => say("bob", "look at {minute}"))
    expect pictures.map(picture => "{picture.lines()[2][3..5]}") == [" P", " G", "#G"]
    expect say("bob", "replay 0 25 10") == pictures.join("\n")
    expect say("bob", "replay 7 7 1") == say("bob", "look at 7")
    expect say("bob", "replay color 7 7 1") == say("bob", "color at 7")

    longest = say("bob", "replay 0 23 1")
    expect longest.count("Minute ") == 24 and not longest.contains("\n\n")
  })
}

test "a replay matches the single looks back, whether or not strokes fall between its pictures" {
  with_server(() => {
    paint_fenced_drop()
    move_clock(200m)
    expect say("ann", "smudge 1 1 1 1") == "Smudged paint onto 0 squares."
    move_clock(100m)
    expect say("ann", "soda 1 1") == "Put soda on 1 square."
    move_clock(100m)
    pictures = List.filled_by(7, i => say("bob", "look at {100 + 50 * i}"))
    expect pictures.map(picture => "{picture.lines()[2][4..5]}").join("") == "PPPP..."
    expect say("bob", "replay 100 400 50") == pictures.join("\n")
  })
}

test "a refused replay shows no picture, and advice comes before the range" {
  with_server(() => {
    paint_for_half_an_hour()
    expect say("bob", "replay 0 31 10") == "Sorry: you can look at minutes 0 to 30."
    replays = ["0 24 1", "0 99 1", "0 20 0", "0 99 0", "20 10 1", "99 98 1", "99"]
    for line in replays.map(numbers => "replay {numbers}") + ["look at -1", "look at"] {
      reply = say("bob", line)
      expect reply.starts_with("Sorry: ") and reply.lines().size == 1
      expect not reply.contains("you can look at")
    }
  })
}

test "looking back while others paint leaves the painting as they made it" {
  with_server(() => {
    paint_fenced_drop()
    move_clock(10m)
    lines = ["replay 0 9 9", "soda 1 1", "probe 1 1 back 1"]
    replies = simulate(only: [], () => tasks.map(lines, line => say(line, line)))
    expect replies[0] == say("bob", "replay 0 9 9") and replies[0].count(" 1  P#.") == 2
    expect replies[2].starts_with("Minute 9:\nSquare 1 1 is pink, and wet with 151 units")
    expect say("bob", "probe 1 1").starts_with("Square 1 1 is purple, and wet with 250 units")
  })
}

// ## README.md's greeting

const greeting_strokes: List<Text> = [
  "buffer 7 8 7 12",
  "buffer 7 10 12 10",
  "buffer 12 8 12 12",
  "buffer 17 8 17 12",
  "water fill 1 1 36 20",
  "lemon fill 1 4 22 6",
  "lemon fill 1 14 22 16",
]

const greeting: List<Text> = [
  " 7  P P P P P P P P P P P P P P P P P P P P P P P m m m . . . . . . . . . .",
  " 8  P P P P P P . P P P P . P P P P . P P P P P m m m . . . . . . . . . . .",
  " 9  P P P P P m . m m m m . m m m m . m P P P m m m m . . . . . . . . . . .",
  "10  P P P P P m . . . . . . m m m m . m m P m m m m m . . . . . . . . . . .",
  "11  P P P P P m . m m m m . m m m m . m P P P m m m m . . . . . . . . . . .",
  "12  P P P P P P . P P P P . P P P P . P P P P P m m m . . . . . . . . . . .",
  "13  P P P P P P P P P P P P P P P P P P P P P P P m m m . . . . . . . . . .",
]

test "README.md's example runs as shown" {
  with_stopped_server(() => {
    start_at_speed(60)
    _ = scenarios.write_bytes("ann", "{greeting_strokes.join("\n")}\n", 100ms)
    scenarios.wait(2m)
    expect say("bob", "look at 120").lines()[8..15].join("\n") == greeting.join("\n")
    expect say("bob", "replay 0 120 30").ends_with(say("bob", "look at 120"))
  })
}

test "README.md's greeting can be caught next morning, though the server was off all night" {
  with_server(() => {
    for stroke in greeting_strokes { _ = say("ann", stroke) }
    kill()
    move_clock(10h)
    start_at_speed(60)
    expect say("bob", "time") == "It's minute 600. You can look back to minute 0."

    looks = ["look at 120", "probe 7 8 at 120", "probe 7 8 at 180"]
    seen = looks.map(line => say("bob", line))
    expect seen[0].lines()[8..15].join("\n") == greeting.join("\n")
    expect seen[1].contains("purple, and wet with 295 units") and seen[1].contains("absorb 2,043")
    expect seen[2].contains("pink, and wet with 235 units")
    expect seen[2].contains("1,299 units of free acid")

    expect say("bob", "soda fill 1 1 36 20") == "Put soda on 720 squares."
    expect looks.map(line => say("bob", line)) == seen
  })
}

// ## The record of strokes

// The copies of the stroke are sent together, so that they all fit in one minute.
fn repeat_stroke(stroke: Str, count: Int, reply: Str) {
  replies = scenarios.write_bytes_until("ann", "{stroke}\n".repeat(count), 10s, so_far => {
    so_far.bytes().utf8_lossy().count("\n\n") == count
  })

  expect replies.bytes().utf8_lossy().count(reply) == count
}

// These strokes change nothing.
fn scrape_bare_paper(count: Int) {
  repeat_stroke("scrape 9 9", count, "Scraped the wax off 0 squares.")
}

test "a new sheet has no history, and a stroke that isn't saved gives it none" {
  with_server(() => {
    move_clock(1h)
    set_disk_fault(:full)
    expect say("ann", "lemon 1 1").starts_with("Sorry:")
    move_clock(1h)
    expect say("ann", "time") == "It's minute 0. You can look back to minute 0."
    expect say("ann", "history") == "No strokes are on record."
  })
}

test "every stroke is on record, even if it changed nothing" {
  with_server(() => {
    paint_for_half_an_hour()
    earlier = "Minute 0: 2 strokes.\nMinute 10: 2 strokes.\nMinute 20: 1 stroke."
    expect say("bob", "history") == earlier

    scrape_bare_paper(3)
    expect say("bob", "time") == "It's minute 30. You can look back to minute 0."
    expect say("bob", "probe 1 1 at 10").contains("is green, and wet with 350 units")
    expect say("bob", "history") == "{earlier}\nMinute 30: 3 strokes."
  })
}

test "a burst of strokes in one minute wipes out none of the past, and is counted in full" {
  with_server(() => {
    paint_all(greeting_strokes.map(stroke => stroke[..]))
    move_clock(200m)
    seen = say("bob", "look at 120")
    repeat_stroke("smudge 1 1 1 1", 1_500, "Smudged paint onto 0 squares.")
    for visitor in ["bob", "cy"] {
      expect say(visitor, "time") == "It's minute 200. You can look back to minute 0."
      expect say(visitor, "look at 120") == seen
      expect say(visitor, "history") == "Minute 0: 7 strokes.\nMinute 200: 1,500 strokes."
      kill()
      start([])
    }
  })
}

test "the past reaches back to the 1,000th latest minute that had strokes" {
  set_time_limit(120s)
  with_server(() => {
    began = checkpoint().at
    for minute in 0..2_000 by 2 {
      repeat_stroke("water 1 1", 2, "Put water on 1 square.")
      move_clock(1m * (minute + 2) + 1s - 1ms * (checkpoint().at - began))
    }

    expect say("bob", "time") == "It's minute 2000. You can look back to minute 0."
    seen = say("bob", "probe 1 1 at 2")
    expect say("ann", "smudge 9 9 9 9") == "Smudged paint onto 0 squares."
    expect say("bob", "look at 1") == "Sorry: you can look at minutes 2 to 2000."
    scrape_bare_paper(1_000)
    expect say("bob", "look at 1") == "Sorry: you can look at minutes 2 to 2000."
    expect say("bob", "probe 1 1 at 2") == seen
    expect say("bob", "history").ends_with("Minute 1998: 2 strokes.\nMinute 2000: 1,001 strokes.")
  })
}
