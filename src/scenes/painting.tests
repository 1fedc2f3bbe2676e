// Strokes with a tool, and looks at the sheet as it is now, through the whole server.
import tasks
import server/scenarios { move_clock, power_loss, set_disk_fault, start }
import ../main { not_saved, row, say, with_server }

with scenarios

// ## Painting and looking

test "visitors see each other's strokes" {
  with_server(() => {
    expect say("ann", "lemon 1 2 6 2") == "Put lemon on 6 squares."
    expect say("bob", "soda fill 5 1 8 2") == "Put soda on 8 squares."
    expect row("cy", 1).starts_with("....GGGG..")
    expect row("cy", 2).starts_with("PPPP..GG..")
  })
}

test "two patches of the same color react differently to the next drop" {
  with_server(() => {
    blank = say("bob", "look")
    expect say("ann", "buffer 2 1") == "Put buffer on 1 square."
    expect say("bob", "look") == blank
    _ = say("bob", "lemon 1 1 3 1")
    expect row("bob", 1).starts_with("P.P.")
  })
}

test "a visitor is told of drops that didn't soak in" {
  with_server(() => {
    for _ in 0..5 { _ = say("ann", "buffer 1 1") }
    expect say("ann", "buffer 1 1 3 1")
      == "Put buffer on 2 squares. It ran off 1 square that could hold no more."
  })
}

test "wax shows beside the color that it protects" {
  with_server(() => {
    _ = say("ann", "lemon 1 1")
    expect say("ann", "wax 1 1 2 1") == "Put wax on 2 squares."
    expect say("bob", "soda 1 1 3 1") == "Put soda on 1 square. It slid off 2 squares of wax."
    expect say("bob", "look").lines()[1].starts_with(" 1 #P#. G .")
    expect say("bob", "scrape 2 1 3 1")
      == "Scraped the wax off 1 square. There was none on 1 square."
    expect say("bob", "look").lines()[1].starts_with(" 1 #P . G .")
  })
}

test "the sheet can be seen in color, which gives away no buffer either" {
  with_server(() => {
    for stroke in ["lemon 1 1", "soda 2 1", "wax 2 1"] { _ = say("ann", stroke) }
    picture = say("ann", "color")
    expect picture.lines()[1].starts_with(
      " 1 \x1b[97;48;5;205m  \x1b[0m\x1b[97;48;5;35m::\x1b[0m\x1b[97;48;5;54m  \x1b[0m"
    )

    expect say("ann", "buffer fill 5 5 9 9").starts_with("Put ")
    expect say("bob", "look color") == picture
  })
}

test "a probe finds hidden buffer, and sees the square dry" {
  with_server(() => {
    _ = say("ann", "buffer 5 3")
    expect say("bob", "probe 5 3").starts_with("Square 5 3 is purple, and wet with 160 units")
    move_clock(3h)
    expect say("bob", "probe 5 3").lines()[..2] == [
      "Square 5 3 is purple, and dry, so nothing can leave it.",
      "It hides buffer that can absorb 20,000 units of acid or alkali.",
    ]
    expect say("bob", "probe 5") == "Sorry: say which square, as in: probe 5 3"
    expect say("bob", "probe 5 21").starts_with("Sorry: a square is a column from 1 to 36")
  })
}

// ## Races and failures

test "when visitors paint at once, every stroke lands exactly once" {
  with_server(() => {
    simulate(only: [], () => {
      strokes = ["lemon 1 1 4 1", "soda 3 1 6 1", "lemon 2 1 3 1", "soda 6 1"]
      replies = tasks.map(strokes, stroke => say(stroke, stroke))
      expect replies.all(reply => reply.starts_with("Put "))
      expect row("ann", 1).starts_with("PRP.GY.")
    })
  })
}

test "a confirmed stroke survives a power failure" {
  with_server(() => {
    expect say("ann", "lemon 1 1 3 1") == "Put lemon on 3 squares."
    power_loss()
    start([])
    expect row("bob", 1).starts_with("PPP.")
  })
}

test "a stroke that can't be saved isn't painted" {
  with_server(() => {
    set_disk_fault(:full)
    expect say("ann", "lemon 1 1") == not_saved
    expect row("ann", 1).starts_with("..")
    set_disk_fault(:ok)
    expect say("ann", "soda 1 1") == "Put soda on 1 square."
    expect row("ann", 1).starts_with("G.")
  })
}

test "whatever fails, a stroke lands whole or not at all, and the visitor isn't misled" {
  with_server(() => {
    reply = simulate(() => say("ann", "lemon 1 1 3 1"))
    letters = row("bob", 1)
    has_landed = letters.starts_with("PPP.")
    expect has_landed or letters.starts_with("....")
    if reply.starts_with("Put ") { expect has_landed }
    if reply.contains("nothing was painted") { expect not has_landed }
  })
}

test "when visitors paint at once and anything fails, each stroke lands whole and at most once" {
  with_server(() => {
    // Each has a row of its own, and they're painted when a minute is waiting to be caught up.
    _ = say("ann", "wax 1 2 36 2")
    move_clock(1m)
    rows = [1, 3]
    replies = simulate(() => tasks.map(rows, y => say("painter-{y}", "lemon 1 {y} 36 {y}")))

    power_loss()
    start([])
    for i, y in rows {
      letters = row("bob", y)
      has_landed = letters == "P".repeat(36)  // A second drop would have made it red.
      expect has_landed or letters == ".".repeat(36)
      if replies[i].starts_with("Put ") { expect has_landed }
      if replies[i].contains("nothing was painted") { expect not has_landed }
    }
  })
}
