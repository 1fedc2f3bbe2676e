// How the paper keeps time, through the whole server.
import tasks
import server/scenarios {
  checkpoint, kill, move_clock, power_loss, send_sigterm, set_disk_fault, start, wait,
}
import ../main {
  minute_told, paint_all, paint_fenced_drop, paint_for_half_an_hour, row, say, start_at_speed,
  with_server, with_stopped_server,
}
import ../model

with scenarios

// Paints a line of soda on wet paper. An hour later, its middle row begins with `after_an_hour`.
fn paint_wet_line() { paint_all(["water fill 1 1 18 20", "soda 9 1 9 20"]) }

const at_first = "........G........"
const after_an_hour = ".....bbGGGbb....."

// A sheet that's soaked all over loses a unit of water a minute, so it shows its age.
fn soak_sheet() {
  for _ in 0..2 {
    expect say("ann", "water fill 1 1 36 20") == "Put water on 720 squares."
  }
}

fn minutes_since_soaking(visitor: Str) -> Int {
  water = say(visitor, "probe 1 1").lines()[0].words().filter_map(word => word.to_int()).get(2)
  600 - (water else panic("the sheet is dry"))
}

// ## Time passes

test "paint bleeds as time passes" {
  with_server(() => {
    paint_wet_line()
    expect row("ann", 10).starts_with(at_first)
    wait(1h, jumps: 10)
    expect row("ann", 10).starts_with(after_an_hour)
  })
}

test "a visitor sees each minute as soon as it's over, and no sooner" {
  with_server(() => {
    _ = say("ann", "water 1 1")
    for water in [60, 59] {
      move_clock(58s)
      expect say("ann", "probe 9 9").contains("with {water} units of water")
      move_clock(2s)
      expect say("ann", "probe 9 9").contains("with {water - 1} units of water")
    }
  })
}

test "minute 0 begins with the first stroke, and the count goes on when the sheet is dry" {
  with_server(() => {
    move_clock(1h)
    expect minute_told("ann") == 0
    paint_fenced_drop()
    move_clock(59s)
    expect minute_told("ann") == 0
    move_clock(1s)
    expect minute_told("ann") == 1
    for days in 1..=2 {
      move_clock(24h)
      expect minute_told("ann") == 1 + days * 1_440
    }
  })
}

test "when visitors look at once, the hour that has passed is counted once" {
  with_server(() => {
    paint_wet_line()
    move_clock(1h)
    rows = simulate(only: [], () => tasks.map_index(3, i => row("visitor-{i}", 10)))
    expect rows.all(letters => letters.starts_with(after_an_hour))
  })
}

test "a look that races with a stroke neither loses it nor counts a minute twice" {
  with_server(() => {
    _ = say("ann", "lemon 1 1")
    move_clock(1m)
    _ = simulate(only: [], () => tasks.map(["probe 9 9", "water 9 9"], line => say(line, line)))

    // The square began with 60 units of water, lost one, and got a drop of 300.
    expect say("ann", "probe 9 9").starts_with("Square 9 9 is purple, and wet with 359 units")
  })
}

// ## Restarts and speeds

test "--speed makes the paper's time pass faster" {
  with_stopped_server(() => {
    start_at_speed(60)
    paint_wet_line()
    wait(1m)
    expect row("ann", 10).starts_with(after_an_hour)
  })
}

test "the paper ages while the server is off" {
  with_server(() => {
    paint_wet_line()
    power_loss()
    move_clock(1h)
    start([])
    expect row("bob", 10).starts_with(after_an_hour)
  })
}

test "a restart at another speed finds the same paper, whether or not anyone had looked" {
  with_server(() => {
    _ = say("ann", "water 9 9")
    move_clock(10m)
    if each(false, true) { _ = say("ann", "look") }
    if each(false, true) { power_loss() } else { send_sigterm() }

    // The old speed holds until the restart, so twenty minutes pass before it and ten after.
    move_clock(10m)
    start_at_speed(2)
    move_clock(5m)
    expect say("bob", "probe 30 9").starts_with("Square 30 9 is purple, and wet with 30 units")
  })
}

test "after a crash, a restart at another speed doesn't recount the time since the last look" {
  with_server(() => {
    _ = say("ann", "water 9 9")
    move_clock(10m)
    if each(true, false) { _ = say("ann", "look") }
    power_loss()
    start_at_speed(2)
    expect say("bob", "probe 30 9").starts_with("Square 30 9 is purple, and wet with 50 units")
  })
}

test "half a minute on the paper is still half a minute after a restart at another speed" {
  with_server(() => {
    _ = say("ann", "water 9 9")
    move_clock(30s)
    start_at_speed(10)
    expect say("bob", "probe 30 9").starts_with("Square 30 9 is purple, and wet with 60 units")
    move_clock(3s)
    expect say("bob", "probe 30 9").starts_with("Square 30 9 is purple, and wet with 59 units")
  })
}

type Gentle = Int where 1 <= it <= 20  // The sheet stays wet through a test at these speeds.
type Seconds = Int where 0 <= it <= 150
data Run { length: Seconds, ends_with_look: Bool, ends_with_power_cut: Bool, next_speed: Gentle }
type Runs = List<Run> where it.size <= 6

test "each second ages the paper once, at the speed that it passed at" (runs: Runs) {
  with_server(() => {
    // The age is in the paper's milliseconds.
    var speed = 1, age = 0, counted_until = checkpoint().at
    soak_sheet()
    for i, run in runs {
      move_clock(1s * run.length)
      if run.ends_with_look { _ = say("visitor-{i}", "look") }
      if run.ends_with_power_cut { power_loss() } else { send_sigterm() }

      now = checkpoint().at
      age += (now - replace(edit counted_until, now)) * speed
      speed = run.next_speed
      start_at_speed(run.next_speed)
    }

    // A reply takes 100 ms, so these two probes fall on either side of the end of a minute.
    age += (checkpoint().at - counted_until) * speed
    minutes = age / 60_000 + 2
    move_clock(1ms * ((minutes * 60_000 - age) / speed - 50))
    expect minutes_since_soaking("bob") == minutes - 1
    expect minutes_since_soaking("bob") == minutes
  })
}

// ## A full disk

test "the paper ages even when the disk is full" {
  with_server(() => {
    paint_wet_line()
    set_disk_fault(:full)
    move_clock(1h)
    expect row("bob", 10).starts_with(after_an_hour)
  })
}

test "a stop on a full disk is clean, and loses no time" {
  with_server(() => {
    paint_wet_line()
    move_clock(1h)
    set_disk_fault(:full)
    _ = say("ann", "look")
    since = checkpoint()
    send_sigterm()
    expect since.exit_codes() == [0]

    set_disk_fault(:ok)
    start([])
    expect row("bob", 10).starts_with(after_an_hour)
  })
}

test "on a full disk, the server starts at the speed that it had, and refuses another" {
  with_server(() => {
    paint_wet_line()
    send_sigterm()
    set_disk_fault(:full)
    since = checkpoint()
    start_at_speed(2)
    expect since.exit_codes() == [1] and since.was_logged("can't save the new --speed")

    start_at_speed(1)
    move_clock(1h)
    expect row("bob", 10).starts_with(after_an_hour)
  })
}

// ## A clock that's changed

test "setting the clock back neither rewinds the paper nor stops it" {
  with_server(() => {
    paint_wet_line()
    move_clock(-1_000h)
    expect row("bob", 10).starts_with(at_first)
    move_clock(1h)
    expect row("bob", 10).starts_with(after_an_hour)
  })
}

test "an hour in which the clock is set back still passes, whether or not anyone looks" {
  with_server(() => {
    paint_wet_line()
    is_watched = each(true, false)
    wait(30m, jumps: 30)
    if is_watched { _ = say("ann", "look") }
    move_clock(-2h)
    if is_watched { _ = say("ann", "look") }
    wait(30m, jumps: 30)
    expect row("bob", 10).starts_with(after_an_hour)
  })
}

test "a dry sheet that nobody looks at keeps count when the clock is set back" {
  with_server(() => {
    paint_fenced_drop()
    move_clock(1_000m)
    wait(30m, jumps: 30)
    move_clock(-5h)
    wait(30m, jumps: 30)
    expect 1_058 <= minute_told("bob") <= 1_060
  })
}

test "a minute that was told on a dry sheet survives a crash and a clock set back" {
  with_server(() => {
    paint_fenced_drop()
    move_clock(700m)
    _ = say("ann", "look")
    move_clock(300m)
    expect minute_told("ann") == 1_000
    if each(true, false) { kill() } else { power_loss() }
    move_clock(-5h)
    start([])
    expect say("bob", "time") == "It's minute 1000. You can look back to minute 0."
    _ = say("bob", "soda 1 1")
    expect say("bob", "history") == "Minute 0: 2 strokes.\nMinute 1000: 1 stroke."
    expect say("bob", "probe 1 1 at 999").contains("is pink, and dry")
    expect say("bob", "probe 1 1 at 1000").contains("is purple, and wet with 100 units")
    move_clock(1m)
    expect minute_told("bob") == 1_001
  })
}

test "a clock that's briefly a year ahead dries the painting for good, and leaves its past" {
  with_server(() => {
    paint_fenced_drop()
    move_clock(10m)
    move_clock(24h * 365)
    expect say("bob", "time") == "It's minute 525610. You can look back to minute 0."
    move_clock(-24h * 365)
    expect minute_told("bob") == 525_610
    expect say("bob", "probe 1 1")
      .starts_with("Square 1 1 is pink, and dry, so nothing can leave it.")
    expect say("bob", "probe 1 1 at 10").contains("is pink, and wet with 150 units")
    move_clock(5m)
    expect minute_told("bob") == 525_615
  })
}

type Slow = Int where 1 <= it <= 5
type Minutes = Int where 0 <= it <= 10
type Doublings = Int where 0 <= it <= 20  // A second, doubled this many times, is up to 12 days.
type Sequel = nothing | look | power_cut | fill_disk | make_room
data Setback { after: Minutes, size: Doublings, sequel: Sequel }
type Setbacks = List<Setback> where it.size <= 4

test "setting the clock back loses two real minutes at most" (setbacks: Setbacks, speed: Slow) {
  set_time_limit(120s)
  with_server(() => {
    start_at_speed(speed)
    began = checkpoint().since
    soak_sheet()
    var last_seen = 0, has_filled = false
    for i, setback in setbacks {
      wait(1m * setback.after)
      move_clock(-1s * 2.pow(setback.size))
      match setback.sequel {
        :nothing => {}
        :look => last_seen = minutes_since_soaking("visitor-{i}")

        // A stop may lose the minutes that couldn't be saved.
        :power_cut if has_filled => {}
        :power_cut => {
          power_loss()
          start([])
        }
        :fill_disk => {
          set_disk_fault(:full, optional: true)
          has_filled = true
        }
        :make_room => set_disk_fault(:ok)
      }
    }

    wait(each(0m, 5m))
    passed = 1ms * (checkpoint().since - began)
    seen = minutes_since_soaking("bob")
    expect seen >= (passed - 2m * setbacks.size) * speed / 1m

    // The minute that it's set back in may be cut short, but none is ever undone.
    expect last_seen <= seen <= passed * speed / 1m + setbacks.size
  })
}

type Upset =
  | stroke(model.ToolName)
  | pause(Seconds)
  | setback(Doublings)
  | restart(Gentle)
  | power_cut

type Upsets = List<Upset> where it.size <= 8

test "the count never goes lower, and a minute that's over always looks the same" (upsets: Upsets) {
  with_server(() => {
    paint_fenced_drop()
    move_clock(1m)
    var told = 0, seen = Map<Int, Text>()
    for i, upset in upsets {
      visitor = "visitor-{i}"
      minute = minute_told(visitor)
      expect minute >= replace(edit told, minute)
      if not seen.has(told - 1) { seen[told - 1] = say(visitor, "probe 1 1 at {told - 1}") }
      match upset {
        :stroke(tool) => _ = say(visitor, "{tool.name} 1 1")
        :pause(length) => move_clock(1s * length)
        :setback(size) => move_clock(-1s * 2.pow(size))
        :restart(speed) => start_at_speed(speed)
        :power_cut => {
          power_loss()
          start([])
        }
      }
    }

    expect minute_told("bob") >= told
    for minute, reply in seen { expect say("bob", "probe 1 1 at {minute}") == reply }
  })
}

// ## A clock that's changed on a full disk

test "on a full disk, the paper carries on from a clock that's set back" {
  with_server(() => {
    paint_fenced_drop()
    set_disk_fault(:full)
    move_clock(1h)
    expect minute_told("bob") == 60
    move_clock(-5h)
    expect minute_told("bob") == 60
    expect say("bob", "probe 1 1 at 59").contains("is pink, and wet with 101 units")
    move_clock(2h)
    expect minute_told("bob") == 180

    set_disk_fault(:ok)
    expect say("ann", "soda 1 1") == "Put soda on 1 square."
    expect say("bob", "history").ends_with("Minute 180: 1 stroke.")
    kill()
    start([])
    expect say("cy", "history").ends_with("Minute 180: 1 stroke.")
  })
}

test "on a full disk, a dry sheet keeps count when the clock is set back" {
  with_server(() => {
    paint_fenced_drop()
    move_clock(700m)
    expect minute_told("bob") == 700
    set_disk_fault(:full)
    move_clock(1h)
    expect minute_told("bob") == 760
    move_clock(-50h)
    _ = say("bob", "look")
    expect minute_told("bob") == 760
    move_clock(1h)
    expect minute_told("bob") == 820

    set_disk_fault(:ok)
    expect say("ann", "soda 1 1") == "Put soda on 1 square."
    expect say("bob", "history") == "Minute 0: 2 strokes.\nMinute 820: 1 stroke."
  })
}

test "a minute that was told on a full disk stands if the clock is set back once there's room" {
  with_server(() => {
    paint_fenced_drop()
    set_disk_fault(:full)
    move_clock(1h)
    seen = say("bob", "probe 1 1 back 1")
    set_disk_fault(:ok)
    move_clock(each(-30m, -1h, -5h))
    if each(false, true) {
      expect say("bob", "probe 1 1").contains("wet with 100 units")
    }

    if each(false, true) { expect say("ann", "soda 1 1") == "Put soda on 1 square." }
    expect minute_told("bob") == 60
    expect say("bob", "probe 1 1 at 59") == seen
  })
}

test "a stop and a clock set back on a full disk take the count no further back than the last save" {
  with_server(() => {
    paint_for_half_an_hour()
    saved = say("bob", "replay 0 30 5")
    set_disk_fault(:full)
    move_clock(1h)
    expect minute_told("bob") == 90
    move_clock(-5h)
    expect minute_told("bob") == 90
    kill()
    set_disk_fault(:ok)
    start([])
    expect minute_told("cy") == 30
    expect say("cy", "replay 0 30 5") == saved
  })
}

test "a small step back of the clock doesn't let strokes hurry the paper on" {
  with_server(() => {
    start_at_speed(60)
    paint_fenced_drop()
    move_clock(1_000s)
    _ = say("bob", "time")
    if each(false, true) { set_disk_fault(:full) }
    move_clock(40s)
    _ = say("bob", each("look", "time"))
    move_clock(-30s)
    _ = say("bob", "time")
    set_disk_fault(:ok)
    for _ in 0..3 { expect say("ann", "water 9 9") == "Put water on 1 square." }
    expect 1_010 <= minute_told("bob") <= 1_041
  })
}

type Leap = Int where 2 <= it <= 40  // The store ignores a step back of just one minute.
type Turn = forward(Leap) | back(Leap) | stroke | fill_disk | make_room
type Turns = List<Turn> where it.size <= 10

// The talking takes a few seconds in all, so only the leaps can complete a minute.
test "while the server runs, the paper keeps the same time with room or without" (turns: Turns) {
  with_server(() => {
    soak_sheet()
    var minute = 0, last_painted = 0, has_room = true
    for turn in [Turn.fill_disk] + turns {
      match turn {
        :forward(minutes) => {
          move_clock(1m * minutes)
          minute += minutes
        }
        :back(minutes) => move_clock(-1m * minutes)
        :stroke => {
          expect say("ann", "smudge 9 9 9 9").starts_with("Smudged ") == has_room
          if has_room { last_painted = minute }
        }
        :fill_disk | :make_room => {
          has_room = turn is :make_room
          set_disk_fault(if has_room { :ok } else { :full }, optional: true)
          continue
        }
      }

      expect minute_told("bob") == minute and minutes_since_soaking("bob") == minute
      expect say("bob", "probe 1 1 at {minute / 2}").contains("with {600 - minute / 2} units")
      expect say("bob", "history").lines().last()?.starts_with("Minute {last_painted}:") == true
    }
  })
}
