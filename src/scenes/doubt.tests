// Strokes that may not have been saved, and ones that are still being saved, through the whole
// server.
import tasks
import server/scenarios { kill, move_clock, power_loss, set_disk_fault, start, wait, write_bytes }
import ../main { minute_told, not_saved, paint_fenced_drop, say, start_at_speed, with_server }
import ../model

with scenarios

const may_not_be_saved = "Sorry: that may not have been saved. Wait until history answers, then look before you paint it again."

const in_doubt = "Sorry: a stroke is in doubt, so that can't be shown yet."

// The next write reaches the file. Its sync fails, and so does every try at truncating it away.
fn break_disk() {
  scenarios.main_host().edit_disk(disk => { disk.failing_changes = [1] + List.filled(10_000, 0) })
}

fn mend_disk() {
  scenarios.main_host().edit_disk(disk => { disk.failing_changes = [] })
  set_disk_fault(:ok)
}

// Paints the fenced drop, sends soda to a failing disk in minute 10, and waits until minute 12.
fn put_soda_in_doubt() {
  paint_fenced_drop()
  move_clock(10m)
  break_disk()
  expect say("ann", "soda 1 1") == may_not_be_saved
  move_clock(2m)
}

// ## A stroke in doubt

test "while a stroke is in doubt, its minute and the later ones are kept back, until a restart" {
  with_server(() => {
    put_soda_in_doubt()
    expect say("bob", each("probe 1 1 at 10", "history")) == in_doubt  // Nobody has asked before.
    expect say("bob", "time") == "It's minute 12. You can look back to minute 0."
    expect say("bob", "probe 1 1").contains("is pink, and wet with 148 units")
    expect say("bob", "probe 1 1 at 9").contains("is pink, and wet with 151 units")
    for line in ["probe 1 1 at 10", "look back 0", "replay 0 12 6", "history"] {
      for visitor in ["ann", "bob"] { expect say(visitor, line) == in_doubt }
    }

    expect say("bob", "replay 3 12 20") == say("bob", "look at 3")
    expect say("bob", "look at 13") == "Sorry: you can look at minutes 0 to 12."
    expect say("bob", "replay 10 13 1") == "Sorry: you can look at minutes 0 to 12."
    expect say("bob", "replay 10 12 0").starts_with("Sorry: STEP has to be")

    if each(true, false) { kill() } else { power_loss() }
    mend_disk()
    start([])
    (square, history) = (say("cy", "probe 1 1 at 10"), say("cy", "history"))
    if square.contains("is purple, and wet with 250 units") {
      expect history == "Minute 0: 2 strokes.\nMinute 10: 1 stroke."
    } else {
      expect square.contains("is pink, and wet with 150 units")
      expect history == "Minute 0: 2 strokes."
    }

    // Whichever it was, it's on the disk now.
    power_loss()
    start([])
    expect (say("di", "probe 1 1 at 10"), say("di", "history")) == (square, history)
  })
}

test "a stroke that's saved ends a doubt, and one that isn't neither ends one nor begins one" {
  with_server(() => {
    put_soda_in_doubt()
    expect say("ann", "lemon 9 9") == not_saved
    expect say("bob", "history") == in_doubt and say("bob", "probe 1 1 at 10") == in_doubt

    mend_disk()
    move_clock(1m)
    expect say("ann", "lemon 9 9") == "Put lemon on 1 square."
    set_disk_fault(:full)
    expect say("ann", "lemon 9 9") == not_saved
    lines = ["probe 1 1 at 10", "history"]
    seen = lines.map(line => say("bob", line))
    expect seen[0].contains("is pink, and wet with 150 units")
    expect seen[1] == "Minute 0: 2 strokes.\nMinute 13: 1 stroke."

    kill()
    mend_disk()
    start([])
    expect lines.map(line => say("cy", line)) == seen
  })
}

test "history answers once the disk works, even if the stroke in doubt was the first" {
  with_server(() => {
    break_disk()
    expect say("ann", "soda 1 1") == may_not_be_saved
    expect say("ann", "history") == in_doubt and say("ann", "look at 0") == in_doubt
    mend_disk()
    wait(1s)
    expect say("ann", "history") == "No strokes are on record."
    kill()
    start([])
    expect say("bob", "history") == "No strokes are on record."
  })
}

test "a second doubt keeps back just its own minutes, and not those of one that has ended" {
  with_server(() => {
    put_soda_in_doubt()
    mend_disk()
    wait(1s)
    expect say("bob", "history") == "Minute 0: 2 strokes."

    move_clock(8m)
    break_disk()
    expect say("ann", "soda 1 1") == may_not_be_saved
    move_clock(2m)
    expect minute_told("bob") == 22
    expect say("bob", "probe 1 1 at 10").contains("is pink, and wet with 150 units")
    expect say("bob", "probe 1 1 at 19").contains("is pink, and wet with 141 units")
    expect say("bob", "probe 1 1 at 20") == in_doubt and say("bob", "history") == in_doubt
  })
}

test "a clock set back during a doubt neither ends it nor loses a minute" {
  with_server(() => {
    put_soda_in_doubt()
    expect minute_told("bob") == 12
    move_clock(-5h)
    expect minute_told("bob") == 12
    expect say("bob", "probe 1 1 at 10") == in_doubt
    expect say("bob", "probe 1 1 at 9").contains("is pink, and wet with 151 units")
    move_clock(3m)
    expect minute_told("bob") == 15

    mend_disk()
    wait(1s)
    for visitor in ["bob", "cy"] {
      expect say(visitor, "history") == "Minute 0: 2 strokes."
      expect say(visitor, "probe 1 1 at 10").contains("is pink, and wet with 150 units")
      expect minute_told(visitor) == 15
      kill()
      start([])
    }
  })
}

test "a newcomer is answered even if the store is slow to refuse a save" {
  with_server(() => {
    put_soda_in_doubt()
    expect say("ann", "lemon 9 9") == not_saved
    move_clock(1m)
    expect minute_told("bob") == 13
  })
}

// ## A stroke that's still being saved

test "whatever fails, a stroke that's being saved as a minute ends doesn't change what was seen" {
  with_server(() => {
    paint_fenced_drop()
    seen = simulate(() => {
      _ = write_bytes("ann", "soda 1 1\n", 1ms)
      move_clock(1m)
      say("bob", "probe 1 1 at 0")
    })

    _ = say("cy", "water 1 1")
    power_loss()
    start([])

    // A fault may have lost the reply, or cut it short.
    if seen.starts_with("Minute 0:") { expect say("di", "probe 1 1 at 0").starts_with(seen) }
  })
}

test "looks back that race with strokes on a failing disk show nothing that a restart changes" {
  with_server(() => {
    paint_fenced_drop()
    break_disk()
    lookers = ["bob", "cy"]
    for visitor in lookers[..] + ["di"] { _ = say(visitor, "help") }
    seen = simulate(only: [], () => {
      for painter in ["ann", "di"] { _ = write_bytes(painter, "soda 1 1\n", 0s) }
      move_clock(1m)
      tasks.map(lookers, visitor => say(visitor, "probe 1 1 at 0"))
    })

    kill()
    mend_disk()
    start([])
    after = say("ed", "probe 1 1 at 0")
    expect seen.all(reply => reply == in_doubt or reply == after)
  })
}

// Just after a failure, a look tries no save, and so doesn't queue behind the stroke in the store.
test "a look back just after a failed save waits for a stroke that's being saved" {
  with_server(() => {
    start_at_speed(3_600)
    _ = say("bob", "help")
    paint_fenced_drop()
    set_disk_fault(:full)
    _ = write_bytes("cy", "soda 9 9\n", 10ms)
    set_disk_fault(:slow(each(100ms, 200ms)))
    _ = write_bytes("ann", "soda 1 1\n", each(40ms, 80ms, 160ms))
    seen = say("bob", "probe 1 1 back 1")
    set_disk_fault(:ok)
    wait(2s)
    expect say("bob", "probe 1 1 at {seen.cut(':').0.trim_prefix("Minute ")}") == seen
  })
}

test "on a slow disk, a look back is refused in time, and misses no stroke that was being saved" {
  with_server(() => {
    paint_fenced_drop()
    (line, limit) = each(("probe 1 1 at 0", 1s), ("replay 0 0 1", 10s))
    _ = say("bob", "help")
    set_disk_fault(:slow(12s))
    is_painting = each(true, false)
    if is_painting { _ = write_bytes("ann", "soda 1 1\n", 10ms) }
    move_clock(1m)
    expect write_bytes("bob", "{line}\n", limit).bytes().utf8_lossy()
      == "Sorry: the server is too busy to look back, or is closing.\n\n"

    set_disk_fault(:ok)
    wait(30s)
    expect say("cy", "probe 1 1 at 0").contains(if is_painting { "is purple" } else { "is pink" })
  })
}

// ## Any run of troubles

// The lines of a history that are about earlier minutes.
fn lines_before(minute: Int, history: Str) -> Text {
  history.lines()
    .filter(line => {
      line.cut(':').0.trim_prefix("Minute ").to_int() is some(listed) and listed < minute
    })
    .join("\n")
}

type Seconds = Int where 0 <= it <= 150

type Trouble =
  | stroke(model.ToolName)
  | pause(Seconds)
  | failing
  | full
  | mended
  | killed
  | power_cut

type Troubles = List<Trouble> where it.size <= 12

test "whatever the disk does, a minute that's over always looks the same" (troubles: Troubles) {
  with_server(() => {
    paint_fenced_drop()
    move_clock(1m)
    var seen = List<(Text, Text)>(), histories = List<(Int, Text)>()
    for i, trouble in troubles + [Trouble.pause(60), :killed] {
      visitor = "visitor-{i}"
      match trouble {
        :stroke(tool) => _ = say(visitor, "{tool.name} 1 1")
        :pause(length) => move_clock(1s * length)
        :failing => {
          break_disk()
          _ = say(visitor, "soda 1 1")
        }
        :full => set_disk_fault(:full, optional: true)
        :mended => mend_disk()
        :killed | :power_cut => {
          if trouble is :killed { kill() } else { power_loss() }
          mend_disk()
          start([])
        }
      }

      now = minute_told("looker-{i}")
      for line in ["probe 1 1 at {now - 1}", "replay 0 {now - 1} {max(now / 2, 1)}"] {
        reply = say("looker-{i}", line)
        if reply != in_doubt { seen.push((line, reply)) }
      }

      history = say("looker-{i}", "history")
      if history != in_doubt { histories.push((now, lines_before(now, history))) }
    }

    for (line, reply) in seen { expect say("bob", line) == reply }
    history = say("bob", "history")
    for (minute, lines) in histories { expect lines_before(minute, history) == lines }
  })
}
