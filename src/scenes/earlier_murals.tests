// Murals that earlier versions of the program saved still open.
import gzip
import server/scenarios { checkpoint, move_clock, power_loss, start }
import ../main { say, start_at_speed, with_stopped_server }

with scenarios

// Each folder has the files that a version wrote, here compressed. It ran at speed 1, and was
// stopped just after its last stroke.
const earlier_murals = embed "../../test/earlier_murals/"

// `stopped` is the second of that stroke. The scene begins a second later, before the server
// starts.
fn with_earlier_mural(name: Str, stopped: Int, scenario: fn()) {
  with_stopped_server(() => {
    for (path, compressed) in earlier_murals {
      file = path.strip_prefix("{name}/") else continue
      contents = gzip.decompress(compressed, max_output: 1 << 20)
      scenarios.write_file("data/{file.trim_suffix(".gz")}", contents)
    }

    move_clock(Moment.from_seconds(stopped + 1) - Moment.from_ms(checkpoint().at))
    scenario()
  })
}

// ## From before minutes were counted

// It had the strokes of `paint_fenced_drop`. Its files are here without their padding.
test "an old mural keeps its sheet, and its last saved minute is minute 0" {
  with_earlier_mural("uncounted", 1_799_220_623, () => {
    move_clock(9m)
    start_at_speed(each(1, 2))
    expect say("ann", "time") == "It's minute 9. You can look back to minute 0."
    expect say("ann", "history") == "No strokes are on record."
    expect say("ann", "probe 1 1").contains("is pink, and wet with 151 units")

    seen = say("ann", "probe 1 1 at 0")
    expect seen.contains("is pink, and wet with 160 units")
    expect say("ann", "soda 1 1") == "Put soda on 1 square."
    expect say("ann", "probe 1 1 at 0") == seen
    power_loss()
    start([])
    expect say("bob", "probe 1 1 at 0") == seen
  })
}

// ## From when the past was counted in strokes

// It had README.md's greeting in minute 0, and 1,500 smudges in minute 200.
test "a mural that a burst had wiped keeps the past and the count that it had left" {
  with_earlier_mural("burst", 1_799_293_514, () => {
    start_at_speed(1)
    expect say("ann", "time") == "It's minute 200. You can look back to minute 200."
    expect say("ann", "history") == "Minute 200: 1,000 strokes."
    expect say("ann", "smudge 1 1 1 1") == "Smudged paint onto 0 squares."
    for visitor in ["bob", "cy"] {
      expect say(visitor, "time") == "It's minute 200. You can look back to minute 200."
      expect say(visitor, "history") == "Minute 200: 1,001 strokes."
      expect say(visitor, "probe 7 8 at 200").contains("It holds 1,306 units of free acid.")
      power_loss()
      start([])
    }
  })
}

// It had the strokes of `paint_for_half_an_hour`.
test "a mural that counted its past in strokes keeps every minute and count" {
  with_earlier_mural("half_hour", 1_799_293_520, () => {
    start_at_speed(1)
    move_clock(10m)
    expect say("ann", "time") == "It's minute 30. You can look back to minute 0."
    expect say("ann", "history").lines()
      == ["Minute 0: 2 strokes.", "Minute 10: 2 strokes.", "Minute 20: 1 stroke."]
    expect say("ann", "probe 1 1 at 9").contains("is pink, and wet with 151 units")
    expect say("ann", "probe 1 1 at 19").contains("is green, and wet with 341 units")
    expect say("ann", "probe 1 1 at 20").contains("sealed under wax with 340 units")
  })
}
