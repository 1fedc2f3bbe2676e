// Tells visitors in words what has happened on the paper.
import ./color
import ./grid { Spot }
import ./history { History }
import ./square { Liquid, Outcome, Square, Tool }
import ./stroke { Effect }

pub fn of_stroke(effect: Effect) -> Text {
  match effect {
    :used(tool, outcomes) => of_tool(tool, outcomes)
    :smudged(count) => "Smudged paint onto {squares(count)}."
  }
}

fn of_tool(tool: Tool, outcomes: [Outcome]) -> Text {
  taken = squares(outcomes.count(it => it is :taken))
  var text = match tool {
    :drop(liquid) => "Put {liquid.name} on {taken}."
    :wax => "Put wax on {taken}."
    :scrape => "Scraped the wax off {taken}."
  }

  for outcome in Outcome.all {
    count = outcomes.count(it => it == outcome)
    if count == 0 { continue }
    match outcome {
      :taken => {}
      :saturated => text.add(" It ran off {squares(count)} that could hold no more.")
      :waxed => text.add(" It slid off {squares(count)} of wax.")
      :bare => text.add(" There was none on {squares(count)}.")
    }
  }

  text
}

fn squares(count: Int) -> Text { count.with_noun("square") }

const max_history_lines = 20

// This is given just minutes and counts, so it can't give away a tool or a square.
pub fn of_history(history: History) -> Text {
  if history.tallies.is_empty() { return "No strokes are on record." }
  history.tallies.last_items(max_history_lines)
    .map(tally => "Minute {tally.minute}: {tally.count.with_noun("stroke")}.")
    .join("\n")
}

// Explains a square: its color, what it holds, what has reacted there, and what a drop would do.
pub fn of_square(spot: Spot, square: Square) -> Text {
  var lines: List<Text> = [
    "Square {spot.x} {spot.y} is {color.of(square).name}, and {condition(square)}.",
    contents(square),
  ]
  if square.salt > 0 {
    lines.push("Acid and alkali have canceled here, {units(square.salt)} of each.")
  }

  if square.absorbed_acid > 0 {
    lines.push("Buffer has absorbed {units(square.absorbed_acid)} of acid here.")
  }

  if square.absorbed_alkali > 0 {
    lines.push("Buffer has absorbed {units(square.absorbed_alkali)} of alkali here.")
  }

  lines.push("A drop of lemon would {forecast(square, :lemon)}.")
  lines.push("A drop of soda would {forecast(square, :soda)}.")
  lines.join("\n")
}

fn condition(square: Square) -> Text {
  water = "{units(square.water)} of water"
  if square.is_waxed { return "sealed under wax with {water}" }
  if square.water == 0 { "dry, so nothing can leave it" } else { "wet with {water}" }
}

// A square has only one of the three free, since any two would have reacted.
fn contents(square: Square) -> Text {
  if square.acid > 0 { return "It holds {units(square.acid)} of free acid." }
  if square.alkali > 0 { return "It holds {units(square.alkali)} of free alkali." }
  if square.buffer > 0 {
    return "It hides buffer that can absorb {units(square.buffer)} of acid or alkali."
  }

  "It holds no free acid, alkali or buffer."
}

// Tries the drop on a copy, so that the forecast is what would really happen.
fn forecast(square: Square, liquid: Liquid) -> Text {
  var trial = copy square
  match trial.apply(:drop(liquid)) {
    :waxed => "slide off the wax"
    :saturated => "run off, since the square can hold no more"
    :bare => panic("only scraping finds a square bare")
    :taken => {
      shade = color.of(trial)
      if shade == color.of(square) { "leave it {shade.name}" } else { "turn it {shade.name}" }
    }
  }
}

fn units(count: Int) -> Text { count.with_noun("unit") }
