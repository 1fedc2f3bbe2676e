// Tells visitors in words what has happened on the paper.
import ./square { Outcome, Tool }

pub fn of_stroke(tool: Tool, outcomes: [Outcome]) -> Text {
  taken = squares(outcomes.count(it => it is :taken))
  var text = match tool {
    :drop(liquid) => "Put {liquid.name} on {taken}."
    :wax => "Put wax on {taken}."
    :scrape => "Scraped the wax off {taken}."
  }

  for outcome in Outcome.all {
    count = outcomes.count(it => it == outcome)
    if count == 0 { continue }
    match outcome {
      :taken => {}
      :saturated => text.add(" It ran off {squares(count)} that could hold no more.")
      :waxed => text.add(" It slid off {squares(count)} of wax.")
      :bare => text.add(" There was none on {squares(count)}.")
    }
  }

  text
}

fn squares(count: Int) -> Text { count.with_noun("square", "squares") }
