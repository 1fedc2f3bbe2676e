// Tells visitors in words what has happened on the paper.
import ./square { Liquid, Outcome }

pub fn of_stroke(liquid: Liquid, outcomes: [Outcome]) -> Text {
  var text = "Put {liquid.name} on {squares(outcomes.count(it => it is :taken))}."
  saturated = outcomes.count(it => it is :saturated)
  if saturated > 0 {
    text.add(" It ran off {squares(saturated)} that could hold no more.")
  }

  text
}

fn squares(count: Int) -> Text { count.with_noun("square", "squares") }
