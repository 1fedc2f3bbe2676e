// What a visitor can do to the sheet. Every kind is saved, recorded and confirmed in the same way.
import ./grid { Line, Spot }
import ./sheet { Sheet }
import ./square { Outcome, Tool }

pub type Stroke = tool(Tool, List<Spot>) | smudge(Line)

// What came of a stroke.
pub type Effect =
  | used(Tool, List<Outcome>)
  | smudged(Int)  // This many steps moved paint.

pub spec fn Stroke.is_well_formed(self) -> Bool {
  match self {
    :tool(_, spots) => grid.has_no_repeats(spots)
    :smudge(_) => true
  }
}

// Whether this stroke, made once, turns `before` into `after`, and `effect` tells truly of it.
pub spec fn Stroke.makes(self, before: Sheet, after: Sheet, effect: Effect) -> Bool {
  match self {
    :tool(tool, spots) => {
      effect is :used(used, outcomes)
        and used == tool
        and sheet.is_one_stroke(tool, spots, before, after, outcomes)
    }
    :smudge(line) =>
      effect is :smudged(count) and sheet.is_one_smudge(line.spots, before, after, count)
  }
}

pub fn Stroke.apply(self, edit paper: Sheet) -> Effect {
  claim if @is_well_formed() { @makes(old paper, paper, result) }

  match self {
    :tool(tool, spots) => :used(tool, paper.paint(tool, spots))
    :smudge(line) => :smudged(paper.smudge(line))
  }
}
