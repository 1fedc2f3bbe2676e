// What a visitor can do to the sheet. Every kind is saved, recorded and confirmed in the same way.
import ./grid { Spot }
import ./sheet { Sheet }
import ./square { Outcome, Tool }

pub type Stroke = | tool(Tool, List<Spot>)

// What came of a stroke.
pub type Effect = | used(Tool, List<Outcome>)

pub spec fn Stroke.is_well_formed(self) -> Bool {
  match self {
    :tool(_, spots) => grid.has_no_repeats(spots)
  }
}

// Whether this stroke, made once, turns `before` into `after`, and `effect` tells truly of it.
pub spec fn Stroke.makes(self, before: Sheet, after: Sheet, effect: Effect) -> Bool {
  match self {
    :tool(tool, spots) => {
      effect is :used(used, outcomes)
        and used == tool
        and sheet.is_one_stroke(tool, spots, before, after, outcomes)
    }
  }
}

pub fn Stroke.apply(self, edit paper: Sheet) -> Effect {
  claim if @is_well_formed() { @makes(old paper, paper, result) }

  match self {
    :tool(tool, spots) => :used(tool, paper.paint(tool, spots))
  }
}
