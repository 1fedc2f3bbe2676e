// The whole sheet of paper.
import bytes { Bytes }
import ./grid { area, Spot }
import ./square { Liquid, Outcome, Square }

const new_sheet_water = 60

pub type Sheet { pub readonly squares: List<Square> } where squares.size == area

pub Sheet is Bytes, Equal

// A damp sheet that nobody has painted on.
pub fn Sheet.new() -> Sheet {
  Sheet { squares: List.filled(area, Square.blank(new_sheet_water)) }
}

pub fn Sheet.at(self, spot: Spot) -> Square { @squares[spot.index()] }

// Lets a drop fall on each spot, and returns what became of each.
pub fn Sheet.paint(edit self, liquid: Liquid, spots: [Spot]) -> List<Outcome> {
  // A stroke touches only its own squares.
  claim every i in 0..area {
    if not spots.any(spot => spot.index() == i) { @squares[i] == (old @squares)[i] }
  }

  var outcomes = List<Outcome>()
  for spot in spots { outcomes.push(@squares[spot.index()].add_drop(liquid)) }
  outcomes
}
