// The whole sheet of paper.
import bytes { Bytes }
import ./grid { area, Spot }
import ./square { Square }

const new_sheet_water = 60

pub type Sheet { pub readonly squares: List<Square> } where squares.size == area

pub Sheet is Bytes, Equal

// A damp sheet that nobody has painted on.
pub fn Sheet.new() -> Sheet {
  Sheet { squares: List.filled(area, Square.blank(new_sheet_water)) }
}

pub fn Sheet.at(self, spot: Spot) -> Square { @squares[spot.index()] }
