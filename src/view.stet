// Draws the sheet as text.
import ./color
import ./grid { height, Spot, width }
import ./sheet { Sheet }
import ./square { Square }

pub fn in_letters(sheet: Sheet) -> Text {
  draw(sheet, square => "{if square.is_waxed { "#" } else { " " }}{color.of(square).letter}")
}

// `draw_square` returns something two characters wide, which makes a square look square.
fn draw(sheet: Sheet, draw_square: fn(Square) -> Text) -> Text {
  var picture = "   "
  for x in 2..=width by 2 { picture.add("{x}".pad_start(4)) }

  for y in 1..=height {
    picture.add("\n{"{y}".pad_start(2)} ")
    for x in 1..=width { picture.add(draw_square(sheet.at(Spot { x, y }))) }
  }

  picture
}
