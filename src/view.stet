// Draws the sheet as text. A square is two characters wide, which makes it look square.
import ./color { Color }
import ./grid { height, Spot, width }
import ./sheet { Sheet }
import ./square { Outcome }

pub type Style = letters | color

pub fn draw(sheet: Sheet, style: Style) -> Text {
  var picture = "   "
  for x in 2..=width by 2 { picture.add("{x}".pad_start(4)) }

  for y in 1..=height {
    picture.add("\n{"{y}".pad_start(2)} ")
    for x in 1..=width {
      square = sheet.at(Spot { x, y })
      picture.add(patch(color.of(square), square.is_waxed, style))
    }
  }

  picture.add("\n{legend(style)}")
  picture
}

// This isn't given the square, so it can't give away buffer or water.
fn patch(shade: Color, is_waxed: Bool, style: Style) -> Text {
  match style {
    :letters => "{if is_waxed { "#" } else { " " }}{shade.letter}"
    :color => "\x1b[97;48;5;{shade.terminal_code}m{if is_waxed { "::" } else { "  " }}\x1b[0m"
  }
}

fn legend(style: Style) -> Text {
  shades = Color.all.map(shade => "{patch(shade, false, style)} {shade.name}").join(" ")
  "  {shades} {patch(:purple, true, style)} wax"
}

// **Pictures.** Sheets with the same free acid, alkali and wax are drawn alike, to the byte.
pub proof fn pictures_give_nothing_else_away(a: Sheet, b: Sheet, style: Style) {
  require every at, one in a.squares {
    other = b.squares[at]
    (one.acid, one.alkali, one.is_waxed) == (other.acid, other.alkali, other.is_waxed)
  }

  claim draw(a, style) == draw(b, style)
}

// So a drawing in buffer on clear squares can't be seen, whatever else is on the sheet.
pub proof fn a_buffer_drawing_is_hidden(
  spots: [Spot],
  before: Sheet,
  after: Sheet,
  outcomes: [Outcome],
  style: Style,
) {
  require sheet.is_one_stroke(:drop(:buffer), spots, before, after, outcomes)
  require every spot in spots { before.at(spot).acid == 0 and before.at(spot).alkali == 0 }

  claim draw(after, style) == draw(before, style)

  pictures_give_nothing_else_away(after, before, style)
}
