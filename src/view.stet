// Draws the sheet as text. A square is two characters wide, which makes it look square.
import ./color { Color }
import ./grid { height, Spot, width }
import ./sheet { Sheet }

pub type Style = letters | color

pub fn draw(sheet: Sheet, style: Style) -> Text {
  var picture = "   "
  for x in 2..=width by 2 { picture.add("{x}".pad_start(4)) }

  for y in 1..=height {
    picture.add("\n{"{y}".pad_start(2)} ")
    for x in 1..=width {
      square = sheet.at(Spot { x, y })
      picture.add(patch(color.of(square), square.is_waxed, style))
    }
  }

  picture.add("\n{legend(style)}")
  picture
}

// This isn't given the square, so it can't give away buffer or water.
fn patch(shade: Color, is_waxed: Bool, style: Style) -> Text {
  match style {
    :letters => "{if is_waxed { "#" } else { " " }}{shade.letter}"
    :color => "\x1b[97;48;5;{shade.terminal_code}m{if is_waxed { "::" } else { "  " }}\x1b[0m"
  }
}

fn legend(style: Style) -> Text {
  shades = Color.all.map(shade => "{patch(shade, false, style)} {shade.name}").join(" ")
  "  {shades} {patch(:purple, true, style)} wax"
}
