// The colors of red cabbage juice.
import ./square { Square }

// From the most acid to the most alkaline. The codes are from a terminal's 256 colors.
pub table Color | letter: Str | terminal_code: Int {
  red           | "R"         | 161
  pink          | "P"         | 205
  mauve         | "m"         | 133
  purple        | "."         | 54
  blue          | "b"         | 25
  green         | "G"         | 35
  yellow        | "Y"         | 184
}

// The free acid or alkali that it takes to reach each color on the way from purple.
const faint = 250
const clear = 1_200
const strong = 15_000

pub fn of(square: Square) -> Color {
  // Acid never looks like alkali, nor alkali like acid, and buffer never shows.
  claim if result is :mauve | :pink | :red { square.acid > 0 }
  claim if result is :blue | :green | :yellow { square.alkali > 0 }
  claim if square.buffer > 0 { result is :purple }

  if square.acid >= strong { return :red }
  if square.acid >= clear { return :pink }
  if square.acid >= faint { return :mauve }
  if square.alkali >= strong { return :yellow }
  if square.alkali >= clear { return :green }
  if square.alkali >= faint { return :blue }
  :purple
}

// **Color.** Squares with the same free acid and alkali look alike, whatever else they hold and
// however they came by it.
pub proof fn only_free_acid_and_alkali_show(a: Square, b: Square) {
  require a.acid == b.acid and a.alkali == b.alkali

  claim of(a) == of(b)
}
