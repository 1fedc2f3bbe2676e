// Parses a visitor's line into a request.
import big { Integer }
import ./grid { Column, height, Row, Spot, width }
import ./square { Liquid, Tool }
import ./stroke { Stroke }
import ./view
import ./when { When }

pub type Sight = picture(view.Style) | probe(Spot)

pub type Request =
  | paint(Stroke)
  | look(Sight)
  | look_back(Sight, When)
  | time
  | history
  | help
  | quit

// Why a line isn't a request.
pub type Mistake =
  | unknown_command
  | bad_stroke
  | bad_smudge
  | bad_probe
  | off_the_sheet
  | bad_minute
  | bad_replay
  | no_step
  | backward_replay
  | too_many_pictures

pub fn Mistake.advice(self) -> Text {
  match self {
    :unknown_command => "I don't know that command. Try: help"
    :bad_stroke => "say where, as in: lemon 5 3, or lemon 5 3 12 3, or lemon fill 5 3 12 8"
    :bad_smudge => "say which two squares to smudge from and to, as in: smudge 5 3 12 3"
    :bad_probe => "say which square, as in: probe 5 3"
    :off_the_sheet => "a square is a column from 1 to {width}, and then a row from 1 to {height}."
    :bad_minute => "say when in plain digits, as in: look at 120, or probe 5 3 back 10"
    :bad_replay => "give FROM, TO and STEP in plain digits, as in: replay 0 120 30"
    :no_step => "STEP has to be at least 1, as in: replay 0 120 30"
    :backward_replay => "FROM can't be after TO. Put the earlier first, as in: replay 0 120 30"
    :too_many_pictures => "a replay shows at most {when.max_pictures} pictures. Try a longer STEP."
  }
}

pub const help: Str = """
  TOOL X Y            use a tool on column X of row Y, as in: lemon 5 3
  TOOL X Y X Y ...    draw lines from each square to the next
  TOOL fill X Y X Y   cover the rectangle between two corners
  smudge X Y X Y      drag wet paint from the first square toward the second
  look                show the sheet in letters
  color               show it in color, if your terminal can
  probe X Y           explain a square's chemistry
  look at M           show the sheet as it was at the end of minute M
  color at M          the same, in color
  probe X Y at M      explain a square as it was then
  ... back N          in place of at M, for N minutes ago
  replay FROM TO STEP show every STEP minutes from minute FROM to TO
  replay color ...    the same, in color
  time                tell which minute it is, and how far back you can look
  history             list the latest minutes that had strokes
  help                show this
  quit                leave
  The tools are:
    lemon    an acid, which turns the paper pink
    soda     an alkali, which turns it green and cancels lemon
    water    keeps the paper wet for hours, so that colors bleed
    buffer   can't be seen, and absorbs lemon or soda until it's used up
    wax      seals a square as it is, and nothing gets across it
    scrape   takes wax off again
  To leave a secret, draw it in buffer, wet the paper around it, and put lemon
  nearby. It will emerge as the lemon bleeds past.
  """

pub fn parse(line: [u8]) -> Request {
  claim if succeeds and result is :paint(stroke) { stroke.is_well_formed() }

  text = line.utf8_lossy().lower_ascii()
  words = text.words().list()
  match words[..] {
    ["look", "color" | "colour", ..] => parse_look(:picture(:color), words[2..])
    ["color" | "colour", ..] => parse_look(:picture(:color), words[1..])
    ["look", ..] => parse_look(:picture(:letters), words[1..])
    ["probe", x, y] | ["probe", x, y, "at" | "back", ..] => {
      parse_look(:probe(parse_spot(x, y)), words[3..])
    }
    ["probe", ..] => fail Mistake.bad_probe
    ["replay", "color" | "colour", ..] => :look_back(:picture(:color), parse_replay(words[2..]))
    ["replay", ..] => :look_back(:picture(:letters), parse_replay(words[1..]))
    ["smudge", x, y, to_x, to_y] if x != "fill" => {
      :paint(:smudge(grid.Line(parse_spot(x, y), parse_spot(to_x, to_y))))
    }
    ["smudge", ..] => fail Mistake.bad_smudge
    ["time"] => :time
    ["history"] => :history
    ["help"] => :help
    ["quit"] => :quit
    [name, ..] if tool_named(name) is some(tool) => :paint(:tool(tool, parse_spots(words[1..])))
    else => fail Mistake.unknown_command
  }
}

fn parse_look(sight: Sight, words: [Str]) -> Request {
  match words {
    [] => :look(sight)
    ["at", word] if number_in(word) is some(minute) => :look_back(sight, :at(minute))
    ["back", word] if number_in(word) is some(count) => :look_back(sight, :back(count))
    ["at" | "back", ..] => fail Mistake.bad_minute
    else => fail Mistake.unknown_command
  }
}

fn parse_replay(words: [Str]) -> When {
  [some(from), some(to), some(step)] =
    words.map(word => number_in(word)) else fail Mistake.bad_replay
  if step.is_zero() { fail Mistake.no_step }
  if from.compare(to) > 0 { fail Mistake.backward_replay }
  when.replay(from, to, step) else fail Mistake.too_many_pictures
}

fn number_in(word: Str) -> Integer? {
  if word.bytes.all(byte => byte.is_digit()) { Integer.parse_decimal(word) } else { none }
}

fn tool_named(name: Str) -> Tool? {
  match name {
    "wax" => :wax
    "scrape" => :scrape
    else => :drop(try Liquid.from_name(name))
  }
}

fn parse_spots(words: [Str]) -> List<Spot> {
  match words {
    ["fill", x, y, far_x, far_y] => grid.rectangle(parse_spot(x, y), parse_spot(far_x, far_y))
    [] | ["fill", ..] => fail Mistake.bad_stroke
    else => {
      var corners = List<Spot>()
      for pair in words.chunks(2) {
        [x, y] = pair else fail Mistake.bad_stroke
        corners.push(parse_spot(x, y))
      }

      grid.path_through(corners)
    }
  }
}

fn parse_spot(x: Str, y: Str) -> Spot { spot_at(x, y) else fail Mistake.off_the_sheet }

fn spot_at(x: Str, y: Str) -> Spot? {
  Spot { x: try Column.of(try x.to_int()), y: try Row.of(try y.to_int()) }
}
