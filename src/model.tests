// A slow, plain mural, for tests to compare the real one with. Keep it apart from the real code: it
// has its own numbers and geometry, so that no slip can change both.

pub data Cell {
  is_waxed: Bool = false,
  water: Int = 60,
  acid: Int = 0,
  alkali: Int = 0,
  buffer: Int = 0,
}

fn Cell.react(edit self) {
  canceled = min(@acid, @alkali)
  @acid -= canceled
  @alkali -= canceled
  absorbed = min(@acid + @alkali, @buffer)
  @buffer -= absorbed
  if @acid > 0 { @acid -= absorbed } else { @alkali -= absorbed }
}

// Returns whether the square took it.
fn Cell.take_tool(edit self, tool: Str) -> Bool {
  if tool == "scrape" { return replace(edit @is_waxed, false) }
  if tool == "wax" { return not replace(edit @is_waxed, true) }

  var next = copy self
  next.water = min(@water + if tool == "water" { 300 } else { 100 }, 600)
  if tool == "lemon" { next.acid += 10_000 }
  if tool == "soda" { next.alkali += 10_000 }
  if tool == "buffer" { next.buffer += 20_000 }
  if @is_waxed or [next.acid, next.alkali, next.buffer].any(it => it > 100_000) { return false }
  next.react()
  self = next
  true
}

fn Cell.letter(self) -> Str {
  shades = if @acid > 0 { ".mPR" } else { ".bGY" }
  depth = [250, 1_200, 15_000].count(it => @acid + @alkali >= it)
  shades[depth..depth + 1]
}

pub type Mural {
  rows: List<List<Cell>> = List.filled(20, List.filled(36, Cell {})),
  has_been_painted: Bool = false,
  album: List<List<List<Cell>>> = [],  // The rows at the end of every minute that's over.
}

pub fn Mural.new() -> Mural { Mural {} }

pub fn Mural.at(self, x: Int, y: Int) -> Cell { @rows[y - 1][x - 1] }

pub fn Mural.minute(self) -> Int { @album.size }

pub fn Mural.as_of(self, minute: Int) -> Mural {
  Mural { rows: if minute == @minute() { @rows } else { @album[minute] } }
}

// The row as `look` shows it, without its number.
pub fn Mural.letters(self, y: Int) -> Text {
  @rows[y - 1].map(cell => "{if cell.is_waxed { "#" } else { " " }}{cell.letter()}").join("")
}

// Returns how many squares took it.
pub fn Mural.fill(edit self, tool: Str, patch: Patch) -> Int {
  @has_been_painted = true
  var count = 0
  for y in patch.top..=patch.bottom {
    for x in patch.left..=patch.right {
      if @rows[y - 1][x - 1].take_tool(tool) { count += 1 }
    }
  }

  count
}

pub fn Mural.dab(edit self, tool: Str, x: Int, y: Int) {
  @has_been_painted = true
  _ = @rows[y - 1][x - 1].take_tool(tool)
}

// Returns how many steps moved anything.
pub fn Mural.smudge(edit self, drag: Drag) -> Int {
  @has_been_painted = true
  steps = max((drag.to_x - drag.x).abs(), (drag.to_y - drag.y).abs())
  var count = 0, x = drag.x, y = drag.y
  for step in 1..=steps {
    last_x = replace(edit x, nearest(drag.x * (steps - step) + drag.to_x * step, steps))
    last_y = replace(edit y, nearest(drag.y * (steps - step) + drag.to_y * step, steps))
    var here = @at(last_x, last_y), next = @at(x, y)

    // The paint needs a way round by the sides of bare squares.
    has_way = [@at(last_x, y), @at(x, last_y)].any(between => not between.is_waxed)
    if here.water == 0 or here.is_waxed or next.is_waxed or not has_way { continue }

    half = (here.acid + here.alkali) / 2
    if here.acid > 0 {
      here.acid -= half
      next.acid += half
    } else {
      here.alkali -= half
      next.alkali += half
    }

    if half == 0 or max(next.acid, next.alkali) > 100_000 { continue }
    next.react()
    @rows[last_y - 1][last_x - 1] = here
    @rows[y - 1][x - 1] = next
    count += 1
  }

  count
}

fn nearest(numerator: Int, denominator: Int) -> Int {
  numerator / denominator + if 2 * (numerator % denominator) >= denominator { 1 } else { 0 }
}

pub fn Mural.wait(edit self, minutes: Int) {
  if not @has_been_painted { return }
  for _ in 0..minutes {
    before = copy @rows
    @album.push(before)
    for y in 0..20 {
      for x in 0..36 {
        if x < 35 {
          trade(before[y][x], before[y][x + 1], edit @rows[y][x], edit @rows[y][x + 1])
        }

        if y < 19 {
          trade(before[y][x], before[y + 1][x], edit @rows[y][x], edit @rows[y + 1][x])
        }
      }
    }

    for edit row in @rows {
      for edit cell in row {
        if not cell.is_waxed { cell.water = max(cell.water - 1, 0) }
        cell.react()
      }
    }
  }
}

// Moves a minute's flow across one side, going by the two squares as the minute found them.
fn trade(a: Cell, b: Cell, edit next_a: Cell, edit next_b: Cell) {
  if a.is_waxed or b.is_waxed { return }
  gap = a.water - b.water
  water = gap.sign() * (max(gap.abs() - 16, 0) / 24)
  wetness = min(min(a.water, b.water), 100)
  acid = (a.acid - b.acid) * wetness / 3_200
  alkali = (a.alkali - b.alkali) * wetness / 3_200
  next_a.water -= water
  next_b.water += water
  next_a.acid -= acid
  next_b.acid += acid
  next_a.alkali -= alkali
  next_b.alkali += alkali
}

// ## What generated tests choose from

pub type ToolName = lemon | soda | buffer | water | wax | scrape

// These overlap, and reach every edge.
pub table Patch | left: Int | top: Int | right: Int | bottom: Int {
  corner        | 1         | 1        | 3          | 3
  dot           | 2         | 2        | 2          | 2
  across        | 1         | 3        | 36         | 3
  down          | 3         | 1        | 3          | 20
  far_corner    | 34        | 2        | 36         | 20
  everything    | 1         | 1        | 36         | 20
}

pub fn Patch.command(self, tool: ToolName) -> Text {
  "{tool.name} fill {@left} {@top} {@right} {@bottom}"
}

pub data Drag { x: Int, y: Int, to_x: Int, to_y: Int }

pub fn Drag.command(self) -> Text { "smudge {@x} {@y} {@to_x} {@to_y}" }

// These run along the patches, across them and into them.
pub table Streak | drag: Drag {
  along          | Drag { x: 1, y: 3, to_x: 36, to_y: 3 }
  upward         | Drag { x: 3, y: 20, to_x: 3, to_y: 1 }
  diagonal       | Drag { x: 1, y: 1, to_x: 20, to_y: 20 }
  slanting       | Drag { x: 36, y: 19, to_x: 2, to_y: 2 }
  in_place       | Drag { x: 2, y: 2, to_x: 2, to_y: 2 }
}

pub type Drops = Int where 1 <= it <= 12  // Enough to saturate a square.
