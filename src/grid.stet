// The sheet's shape.

// At two characters to a square, the sheet and its rulers fit a terminal of 80 by 24.
pub const width = 36
pub const height = 20
pub const area = width * height

// Columns and rows count from 1, at the top left, as visitors see them.
pub type Column = Int where 1 <= it <= width
pub type Row = Int where 1 <= it <= height
pub data Spot { x: Column, y: Row }

// A square's position when the rows are laid end to end.
pub type Index = Int where 0 <= it < area

pub fn Spot.index(self) -> Index { (@y - 1) * width + @x - 1 }
