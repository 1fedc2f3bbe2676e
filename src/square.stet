// One square of the paper, and its chemistry.
import bytes { Bytes }

pub const max_water = 480

pub type Water = Int where 0 <= it <= max_water

pub type Square { pub readonly water: Water = 0 }

pub Square is Bytes, Equal

// Paper that has nothing on it but cabbage juice and water.
pub fn Square.blank(water: Water) -> Square { Square { water } }
