// One square of the paper, and its chemistry.
import bytes { Bytes }

pub const max_water = 480
pub const max_units = 6_000  // The most acid, alkali or buffer that a square has room for.

pub type Water = Int where 0 <= it <= max_water
pub type Units = Int where 0 <= it <= max_units

// What one drop of each liquid holds.
pub table Liquid | wetness: Water | acid: Units | alkali: Units | buffering: Units {
  lemon          | 60             | 600         | 0             | 0
  soda           | 60             | 0           | 600           | 0
  buffer         | 60             | 0           | 0             | 1_200
  water          | 240            | 0           | 0             | 0
}

pub type Square {
  pub readonly water: Water = 0,

  // What's free to react.
  pub readonly acid: Units = 0,
  pub readonly alkali: Units = 0,
  pub readonly buffer: Units = 0,

  // What has reacted here. It stays for good, so that every unit is accounted for.
  pub readonly salt: Int = 0,  // Each unit is one of acid and one of alkali that canceled.
  pub readonly absorbed_acid: Int = 0,
  pub readonly absorbed_alkali: Int = 0,
}
  // Whatever can react has reacted.
  claim @acid == 0 or @alkali == 0
  claim @buffer == 0 or (@acid == 0 and @alkali == 0)

pub Square is Bytes, Equal

// All that a square has of each substance, whether or not it has reacted.
pub spec fn all_acid(square: Square) -> Int { square.acid + square.salt + square.absorbed_acid }

pub spec fn all_alkali(square: Square) -> Int {
  square.alkali + square.salt + square.absorbed_alkali
}

pub spec fn all_buffer(square: Square) -> Int {
  square.buffer + square.absorbed_acid + square.absorbed_alkali
}

// Paper that has nothing on it but cabbage juice and water.
pub fn Square.blank(water: Water) -> Square { Square { water } }

// Returns the square as it is once it has these free amounts in place of its own, and they've
// reacted. Acid and alkali cancel first, and the buffer absorbs what's left.
fn Square.reacted(self, water: Water, acid: Units, alkali: Units, buffer: Units) -> Square {
  // **Canceling.** Acid and alkali cancel one for one, until one of them runs out.
  claim result.salt == @salt + min(acid, alkali)

  // **Buffering.** A unit of buffer absorbs one unit of what's left, and is used up by it.
  claim result.buffer == max(buffer - (acid - alkali).abs(), 0)
  claim result.acid == max(acid - alkali - buffer, 0)
  claim result.alkali == max(alkali - acid - buffer, 0)

  // No reaction makes or destroys anything.
  claim all_acid(result) == all_acid(self) - @acid + acid
  claim all_alkali(result) == all_alkali(self) - @alkali + alkali
  claim all_buffer(result) == all_buffer(self) - @buffer + buffer

  canceled = min(acid, alkali)
  acid_absorbed = min(acid - canceled, buffer)
  alkali_absorbed = min(alkali - canceled, buffer)
  Square {
    water,
    acid: acid - canceled - acid_absorbed,
    alkali: alkali - canceled - alkali_absorbed,
    buffer: buffer - acid_absorbed - alkali_absorbed,
    salt: @salt + canceled,
    absorbed_acid: @absorbed_acid + acid_absorbed,
    absorbed_alkali: @absorbed_alkali + alkali_absorbed,
  }
}

// What became of a drop.
pub type Outcome = taken | saturated

pub fn Square.add_drop(edit self, liquid: Liquid) -> Outcome {
  // A drop soaks in whole if there's room for it, and otherwise leaves no trace.
  claim (result is :taken)
    == (old @acid + liquid.acid <= max_units
      and old @alkali + liquid.alkali <= max_units
      and old @buffer + liquid.buffering <= max_units)
  claim if result is :taken {
    all_acid(self) == all_acid(old self) + liquid.acid
      and all_alkali(self) == all_alkali(old self) + liquid.alkali
      and all_buffer(self) == all_buffer(old self) + liquid.buffering
  } else {
    self == old self
  }

  acid = Units.of(@acid + liquid.acid) else return :saturated
  alkali = Units.of(@alkali + liquid.alkali) else return :saturated
  buffer = Units.of(@buffer + liquid.buffering) else return :saturated
  water = min(@water + liquid.wetness, max_water)  // Soaked paper sheds the rest.
  self = @reacted(water, acid, alkali, buffer)
  :taken
}
