// One square of the paper, and its chemistry.
import bytes { Bytes }

pub const max_water = 600
pub const max_units = 100_000  // The most acid, alkali or buffer that a square has room for.

pub type Water = Int where 0 <= it <= max_water
pub type Units = Int where 0 <= it <= max_units

// What one drop of each liquid holds.
pub table Liquid | wetness: Water | acid: Units | alkali: Units | buffering: Units {
  lemon          | 100            | 10_000      | 0             | 0
  soda           | 100            | 0           | 10_000        | 0
  buffer         | 100            | 0           | 0             | 20_000
  water          | 300            | 0           | 0             | 0
}

pub type Square {
  pub readonly is_waxed: Bool = false,
  pub readonly water: Water = 0,

  // What's free to react.
  pub readonly acid: Units = 0,
  pub readonly alkali: Units = 0,
  pub readonly buffer: Units = 0,

  // What has reacted here. It stays for good, so that every unit is accounted for.
  pub readonly salt: Int = 0,  // Each unit is one of acid and one of alkali that canceled.
  pub readonly absorbed_acid: Int = 0,
  pub readonly absorbed_alkali: Int = 0,
}
  // Whatever can react has reacted.
  claim @acid == 0 or @alkali == 0
  claim @buffer == 0 or (@acid == 0 and @alkali == 0)

pub Square is Bytes, Equal

// The two things that bleed. Buffer clings to the paper where it fell.
pub type Solute = acid | alkali

fn Square.free(self, solute: Solute) -> Units {
  match solute {
    :acid => @acid
    :alkali => @alkali
  }
}

// All that a square has of a solute, whether or not it has reacted.
pub spec fn all(square: Square, solute: Solute) -> Int {
  match solute {
    :acid => square.acid + square.salt + square.absorbed_acid
    :alkali => square.alkali + square.salt + square.absorbed_alkali
  }
}

pub spec fn all_buffer(square: Square) -> Int {
  square.buffer + square.absorbed_acid + square.absorbed_alkali
}

pub spec fn same_but_for_water(a: Square, b: Square) -> Bool {
  (a.is_waxed, a.acid, a.alkali, a.buffer) == (b.is_waxed, b.acid, b.alkali, b.buffer)
    and (a.salt, a.absorbed_acid, a.absorbed_alkali) == (b.salt, b.absorbed_acid, b.absorbed_alkali)
}

pub spec fn same_but_for_wax(a: Square, b: Square) -> Bool {
  a == Square { ..b, is_waxed: a.is_waxed }
}

// Paper that has nothing on it but cabbage juice and water.
pub fn Square.blank(water: Water) -> Square { Square { water } }

// Returns the square as it is once it has these free amounts in place of its own, and they've
// reacted. Acid and alkali cancel first, and the buffer absorbs what's left.
fn Square.reacted(self, water: Water, acid: Units, alkali: Units, buffer: Units) -> Square {
  // **Canceling.** Acid and alkali cancel one for one, until one of them runs out.
  claim result.salt == @salt + min(acid, alkali)

  // **Buffering.** A unit of buffer absorbs one unit of what's left, and is used up by it.
  claim result.buffer == max(buffer - (acid - alkali).abs(), 0)
  claim result.acid == max(acid - alkali - buffer, 0)
  claim result.alkali == max(alkali - acid - buffer, 0)

  // No reaction makes or destroys anything.
  claim all(result, :acid) == all(self, :acid) - @acid + acid
  claim all(result, :alkali) == all(self, :alkali) - @alkali + alkali
  claim all_buffer(result) == all_buffer(self) - @buffer + buffer

  canceled = min(acid, alkali)
  acid_absorbed = min(acid - canceled, buffer)
  alkali_absorbed = min(alkali - canceled, buffer)
  Square {
    is_waxed: @is_waxed,
    water,
    acid: acid - canceled - acid_absorbed,
    alkali: alkali - canceled - alkali_absorbed,
    buffer: buffer - acid_absorbed - alkali_absorbed,
    salt: @salt + canceled,
    absorbed_acid: @absorbed_acid + acid_absorbed,
    absorbed_alkali: @absorbed_alkali + alkali_absorbed,
  }
}

// ## Painting

pub type Tool = drop(Liquid) | wax | scrape

// What came of using a tool on a square.
pub type Outcome =
  | taken
  | saturated  // The square has no room for the drop.
  | waxed      // Wax was in the way.
  | bare       // There was no wax to scrape.

// The acid or alkali that one use of a tool brings.
pub spec fn dose(tool: Tool, solute: Solute) -> Int {
  :drop(liquid) = tool else return 0
  match solute {
    :acid => liquid.acid
    :alkali => liquid.alkali
  }
}

pub spec fn buffer_dose(tool: Tool) -> Int {
  if tool is :drop(liquid) { liquid.buffering } else { 0 }
}

// What should come of using a tool on a square.
pub spec fn outcome_of(tool: Tool, square: Square) -> Outcome {
  if tool is :scrape {
    return if square.is_waxed { :taken } else { :bare }
  }

  if square.is_waxed { return :waxed }
  has_room = square.acid + dose(tool, :acid) <= max_units
    and square.alkali + dose(tool, :alkali) <= max_units
    and square.buffer + buffer_dose(tool) <= max_units
  if has_room { :taken } else { :saturated }
}

// Whether `after` is what one use of the tool should make of `before`.
pub spec fn is_one_use(tool: Tool, before: Square, after: Square) -> Bool {
  if outcome_of(tool, before) is not :taken { return after == before }
  :drop(liquid) = tool else return after == Square { ..before, is_waxed: tool is :wax }

  sourness = before.acid + liquid.acid - before.alkali - liquid.alkali
  buffer = before.buffer + liquid.buffering
  not after.is_waxed
    and after.water == min(before.water + liquid.wetness, max_water)
    and after.acid == max(sourness - buffer, 0)
    and after.alkali == max(-sourness - buffer, 0)
    and after.buffer == max(buffer - sourness.abs(), 0)
    and all(after, :acid) == all(before, :acid) + liquid.acid
    and all(after, :alkali) == all(before, :alkali) + liquid.alkali
    and all_buffer(after) == all_buffer(before) + liquid.buffering
}

pub fn Square.apply(edit self, tool: Tool) -> Outcome {
  claim result == outcome_of(tool, old self) and is_one_use(tool, old self, self)

  match tool {
    :drop(liquid) => return @add_drop(liquid)
    :wax => if @is_waxed { return :waxed }
    :scrape => if not @is_waxed { return :bare }
  }

  @is_waxed = tool is :wax
  :taken
}

fn Square.add_drop(edit self, liquid: Liquid) -> Outcome {
  // A drop soaks in whole if the square is bare and has room, and otherwise leaves no trace.
  claim (result is :taken)
    == (not old @is_waxed
      and old @acid + liquid.acid <= max_units
      and old @alkali + liquid.alkali <= max_units
      and old @buffer + liquid.buffering <= max_units)
  claim if result is :taken {
    all(self, :acid) == all(old self, :acid) + liquid.acid
      and all(self, :alkali) == all(old self, :alkali) + liquid.alkali
      and all_buffer(self) == all_buffer(old self) + liquid.buffering
  } else {
    self == old self
  }

  if @is_waxed { return :waxed }
  acid = Units.of(@acid + liquid.acid) else return :saturated
  alkali = Units.of(@alkali + liquid.alkali) else return :saturated
  buffer = Units.of(@buffer + liquid.buffering) else return :saturated
  water = min(@water + liquid.wetness, max_water)  // Soaked paper sheds the rest.
  self = @reacted(water, acid, alkali, buffer)
  :taken
}

// Moves half of this square's free acid or alkali to the next, and returns whether any moved.
pub fn Square.smudge_onto(edit self, edit next: Square) -> Bool {
  if @water == 0 or is_sealed_between(self, next) { return false }
  (moved_acid, moved_alkali) = (@acid / 2, @alkali / 2)
  if moved_acid == 0 and moved_alkali == 0 { return false }
  acid = Units.of(next.acid + moved_acid) else return false
  alkali = Units.of(next.alkali + moved_alkali) else return false
  next = next.reacted(next.water, acid, alkali, next.buffer)
  @acid -= moved_acid
  @alkali -= moved_alkali
  true
}

// ## A minute of bleeding and drying

pub const evaporation = 1  // The water that a square loses each minute.

const water_held_back = 16  // Water only wicks into paper that's drier by more than this.
const wicking_slowness = 24
const fully_wet = 100  // More water than this doesn't make colors bleed any faster.
const bleeding_slowness = 32

fn is_sealed_between(a: Square, b: Square) -> Bool { a.is_waxed or b.is_waxed }

// The water that wicks from a square into its neighbor in a minute.
fn wicked(from: Square, to: Square) -> Int {
  if is_sealed_between(from, to) { return 0 }
  max(from.water - to.water - water_held_back, 0) / wicking_slowness
}

// The acid or alkali that bleeds from a square into its neighbor in a minute. It travels in the
// water, so the drier of the two sets the pace.
fn bled(from: Square, to: Square, solute: Solute) -> Int {
  // A square has four neighbors, so it never gives away more than it has.
  claim 0 <= 4 * result <= max(from.free(solute) - to.free(solute), 0)
  claim if from.water == 0 or to.water == 0 { result == 0 }

  if is_sealed_between(from, to) { return 0 }
  excess = max(from.free(solute) - to.free(solute), 0)
  wetness = min(min(from.water, to.water), fully_wet)
  excess * wetness / (fully_wet * bleeding_slowness)
}

// What a square gains from one neighbor in a minute, which is exactly what that one loses.
pub fn Square.gain_from(self, other: Square, solute: Solute) -> Int {
  bled(other, self, solute) - bled(self, other, solute)
}

fn Square.water_from(self, other: Square) -> Int { wicked(other, self) - wicked(self, other) }

pub data Neighbors { left: Square, right: Square, above: Square, below: Square }

fn Neighbors.sum(self, amount: fn(Square) -> Int) -> Int {
  amount(@left) + amount(@right) + amount(@above) + amount(@below)
}

// Wax seals water in, so only a bare square dries.
pub fn Square.is_drying(self) -> Bool { @water > 0 and not @is_waxed }

pub fn Square.gain(self, neighbors: Neighbors, solute: Solute) -> Int {
  neighbors.sum(other => @gain_from(other, solute))
}

pub fn Square.a_minute_later(self, neighbors: Neighbors) -> Square {
  claim every solute: Solute {
    all(result, solute) == all(self, solute) + @gain(neighbors, solute)
  }

  claim all_buffer(result) == all_buffer(self)

  // What bleeds in reacts as a drop does, so buffer is only used up by what doesn't cancel.
  claim {
    sourness = @acid + @gain(neighbors, :acid) - @alkali - @gain(neighbors, :alkali)
    result.acid == max(sourness - @buffer, 0)
      and result.alkali == max(-sourness - @buffer, 0)
      and result.buffer == max(@buffer - sourness.abs(), 0)
  }

  // A dry square may get wet, but nothing else about it changes.
  claim if @water == 0 { same_but_for_water(result, self) }

  if @is_waxed { return self }
  water = max(@water + neighbors.sum(other => @water_from(other)) - evaporation, 0)
  acid = @acid + @gain(neighbors, :acid)
  alkali = @alkali + @gain(neighbors, :alkali)
  @reacted(water, acid, alkali, @buffer)
}
