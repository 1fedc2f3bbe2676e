// Which minutes a visitor asks to see. The numbers are kept whole, however long they are, until
// they're known to be in range.
import big { Integer }

pub type When = at(Integer) | back(Integer)

// Returns none if it names a minute that's out of range.
pub fn When.minutes(self, earliest: Int, current: Int) -> List<Int>? {
  match self {
    :at(minute) => [try in_range(minute, earliest, current)]
    :back(count) => [try in_range(Integer.from_int(current).sub(count), earliest, current)]
  }
}

fn in_range(number: Integer, earliest: Int, current: Int) -> Int? {
  minute = try number.to_int()
  if earliest <= minute <= current { minute } else { none }
}
