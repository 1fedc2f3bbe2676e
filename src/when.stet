// Which minutes a visitor asks to see. The numbers are kept whole, however long they are, until
// they're known to be in range.
import big { Integer }

pub const max_pictures = 24

// `to` has to be in range too, even if no picture falls on it.
pub data Replay { minutes: List<Integer>, to: Integer }

pub type When = at(Integer) | back(Integer) | replay(Replay)

// Returns none if that's too many pictures.
pub fn replay(from: Integer, to: Integer, step: Integer) -> When? {
  var minutes = List<Integer>(), next = copy from
  while next.compare(to) <= 0 {
    if minutes.size == max_pictures { return none }
    minutes.push(next)
    next = next.add(step)
  }

  :replay(Replay { minutes, to })
}

// Returns none if it names a minute that's out of range.
pub fn When.minutes(self, earliest: Int, current: Int) -> List<Int>? {
  claim if result is some(minutes) {
    every minute in minutes { earliest <= minute <= current }
  }

  claim if self is :at(minute) { is_just(result, minute.value(), earliest, current) }
  claim if self is :back(count) { is_just(result, current - count.value(), earliest, current) }

  match self {
    :at(minute) => [try in_range(minute, earliest, current)]
    :back(count) => [try in_range(Integer.from_int(current).sub(count), earliest, current)]
    :replay(span) => {
      _ = try in_range(span.to, earliest, current)
      var minutes = List<Int>()
      for minute in span.minutes { minutes.push(try in_range(minute, earliest, current)) }

      minutes
    }
  }
}

spec fn is_just(found: List<Int>?, wanted: Int, earliest: Int, current: Int) -> Bool {
  minutes = found else return wanted < earliest or wanted > current
  minutes == [wanted]
}

fn in_range(number: Integer, earliest: Int, current: Int) -> Int? {
  minute = try number.to_int()
  if earliest <= minute <= current { minute } else { none }
}
