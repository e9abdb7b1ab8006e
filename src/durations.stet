// Lengths of time, as Go reads them. Stet's own Duration won't do here, since it has no
// nanoseconds and clamps where this program has to report an overflow.
import ./go_time { GoTime }

// The range is that of Go's time.Duration, which ends at about 292 years.
pub type Nanos = Int where 0 <= it

pub type BadDuration = negative | unreadable(reason: Text)

pub fn parse(text: Str) -> Nanos {
  // The sign is tested as well as the value, because Go rounds -0.5ns to zero.
  claim if text.starts_with("-") { fails }

  // Any other duration is what Go says it is, and is only refused if it's negative.
  claim if succeeds {
    any GoTime.parse_duration(asked) returned nanos { asked == text and nanos == result }
  }

  claim every GoTime.parse_duration(_) returned nanos {
    succeeds or nanos < 0 or text.starts_with("-")
  }

  nanos = GoTime.parse_duration(text) catch e {
    fail BadDuration.unreadable(e.message.trim_prefix("time: "))
  }

  if text.starts_with("-") { fail BadDuration.negative }
  Nanos.of(nanos) else fail BadDuration.negative
}

const microsecond = 1000
pub const millisecond = 1000 * microsecond
const second = 1000 * millisecond
const minute = 60 * second
const hour = 60 * minute

// Writes a duration that Go can read back. Nothing is rounded, so no wait is shown as too short.
pub fn show(nanos: Nanos) -> Text {
  claim result.size > 0 and result[0].is_digit()

  if nanos == 0 { return "0s" }
  if nanos < microsecond { return "{nanos}ns" }
  if nanos < millisecond { return "{in_units(nanos, microsecond)}us" }
  if nanos < second { return "{in_units(nanos, millisecond)}ms" }

  var text = ""
  if nanos >= hour { text.add("{nanos / hour}h") }
  if nanos % hour >= minute { text.add("{nanos % hour / minute}m") }
  if nanos % minute > 0 { text.add("{in_units(nanos % minute, second)}s") }
  text
}

// The unit is a power of ten.
fn in_units(nanos: Nanos, unit: Int) -> Text {
  require unit > 0

  claim result.size > 0 and result[0].is_digit()

  var text = "{nanos / unit}", rest = nanos % unit, place = unit
  if rest > 0 { text.push('.') }
  while rest > 0 {
    place /= 10
    text.add_int(rest / place)
    rest %= place
  }

  text
}

// The longest that something takes, or is allowed to take.
pub type Bound = at_most(Nanos) | unlimited

pub fn Bound.allows(self, nanos: Int) -> Bool {
  match self {
    :at_most(limit) => nanos <= limit
    :unlimited => true
  }
}

pub fn Bound.exceeds(self, other: Bound) -> Bool {
  claim result == match (self, other) {
    (:at_most(x), :at_most(y)) => x > y
    (:unlimited, :at_most(_)) => true
    (_, :unlimited) => false
  }

  match self {
    :at_most(nanos) => not other.allows(nanos)
    :unlimited => other is :at_most(_)
  }
}

pub fn shorter(a: Bound, b: Bound) -> Bound {
  claim match (a, b) {
    (:at_most(x), :at_most(y)) => result == :at_most(min(x, y))
    (:unlimited, _) => result == b
    (_, :unlimited) => result == a
  }

  if a.exceeds(b) { b } else { a }
}

pub fn longer(a: Bound, b: Bound) -> Bound {
  if b.exceeds(a) { b } else { a }
}
