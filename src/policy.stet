// How a call is timed out and retried.
import ./durations { Bound, Nanos }

pub type Attempts = Int where 1 <= it

pub data Policy {
  timeout: Bound = :unlimited,  // for each attempt
  attempts: Attempts = 1,
  pauses: List<Nanos> = [],  // before each retry in turn, and the last one repeats
}

// The time from the start of the first attempt to the end of attempt number `last`, if each of them
// takes `each`. An i128 has room for the largest values, so the caller can test for overflow.
pub fn Policy.time_through(self, last: Attempts, each: Nanos) -> i128 {
  i128(last) * i128(each) + @time_paused(last)
}

// All the pauses before attempt number `last`.
pub fn Policy.time_paused(self, last: Attempts) -> i128 {
  repeated = @pauses.last() else return 0
  listed = min(last - 1, @pauses.size)
  var total = i128(last - 1 - listed) * i128(repeated)
  for pause in @pauses[..listed] { total += i128(pause) }
  total
}
