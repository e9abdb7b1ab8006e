// How a call is timed out and retried.
import ./durations { Bound, Nanos }

pub type Attempts = Int where 1 <= it

pub data Policy {
  timeout: Bound = :unlimited,  // for each attempt
  attempts: Attempts = 1,
  pauses: List<Nanos> = [],  // before each retry in turn, and the last one repeats
  needs: Nanos? = none,      // the shortest timeout that it can live with, which only --fit uses
}

// The time from the start of the first attempt to the end of attempt number `last`, if each of them
// takes `each`. An i128 has room for the largest values, so the caller can test for overflow.
pub fn Policy.time_through(self, last: Attempts, each: Nanos) -> i128 {
  claim result == last * each + paused(@pauses, last)

  i128(last) * i128(each) + @time_paused(last)
}

// All the pauses before attempt number `last`.
pub fn Policy.time_paused(self, last: Attempts) -> i128 {
  claim result == paused(@pauses, last)

  proof paused_at_once(@pauses, last)
  repeated = @pauses.last() else return 0
  listed = min(last - 1, @pauses.size)
  var total = i128(last - 1 - listed) * i128(repeated)
  for at in 0..listed {
    invariant total == (last - 1 - listed) * repeated + @pauses[..at].sum()

    total += i128(@pauses[at])
  }

  total
}

// A binary search, since there may be billions of attempts.
pub fn Policy.first_to_overrun(self, each: Nanos, left: Nanos) -> Attempts? {
  // The attempts that can end too late are exactly those from the result on.
  claim every attempt in 1..=@attempts {
    (attempt * each + paused(@pauses, attempt) > left)
      == (result is some(first) and first <= attempt)
  }

  prove every a in 1..=@attempts {
    every b in a..=@attempts {
      a * each + paused(@pauses, a) <= b * each + paused(@pauses, b)
    }
  } by {
    // A later attempt never ends sooner, which is what makes a binary search right.
    more_attempts_take_longer(@pauses, each, a, b)
  }

  if @time_through(@attempts, each) <= i128(left) { return none }
  var low: Attempts = 1, high = @attempts
  while low < high {
    invariant low <= high <= @attempts
    invariant high * each + paused(@pauses, high) > left

    middle = low + (high - low) / 2
    if @time_through(middle, each) > i128(left) { high = middle } else { low = middle + 1 }
  }

  low
}

// The time that's spent in pauses by a call that makes this many attempts, one pause at a time.
pub spec fn paused(pauses: [Nanos], attempts: Int) -> Int {
  claim result >= 0

  if attempts <= 1 or pauses.size == 0 { return 0 }
  paused(pauses, attempts - 1) + pauses[min(attempts - 2, pauses.size - 1)]
}

proof fn paused_at_once(pauses: [Nanos], attempts: Int) {
  require attempts >= 1

  spec listed = min(attempts - 1, pauses.size)
  claim if pauses.size > 0 {
    paused(pauses, attempts)
      == pauses[..listed].sum() + (attempts - 1 - listed) * pauses[pauses.size - 1]
  }

  if attempts > 1 { paused_at_once(pauses, attempts - 1) }
}

pub proof fn more_attempts_take_longer(pauses: [Nanos], each: Nanos, fewer: Int, more: Int) {
  require fewer <= more
  decreases more - fewer

  claim fewer * each + paused(pauses, fewer) <= more * each + paused(pauses, more)

  if fewer < more { more_attempts_take_longer(pauses, each, fewer, more - 1) }
}
