// How a call is timed out and retried.
import ./durations { Bound, Nanos }

pub type Attempts = Int where 1 <= it

pub data Policy {
  timeout: Bound = :unlimited,  // for each attempt
  attempts: Attempts = 1,
  pauses: List<Nanos> = [],  // before each retry in turn, and the last one repeats
}
