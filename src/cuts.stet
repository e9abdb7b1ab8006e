// Cuts one call down to a share of the time.
import ./durations { Bound, Nanos, longer, shorter }
import ./policy { Attempts, Policy, paused }

// The two settings that --fit may lower.
pub data Cut { timeout: Bound, attempts: Attempts }

// A lowered timeout is rounded to a multiple of this many nanoseconds.
pub type Rounding = Int where 1 <= it

pub const no_rounding: Rounding = 1

// `service_wait` is the called service's wait before any change.
pub fn to_share(policy: Policy, service_wait: Bound, floor: Bound, share: Bound) -> Cut {
  spec before = shorter(service_wait, policy.timeout)

  // It keeps just the retries that fit.
  claim result.attempts <= policy.attempts
  claim every retry in 2..=policy.attempts {
    (retry <= result.attempts) == fit_in(policy, retry, before, share)
  }

  // The timeout only changes if no attempt fits, and if that shortens the attempt.
  claim result.timeout
    == if not fit_in(policy, 1, before, share) and before.exceeds(longer(share, floor)) {
      longer(share, floor)
    } else {
      policy.timeout
    }

  // No timeout goes up, and none is lowered below its floor.
  claim not result.timeout.exceeds(policy.timeout)
  claim result.timeout == policy.timeout or not floor.exceeds(result.timeout)

  whole = Cut { timeout: policy.timeout, attempts: policy.attempts }
  :at_most(time) = share else return whole
  attempt_time = shorter(service_wait, policy.timeout)
  if attempt_time is :at_most(each) and each <= time {
    first_dropped = policy.first_to_overrun(each, time) else return whole
    return Cut { ..whole, attempts: first_dropped - 1 }
  }

  lowered = longer(share, floor)
  Cut { timeout: if attempt_time.exceeds(lowered) { lowered } else { policy.timeout }, attempts: 1 }
}

// Rounds down a timeout that the cut has lowered, unless that would take it below the floor.
pub fn Cut.rounded(self, policy: Policy, floor: Bound, rounding: Rounding) -> Cut {
  // Nothing changes but a timeout that was lowered.
  claim result.attempts == @attempts
  claim if @timeout == policy.timeout { result == self }

  // A lowered timeout becomes the last multiple that it reaches, if the call can live with that.
  claim if @timeout != policy.timeout and @timeout is :at_most(nanos) {
    multiple = Bound.at_most(nanos / rounding * rounding)
    result.timeout == if floor.exceeds(multiple) { @timeout } else { multiple }
  }

  // Without --round, the cut stands. The claims above would hold whatever `no_rounding` was.
  claim if rounding == no_rounding { result == self }

  if @timeout == policy.timeout { return self }
  :at_most(nanos) = @timeout else panic("a lowered timeout is a limit")
  timeout = Bound.at_most(nanos - nanos % rounding)
  if floor.exceeds(timeout) { self } else { Cut { ..self, timeout } }
}

// How long the call takes once it's cut, with its pauses.
pub fn Cut.time(self, policy: Policy, service_wait: Bound) -> Bound {
  :at_most(each) = shorter(service_wait, @timeout) else return :unlimited
  :at_most(Nanos.of(policy.time_through(@attempts, each)) else panic("the call's total fits"))
}

// Whether this many attempts fit in the share, with their pauses.
spec fn fit_in(policy: Policy, attempts: Int, each: Bound, share: Bound) -> Bool {
  :at_most(time) = share else return true
  each is :at_most(nanos) and attempts * nanos + paused(policy.pauses, attempts) <= time
}
