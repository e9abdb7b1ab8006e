// Cuts one call down to a share of the time.
import ./durations { Bound, Nanos, longer, shorter }
import ./policy { Attempts, Policy }

// The two settings that --fit may lower.
pub data Cut { timeout: Bound, attempts: Attempts }

// `service_wait` is the called service's wait before any change.
pub fn to_share(policy: Policy, service_wait: Bound, floor: Bound, share: Bound) -> Cut {
  whole = Cut { timeout: policy.timeout, attempts: policy.attempts }
  :at_most(time) = share else return whole
  attempt_time = shorter(service_wait, policy.timeout)
  if attempt_time is :at_most(each) and each <= time {
    first_dropped = policy.first_to_overrun(each, time) else return whole
    return Cut { ..whole, attempts: first_dropped - 1 }
  }

  lowered = longer(share, floor)
  Cut { timeout: if attempt_time.exceeds(lowered) { lowered } else { policy.timeout }, attempts: 1 }
}

// How long the call takes once it's cut, with its pauses.
pub fn Cut.time(self, policy: Policy, service_wait: Bound) -> Bound {
  :at_most(each) = shorter(service_wait, @timeout) else return :unlimited
  :at_most(Nanos.of(policy.time_through(@attempts, each)) else panic("the call's total fits"))
}
