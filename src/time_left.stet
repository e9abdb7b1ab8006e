// How much of a limit can be left when a step under it starts, for the claims about retries that
// are cut off. Nothing here is built into the program.
import ./analysis { Analysis }
import ./durations { Bound, shorter }
import ./limit { Limit }
import ./policy { paused }
import ./routes { Route, has_limit, leads_to }

// Stands for the time that's left of a limit that has ended.
pub const run_out = -1

// A limit, the step that it's written on, and a route down from that step.
pub spec data Descent { limit: Limit, owner: Int, route: Route }

// Whether the request can come under the limit, and then get to the step at `at` by that route. A
// deadline covers its own step, but a timeout only covers what's called.
pub spec fn descends_to(found: Analysis, descent: Descent, at: Int) -> Bool {
  0 <= descent.owner < found.system.steps.size
    and found.reaches[descent.owner] is not none
    and has_limit(found.system.steps[descent.owner], descent.limit)
    and leads_to(found.system.steps, descent.owner, descent.route, at)
    and not (descent.limit.setting is :timeout and descent.route is :start)
}

// What's left at the end of the route, if all that comes before takes as long as it can. Each call
// on the way is on its last attempt if `is_late`, and otherwise on its first.
pub spec fn left_after(found: Analysis, limit: Limit, route: Route, is_late: Bool) -> Int {
  claim result >= run_out

  :down(above, from, index) = route else return limit.nanos

  // A timeout starts again with each attempt.
  if above is :start and limit.setting is :timeout { return limit.nanos }
  left_for_part(found, from, index, left_after(found, limit, above, is_late), is_late)
}

// What's left when part number `index` starts, if `left` was left when the step at `at` did.
pub spec fn left_for_part(found: Analysis, at: Int, index: Int, left: Int, is_late: Bool) -> Int {
  claim left < run_out or run_out <= result <= left

  if not 0 <= at < found.system.steps.size { return left }
  step = found.system.steps[at]
  match step.kind {
    :parallel | :work(_) => left
    :call(_, policy) => {
      if not is_late or policy.attempts == 1 { return left }
      :at_most(each) = attempt_bound(found, at) else return run_out
      max(left - (policy.attempts - 1) * each - paused(policy.pauses, policy.attempts), run_out)
    }
    :service(_) | :sequence => {
      if not 0 < index <= step.parts.size { return left }
      :at_most(wait) = found.timings[step.parts[index - 1]].wait else return run_out
      max(left_for_part(found, at, index - 1, left, is_late) - wait, run_out)
    }
  }
}

// How long one attempt of the call at `at` can take.
pub spec fn attempt_bound(found: Analysis, at: Int) -> Bound {
  step = found.system.steps.get(at) else return :unlimited
  :call(_, policy) = step.kind else return :unlimited
  shorter(found.timings[step.parts[0]].wait, policy.timeout)
}

// Whether the call at `at` has this attempt, and can end it more than `left` after the call starts.
pub spec fn overruns(found: Analysis, at: Int, attempt: Int, left: Int) -> Bool {
  step = found.system.steps.get(at) else return false
  :call(_, policy) = step.kind else return false
  1 <= attempt <= policy.attempts and match attempt_bound(found, at) {
    :at_most(each) => attempt * each + paused(policy.pauses, attempt) > left
    :unlimited => true
  }
}

// Whether the attempt overruns what's left of some limit, by some route.
pub spec fn can_overrun(found: Analysis, at: Int, attempt: Int, is_late: Bool) -> Bool {
  any descent: Descent {
    descends_to(found, descent, at)
      and overruns(found, at, attempt, left_after(found, descent.limit, descent.route, is_late))
  }
}
