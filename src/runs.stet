// What the described system can do, for the claims about waits, counts and retries. Nothing here is
// built into the program, and nothing here looks for a worst case.
import ./durations { Bound }
import ./limit { Limit }
import ./policy { Attempts, paused }
import ./routes { Route, has_limit, leads_to }
import ./topology { Step }

// One way that the step at `at` could go: how long it took, and how each part or attempt went.
pub spec data Run { at: Int, took: Int, parts: List<Run> }

pub spec fn can_happen(steps: [Step], at: Int, run: Run) -> Bool {
  if not 0 <= at < steps.size or run.at != at { return false }
  step = steps[at]
  if run.took < 0 or not is_within(run.took, step.deadline) { return false }

  // Any step can end early, as it does when it fails.
  match step.kind {
    :work(time) => run.parts.size == 0 and is_within(run.took, time)
    :service(_) if step.parts.size == 0 => run.parts.size == 0
    :service(_) | :sequence => run.parts.size == step.parts.size
      and (every i in 0..run.parts.size { can_happen(steps, step.parts[i], run.parts[i]) })
      and run.took <= run.parts.sum(part => part.took)
    :parallel => run.parts.size == step.parts.size
      and (every i in 0..run.parts.size { can_happen(steps, step.parts[i], run.parts[i]) })
      and (any part in run.parts { run.took <= part.took })
    :call(_, policy) => run.parts.size <= policy.attempts
      and (every attempt in run.parts { can_happen(steps, step.parts[0], attempt) })
      and run.took
        <= run.parts.sum(attempt => waited(attempt.took, policy.timeout))
          + paused(policy.pauses, run.parts.size)
  }
}

// A length of time that, unlike an Int, may be beyond 64 bits.
pub spec data Span { nanos: Int }

pub spec fn can_hang(steps: [Step], at: Int) -> Bool {
  every span: Span { span.nanos < 0 or can_take(steps, at, span.nanos) }
}

pub spec fn can_take(steps: [Step], at: Int, time: Int) -> Bool {
  any run: Run { can_happen(steps, at, run) and run.took == time }
}

// How many times the step at `at` ran. For a service, that's how many requests landed on it.
pub spec fn times_in(run: Run, at: Int) -> Int {
  (if run.at == at { 1 } else { 0 }) + run.parts.sum(part => times_in(part, at))
}

pub spec fn is_within(took: Int, bound: Bound) -> Bool {
  if bound is :at_most(limit) { took <= limit } else { true }
}

// How long a caller waits for an answer that takes this long.
pub spec fn waited(took: Int, timeout: Bound) -> Int {
  if timeout is :at_most(limit) { min(took, limit) } else { took }
}

// Whether, somewhere in the run, that attempt of the call at `call` ends more than `time` after the
// run began. Attempts are counted from 1.
pub spec fn ends_after(steps: [Step], run: Run, call: Int, attempt: Int, time: Int) -> Bool {
  step = steps.get(run.at) else return false
  if run.at == call and step.kind is :call(_, policy) and 1 <= attempt <= run.parts.size {
    took = waited(run.parts[attempt - 1].took, policy.timeout)
    if start_of(step, run, attempt - 1) + took > time { return true }
  }

  any index in 0..run.parts.size {
    ends_after(steps, run.parts[index], call, attempt, time - start_of(step, run, index))
  }
}

// The latest that a part or an attempt can begin, from the beginning of the run. It's counted
// from 0.
pub spec fn start_of(step: Step, run: Run, index: Int) -> Int {
  require 0 <= index <= run.parts.size

  earlier = run.parts[..index]
  match step.kind {
    :parallel | :work(_) => 0
    :service(_) | :sequence => earlier.sum(part => part.took)
    :call(_, policy) => earlier.sum(attempt => waited(attempt.took, policy.timeout))
      + paused(policy.pauses, index + 1)
  }
}

// An account of how an attempt is lost: the request takes `route` to the step at `owner`, which has
// `limit`, and then what that limit covers goes as in `run`.
pub spec data Loss {
  call: Int,
  attempt: Attempts,
  route: Route,
  owner: Int,
  limit: Limit,
  run: Run,
}

// Whether it can go that way, with the attempt not yet finished when the limit ends. This uses
// nothing that the program works out.
pub spec fn can_be_lost(steps: [Step], start: Int, loss: Loss) -> Bool {
  owner = steps.get(loss.owner) else return false
  if not leads_to(steps, start, loss.route, loss.owner) or not has_limit(owner, loss.limit) {
    return false
  }

  covered = if loss.limit.setting is :timeout { owner.parts[0] } else { loss.owner }
  can_happen(steps, covered, loss.run)
    and ends_after(steps, loss.run, loss.call, loss.attempt, loss.limit.nanos)
}
