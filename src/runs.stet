// What the described system can do, for the claims about waits and counts. Nothing here is built
// into the program, and nothing here looks for a worst case.
import ./durations { Bound }
import ./policy { paused }
import ./topology { Step }

// One way that the step at `at` could go: how long it took, and how each part or attempt went.
pub spec data Run { at: Int, took: Int, parts: List<Run> }

pub spec fn can_happen(steps: [Step], at: Int, run: Run) -> Bool {
  if not 0 <= at < steps.size or run.at != at { return false }
  step = steps[at]
  if run.took < 0 or not is_within(run.took, step.deadline) { return false }

  // Any step can end early, as it does when it fails.
  match step.kind {
    :work(time) => run.parts.size == 0 and is_within(run.took, time)
    :service(_) if step.parts.size == 0 => run.parts.size == 0
    :service(_) | :sequence => run.parts.size == step.parts.size
      and (every i in 0..run.parts.size { can_happen(steps, step.parts[i], run.parts[i]) })
      and run.took <= run.parts.sum(part => part.took)
    :parallel => run.parts.size == step.parts.size
      and (every i in 0..run.parts.size { can_happen(steps, step.parts[i], run.parts[i]) })
      and (any part in run.parts { run.took <= part.took })
    :call(_, policy) => run.parts.size <= policy.attempts
      and (every attempt in run.parts { can_happen(steps, step.parts[0], attempt) })
      and run.took
        <= run.parts.sum(attempt => waited(attempt.took, policy.timeout))
          + paused(policy.pauses, run.parts.size)
  }
}

pub spec fn can_take(steps: [Step], at: Int, time: Int) -> Bool {
  any run: Run { can_happen(steps, at, run) and run.took == time }
}

// How many times the step at `at` ran. For a service, that's how many requests landed on it.
pub spec fn times_in(run: Run, at: Int) -> Int {
  (if run.at == at { 1 } else { 0 }) + run.parts.sum(part => times_in(part, at))
}

pub spec fn is_within(took: Int, bound: Bound) -> Bool {
  if bound is :at_most(limit) { took <= limit } else { true }
}

// How long a caller waits for an answer that takes this long.
pub spec fn waited(took: Int, timeout: Bound) -> Int {
  if timeout is :at_most(limit) { min(took, limit) } else { took }
}
