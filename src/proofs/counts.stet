// Why the counts are exact, and why no run can exceed them.
part of reach

// The counts once the steps from `done` on have passed theirs down.
spec fn has_counts_from(steps: [Step], start: Int, reaches: [Reach?], done: Int) -> Bool {
  every at, found in reaches { runs_in(found) == runs_from(steps, start, at, done) }
}

// Passing down the step at `at` gives too large a count for that step or one of its parts.
spec fn overflows_from(steps: [Step], at: Int, reaches: [Reach?], line: Int) -> Bool {
  if not 0 <= at < steps.size or reaches.size != steps.size { return false }
  runs = runs_in(reaches[at])
  (steps[at].line == line and runs * attempts_of(steps[at]) > Int.max_value())
    or any part, step in steps {
      step.line == line
        and runs_in(reaches[part]) + runs * runs_per_caller(steps[at], part) > Int.max_value()
    }
}

proof fn overflow_is_real(system: Topology, start: Int, at: Int, reaches: [Reach?]) {
  require 0 <= at < system.steps.size, has_counts_from(system.steps, start, reaches, at + 1)

  claim every line: Int {
    if overflows_from(system.steps, at, reaches, line) {
      has_too_many_on(system.steps, start, line)
    }
  }

  steps = system.steps
  counts_only_grow(steps, start, at, at + 1)
  prove every part, step in steps {
    runs_from(steps, start, part, at) <= most_runs(steps, start, part) * attempts_of(step)
  }
}

proof fn counts_only_grow(steps: [Step], start: Int, at: Int, done: Int) {
  require done >= 0

  claim runs_from(steps, start, at, done) <= most_runs(steps, start, at)

  if done > 0 { counts_only_grow(steps, start, at, done - 1) }
}

proof fn no_run_has_more(system: Topology, run: Run, start: Int, at: Int) {
  require can_happen(system.steps, start, run)
  decreases start

  claim times_in(run, at) <= most_runs(system.steps, start, at)

  steps = system.steps
  step = steps[start]
  splits_at_the_start(system, start, at, 0)
  match step.kind {
    :work(_) => {}
    :call(_, policy) => {
      each = most_runs(steps, step.parts[0], at)
      prove every attempt in run.parts { times_in(attempt, at) <= each } by {
        no_run_has_more(system, attempt, step.parts[0], at)
      }

      attempts_have_no_more(run.parts, at, each)
      prove run.parts.size * each <= policy.attempts * each
    }
    :service(_) | :sequence | :parallel => {
      prove every i, part in step.parts {
        times_in(run.parts[i], at) <= most_runs(steps, part, at)
      } by {
        no_run_has_more(system, run.parts[i], part, at)
      }
    }
  }
}

proof fn attempts_have_no_more(attempts: [Run], at: Int, each: Int) {
  require every attempt in attempts { times_in(attempt, at) <= each }

  claim attempts.sum(attempt => times_in(attempt, at)) <= attempts.size * each

  if attempts.size > 0 {
    attempts_have_no_more(attempts[..attempts.size - 1], at, each)
  }
}

// The count is defined from a step's callers, and a run is built from a step's parts. This joins
// the two: a request to `start` counts as much as its requests to its parts do.
proof fn splits_at_the_start(system: Topology, start: Int, at: Int, done: Int) {
  require 0 <= done <= start < system.steps.size
  decreases start - done

  spec step = system.steps[start]
  claim runs_from(system.steps, start, at, done)
    == (if at == start { 1 } else { 0 })
      + attempts_of(step) * runs_from_each(system.steps, step.parts, at, done)

  steps = system.steps
  if done == start {
    nothing_comes_from_above(steps, start, at, start + 1)
    each_starts_with_itself(steps, step.parts, at, done)
  } else {
    splits_at_the_start(system, start, at, done + 1)
    splits_at_the_start(system, start, done, done + 1)
    each_takes_one_more(steps, step.parts, at, done)
  }
}

// The total for one request to each of `starts`.
spec fn runs_from_each(steps: [Step], starts: [Size], at: Int, done: Int) -> Int {
  last = starts.last() else return 0
  runs_from_each(steps, starts[..starts.size - 1], at, done) + runs_from(steps, last, at, done)
}

proof fn nothing_comes_from_above(steps: [Step], start: Int, at: Int, done: Int) {
  require start < done
  decreases steps.size - done

  claim runs_from(steps, start, at, done) == if at == start { 1 } else { 0 }

  if done < steps.size {
    nothing_comes_from_above(steps, start, at, done + 1)
    nothing_comes_from_above(steps, start, done, done + 1)
  }
}

proof fn each_starts_with_itself(steps: [Step], starts: [Size], at: Int, done: Int) {
  require every start in starts { start < done }

  claim runs_from_each(steps, starts, at, done) == starts.count(part => part == at)

  if starts.last() is some(last) {
    nothing_comes_from_above(steps, last, at, done)
    each_starts_with_itself(steps, starts[..starts.size - 1], at, done)
  }
}

proof fn each_takes_one_more(steps: [Step], starts: [Size], at: Int, done: Int) {
  require 0 <= done < steps.size

  claim runs_from_each(steps, starts, at, done)
    == runs_from_each(steps, starts, at, done + 1)
      + runs_from_each(steps, starts, done, done + 1) * runs_per_caller(steps[done], at)

  if starts.size > 0 {
    each_takes_one_more(steps, starts[..starts.size - 1], at, done)
  }
}
