// The worst-case wait for each step, from the limits at and below it.
part proofs/waits

import ./durations { Bound, Nanos, longer, shorter }
import ./policy { Policy, more_attempts_take_longer, paused }
import ./problem { Problem }
import ./runs { Run, Span, can_hang, can_happen, can_take, is_within, waited }
import ./topology { Step, Topology }

pub data Timing {
  needed: Bound,  // how long the step could take if it had no deadline
  wait: Bound,    // how long it could take with its deadline
}

// Returns a Timing for each of the system's steps.
pub fn worst_cases(system: Topology) -> List<Timing> {
  claim if succeeds { is_never_too_short(system.steps, result) }
  claim if succeeds { is_never_too_long(system.steps, result) }

  // Each wait is exactly what the rule gives.
  claim if succeeds { follows_rule(system.steps, result) }

  // It only refuses a total that doesn't fit, and it names that total's line.
  claim if fails Problem(problem) { overflows_on(system.steps, problem.line) }

  var timings = List<Timing>()
  for at, step in system.steps {
    invariant follows_rule(system.steps[..at], timings)

    needed = time_needed(step, step.parts.map(part => timings[part].wait)) else fail Problem {
      line: step.line,
      message: "overflow: the waits here add up to more than 292 years, the most that Go can hold",
    }

    timings.push(Timing { needed, wait: shorter(needed, step.deadline) })
  }

  prove every at in 0..timings.size {
    every run: Run {
      if can_happen(system.steps, at, run) { is_within(run.took, timings[at].wait) }
    }
  } by {
    no_run_takes_longer(system, timings, at, run)
  }

  prove every at in 0..timings.size {
    every span: Span {
      if span.nanos >= 0 and is_within(span.nanos, timings[at].wait) {
        can_take(system.steps, at, span.nanos)
      }
    }
  } by {
    some_run_takes_as_long(system, timings, at, span.nanos)
  }

  timings
}

// `waits` has the wait for each of the step's parts. Returns none if the total overflows.
fn time_needed(step: Step, waits: [Bound]) -> Bound? {
  require waits.size == step.parts.size

  claim is_worst_case(step, waits, result)

  match step.kind {
    :work(time) => time
    :service(_) if waits.is_empty() => :unlimited  // Nothing is known of it, so it may hang.
    :service(_) | :sequence => in_sequence(waits)
    :parallel => in_parallel(waits)
    :call(_, policy) => with_retries(policy, waits[0])
  }
}

pub fn in_sequence(waits: [Bound]) -> Bound? {
  claim if waits.has(:unlimited) {
    result == :unlimited
  } else {
    is_checked(result, waits.sum(nanos_in))
  }

  var total: i128 = 0
  for wait in waits {
    :at_most(nanos) = wait else return :unlimited
    total += i128(nanos)
  }

  :at_most(try Nanos.of(total))
}

pub fn in_parallel(waits: [Bound]) -> Bound {
  claim every wait in waits { not wait.exceeds(result) }
  claim waits.has(result) or result == :at_most(0)

  var longest = Bound.at_most(0)
  for wait in waits { longest = longer(longest, wait) }
  longest
}

// At worst, every attempt fails at the last moment that it can.
fn with_retries(policy: Policy, service_wait: Bound) -> Bound? {
  claim match shorter(service_wait, policy.timeout) {
    :at_most(each) =>
      is_checked(result, policy.attempts * each + paused(policy.pauses, policy.attempts))
    :unlimited => result == :unlimited
  }

  :at_most(each) = shorter(service_wait, policy.timeout) else return :unlimited
  :at_most(try Nanos.of(policy.time_through(policy.attempts, each)))
}

// However a step runs, it ends within the wait that's given for it.
pub spec fn is_never_too_short(steps: [Step], timings: [Timing]) -> Bool {
  every at, timing in timings {
    every run: Run {
      if can_happen(steps, at, run) { is_within(run.took, timing.wait) }
    }
  }
}

// A step can really take any time up to its wait, or any time at all if it has no limit.
pub spec fn is_never_too_long(steps: [Step], timings: [Timing]) -> Bool {
  every at, timing in timings {
    every span: Span {
      if span.nanos >= 0 and is_within(span.nanos, timing.wait) { can_take(steps, at, span.nanos) }
    }
  }
}

pub proof fn only_unlimited_can_hang(steps: [Step], timings: [Timing], at: Int) {
  require is_never_too_short(steps, timings), is_never_too_long(steps, timings)

  claim if timings.get(at) is some(timing) { can_hang(steps, at) == (timing.wait is :unlimited) }

  if timings.get(at) is some(timing) and timing.wait is :at_most(nanos) {
    too_long = Span { nanos: nanos + 1 }
    prove not can_take(steps, at, too_long.nanos)
  }
}

pub spec fn nanos_in(bound: Bound) -> Int {
  if bound is :at_most(nanos) { nanos } else { 0 }
}

// The answer is the exact total, and it's none only if that doesn't fit.
spec fn is_checked(answer: Bound?, total: Int) -> Bool {
  if total > Int.max_value() {
    answer is none
  } else {
    answer is some(:at_most(nanos)) and nanos == total
  }
}

// `needed` is none for a total that doesn't fit.
spec fn is_worst_case(step: Step, waits: [Bound], needed: Bound?) -> Bool {
  match step.kind {
    :work(time) => needed == time
    :service(_) if waits.size == 0 => needed == :unlimited
    :service(_) | :sequence => if waits.has(:unlimited) {
      needed == :unlimited
    } else {
      is_checked(needed, waits.sum(nanos_in))
    }
    :parallel => needed is some(longest)
      and (every wait in waits { not wait.exceeds(longest) })
      and (waits.has(longest) or longest == :at_most(0))
    :call(_, policy) => waits.size == 1 and match shorter(waits[0], policy.timeout) {
      :at_most(each) =>
        is_checked(needed, policy.attempts * each + paused(policy.pauses, policy.attempts))
      :unlimited => needed == :unlimited
    }
  }
}

spec fn waits_of(parts: [Size], timings: [Timing]) -> [Bound] {
  parts.map(part => if part < timings.size { timings[part].wait } else { Bound.unlimited })
}

pub spec fn follows_rule(steps: [Step], timings: [Timing]) -> Bool {
  timings.size == steps.size and every at, step in steps {
    is_worst_case(step, waits_of(step.parts, timings), timings[at].needed)
      and timings[at].wait == shorter(timings[at].needed, step.deadline)
  }
}

// Every step before the one on this line has its exact wait, and those give it too large a total.
pub spec fn overflows_on(steps: [Step], line: Int) -> Bool {
  any earlier: List<Timing> {
    earlier.size < steps.size
      and follows_rule(steps[..earlier.size], earlier)
      and steps[earlier.size].line == line
      and is_worst_case(steps[earlier.size], waits_of(steps[earlier.size].parts, earlier), none)
  }
}
