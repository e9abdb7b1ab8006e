// The worst-case wait for each step, from the limits at and below it.
import ./durations { Bound, Nanos, longer, shorter }
import ./policy { Policy }
import ./problem { Problem }
import ./topology { Step, Topology }

pub data Timing {
  needed: Bound,  // how long the step could take if it had no deadline
  wait: Bound,    // how long it could take with its deadline
}

// Returns a Timing for each of the system's steps.
pub fn worst_cases(system: Topology) -> List<Timing> {
  var timings = List<Timing>()
  for step in system.steps {
    needed = time_needed(step, step.parts.map(part => timings[part].wait)) else fail Problem {
      line: step.line,
      message: "overflow: the waits here add up to more than 292 years, the most that Go can hold",
    }

    timings.push(Timing { needed, wait: shorter(needed, step.deadline) })
  }

  timings
}

// `waits` has the wait for each of the step's parts. Returns none if the total overflows.
fn time_needed(step: Step, waits: [Bound]) -> Bound? {
  require waits.size == step.parts.size

  match step.kind {
    :work(time) => time
    :service(_) if waits.is_empty() => :unlimited  // Nothing is known of it, so it may hang.
    :service(_) | :sequence => in_sequence(waits)
    :parallel => in_parallel(waits)
    :call(_, policy) => with_retries(policy, waits[0])
  }
}

fn in_sequence(waits: [Bound]) -> Bound? {
  var total: i128 = 0
  for wait in waits {
    :at_most(nanos) = wait else return :unlimited
    total += i128(nanos)
  }

  :at_most(try Nanos.of(total))
}

fn in_parallel(waits: [Bound]) -> Bound {
  var longest = Bound.at_most(0)
  for wait in waits { longest = longer(longest, wait) }
  longest
}

// At worst, every attempt fails at the last moment that it can.
fn with_retries(policy: Policy, service_wait: Bound) -> Bound? {
  :at_most(each) = shorter(service_wait, policy.timeout) else return :unlimited
  :at_most(try Nanos.of(policy.time_through(policy.attempts, each)))
}
