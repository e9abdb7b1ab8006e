// Why waits that follow the rule are never too short: by induction, from a step's parts to the
// step.
part of waits

proof fn no_run_takes_longer(system: Topology, timings: [Timing], at: Int, run: Run) {
  require follows_rule(system.steps, timings), 0 <= at < timings.size
  decreases at

  claim if can_happen(system.steps, at, run) { is_within(run.took, timings[at].wait) }

  if not can_happen(system.steps, at, run) { return }
  step = system.steps[at]
  waits = waits_of(step.parts, timings)
  match step.kind {
    :work(_) => {}
    :call(_, policy) => {
      prove every attempt in run.parts { is_within(attempt.took, waits[0]) } by {
        no_run_takes_longer(system, timings, step.parts[0], attempt)
      }

      if shorter(waits[0], policy.timeout) is :at_most(each) {
        attempts_fit(run.parts, policy.timeout, each)

        // A run may stop retrying early, and that can only shorten it.
        more_attempts_take_longer(policy.pauses, each, run.parts.size, policy.attempts)
      }
    }
    :service(_) | :sequence | :parallel => if step.parts.size > 0 {
      prove every i in 0..waits.size { is_within(run.parts[i].took, waits[i]) } by {
        no_run_takes_longer(system, timings, step.parts[i], run.parts[i])
      }

      if not waits.has(:unlimited) { sequence_fits(run.parts, waits) }
    }
  }
}

proof fn attempts_fit(attempts: [Run], timeout: Bound, each: Nanos) {
  require every attempt in attempts { waited(attempt.took, timeout) <= each }

  claim attempts.sum(attempt => waited(attempt.took, timeout)) <= attempts.size * each

  if attempts.size > 0 { attempts_fit(attempts[..attempts.size - 1], timeout, each) }
}

proof fn sequence_fits(parts: [Run], waits: [Bound]) {
  require parts.size == waits.size
  require every i in 0..waits.size { parts[i].took <= nanos_in(waits[i]) }

  claim parts.sum(part => part.took) <= waits.sum(nanos_in)

  if parts.size > 0 {
    sequence_fits(parts[..parts.size - 1], waits[..waits.size - 1])
  }
}
