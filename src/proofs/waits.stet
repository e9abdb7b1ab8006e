// Why waits that follow the rule are never too short or too long: by induction, from a step's parts
// to the step.
part of waits

proof fn no_run_takes_longer(system: Topology, timings: [Timing], at: Int, run: Run) {
  require follows_rule(system.steps, timings), 0 <= at < timings.size
  decreases at

  claim if can_happen(system.steps, at, run) { is_within(run.took, timings[at].wait) }

  if not can_happen(system.steps, at, run) { return }
  step = system.steps[at]
  waits = waits_of(step.parts, timings)
  match step.kind {
    :work(_) => {}
    :call(_, policy) => {
      prove every attempt in run.parts { is_within(attempt.took, waits[0]) } by {
        no_run_takes_longer(system, timings, step.parts[0], attempt)
      }

      if shorter(waits[0], policy.timeout) is :at_most(each) {
        attempts_fit(run.parts, policy.timeout, each)

        // A run may stop retrying early, and that can only shorten it.
        more_attempts_take_longer(policy.pauses, each, run.parts.size, policy.attempts)
      }
    }
    :service(_) | :sequence | :parallel => if step.parts.size > 0 {
      prove every i in 0..waits.size { is_within(run.parts[i].took, waits[i]) } by {
        no_run_takes_longer(system, timings, step.parts[i], run.parts[i])
      }

      if not waits.has(:unlimited) { sequence_fits(run.parts, waits) }
    }
  }
}

proof fn attempts_fit(attempts: [Run], timeout: Bound, each: Nanos) {
  require every attempt in attempts { waited(attempt.took, timeout) <= each }

  claim attempts.sum(attempt => waited(attempt.took, timeout)) <= attempts.size * each

  if attempts.size > 0 { attempts_fit(attempts[..attempts.size - 1], timeout, each) }
}

proof fn sequence_fits(parts: [Run], waits: [Bound]) {
  require parts.size == waits.size
  require every i in 0..waits.size { parts[i].took <= nanos_in(waits[i]) }

  claim parts.sum(part => part.took) <= waits.sum(nanos_in)

  if parts.size > 0 {
    sequence_fits(parts[..parts.size - 1], waits[..waits.size - 1])
  }
}

// A run that takes `time`, in which every attempt is made, and each part takes that long too if its
// own wait allows.
spec fn run_lasting(system: Topology, timings: [Timing], at: Int, time: Int) -> Run {
  require 0 <= at < system.steps.size, timings.size == system.steps.size
  decreases (at, 1, 0)
  claim result.took == time

  step = system.steps[at]
  parts = first_runs(system, timings, at, time, step.parts.size)
  if step.kind is :call(_, policy) {
    return Run { at, took: time, parts: range_list(0, policy.attempts).map(_ => parts[0]) }
  }

  Run { at, took: time, parts }
}

// The runs of the step's first `count` parts.
spec fn first_runs(system: Topology, timings: [Timing], at: Int, time: Int, count: Int) -> [Run] {
  require 0 <= at < system.steps.size, timings.size == system.steps.size
  require 0 <= count <= system.steps[at].parts.size
  decreases (at, 0, count)
  claim result.size == count

  if count == 0 { return [] }
  part = system.steps[at].parts[count - 1]
  first_runs(system, timings, at, time, count - 1)
    + [run_lasting(system, timings, part, waited(time, timings[part].wait))]
}

proof fn each_first_run(system: Topology, timings: [Timing], at: Int, time: Int, count: Int) {
  require 0 <= at < system.steps.size, timings.size == system.steps.size
  require 0 <= count <= system.steps[at].parts.size

  claim every i, part in system.steps[at].parts[..count] {
    first_runs(system, timings, at, time, count)[i]
      == run_lasting(system, timings, part, waited(time, timings[part].wait))
  }

  if count > 0 { each_first_run(system, timings, at, time, count - 1) }
}

proof fn some_run_takes_as_long(system: Topology, timings: [Timing], at: Int, time: Int) {
  require follows_rule(system.steps, timings), 0 <= at < timings.size
  require time >= 0, is_within(time, timings[at].wait)
  decreases at

  claim can_happen(system.steps, at, run_lasting(system, timings, at, time))

  step = system.steps[at]
  waits = waits_of(step.parts, timings)
  run = run_lasting(system, timings, at, time)
  each_first_run(system, timings, at, time, step.parts.size)
  prove every part in step.parts {
    can_happen(
      system.steps,
      part,
      run_lasting(system, timings, part, waited(time, timings[part].wait)),
    )
  } by {
    some_run_takes_as_long(system, timings, part, waited(time, timings[part].wait))
  }

  if step.kind is :service(_) | :sequence { sequence_fills(run.parts, waits, time) }
}

// Either one part takes the whole time, or each takes its whole wait.
proof fn sequence_fills(parts: [Run], waits: [Bound], time: Int) {
  require parts.size == waits.size, time >= 0
  require every i in 0..waits.size { parts[i].took == waited(time, waits[i]) }

  spec total = parts.sum(part => part.took)
  claim total >= 0
  claim total >= time or (not waits.has(:unlimited) and total == waits.sum(nanos_in))

  if parts.size > 0 {
    sequence_fills(parts[..parts.size - 1], waits[..waits.size - 1], time)
  }
}
