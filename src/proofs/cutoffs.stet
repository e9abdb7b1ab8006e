// Why no retry that can be cut off is left out.
part of cutoffs

proof fn only_reached_steps_overrun(found: Analysis, cutoffs: [Cutoff]) {
  claim every at, reach in found.reaches {
    reach is not none or names_every_overrun(found, at, cutoffs)
  }

  prove every at, reach in found.reaches {
    every descent: Descent {
      if descends_to(found, descent, at) { reach is not none }
    }
  } by {
    stays_reached(found, descent.owner, descent.route, at)
  }
}

proof fn a_loss_is_an_overrun(found: Analysis, loss: Loss) {
  claim if can_be_lost(found.system.steps, found.start, loss) {
    can_overrun(found, loss.call, loss.attempt, is_late: true)
  }

  if not can_be_lost(found.system.steps, found.start, loss) { return }
  route = if loss.limit.setting is :timeout {
    Route.down(:start, loss.owner, 0)
  } else {
    Route.start
  }

  descent = Descent { limit: loss.limit, owner: loss.owner, route }
  overruns_below(found, descent, loss.run, loss.call, loss.attempt, loss.limit.nanos)
}

// Follows the run down to the attempt. At each level, the run has at least as much time as the
// worst case leaves, so an attempt that's late in the run is late in the worst case too.
proof fn overruns_below(
  found: Analysis,
  descent: Descent,
  run: Run,
  call: Int,
  attempt: Int,
  time: Int,
) {
  require descends_to(found, descent, run.at), can_happen(found.system.steps, run.at, run)
  require left_after(found, descent.limit, descent.route, is_late: true) <= max(time, run_out)
  require ends_after(found.system.steps, run, call, attempt, time)
  decreases run.at

  claim can_overrun(found, call, attempt, is_late: true)

  steps = found.system.steps
  step = steps[run.at]
  left = left_after(found, descent.limit, descent.route, is_late: true)
  if run.at == call
      and step.kind is :call(_, policy)
      and 1 <= attempt <= run.parts.size
      and start_of(step, run, attempt - 1) + waited(run.parts[attempt - 1].took, policy.timeout)
        > time {
    attempt_starts_in_time(found, run, attempt - 1)
    prove overruns(found, call, attempt, left)
    return
  }

  prove every index in 0..run.parts.size {
    if ends_after(steps, run.parts[index], call, attempt, time - start_of(step, run, index)) {
      can_overrun(found, call, attempt, is_late: true)
    }
  } by {
    part = if step.kind is :call(_, _) { 0 } else { index }
    below = Descent { ..descent, route: :down(descent.route, run.at, part) }
    part_has_time(found, run, index, left, time)
    overruns_below(found, below, run.parts[index], call, attempt, time - start_of(step, run, index))
  }
}

proof fn part_has_time(found: Analysis, run: Run, index: Int, left: Int, time: Int) {
  require can_happen(found.system.steps, run.at, run), 0 <= index < run.parts.size
  require run_out <= left <= max(time, run_out)
  decreases index

  spec step = found.system.steps[run.at]
  spec part = if step.kind is :call(_, _) { 0 } else { index }
  claim left_for_part(found, run.at, part, left, is_late: true)
    <= max(time - start_of(step, run, index), run_out)

  match step.kind {
    :call(_, policy) => if attempt_bound(found, run.at) is :at_most(each) {
      attempt_starts_in_time(found, run, index)
      more_attempts_take_longer(policy.pauses, each, index + 1, policy.attempts)
    }
    :service(_) | :sequence => if index > 0 {
      part_has_time(found, run, index - 1, left, time)
      prove is_within(run.parts[index - 1].took, found.timings[step.parts[index - 1]].wait)
    }
    :parallel | :work(_) => {}
  }
}

proof fn attempt_starts_in_time(found: Analysis, run: Run, index: Int) {
  require can_happen(found.system.steps, run.at, run), 0 <= index < run.parts.size
  decreases index

  spec step = found.system.steps[run.at]
  claim if step.kind is :call(_, policy) and attempt_bound(found, run.at) is :at_most(each) {
    start_of(step, run, index) <= index * each + paused(policy.pauses, index + 1)
      and waited(run.parts[index].took, policy.timeout) <= each
  }

  if index > 0 { attempt_starts_in_time(found, run, index - 1) }
}
