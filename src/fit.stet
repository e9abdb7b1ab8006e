// Lowers timeouts and retries until a request fits in a given time.
import ./analysis { Analysis }
import ./blame { GiveUp, gives_up_first }
import ./cutoffs
import ./cuts { Cut, Rounding, no_rounding }
import ./durations { Bound, Nanos, millisecond, shorter }
import ./floors { Floor, are_exact, floor_of, holds_unknown_time }
import ./policy { Policy }
import ./problem { Problem }
import ./refusals { is_first_obstacle, is_unfittable }
import ./runs { Loss, Run, can_be_lost, can_happen }
import ./statement { Spelling }
import ./topology { Step, Topology }
import ./waits { in_parallel, in_sequence }

// A step has the same position before and after.
pub type Fit {
  pub readonly target: Nanos,
  pub readonly rounding: Rounding,
  pub readonly before: Analysis,
  pub readonly after: Analysis,
}
  claim @after.start == @before.start
  claim are_only_lowered(@before.system.steps, @after.system.steps)
  claim are_round(@before.system.steps, @after.system.steps, @rounding)
  claim keeps_promises(@after, @target)

pub fn of(take before: Analysis, target: Nanos, rounding: Rounding = no_rounding) -> Fit {
  claim if succeeds {
    result.before == old before and result.target == target and result.rounding == rounding
  }

  // Nothing is refused but the first line that's an obstacle, or an overflow after the changes.
  claim if fails Problem(problem) {
    is_first_obstacle(old before, target, problem.line) or analysis.of failed _
  }

  claim if succeeds {
    every at in 0..(old before).system.steps.size { not is_unfittable(old before, target, at) }
  }

  least = floors.of(before.system)
  refusals.check(before, least, target)

  // A service that the request never gets to may retry a call that could hang before. That total
  // had no limit, and now it has one that can overflow.
  after = analysis.of(lowered(before, least, target, rounding), before.start) catch problem {
    fail Problem { ..problem, message: "{problem.message}, once --fit's changes are made" }
  }

  if not is_fitted(after, target) { panic("the changes make the request fit") }
  Fit { target, rounding, before, after }
}

// Checks the answer with the report's own figures, so the promises don't rest on how it was found.
fn is_fitted(found: Analysis, target: Nanos) -> Bool {
  claim if result { keeps_promises(found, target) }

  least = floors.of(found.system)
  not found.timings[found.start].wait.exceeds(:at_most(target))
    and cutoffs.find(found).is_empty()
    and blame.give_ups(found).all(give_up => least[awaited(found, give_up)].has_unknown_time)
}

// A timeout waits for the service that's called, and a deadline for its own step.
fn awaited(found: Analysis, give_up: GiveUp) -> Size {
  if give_up.limit.setting is :timeout {
    found.system.steps[give_up.at].parts[0]
  } else {
    give_up.at
  }
}

fn lowered(before: Analysis, least: [Floor], target: Nanos, rounding: Rounding) -> Topology {
  proved require are_exact(before.system.steps, least)

  claim are_only_lowered(before.system.steps, result.steps)
  claim are_round(before.system.steps, result.steps, rounding)

  var draft = Draft { before, floors: least, rounding, steps: before.system.steps }

  // A step comes after its parts, so this fits the innermost deadlines first.
  for at, step in before.system.steps {
    if before.reaches[at] is not none { draft.fit(at, step.deadline) }
  }

  // Going backward, a service comes after every call to it, and before its own calls.
  var budgets = List.filled(before.system.steps.size, Bound.unlimited)
  budgets[before.start] = :at_most(target)
  for at in reverse 0..before.system.steps.size {
    if before.reaches[at] is none { continue }
    draft.fit(at, budgets[at])
    if draft.steps[at].kind is :call(_, policy) {
      called = draft.steps[at].parts[0]
      attempt_time = shorter(before.timings[called].wait, policy.timeout)
      budgets[called] = shorter(budgets[called], attempt_time)
    }
  }

  Topology { steps: draft.steps }
}

// The steps, with the cuts that have been made so far.
type Draft { before: read Analysis, floors: [Floor], rounding: Rounding, steps: List<Step> }
  claim are_exact(@before.system.steps, @floors)
  claim are_only_lowered(@before.system.steps, @steps)
  claim are_round(@before.system.steps, @steps, @rounding)

// If the step could overrun the budget, cuts all its calls to one share.
fn Draft.fit(edit self, at: Size, budget: Bound) {
  if budget is :at_most(_) and @time_at(at, :unlimited).exceeds(budget) {
    @cut_calls(at, @largest_share(at, budget))
  }
}

const most_milliseconds = Int.max_value() / millisecond

// A binary search, since a larger share never takes less time. A share of 0 leaves no call more
// than its floor, so that fits, except in a service with unknown time, which has no calls to cut.
fn Draft.largest_share(self, at: Size, budget: Bound) -> Bound {
  var low = 0, high = most_milliseconds
  while low < high {
    middle = high - (high - low) / 2
    if @time_at(at, :at_most(middle * millisecond)).exceeds(budget) {
      high = middle - 1
    } else {
      low = middle
    }
  }

  :at_most(low * millisecond)
}

// How long the step could take with its calls cut to the share, and with no help from a deadline. A
// total that overflows is :unlimited, since it overruns any budget.
fn Draft.time_at(self, at: Size, share: Bound) -> Bound {
  step = @steps[at]
  match step.kind {
    :work(time) => time
    :call(_, policy) => @cut_at(at, policy, share).time(policy, @service_wait(at))
    :service(_) | :sequence =>
      in_sequence(step.parts.map(part => @time_at(part, share))) else :unlimited
    :parallel => in_parallel(step.parts.map(part => @time_at(part, share)))
  }
}

// Rounding comes after the share is chosen, so the time that it frees is only used by later cuts.
fn Draft.cut_calls(edit self, at: Size, share: Bound) {
  if @steps[at].kind is :call(_, policy) {
    cut = @cut_at(at, policy, share).rounded(policy, @floors[at].time, @rounding)
    apply(cut, edit @steps[at])
  } else {
    for part in @before.system.steps[at].parts { @cut_calls(part, share) }
  }
}

fn apply(cut: Cut, edit call: Step) {
  :call(_, policy) = edit call.kind else panic("only a call is cut")
  if cut.timeout != policy.timeout { call.spelling.has_zero_timeout = false }
  policy.timeout = cut.timeout
  policy.attempts = cut.attempts
}

fn Draft.cut_at(self, call: Size, policy: Policy, share: Bound) -> Cut {
  cuts.to_share(policy, @service_wait(call), @floors[call].time, share)
}

fn Draft.service_wait(self, call: Size) -> Bound { @before.timings[@steps[call].parts[0]].wait }

// However the request goes, it ends in time, no retry is unfinished when a limit ends, and a caller
// only gives up first on unknown time.
pub spec fn keeps_promises(found: Analysis, target: Int) -> Bool {
  steps = found.system.steps
  (every run: Run {
    if can_happen(steps, found.start, run) { run.took <= target }
  })
    and (every loss: Loss {
      loss.attempt == 1 or not can_be_lost(steps, found.start, loss)
    })
    and every give_up: GiveUp {
      if gives_up_first(found, give_up) {
        holds_unknown_time(steps, match give_up.limit.setting {
          :timeout => steps[give_up.at].parts[0]
          :deadline => give_up.at
        })
      }
    }
}

pub spec fn are_only_lowered(before: [Step], after: [Step]) -> Bool {
  after.size == before.size
    and every at, step in before { is_only_lowered(step, after[at], floor_of(before, at)) }
}

// Only a call's timeout and attempts may differ. Neither goes up, and a timeout that's lowered is
// above 0, is at least the floor, and is no longer noted as a 0.
spec fn is_only_lowered(before: Step, after: Step, floor: Int) -> Bool {
  :call(name, was) = before.kind else return after == before
  :call(new_name, now) = after.kind else return false
  is_kept = now.timeout == was.timeout
  new_name == name
    and now.pauses == was.pauses
    and now.needs == was.needs
    and after.line == before.line
    and after.deadline == before.deadline
    and after.service == before.service
    and after.depth == before.depth
    and after.parts == before.parts
    and after.spelling == Spelling {
      ..before.spelling,
      has_zero_timeout: is_kept and before.spelling.has_zero_timeout,
    }
    and now.attempts <= was.attempts
    and (is_kept
      or (now.timeout is :at_most(nanos)
        and nanos > 0
        and nanos >= floor
        and was.timeout.exceeds(now.timeout)))
}

// Each timeout that has changed is a whole multiple, unless the one below is under its floor.
pub spec fn are_round(before: [Step], after: [Step], rounding: Rounding) -> Bool {
  after.size == before.size
    and every at, step in before { is_round(step, after[at], floor_of(before, at), rounding) }
}

spec fn is_round(before: Step, after: Step, floor: Int, rounding: Rounding) -> Bool {
  (:call(_, was), :call(_, now)) = (before.kind, after.kind) else return true
  now.timeout == was.timeout
    or (now.timeout is :at_most(nanos)
      and (nanos % rounding == 0 or nanos - nanos % rounding < floor))
}
