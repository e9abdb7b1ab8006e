// Lowers timeouts and retries until a request fits in a given time.
import ./analysis { Analysis }
import ./cuts { Cut }
import ./durations { Bound, Nanos, millisecond, shorter }
import ./floors { Floor }
import ./policy { Policy }
import ./problem { Problem }
import ./topology { Step, Topology }
import ./waits { in_parallel, in_sequence }

// A step has the same position before and after.
pub type Fit {
  pub readonly target: Nanos,
  pub readonly before: Analysis,
  pub readonly after: Analysis,
}

pub fn of(take before: Analysis, target: Nanos) -> Fit {
  least = floors.of(before.system)
  floors.check(before, least, target)

  // A service that the request never gets to may retry a call that could hang before. That total
  // had no limit, and now it has one that can overflow.
  after = analysis.of(lowered(before, least, target), before.start) catch problem {
    fail Problem { ..problem, message: "{problem.message}, once --fit's changes are made" }
  }

  Fit { target, before, after }
}

fn lowered(before: Analysis, least: [Floor], target: Nanos) -> Topology {
  var draft = Draft { before, floors: least, steps: before.system.steps }

  // A step comes after its parts, so this fits the innermost deadlines first.
  for at, step in before.system.steps {
    if before.reaches[at] is not none { draft.fit(at, step.deadline) }
  }

  // Going backward, a service comes after every call to it, and before its own calls.
  var budgets = List.filled(before.system.steps.size, Bound.unlimited)
  budgets[before.start] = :at_most(target)
  for at in reverse 0..before.system.steps.size {
    if before.reaches[at] is none { continue }
    draft.fit(at, budgets[at])
    if draft.steps[at].kind is :call(_, policy) {
      called = draft.steps[at].parts[0]
      attempt_time = shorter(before.timings[called].wait, policy.timeout)
      budgets[called] = shorter(budgets[called], attempt_time)
    }
  }

  Topology { steps: draft.steps }
}

// The steps, with the cuts that have been made so far.
type Draft { before: read Analysis, floors: [Floor], steps: List<Step> }

// If the step could overrun the budget, cuts all its calls to one share.
fn Draft.fit(edit self, at: Size, budget: Bound) {
  if budget is :at_most(_) and @time_at(at, :unlimited).exceeds(budget) {
    @cut_calls(at, @largest_share(at, budget))
  }
}

const most_milliseconds = Int.max_value() / millisecond

// A binary search, since a larger share never takes less time. A share of 0 leaves no call more
// than its floor, so that fits, except in a service with unknown time, which has no calls to cut.
fn Draft.largest_share(self, at: Size, budget: Bound) -> Bound {
  var low = 0, high = most_milliseconds
  while low < high {
    middle = high - (high - low) / 2
    if @time_at(at, :at_most(middle * millisecond)).exceeds(budget) {
      high = middle - 1
    } else {
      low = middle
    }
  }

  :at_most(low * millisecond)
}

// How long the step could take with its calls cut to the share, and with no help from a deadline. A
// total that overflows is :unlimited, since it overruns any budget.
fn Draft.time_at(self, at: Size, share: Bound) -> Bound {
  step = @steps[at]
  match step.kind {
    :work(time) => time
    :call(_, policy) => @cut_at(at, policy, share).time(policy, @service_wait(at))
    :service(_) | :sequence =>
      in_sequence(step.parts.map(part => @time_at(part, share))) else :unlimited
    :parallel => in_parallel(step.parts.map(part => @time_at(part, share)))
  }
}

fn Draft.cut_calls(edit self, at: Size, share: Bound) {
  if @steps[at].kind is :call(_, policy) {
    cut = @cut_at(at, policy, share)
    apply(cut, edit @steps[at])
  } else {
    for part in @before.system.steps[at].parts { @cut_calls(part, share) }
  }
}

fn apply(cut: Cut, edit call: Step) {
  :call(_, policy) = edit call.kind else panic("only a call is cut")
  if cut.timeout != policy.timeout { call.spelling.has_zero_timeout = false }
  policy.timeout = cut.timeout
  policy.attempts = cut.attempts
}

fn Draft.cut_at(self, call: Size, policy: Policy, share: Bound) -> Cut {
  cuts.to_share(policy, @service_wait(call), @floors[call].time, share)
}

fn Draft.service_wait(self, call: Size) -> Bound { @before.timings[@steps[call].parts[0]].wait }
