// Finds the retries that a timeout or a deadline above them could cut off.
part proofs/remainders, proofs/cutoffs

import ./analysis { Analysis, part_is_reached }
import ./durations { Bound, Nanos, shorter }
import ./limit { Limit, deadline_of, timeout_of }
import ./policy { Attempts, Policy, more_attempts_take_longer, paused }
import ./routes { Route, comes_from, leads_to }
import ./runs { Loss, Run, can_be_lost, can_happen, ends_after, is_within, start_of, waited }
import ./time_left {
  Descent, attempt_bound, can_overrun, descends_to, left_after, left_for_part, overruns, run_out,
}

// The least that can be left of a limit when a step starts. It's none if it can have run out.
pub data Remainder { limit: Limit, left: Nanos? }

// The call at `at` could lose attempt number `first`, and all that follow it.
pub data Cutoff {
  at: Size,
  first: Attempts,
  remainder: Remainder,
  needs_late_start: Bool,  // It only happens while one of the callers above is retrying.
}

pub fn find(found: Analysis) -> List<Cutoff> {
  // However the request goes, a retry that's unfinished when a limit ends is among those named.
  claim every loss: Loss {
    if loss.attempt >= 2 and can_be_lost(found.system.steps, found.start, loss) {
      is_named(result, loss.call, loss.attempt, may_be_late: true)
    }
  } by {
    a_loss_is_an_overrun(found, loss)
  }

  // Each retry that can overrun what's left of a limit is named. It isn't put down to a caller's
  // retry if it can happen without one.
  claim every at in 0..found.system.steps.size { names_every_overrun(found, at, result) }

  claim every cutoff in result { is_true_of(found, cutoff) }

  early = remainders(found, is_late: false)
  late = remainders(found, is_late: true)
  reached = found.reached_steps()
  var cutoffs = List<Cutoff>()
  for index, at in reached {
    invariant every done in reached[..index] { names_every_overrun(found, done, cutoffs) }

    cutoffs.append(cutoffs_at(found, at, early[at], late[at]))
  }

  proof only_reached_steps_overrun(found, cutoffs)
  cutoffs
}

// The first kind of finding points to the limit that a call doesn't fit in. The second would
// bury it, since a deadline that ends during a caller's retry cuts off everything below. So that's
// only added where it loses more retries.
fn cutoffs_at(found: Analysis, at: Size, early: Remainder?, late: Remainder?) -> List<Cutoff> {
  proved require at < found.system.steps.size
  proved require is_least(found, at, early, is_late: false),
    is_least(found, at, late, is_late: true)

  claim names_every_overrun(found, at, result)
  claim every cutoff in result { is_true_of(found, cutoff) }

  var cutoffs = List<Cutoff>()
  :call(_, policy) = found.system.steps[at].kind else return cutoffs
  var last_safe = policy.attempts
  for (start, needs_late_start) in [(early, false), (late, true)] {
    remainder = start else continue
    first = first_cut_off(policy, attempt_time(found, at, policy), remainder.left) else continue
    first_retry = max(first, 2)
    if first_retry <= last_safe {
      cutoffs.push(Cutoff { at, first, remainder, needs_late_start })
      last_safe = first_retry - 1
    }
  }

  cutoffs
}

fn attempt_time(found: Analysis, call: Size, policy: Policy) -> Bound {
  shorter(found.timings[found.system.steps[call].parts[0]].wait, policy.timeout)
}

// The least remainder that each step can start with, counting its own deadline, or none if there's
// no limit. Every call above it is on its last attempt if `is_late`, and otherwise on its first.
fn remainders(found: Analysis, is_late: Bool) -> List<Remainder?> {
  claim result.size == found.system.steps.size
  claim every at, remainder in result {
    found.reaches[at] is none or is_least(found, at, remainder, is_late)
  }

  var all = found.system.steps.map(step => fresh(deadline_of(step)))
  proof own_deadlines_are_least(found, all, is_late)
  for at in reverse 0..found.system.steps.size {
    // Every route through the steps that are done has been allowed for.
    invariant are_least_from(found, all, is_late, at)

    if found.reaches[at] is none {
      proof unreached_hands_nothing_down(found, at, all, is_late)
      continue
    }

    spec before = all
    hand_down(found, at, is_late, edit all)
    proof one_more_is_least(found, at, is_late, before, all)
  }

  all
}

// Lowers the remainder of each of the step's parts to what the step can leave it.
fn hand_down(found: Analysis, at: Size, is_late: Bool, edit all: List<Remainder?>) {
  require at < all.size, all.size == found.system.steps.size

  claim is_handed_down(
    found,
    at,
    (old all)[at],
    is_late,
    found.system.steps[at].parts.size,
    old all,
    all,
  )

  step = found.system.steps[at]
  var remainder = all[at]
  if step.kind is :call(_, policy) {
    if is_late {
      remainder = spend(remainder, last_start(policy, attempt_time(found, at, policy)))
    }

    remainder = tighter(remainder, fresh(timeout_of(step)))
  }

  for index, part in step.parts {
    invariant is_handed_down(found, at, (old all)[at], is_late, index, old all, all)
    invariant index == step.parts.size
      or is_low_enough(found, at, index, (old all)[at], is_late, remainder)
    invariant index == step.parts.size
      or remainder is none
      or is_handed(found, at, index, (old all)[at], is_late, remainder)

    all[part] = tighter(all[part], remainder)
    if step.kind is not :parallel { remainder = spend(remainder, found.timings[part].wait) }
  }
}

fn fresh(limit: Limit?) -> Remainder? {
  limit.map(known => Remainder { limit: known, left: known.nanos })
}

fn spend(remainder: Remainder?, time: Bound) -> Remainder? {
  before = try remainder
  left = match (before.left, time) {
    (some(nanos), :at_most(spent)) => Nanos.of(nanos - spent)
    (none, _) | (_, :unlimited) => none
  }

  Remainder { limit: before.limit, left }
}

fn tighter(a: Remainder?, b: Remainder?) -> Remainder? {
  first = a else return b
  second = b else return a
  first_left = first.left else return a
  second_left = second.left else return b
  if first_left <= second_left { a } else { b }
}

// How long after the start of a call its last attempt can begin.
fn last_start(policy: Policy, each: Bound) -> Bound {
  if policy.attempts == 1 { return :at_most(0) }
  :at_most(nanos) = each else return :unlimited
  start = policy.time_through(policy.attempts, nanos) - i128(nanos)
  :at_most(Nanos.of(start) else panic("the call's total fits"))
}

fn first_cut_off(policy: Policy, each: Bound, left: Nanos?) -> Attempts? {
  (:at_most(nanos), some(time)) = (each, left) else return 1
  policy.first_to_overrun(nanos, time)
}

pub spec fn time_in(remainder: Remainder) -> Int {
  if remainder.left is some(nanos) { nanos } else { run_out }
}

spec fn leaves_at_most(remainder: Remainder?, time: Int) -> Bool {
  remainder is some(known) and time_in(known) <= time
}

// No route from any limit leaves the step less time than this, and some route leaves just this.
spec fn is_least(found: Analysis, at: Int, remainder: Remainder?, is_late: Bool) -> Bool {
  (every descent: Descent {
    if descends_to(found, descent, at) {
      leaves_at_most(remainder, left_after(found, descent.limit, descent.route, is_late))
    }
  }) and if remainder is some(known) { can_be_left(found, at, known, is_late) } else { true }
}

// Whether some route from the remainder's limit to the step at `at` leaves just that much of it.
pub spec fn can_be_left(found: Analysis, at: Int, remainder: Remainder, is_late: Bool) -> Bool {
  any descent: Descent {
    descent.limit == remainder.limit
      and descends_to(found, descent, at)
      and left_after(found, descent.limit, descent.route, is_late) == time_in(remainder)
  }
}

spec fn names_every_overrun(found: Analysis, at: Int, cutoffs: [Cutoff]) -> Bool {
  every retry: Attempts {
    retry == 1
      or ((not can_overrun(found, at, retry, is_late: true)
          or is_named(cutoffs, at, retry, may_be_late: true))
        and (not can_overrun(found, at, retry, is_late: false)
          or is_named(cutoffs, at, retry, may_be_late: false)))
  }
}

pub spec fn is_named(cutoffs: [Cutoff], at: Int, retry: Int, may_be_late: Bool) -> Bool {
  any cutoff in cutoffs {
    cutoff.at == at and cutoff.first <= retry and (may_be_late or not cutoff.needs_late_start)
  }
}

// The cutoff has the least time that its call can be left, and just the attempts that overrun it.
// There's a retry among them, and if that's put down to a caller's retry, it's safe without one.
pub spec fn is_true_of(found: Analysis, cutoff: Cutoff) -> Bool {
  step = found.system.steps.get(cutoff.at) else return false
  :call(_, policy) = step.kind else return false
  first_retry = max(cutoff.first, 2)
  is_least(found, cutoff.at, cutoff.remainder, cutoff.needs_late_start)
    and (every attempt in 1..=policy.attempts {
      overruns(found, cutoff.at, attempt, time_in(cutoff.remainder)) == (attempt >= cutoff.first)
    })
    and first_retry <= policy.attempts
    and not (cutoff.needs_late_start and can_overrun(found, cutoff.at, first_retry, is_late: false))
}
