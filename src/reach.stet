// What one request means for each step below it: how often it runs, and how long anyone waits.
part proofs/counts, proofs/reach

import ./limit { Limit, tightest_under }
import ./problem { Problem }
import ./routes { Route, calls_on, comes_from, gives_up_within, is_tightest, leads_to, passes }
import ./runs { Run, can_happen, times_in }
import ./topology { Step, Topology }

pub type Count = Int where 0 <= it

pub data Reach {
  runs: Count,  // The most times that the step can run. For a service, those are its requests.
  hops: Int,    // the number of calls on the longest path to it

  // The limit above the step that ends the wait for it, on the path with the most patient callers.
  // It's none if any path has no limit.
  cap: Limit?,
}

// Returns a Reach for each of the system's steps, or none for a step that the request never gets
// to. Deadlines don't lower the counts, since work may go on after its caller has given up.
pub fn from_start(system: Topology, start: Size) -> List<Reach?> {
  claim if succeeds { is_never_too_few(system.steps, start, result) }

  // Each count is exact, so none has wrapped or been clamped.
  claim if succeeds { has_exact_counts(system.steps, start, result) }

  // It only refuses a count that doesn't fit, and it names that count's line.
  claim if fails Problem(problem) { has_too_many_on(system.steps, start, problem.line) }

  // Each depth and each cap is the worst of all the routes from the start to its step.
  claim if succeeds { sums_up_routes(system.steps, start, result) }

  var reaches = List<Reach?>.filled(system.steps.size, none)
  reaches[start] = Reach { runs: 1, hops: 0, cap: none }
  proof the_start_is_summed_up(system.steps, start, reaches)
  for at in reverse 0..system.steps.size {
    // Every route through the steps that are done has been summed up.
    invariant sums_up_routes_from(system.steps, start, reaches, at)
    invariant has_counts_from(system.steps, start, reaches, at)

    spec before = reaches
    proof overflow_is_real(system, start, at, reaches)
    pass_down(system, at, edit reaches)
    proof one_more_is_summed_up(system, start, at, before, reaches)
  }

  prove every at in 0..reaches.size {
    every run: Run {
      if can_happen(system.steps, start, run) { times_in(run, at) <= runs_in(reaches[at]) }
    }
  } by {
    no_run_has_more(system, run, start, at)
  }

  reaches
}

// Adds the step at `at` to the callers of each of its parts.
fn pass_down(system: Topology, at: Size, edit reaches: List<Reach?>) {
  require reaches.size == system.steps.size

  claim if succeeds { is_passed_down(system.steps[at], at, old reaches, reaches) }
  claim if fails Problem(problem) { overflows_from(system.steps, at, old reaches, problem.line) }

  step = system.steps[at]
  reach = reaches[at] else return
  passed = passed_down(step, reach) else fail Problem {
    line: step.line,
    message: "overflow: with the retries above it, this call makes too many requests to count",
  }

  for index, part in step.parts {
    invariant every other in 0..reaches.size {
      is_combined(
        (old reaches)[other],
        passed,
        step.parts[..index].count(each => each == other),
        reaches[other],
      )
    }

    reaches[part] = combined(reaches[part], passed) else fail Problem {
      line: system.steps[part].line,
      message: "overflow: this service's callers make too many requests to count",
    }
  }
}

// What each of a step's parts gets from it. Returns none if the count overflows.
fn passed_down(step: Step, reach: Reach) -> Reach? {
  cap = tightest_under(step, reach.cap)
  :call(_, policy) = step.kind else return Reach { ..reach, cap }
  Reach { runs: try reach.runs.checked_mul(policy.attempts), hops: reach.hops + 1, cap }
}

// Adds one more caller of a service. Returns none if the count overflows.
fn combined(earlier: Reach?, added: Reach) -> Reach? {
  other = earlier else return added
  Reach {
    runs: try other.runs.checked_add(added.runs),
    hops: max(other.hops, added.hops),
    cap: looser(other.cap, added.cap),
  }
}

fn looser(a: Limit?, b: Limit?) -> Limit? {
  if (try a).nanos >= (try b).nanos { a } else { b }
}

// The services with the most calls between them and the start, in the file's order.
pub fn deepest_services(system: Topology, reaches: [Reach?]) -> List<Size> {
  proved require reaches.size == system.steps.size, reaches.any(reach => reach is not none)

  claim every at: Size { result.has(at) == is_deepest(system.steps, reaches, at) }

  most_hops = reaches.filter_map(reach => reach?.hops).max()
  system.in_file_order().filter(at => {
    system.steps[at].kind is :service(_) and reaches[at]?.hops == most_hops
  })
}

// However the request goes, no step runs more often than its count.
pub spec fn is_never_too_few(steps: [Step], start: Int, reaches: [Reach?]) -> Bool {
  every at, found in reaches {
    every run: Run {
      if can_happen(steps, start, run) { times_in(run, at) <= runs_in(found) }
    }
  }
}

// The most times that one request can run the step at `at`.
pub spec fn most_runs(steps: [Step], start: Int, at: Int) -> Int { runs_from(steps, start, at, 0) }

// The same, counting only the callers from position `first` on. Attempts multiply, and callers add.
pub spec fn runs_from(steps: [Step], start: Int, at: Int, first: Int) -> Int {
  decreases steps.size - first
  claim result >= 0

  if not 0 <= first < steps.size {
    return if at == start { 1 } else { 0 }
  }

  runs_from(steps, start, at, first + 1)
    + runs_from(steps, start, first, first + 1) * runs_per_caller(steps[first], at)
}

// How often one run of the caller can run the step at `at` directly.
pub spec fn runs_per_caller(caller: Step, at: Int) -> Int {
  claim result >= 0

  attempts_of(caller) * caller.parts.count(part => part == at)
}

pub spec fn attempts_of(step: Step) -> Int {
  if step.kind is :call(_, policy) { policy.attempts } else { 1 }
}

pub spec fn runs_in(found: Reach?) -> Int { found?.runs else 0 }

pub spec fn has_exact_counts(steps: [Step], start: Int, reaches: [Reach?]) -> Bool {
  every at, found in reaches { runs_in(found) == most_runs(steps, start, at) }
}

// The line has a call that sends too many requests, or a service that gets too many.
pub spec fn has_too_many_on(steps: [Step], start: Int, line: Int) -> Bool {
  any at, step in steps {
    step.line == line and most_runs(steps, start, at) * attempts_of(step) > Int.max_value()
  }
}

pub spec fn sums_up_routes(steps: [Step], start: Int, reaches: [Reach?]) -> Bool {
  reaches.size == steps.size and every at, found in reaches {
    (every route: Route {
      if leads_to(steps, start, route, at) { covers(steps, found, route) }
    }) and (if found is some(reach) { is_attained(steps, start, at, reach) } else { true })
  }
}

// The route's step is reached, and the route is no deeper and no more patient than its Reach says.
pub spec fn covers(steps: [Step], found: Reach?, route: Route) -> Bool {
  reach = found else return false
  calls_on(steps, route) <= reach.hops
    and if reach.cap is some(limit) { gives_up_within(steps, route, limit.nanos) } else { true }
}

// Some route to the step is that deep, and some route is that patient.
pub spec fn is_attained(steps: [Step], start: Int, at: Int, reach: Reach) -> Bool {
  (any route: Route {
    leads_to(steps, start, route, at) and calls_on(steps, route) == reach.hops
  })
    and any route: Route {
      leads_to(steps, start, route, at) and is_tightest(steps, route, reach.cap)
    }
}

pub spec fn is_deepest(steps: [Step], reaches: [Reach?], at: Int) -> Bool {
  step = steps.get(at) else return false
  some(some(reach)) = reaches.get(at) else return false
  step.kind is :service(_)
    and every other in reaches { other is none or (other?.hops else 0) <= reach.hops }
}
