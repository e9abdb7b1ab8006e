// What one request means for each step below it: how often it runs, and how long anyone waits.
part proofs/reach

import ./limit { Limit, deadline_of, timeout_of }
import ./problem { Problem }
import ./routes { Route, calls_on, gives_up_within, is_tightest, leads_to, passes }
import ./topology { Step, Topology }

pub data Reach {
  runs: Int,  // The most times that the step can run. For a service, those are its requests.
  hops: Int,  // the number of calls on the longest path to it

  // The limit above the step that ends the wait for it, on the path with the most patient callers.
  // It's none if any path has no limit.
  ceiling: Limit?,
}

// Returns a Reach for each of the system's steps, or none for a step that the request never gets
// to. Deadlines don't lower the counts, since work may go on after its caller has given up.
pub fn from_start(system: Topology, start: Size) -> List<Reach?> {
  // Each depth and each ceiling is the worst of all the routes from the start to its step.
  claim if succeeds { sums_up_routes(system.steps, start, result) }

  var reaches = List<Reach?>.filled(system.steps.size, none)
  reaches[start] = Reach { runs: 1, hops: 0, ceiling: none }
  proof the_start_is_summed_up(system.steps, start, reaches)
  for at in reverse 0..system.steps.size {
    invariant sums_up_routes_from(system.steps, start, reaches, at)

    spec before = reaches
    pass_down(system, at, edit reaches)
    proof one_more_is_summed_up(system, start, at, before, reaches)
  }

  reaches
}

// Adds the step at `at` to the callers of each of its parts.
fn pass_down(system: Topology, at: Size, edit reaches: List<Reach?>) {
  claim if succeeds { is_passed_down(system.steps[at], at, old reaches, reaches) }

  step = system.steps[at]
  reach = reaches[at] else return
  passed = passed_down(step, reach) else fail Problem {
    line: step.line,
    message: "overflow: with the retries above it, this call makes too many requests to count",
  }

  for index, part in step.parts {
    invariant reaches.size == (old reaches).size
    invariant every other in 0..reaches.size {
      is_combined(
        (old reaches)[other],
        passed,
        step.parts[..index].count(each => each == other),
        reaches[other],
      )
    }

    reaches[part] = combined(reaches[part], passed) else fail Problem {
      line: system.steps[part].line,
      message: "overflow: this service's callers make too many requests to count",
    }
  }
}

// What each of a step's parts gets from it. Returns none if the count overflows.
fn passed_down(step: Step, reach: Reach) -> Reach? {
  ceiling = tighter(tighter(reach.ceiling, deadline_of(step)), timeout_of(step))
  :call(_, policy) = step.kind else return Reach { ..reach, ceiling }
  Reach { runs: try reach.runs.checked_mul(policy.attempts), hops: reach.hops + 1, ceiling }
}

// Adds one more caller of a service. Returns none if the count overflows.
fn combined(earlier: Reach?, added: Reach) -> Reach? {
  other = earlier else return added
  Reach {
    runs: try other.runs.checked_add(added.runs),
    hops: max(other.hops, added.hops),
    ceiling: looser(other.ceiling, added.ceiling),
  }
}

fn tighter(outer: Limit?, inner: Limit?) -> Limit? {
  a = outer else return inner
  b = inner else return outer
  if a.nanos < b.nanos { a } else { b }
}

fn looser(a: Limit?, b: Limit?) -> Limit? {
  if (try a).nanos >= (try b).nanos { a } else { b }
}

// The services with the most calls between them and the start, in the file's order.
pub fn deepest_services(system: Topology, reaches: [Reach?]) -> List<Size> {
  most_hops = reaches.filter_map(reach => reach?.hops).max()
  system.in_file_order().filter(at => {
    system.steps[at].kind is :service(_) and reaches[at]?.hops == most_hops
  })
}

pub spec fn sums_up_routes(steps: [Step], start: Int, reaches: [Reach?]) -> Bool {
  reaches.size == steps.size and every at, found in reaches {
    (every route: Route {
      if leads_to(steps, start, route, at) { covers(steps, found, route) }
    }) and (if found is some(reach) { is_attained(steps, start, at, reach) } else { true })
  }
}

// The route's step is reached, and the route is no deeper and no more patient than its Reach says.
pub spec fn covers(steps: [Step], found: Reach?, route: Route) -> Bool {
  reach = found else return false
  calls_on(steps, route) <= reach.hops
    and if reach.ceiling is some(limit) { gives_up_within(steps, route, limit.nanos) } else { true }
}

// Some route to the step is that deep, and some route is that patient.
pub spec fn is_attained(steps: [Step], start: Int, at: Int, reach: Reach) -> Bool {
  (any route: Route {
    leads_to(steps, start, route, at) and calls_on(steps, route) == reach.hops
  })
    and any route: Route {
      leads_to(steps, start, route, at) and is_tightest(steps, route, reach.ceiling)
    }
}
