// The ways from the start of a request down to a step, for claims about what's above that step.
// Nothing here is built into the program.
import ./limit { Limit }
import ./topology { Step }

// A route either stays at the start, or goes on from the step `from` into its part number `index`.
pub spec type Route = start | down(above: Route, from: Int, index: Int)

pub spec fn leads_to(steps: [Step], start: Int, route: Route, at: Int) -> Bool {
  match route {
    :start => at == start
    :down(above, from, index) => 0 <= from < steps.size
      and 0 <= index < steps[from].parts.size
      and steps[from].parts[index] == at
      and leads_to(steps, start, above, from)
  }
}

// Whether a pass from the callers down has followed the whole route by the time it gets to `done`.
pub spec fn comes_from(route: Route, done: Int) -> Bool {
  if route is :down(_, from, _) { from >= done } else { true }
}

pub spec fn calls_on(steps: [Step], route: Route) -> Int {
  claim result >= 0

  :down(above, from, _) = route else return 0
  calls_on(steps, above) + if steps.get(from)?.kind is some(:call(_, _)) { 1 } else { 0 }
}

// Whether the route passes this timeout or deadline. Those of its last step don't count.
pub spec fn passes(steps: [Step], route: Route, limit: Limit) -> Bool {
  :down(above, from, _) = route else return false
  passes(steps, above, limit) or (0 <= from < steps.size and has_limit(steps[from], limit))
}

pub spec fn has_limit(step: Step, limit: Limit) -> Bool {
  limit.line == step.line and match limit.setting {
    :deadline => step.deadline == :at_most(limit.nanos)
    :timeout => step.kind is :call(_, policy) and policy.timeout == :at_most(limit.nanos)
  }
}

// Whether some caller on the route gives up within this time.
pub spec fn gives_up_within(steps: [Step], route: Route, time: Int) -> Bool {
  any limit: Limit { passes(steps, route, limit) and limit.nanos <= time }
}

// Whether this is the shortest limit on the route, or is none for a route that has no limit.
pub spec fn is_tightest(steps: [Step], route: Route, tightest: Limit?) -> Bool {
  (if tightest is some(limit) { passes(steps, route, limit) } else { true })
    and every other: Limit {
      if passes(steps, route, other) { tightest is some(limit) and limit.nanos <= other.nanos }
    }
}

pub spec fn has_route_with_no_limit(steps: [Step], start: Int, at: Int) -> Bool {
  any route: Route {
    leads_to(steps, start, route, at) and is_tightest(steps, route, none)
  }
}
