// Why one pass from the callers down sums up every route. When the pass gets to a step, it has
// been through all of that step's callers, so the step's own Reach is final.
part of reach

// What holds once the steps from `done` on have passed their Reach down.
spec fn sums_up_routes_from(steps: [Step], start: Int, reaches: [Reach?], done: Int) -> Bool {
  reaches.size == steps.size and every at, found in reaches {
    (every route: Route {
      if leads_to(steps, start, route, at) and comes_from(route, done) {
        covers(steps, found, route)
      }
    }) and (if found is some(reach) { is_attained(steps, start, at, reach) } else { true })
  }
}

// Whether `after` is `before` with `added` combined into it `times` times.
spec fn is_combined(before: Reach?, added: Reach, times: Int, after: Reach?) -> Bool {
  if times == 0 { return after == before }
  reach = after else return false
  earlier = before else Reach { ..added, runs: 0 }
  reach.runs == earlier.runs + times * added.runs
    and reach.hops == max(earlier.hops, added.hops)
    and reach.cap == looser(earlier.cap, added.cap)
}

spec fn is_passed_down(step: Step, at: Int, before: [Reach?], after: [Reach?]) -> Bool {
  if not 0 <= at < before.size or after.size != before.size { return false }
  reach = before[at] else return after == before
  passed = passed_down(step, reach) else return false
  every part in 0..after.size {
    is_combined(before[part], passed, step.parts.count(each => each == part), after[part])
  }
}

proof fn the_start_is_summed_up(steps: [Step], start: Int, reaches: [Reach?]) {
  require reaches.size == steps.size, 0 <= start < steps.size
  require every at, found in reaches {
    found == if at == start { some(Reach { runs: 1, hops: 0, cap: none }) } else { none }
  }

  claim sums_up_routes_from(steps, start, reaches, steps.size)

  prove leads_to(steps, start, :start, start) and calls_on(steps, :start) == 0
}

proof fn one_more_is_summed_up(
  system: Topology,
  start: Int,
  at: Int,
  before: [Reach?],
  after: [Reach?],
) {
  require 0 <= at < system.steps.size
  require sums_up_routes_from(system.steps, start, before, at + 1)
  require is_passed_down(system.steps[at], at, before, after)

  claim sums_up_routes_from(system.steps, start, after, at)

  steps = system.steps
  prove every part in 0..after.size {
    every route: Route {
      if leads_to(steps, start, route, part) and comes_from(route, at) {
        covers(steps, after[part], route)
      }
    }
  } by {
    if route is :down(above, from, index) and from == at {
      if before[at] is some(reach) and passed_down(steps[at], reach) is some(passed) {
        covers_one_more(steps, above, at, index, reach, passed)
      }
    }
  }

  prove every part, found in after {
    if found is some(reach) { is_attained(steps, start, part, reach) }
  } by {
    if before[at] is some(caller)
        and passed_down(steps[at], caller) is some(passed)
        and steps[at].parts.find_where(each => each == part) is some(index) {
      attained_below(steps, start, at, index, caller, passed)
    }
  }
}

proof fn covers_one_more(
  steps: [Step],
  above: Route,
  at: Int,
  index: Int,
  reach: Reach,
  passed: Reach,
) {
  require 0 <= at < steps.size, passed_down(steps[at], reach) == passed, covers(steps, reach, above)

  claim covers(steps, passed, :down(above, at, index))
}

proof fn attained_below(
  steps: [Step],
  start: Int,
  at: Int,
  index: Int,
  reach: Reach,
  passed: Reach,
) {
  require 0 <= at < steps.size, 0 <= index < steps[at].parts.size
  require passed_down(steps[at], reach) == passed, is_attained(steps, start, at, reach)

  spec part = steps[at].parts[index]
  claim is_attained(steps, start, part, passed)

  prove every above: Route {
    if leads_to(steps, start, above, at) {
      route = Route.down(above, at, index)
      leads_to(steps, start, route, part)
        and (calls_on(steps, above) != reach.hops or calls_on(steps, route) == passed.hops)
        and (not is_tightest(steps, above, reach.cap) or is_tightest(steps, route, passed.cap))
    }
  }
}
