// Why the chain calls a wait unbounded just when some route to it has no limit. Such a route makes
// the whole request hang, and the slowest steps of a request that hangs have no limits.
part of blame

proof fn no_cap_means_unbounded(found: Analysis, chain: [Size], index: Int, cap: Limit?) {
  require is_slowest_chain(found, chain), 0 <= index < chain.size
  require is_shortest_limit_on(found.system.steps, chain[..index], cap)

  claim is_none_just_if_unbounded(found, chain[index], cap)

  if found.timings[chain[index]].wait is :unlimited {
    if cap is none { chain_is_a_route(found, chain, index) }
    prove every route: Route {
      if leads_to(found.system.steps, found.start, route, chain[index])
          and is_tightest(found.system.steps, route, none) {
        found.timings[found.start].wait is :unlimited
      }
    } by {
      hang_goes_up(found, route, chain[index])
    }

    if found.timings[found.start].wait is :unlimited { hang_goes_down(found, chain, index) }
  }
}

proof fn chain_is_a_route(found: Analysis, chain: [Size], index: Int) {
  require is_slowest_chain(found, chain), 0 <= index < chain.size
  require is_shortest_limit_on(found.system.steps, chain[..index], none)

  claim has_route_with_no_limit(found.system.steps, found.start, chain[index])

  steps = found.system.steps
  if index == 0 {
    prove leads_to(steps, found.start, :start, chain[0]) and is_tightest(steps, :start, none)
  } else if steps[chain[index - 1]].parts.find(chain[index]) is some(part) {
    chain_is_a_route(found, chain, index - 1)
    prove every above: Route {
      if leads_to(steps, found.start, above, chain[index - 1]) and is_tightest(steps, above, none) {
        route = Route.down(above, chain[index - 1], part)
        leads_to(steps, found.start, route, chain[index]) and is_tightest(steps, route, none)
      }
    }
  }
}

proof fn hang_goes_up(found: Analysis, route: Route, at: Int) {
  require leads_to(found.system.steps, found.start, route, at)
  require is_tightest(found.system.steps, route, none)
  require 0 <= at < found.timings.size, found.timings[at].wait is :unlimited

  claim found.timings[found.start].wait is :unlimited

  if route is :down(above, from, _) {
    step = found.system.steps[from]
    prove if deadline_of(step) is some(limit) { passes(found.system.steps, route, limit) }
    prove if timeout_of(step) is some(limit) { passes(found.system.steps, route, limit) }

    hang_goes_up(found, above, from)
  }
}

proof fn hang_goes_down(found: Analysis, chain: [Size], index: Int) {
  require is_slowest_chain(found, chain), 0 <= index < chain.size
  require found.timings[found.start].wait is :unlimited

  claim found.timings[chain[index]].wait is :unlimited
  claim is_shortest_limit_on(found.system.steps, chain[..index], none)

  if index > 0 {
    hang_goes_down(found, chain, index - 1)
    hangs_with_a_part(found, chain[index - 1])
  }
}

proof fn hangs_with_a_part(found: Analysis, at: Int) {
  require 0 <= at < found.system.steps.size, found.system.steps[at].parts.size > 0

  spec step = found.system.steps[at]
  claim (found.timings[at].wait is :unlimited)
    == (deadline_of(step) is none
      and timeout_of(step) is none
      and any part in step.parts { found.timings[part].wait is :unlimited })
}
