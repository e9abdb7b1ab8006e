// Finds what's responsible for the wait, and the callers that don't wait long enough.
part proofs/chain

import ./analysis { Analysis }
import ./durations { Bound }
import ./limit { Limit, deadline_of, tightest_under, timeout_of }
import ./routes { Route, has_limit, has_route_with_no_limit, is_tightest, leads_to, passes }
import ./runs { Run, can_happen, is_within }
import ./topology { Step }

// The steps from the start down to the end of the chain, taking the slowest part at each level. Of
// parts that are equally slow, it takes the first.
pub fn slowest_chain(found: Analysis) -> List<Size> {
  claim is_slowest_chain(found, result)

  var chain: List<Size> = [found.start], at = found.start
  while slowest_part(found, at) is some(part) {
    invariant chain.first() == found.start and chain.last() == at and at < found.system.steps.size

    chain.push(part)
    at = part
  }

  chain
}

fn slowest_part(found: Analysis, at: Size) -> Size? {
  claim if result is some(part) {
    is_slowest_part(found, at, part)
  } else {
    found.system.steps[at].parts.size == 0
  }

  parts = found.system.steps[at].parts
  var slowest = try parts.first()
  for index, part in parts {
    invariant is_first_slowest(found, parts[..max(index, 1)], slowest)

    if found.timings[part].wait.exceeds(found.timings[slowest].wait) { slowest = part }
  }

  slowest
}

// The shortest limit above each of the chain's steps, leaving out any other paths to them.
pub fn caps_along(found: Analysis, chain: [Size]) -> List<Limit?> {
  proved require is_slowest_chain(found, chain)

  claim result.size == chain.size and every index, cap in result {
    is_shortest_limit_on(found.system.steps, chain[..index], cap)
  }

  claim every index, cap in result { is_none_just_if_unbounded(found, chain[index], cap) }

  var caps = List<Limit?>(), cap: Limit? = none
  for index, at in chain {
    invariant caps.size == index and is_shortest_limit_on(found.system.steps, chain[..index], cap)

    caps.push(cap)
    cap = tightest_under(found.system.steps[at], cap)
  }

  prove every index, each in caps { is_none_just_if_unbounded(found, chain[index], each) } by {
    no_cap_means_unbounded(found, chain, index, each)
  }

  caps
}

// A limit on the step at `at` that's shorter than what it waits for.
pub data GiveUp { at: Size, limit: Limit, needed: Bound }

pub fn give_ups(found: Analysis) -> List<GiveUp> {
  claim every give_up: GiveUp { result.has(give_up) == gives_up_first(found, give_up) }

  // If the request gets to a call whose answer can come after its timeout, that call is listed.
  claim every at, step in found.system.steps {
    every answer: Run {
      if found.reaches[at] is not none
          and step.kind is :call(_, policy)
          and can_happen(found.system.steps, step.parts[0], answer)
          and not is_within(answer.took, policy.timeout) {
        any give_up in result { give_up.at == at and give_up.limit.setting is :timeout }
      }
    }
  }

  var all = List<GiveUp>()
  reached = found.reached_steps()
  for index, at in reached {
    invariant every give_up: GiveUp {
      all.has(give_up) == (reached[..index].has(give_up.at) and is_limit_of(found, give_up))
    }

    step = found.system.steps[at]
    if timeout_of(step) is some(limit) {
      all.push(GiveUp { at, limit, needed: found.timings[step.parts[0]].wait })
    }

    if deadline_of(step) is some(limit) {
      all.push(GiveUp { at, limit, needed: found.timings[at].needed })
    }
  }

  prove every at, step in found.system.steps {
    if found.reaches[at] is not none and timeout_of(step) is some(limit) {
      all.has(GiveUp { at: Size(at), limit, needed: found.timings[step.parts[0]].wait })
    }
  }

  all.filter(each => each.needed.exceeds(:at_most(each.limit.nanos)))
}

// It begins at the start, takes the slowest part at each level, and ends at a step with no parts.
pub spec fn is_slowest_chain(found: Analysis, chain: [Size]) -> Bool {
  end = chain.last() else return false
  last = found.system.steps.get(end) else return false
  chain[0] == found.start
    and (every i in 1..chain.size { is_slowest_part(found, chain[i - 1], chain[i]) })
    and last.parts.size == 0
}

spec fn is_slowest_part(found: Analysis, at: Int, part: Int) -> Bool {
  0 <= at < found.system.steps.size and is_first_slowest(found, found.system.steps[at].parts, part)
}

// It's one of the parts, none of them is slower, and all those before it are quicker.
spec fn is_first_slowest(found: Analysis, parts: [Size], slowest: Int) -> Bool {
  (every part in parts { part < found.timings.size }) and any index in 0..parts.size {
    parts[index] == slowest
      and (every part in parts {
        not found.timings[part].wait.exceeds(found.timings[slowest].wait)
      })
      and every part in parts[..index] {
        found.timings[slowest].wait.exceeds(found.timings[part].wait)
      }
  }
}

// The cap is the shortest limit on the steps in `above`, or none if they have none. Of equals, it's
// the last step's, and a timeout before a deadline.
pub spec fn is_shortest_limit_on(steps: [Step], above: [Size], cap: Limit?) -> Bool {
  limit = cap else return every at in above {
    every other: Limit { not is_on(steps, at, other) }
  }

  any owner in 0..above.size {
    is_on(steps, above[owner], limit) and every index, at in above {
      every other: Limit {
        if is_on(steps, at, other) and other.nanos <= limit.nanos {
          other.nanos == limit.nanos
            and (index < owner
              or (index == owner and (other == limit or limit.setting is :timeout)))
        }
      }
    }
  }
}

// If the step may hang, it has no cap just when some route to it has no limit.
pub spec fn is_none_just_if_unbounded(found: Analysis, at: Int, cap: Limit?) -> Bool {
  timing = found.timings.get(at) else return false
  timing.wait is :at_most(_)
    or (cap is none) == has_route_with_no_limit(found.system.steps, found.start, at)
}

spec fn is_on(steps: [Step], at: Int, limit: Limit) -> Bool {
  0 <= at < steps.size and has_limit(steps[at], limit)
}

// The request gets to the step, which has that limit, and what the limit covers can outlast it.
pub spec fn gives_up_first(found: Analysis, give_up: GiveUp) -> Bool {
  is_limit_of(found, give_up)
    and found.reaches[give_up.at] is not none
    and not (give_up.needed is :at_most(needed) and needed <= give_up.limit.nanos)
}

// A timeout covers the service that's called, and a deadline covers its own step.
spec fn is_limit_of(found: Analysis, give_up: GiveUp) -> Bool {
  step = found.system.steps.get(give_up.at) else return false
  has_limit(step, give_up.limit)
    and give_up.needed == match give_up.limit.setting {
      :timeout => found.timings[step.parts[0]].wait
      :deadline => found.timings[give_up.at].needed
    }
}
