// Finds what's responsible for the wait, and the callers that don't wait long enough.
import ./analysis { Analysis }
import ./durations { Bound }
import ./limit { Limit, deadline_of, timeout_of }

// The steps from the start down to the end of the chain, taking the slowest part at each level. Of
// parts that are equally slow, it takes the first.
pub fn slowest_chain(found: Analysis) -> List<Size> {
  var chain: List<Size> = [found.start], at = found.start
  while slowest_part(found, at) is some(part) {
    chain.push(part)
    at = part
  }

  chain
}

fn slowest_part(found: Analysis, at: Size) -> Size? {
  parts = found.system.steps[at].parts
  var slowest = try parts.first()
  for part in parts {
    if found.timings[part].wait.exceeds(found.timings[slowest].wait) { slowest = part }
  }

  slowest
}

// A limit on the step at `at` that's shorter than what it waits for.
pub data GiveUp { at: Size, limit: Limit, needed: Bound }

pub fn give_ups(found: Analysis) -> List<GiveUp> {
  var all = List<GiveUp>()
  for at in found.reached_steps() {
    step = found.system.steps[at]
    if timeout_of(step) is some(limit) {
      all.push(GiveUp { at, limit, needed: found.timings[step.parts[0]].wait })
    }

    if deadline_of(step) is some(limit) {
      all.push(GiveUp { at, limit, needed: found.timings[at].needed })
    }
  }

  all.filter(each => each.needed.exceeds(:at_most(each.limit.nanos)))
}
