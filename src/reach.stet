// What one request means for each step below it: how often it runs, and how long anyone waits.
import ./limit { Limit, deadline_of, timeout_of }
import ./problem { Problem }
import ./topology { Step, Topology }

pub data Reach {
  runs: Int,  // The most times that the step can run. For a service, those are its requests.
  hops: Int,  // the number of calls on the longest path to it

  // The limit above the step that ends the wait for it, on the path with the most patient callers.
  // It's none if any path has no limit.
  ceiling: Limit?,
}

// Returns a Reach for each of the system's steps, or none for a step that the request never gets
// to. Deadlines don't lower the counts, since work may go on after its caller has given up.
pub fn from_start(system: Topology, start: Size) -> List<Reach?> {
  var reaches = List<Reach?>.filled(system.steps.size, none)
  reaches[start] = Reach { runs: 1, hops: 0, ceiling: none }
  for at, step in reverse system.steps {
    reach = reaches[at] else continue
    passed = passed_down(step, reach) else fail Problem {
      line: step.line,
      message: "overflow: with the retries above it, this call makes too many requests to count",
    }

    for part in step.parts {
      reaches[part] = combined(reaches[part], passed) else fail Problem {
        line: system.steps[part].line,
        message: "overflow: this service's callers make too many requests to count",
      }
    }
  }

  reaches
}

// What each of a step's parts gets from it. Returns none if the count overflows.
fn passed_down(step: Step, reach: Reach) -> Reach? {
  ceiling = tighter(tighter(reach.ceiling, deadline_of(step)), timeout_of(step))
  :call(_, policy) = step.kind else return Reach { ..reach, ceiling }
  Reach { runs: try reach.runs.checked_mul(policy.attempts), hops: reach.hops + 1, ceiling }
}

// Adds one more caller of a service. Returns none if the count overflows.
fn combined(earlier: Reach?, added: Reach) -> Reach? {
  other = earlier else return added
  Reach {
    runs: try other.runs.checked_add(added.runs),
    hops: max(other.hops, added.hops),
    ceiling: looser(other.ceiling, added.ceiling),
  }
}

fn tighter(outer: Limit?, inner: Limit?) -> Limit? {
  a = outer else return inner
  b = inner else return outer
  if a.nanos < b.nanos { a } else { b }
}

fn looser(a: Limit?, b: Limit?) -> Limit? {
  if (try a).nanos >= (try b).nanos { a } else { b }
}

// The services with the most calls between them and the start, in the file's order.
pub fn deepest_services(system: Topology, reaches: [Reach?]) -> List<Size> {
  most_hops = reaches.filter_map(reach => reach?.hops).max()
  system.in_file_order().filter(at => {
    system.steps[at].kind is :service(_) and reaches[at]?.hops == most_hops
  })
}
