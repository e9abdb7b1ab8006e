// The least time that --fit can give each step, and the lines that no change can make fit.
import ./analysis { Analysis }
import ./durations { Bound, Nanos, longer, millisecond, shorter, show }
import ./limit { deadline_of, timeout_of }
import ./policy { Policy }
import ./problem { Problem }
import ./topology { Step, Topology }
import ./waits { in_parallel, in_sequence }

pub data Floor {
  time: Bound,  // It's :unlimited if it overflows, since it's then longer than any limit.
  has_unknown_time: Bool,  // in the step or those under it, but not in a service that they call
}

const default_need = 100 * millisecond

// Returns a Floor for each of the system's steps.
pub fn of(system: Topology) -> List<Floor> {
  var floors = List<Floor>()
  for step in system.steps {
    below = step.parts.map(part => floors[part])
    floors.push(Floor {
      time: least_time(step, below),
      has_unknown_time: is_unknown(step)
        or (step.kind is not :call(_, _) and below.any(floor => floor.has_unknown_time)),
    })
  }

  floors
}

// `below` has the floor of each of the step's parts.
fn least_time(step: Step, below: [Floor]) -> Bound {
  match step.kind {
    :work(:at_most(nanos)) => :at_most(nanos)
    :work(:unlimited) => :at_most(0)
    :service(_) | :sequence => in_sequence(below.map(floor => floor.time)) else :unlimited
    :parallel => in_parallel(below.map(floor => floor.time))
    :call(_, policy) => longer(longer(:at_most(millisecond), need(policy, below[0])), below[0].time)
  }
}

fn need(policy: Policy, called: Floor) -> Bound {
  if policy.needs is some(nanos) { return :at_most(nanos) }
  if called.has_unknown_time {
    shorter(:at_most(default_need), policy.timeout)
  } else {
    :at_most(0)
  }
}

fn is_unknown(step: Step) -> Bool {
  step.kind is :work(:unlimited) or (step.kind is :service(_) and step.parts.is_empty())
}

// Fails with the first line on the request's way that can't be fitted.
pub fn check(found: Analysis, floors: [Floor], target: Nanos) {
  steps = found.system.steps
  callers = Set.of(steps.filter_map(step => if step.kind is :call(_, _) {
    copy step.service
  } else {
    none
  }))

  for at in found.reached_steps() {
    step = steps[at]
    floor = floors[at].time
    for setting in [timeout_of(step), deadline_of(step)] {
      if setting is some(limit) and floor.exceeds(:at_most(limit.nanos)) {
        fail too_short(step, floor, "but its {limit.setting.name} is {show(limit.nanos)}")
      }
    }

    if at == found.start and floor.exceeds(:at_most(target)) {
      fail too_short(step, floor, "so it can't fit in {show(target)}")
    }

    if is_unknown(step)
        and (step.service == steps[found.start].service or callers.has(step.service)) {
      fail Problem {
        line: step.line,
        message: "{step.service} has unknown time, which can only be fitted in a called service "
          + "that makes no calls. Say how long it takes, as in \"work 50ms\"",
      }
    }
  }
}

fn too_short(step: Step, floor: Bound, reason: Str) -> Problem {
  subject: Str = match step.kind {
    :service(name) => name
    :call(_, _) => "this call"
    :work(_) | :sequence | :parallel => "this step"
  }

  message: Text = match floor {
    :at_most(nanos) => "{subject} needs at least {show(nanos)}, {reason}"
    :unlimited => "overflow: {subject} needs at least 292 years, {reason}"
  }

  Problem { line: step.line, message }
}
