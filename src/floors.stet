// The least time that --fit can give each step.
part proofs/floors

import ./durations { Bound, Nanos, longer, millisecond, shorter }
import ./policy { Policy }
import ./runs { waited }
import ./topology { Step, Topology }
import ./waits { in_parallel, in_sequence, nanos_in }

pub data Floor {
  time: Bound,  // It's :unlimited if it overflows, since it's then longer than any limit.
  has_unknown_time: Bool,  // in the step or those under it, but not in a service that they call
}

// What a call to unknown time needs if its line doesn't say, and its own limits are no shorter.
const usual_default_need = 100 * millisecond

// Returns a Floor for each of the system's steps.
pub fn of(system: Topology) -> List<Floor> {
  claim are_exact(system.steps, result)

  with_default_need(system, usual_default_need)
}

// What the floors would be if a call only needed what its line says.
pub fn without_default_needs(system: Topology) -> List<Floor> { with_default_need(system, 0) }

fn with_default_need(system: Topology, default_need: Nanos) -> List<Floor> {
  claim result.size == system.steps.size
  claim every at, floor in result { is_exact(system.steps, at, floor, default_need) }

  var floors = List<Floor>()
  for at, step in system.steps {
    invariant floors.size == at
    invariant every done, floor in floors { is_exact(system.steps, done, floor, default_need) }

    below = step.parts.map(part => floors[part])
    proof each_part_floor(system, at, step.parts.size, default_need)
    proof sum_is_exact(
      below.map(floor => floor.time),
      floors_of_parts(system.steps, at, step.parts.size, default_need),
    )

    floors.push(Floor {
      time: least_time(step, below, default_need),
      has_unknown_time: is_unknown(step)
        or (step.kind is not :call(_, _) and below.any(floor => floor.has_unknown_time)),
    })
  }

  floors
}

// `below` has the floor of each of the step's parts.
fn least_time(step: Step, below: [Floor], default_need: Nanos) -> Bound {
  match step.kind {
    :work(:at_most(nanos)) => :at_most(nanos)
    :work(:unlimited) => :at_most(0)
    :service(_) | :sequence => in_sequence(below.map(floor => floor.time)) else :unlimited
    :parallel => in_parallel(below.map(floor => floor.time))
    :call(_, policy) => longer(
      longer(:at_most(millisecond), need(policy, step.deadline, below[0], default_need)),
      below[0].time,
    )
  }
}

fn need(policy: Policy, deadline: Bound, called: Floor, default_need: Nanos) -> Bound {
  if policy.needs is some(nanos) { return :at_most(nanos) }
  if called.has_unknown_time {
    shorter(:at_most(default_need), shorter(policy.timeout, deadline))
  } else {
    :at_most(0)
  }
}

pub fn is_unknown(step: Step) -> Bool {
  step.kind is :work(:unlimited) or (step.kind is :service(_) and step.parts.is_empty())
}

// The 100ms that README.md gives. It's apart from the code's, so that one slip can't change both.
const specified_default_need = 100_000_000

// A step's floor in nanoseconds, however large.
pub spec fn floor_of(steps: [Step], at: Int) -> Int {
  floor_with_default_need(steps, at, specified_default_need)
}

spec fn floor_with_default_need(steps: [Step], at: Int, default_need: Int) -> Int {
  decreases (at, 1, 0)
  claim result >= 0

  step = steps.get(at) else return 0
  below = floors_of_parts(steps, at, step.parts.size, default_need)
  match step.kind {
    :work(:at_most(nanos)) => nanos
    :work(:unlimited) => 0
    :service(_) | :sequence => below.sum()
    :parallel => longest(below)
    :call(_, policy) => {
      needs = if policy.needs is some(nanos) {
        nanos
      } else if holds_unknown_time(steps, step.parts[0]) {
        waited(waited(default_need, policy.timeout), step.deadline)
      } else {
        0
      }

      max(max(1_000_000, needs), below[0])
    }
  }
}

// The floors of the step's first `count` parts.
spec fn floors_of_parts(steps: [Step], at: Int, count: Int, default_need: Int) -> [Int] {
  require 0 <= at < steps.size, 0 <= count <= steps[at].parts.size
  decreases (at, 0, count)
  claim result.size == count and every floor in result { floor >= 0 }

  if count == 0 { return [] }
  part = steps[at].parts[count - 1]
  floors_of_parts(steps, at, count - 1, default_need)
    + [if part < at { floor_with_default_need(steps, part, default_need) } else { 0 }]
}

spec fn longest(times: [Int]) -> Int {
  claim result >= 0 and every time in times { time <= result }
  claim result == 0 or times.has(result)

  last = times.last() else return 0
  max(longest(times[..times.size - 1]), last)
}

pub spec fn is_unknown_time(step: Step) -> Bool {
  step.kind == :work(:unlimited) or (step.kind is :service(_) and step.parts.size == 0)
}

// The step is unknown time, or has some under it in its own service.
pub spec fn holds_unknown_time(steps: [Step], at: Int) -> Bool {
  decreases at

  step = steps.get(at) else return false
  is_unknown_time(step)
    or (step.kind is not :call(_, _)
      and any part in step.parts { part < at and holds_unknown_time(steps, part) })
}

spec fn is_exactly(time: Bound, nanos: Int) -> Bool {
  if time is :at_most(given) { given == nanos } else { nanos > Int.max_value() }
}

spec fn is_exact(steps: [Step], at: Int, floor: Floor, default_need: Int) -> Bool {
  is_exactly(floor.time, floor_with_default_need(steps, at, default_need))
    and floor.has_unknown_time == holds_unknown_time(steps, at)
}

pub spec fn are_exact(steps: [Step], floors: [Floor]) -> Bool {
  floors.size == steps.size
    and every at, floor in floors { is_exact(steps, at, floor, specified_default_need) }
}
