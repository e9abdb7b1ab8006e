// The least time that --fit can give each step, and the lines that no change can make fit.
part proofs/floors

import ./analysis { Analysis }
import ./durations { Bound, Nanos, longer, millisecond, shorter, show }
import ./limit { deadline_of, timeout_of }
import ./policy { Policy }
import ./problem { Problem }
import ./routes { Route, leads_to }
import ./runs { is_within, waited }
import ./topology { Step, Topology }
import ./waits { in_parallel, in_sequence, nanos_in }

pub data Floor {
  time: Bound,  // It's :unlimited if it overflows, since it's then longer than any limit.
  has_unknown_time: Bool,  // in the step or those under it, but not in a service that they call
}

const default_need = 100 * millisecond

// Returns a Floor for each of the system's steps.
pub fn of(system: Topology) -> List<Floor> {
  claim are_exact(system.steps, result)

  assuming(system, default_need)
}

// `assumed` is the most that a call to unknown time needs, if its line doesn't say.
fn assuming(system: Topology, assumed: Nanos) -> List<Floor> {
  claim result.size == system.steps.size
  claim every at, floor in result { is_exact(system.steps, at, floor, assumed) }

  var floors = List<Floor>()
  for at, step in system.steps {
    invariant floors.size == at
    invariant every done, floor in floors { is_exact(system.steps, done, floor, assumed) }

    below = step.parts.map(part => floors[part])
    proof each_part_floor(system, at, step.parts.size, assumed)
    proof sum_is_exact(
      below.map(floor => floor.time),
      floors_of_parts(system.steps, at, step.parts.size, assumed),
    )

    floors.push(Floor {
      time: least_time(step, below, assumed),
      has_unknown_time: is_unknown(step)
        or (step.kind is not :call(_, _) and below.any(floor => floor.has_unknown_time)),
    })
  }

  floors
}

// `below` has the floor of each of the step's parts.
fn least_time(step: Step, below: [Floor], assumed: Nanos) -> Bound {
  match step.kind {
    :work(:at_most(nanos)) => :at_most(nanos)
    :work(:unlimited) => :at_most(0)
    :service(_) | :sequence => in_sequence(below.map(floor => floor.time)) else :unlimited
    :parallel => in_parallel(below.map(floor => floor.time))
    :call(_, policy) => longer(
      longer(:at_most(millisecond), need(policy, step.deadline, below[0], assumed)),
      below[0].time,
    )
  }
}

fn need(policy: Policy, deadline: Bound, called: Floor, assumed: Nanos) -> Bound {
  if policy.needs is some(nanos) { return :at_most(nanos) }
  if called.has_unknown_time {
    shorter(:at_most(assumed), shorter(policy.timeout, deadline))
  } else {
    :at_most(0)
  }
}

fn is_unknown(step: Step) -> Bool {
  step.kind is :work(:unlimited) or (step.kind is :service(_) and step.parts.is_empty())
}

// Fails with the first line on the request's way that can't be fitted, passing over any that has a
// line under it that's too short.
pub fn check(found: Analysis, floors: [Floor], target: Nanos) {
  proved require are_exact(found.system.steps, floors)

  claim fails == any at in 0..found.system.steps.size { is_unfittable(found, target, at) }
  claim if fails Problem(problem) { is_first_obstacle(found, target, problem.line) }

  // Nobody is sent to loosen a line while one under it is too short.
  claim if fails Problem(problem) {
    any at, step in found.system.steps {
      step.line == problem.line and not has_too_short_under(found, target, at)
    }
  }

  steps = found.system.steps
  callers = Set.of(steps.filter_map(step => if step.kind is :call(_, _) {
    copy step.service
  } else {
    none
  }))

  is_passed_over = have_too_short_under(found, floors, target)
  reached = found.reached_steps()
  for index, at in reached {
    invariant every done in reached[..index] { not is_obstacle(found, target, done) }

    if is_passed_over[at] { continue }
    if shortfall_at(found, floors, target, at) is some(shortfall) {
      fail too_short(found.system, at, shortfall)
    }

    step = steps[at]
    if is_unknown(step)
        and (step.service == steps[found.start].service or callers.has(step.service)) {
      fail Problem {
        line: step.line,
        message: "{step.service} has unknown time, which can only be fitted in a called service "
          + "that makes no calls. Say how long it takes, as in \"work 50ms\"",
      }
    }
  }

  prove every at in 0..steps.size { not is_unfittable(found, target, at) } by {
    some_line_is_the_obstacle(found, target, at)
  }
}

// A limit that's shorter than its step's floor. `reason` leads up to the limit in a message.
data Shortfall { floor: Bound, reason: Text, limit: Nanos }

fn shortfall_at(found: Analysis, floors: [Floor], target: Nanos, at: Size) -> Shortfall? {
  proved require are_exact(found.system.steps, floors)

  claim (result is not none) == is_too_short(found, target, at)

  step = found.system.steps[at]
  floor = floors[at].time
  for setting in [timeout_of(step), deadline_of(step)] {
    if setting is some(limit) and floor.exceeds(:at_most(limit.nanos)) {
      return Shortfall { floor, reason: "but its {limit.setting.name} is", limit: limit.nanos }
    }
  }

  if at == found.start and floor.exceeds(:at_most(target)) {
    return Shortfall { floor, reason: "so it can't fit in", limit: target }
  }

  none
}

// For each step, whether any step under it is too short, even through calls.
fn have_too_short_under(found: Analysis, floors: [Floor], target: Nanos) -> List<Bool> {
  proved require are_exact(found.system.steps, floors)

  claim result.size == found.system.steps.size
  claim every at, answer in result { answer == has_too_short_under(found, target, at) }

  var answers = List<Bool>()
  for step in found.system.steps {
    answers.push(
      step.parts.any(part => answers[part] or shortfall_at(found, floors, target, part) is not none)
    )
  }

  answers
}

fn too_short(system: Topology, at: Size, shortfall: Shortfall) -> Problem {
  Shortfall { floor, reason, limit } = shortfall
  step = system.steps[at]
  subject: Str = match step.kind {
    :service(name) => name
    :call(_, _) => "this call"
    :work(_) | :sequence | :parallel => "this step"
  }

  var message: Text = match floor {
    :at_most(nanos) => "{subject} needs at least {show(nanos)}, {reason} {show(limit)}"
    :unlimited => "overflow: {subject} needs at least 292 years, {reason} {show(limit)}"
  }

  if not assuming(system, 0)[at].time.exceeds(:at_most(limit)) {
    message.add(". That counts a default need; add \"needs\" to calls to unknown time")
  }

  Problem { line: step.line, message }
}

// A step's floor in nanoseconds, however large.
pub spec fn floor_of(steps: [Step], at: Int) -> Int { floor_assuming(steps, at, 100_000_000) }

spec fn floor_assuming(steps: [Step], at: Int, assumed: Int) -> Int {
  decreases (at, 1, 0)
  claim result >= 0

  step = steps.get(at) else return 0
  below = floors_of_parts(steps, at, step.parts.size, assumed)
  match step.kind {
    :work(:at_most(nanos)) => nanos
    :work(:unlimited) => 0
    :service(_) | :sequence => below.sum()
    :parallel => longest(below)
    :call(_, policy) => {
      needs = if policy.needs is some(nanos) {
        nanos
      } else if holds_unknown_time(steps, step.parts[0]) {
        waited(waited(assumed, policy.timeout), step.deadline)
      } else {
        0
      }

      max(max(1_000_000, needs), below[0])
    }
  }
}

// The floors of the step's first `count` parts.
spec fn floors_of_parts(steps: [Step], at: Int, count: Int, assumed: Int) -> [Int] {
  require 0 <= at < steps.size, 0 <= count <= steps[at].parts.size
  decreases (at, 0, count)
  claim result.size == count and every floor in result { floor >= 0 }

  if count == 0 { return [] }
  part = steps[at].parts[count - 1]
  floors_of_parts(steps, at, count - 1, assumed)
    + [if part < at { floor_assuming(steps, part, assumed) } else { 0 }]
}

spec fn longest(times: [Int]) -> Int {
  claim result >= 0 and every time in times { time <= result }
  claim result == 0 or times.has(result)

  last = times.last() else return 0
  max(longest(times[..times.size - 1]), last)
}

spec fn is_unknown_time(step: Step) -> Bool {
  step.kind == :work(:unlimited) or (step.kind is :service(_) and step.parts.size == 0)
}

// The step is unknown time, or has some under it in its own service.
pub spec fn holds_unknown_time(steps: [Step], at: Int) -> Bool {
  decreases at

  step = steps.get(at) else return false
  is_unknown_time(step)
    or (step.kind is not :call(_, _)
      and any part in step.parts { part < at and holds_unknown_time(steps, part) })
}

spec fn is_exactly(time: Bound, nanos: Int) -> Bool {
  if time is :at_most(given) { given == nanos } else { nanos > Int.max_value() }
}

spec fn is_exact(steps: [Step], at: Int, floor: Floor, assumed: Int) -> Bool {
  is_exactly(floor.time, floor_assuming(steps, at, assumed))
    and floor.has_unknown_time == holds_unknown_time(steps, at)
}

pub spec fn are_exact(steps: [Step], floors: [Floor]) -> Bool {
  floors.size == steps.size
    and every at, floor in floors { is_exact(steps, at, floor, 100_000_000) }
}

// Its floor is longer than its timeout or deadline, or for the start, the duration to fit in.
spec fn is_too_short(found: Analysis, target: Int, at: Int) -> Bool {
  step = found.system.steps.get(at) else return false
  floor = floor_of(found.system.steps, at)
  not is_within(floor, step.deadline)
    or (step.kind is :call(_, policy) and not is_within(floor, policy.timeout))
    or (at == found.start and floor > target)
}

// Some step that it waits for is too short, however far down, and even in another service.
spec fn has_too_short_under(found: Analysis, target: Int, at: Int) -> Bool {
  decreases at

  step = found.system.steps.get(at) else return false
  any part in step.parts {
    part < at and (is_too_short(found, target, part) or has_too_short_under(found, target, part))
  }
}

// The request gets to the step, and it's too short, or is unknown time where that can't be fitted.
pub spec fn is_unfittable(found: Analysis, target: Int, at: Int) -> Bool {
  steps = found.system.steps
  step = steps.get(at) else return false
  makes_calls = any other in steps { other.service == step.service and other.kind is :call(_, _) }
  found.reaches[at] is not none
    and (is_too_short(found, target, at)
      or (is_unknown_time(step) and (step.service == steps[found.start].service or makes_calls)))
}

spec fn is_obstacle(found: Analysis, target: Int, at: Int) -> Bool {
  is_unfittable(found, target, at) and not has_too_short_under(found, target, at)
}

pub spec fn is_first_obstacle(found: Analysis, target: Int, line: Int) -> Bool {
  (any at, step in found.system.steps { step.line == line and is_obstacle(found, target, at) })
    and every at, step in found.system.steps {
      if is_obstacle(found, target, at) { line <= step.line }
    }
}
