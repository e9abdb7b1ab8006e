// Chooses and words --fit's refusal of a line that no change can make fit.
part proofs/refusals

import ./analysis { Analysis, part_is_reached }
import ./durations { Bound, Nanos, show }
import ./floors { Floor, are_exact, floor_of, is_unknown, is_unknown_time }
import ./limit { Setting, deadline_of, timeout_of }
import ./problem { Problem }
import ./runs { is_within }
import ./topology { Topology }

type Reason = too_short(Shortfall) | unknown_time

// A limit that's shorter than its step's floor.
data Shortfall { floor: Bound, limit: Nanos, source: Source }

// Where a limit comes from: a setting on the step's line, or the duration to fit in.
type Source = setting(Setting) | target

// Fails with the first line on the request's way that can't be fitted, passing over any that has a
// line under it that's too short.
pub fn check(found: Analysis, floors: [Floor], target: Nanos) {
  proved require are_exact(found.system.steps, floors)

  claim fails == any at in 0..found.system.steps.size { is_unfittable(found, target, at) }
  claim if fails Problem(problem) { is_first_obstacle(found, target, problem.line) }

  // Nobody is sent to loosen a line while one under it is too short.
  claim if fails Problem(problem) {
    any at, step in found.system.steps {
      step.line == problem.line and not has_too_short_under(found, target, at)
    }
  }

  steps = found.system.steps
  callers = Set.of(steps.filter_map(step => if step.kind is :call(_, _) {
    copy step.service
  } else {
    none
  }))

  is_passed_over = steps_to_pass_over(found, floors, target)
  reached = found.reached_steps()
  for index, at in reached {
    invariant every done in reached[..index] { not is_obstacle(found, target, done) }

    if is_passed_over[at] { continue }
    step = steps[at]
    if shortfall_at(found, floors, target, at) is some(shortfall) {
      fail Problem { line: step.line, message: explain(found.system, at, :too_short(shortfall)) }
    }

    if is_unknown(step)
        and (step.service == steps[found.start].service or callers.has(step.service)) {
      fail Problem { line: step.line, message: explain(found.system, at, :unknown_time) }
    }
  }

  prove every at in 0..steps.size { not is_unfittable(found, target, at) } by {
    some_line_is_the_obstacle(found, target, at)
  }
}

fn shortfall_at(found: Analysis, floors: [Floor], target: Nanos, at: Size) -> Shortfall? {
  proved require are_exact(found.system.steps, floors)

  claim (result is not none) == is_too_short(found, target, at)

  step = found.system.steps[at]
  floor = floors[at].time
  for setting in [timeout_of(step), deadline_of(step)] {
    if setting is some(limit) and floor.exceeds(:at_most(limit.nanos)) {
      return Shortfall { floor, limit: limit.nanos, source: :setting(limit.setting) }
    }
  }

  if at == found.start and floor.exceeds(:at_most(target)) {
    return Shortfall { floor, limit: target, source: :target }
  }

  none
}

// For each step, whether any step under it is too short, even through calls.
fn steps_to_pass_over(found: Analysis, floors: [Floor], target: Nanos) -> List<Bool> {
  proved require are_exact(found.system.steps, floors)

  claim result.size == found.system.steps.size
  claim every at, answer in result { answer == has_too_short_under(found, target, at) }

  var answers = List<Bool>()
  for step in found.system.steps {
    answers.push(
      step.parts.any(part => answers[part] or shortfall_at(found, floors, target, part) is not none)
    )
  }

  answers
}

fn explain(system: Topology, at: Size, reason: Reason) -> Text {
  step = system.steps[at]
  Shortfall { floor, limit, source } = match reason {
    :too_short(shortfall) => shortfall
    :unknown_time => return "{step.service} has unknown time, which can only be fitted in a called "
      + "service that makes no calls. Say how long it takes, as in \"work 50ms\""
  }

  subject: Str = match step.kind {
    :service(name) => name
    :call(_, _) => "this call"
    :work(_) | :sequence | :parallel => "this step"
  }

  var message: Text = match floor {
    :at_most(nanos) => "{subject} needs at least {show(nanos)}"
    :unlimited => "overflow: {subject} needs at least 292 years"
  }

  match source {
    :setting(setting) => message.add(", but its {setting.name} is {show(limit)}")
    :target => message.add(", so it can't fit in {show(limit)}")
  }

  if not floors.without_default_needs(system)[at].time.exceeds(:at_most(limit)) {
    message.add(". That counts a default need; add \"needs\" to calls to unknown time")
  }

  message
}

// Its floor is longer than its timeout or deadline, or for the start, the duration to fit in.
spec fn is_too_short(found: Analysis, target: Int, at: Int) -> Bool {
  step = found.system.steps.get(at) else return false
  floor = floor_of(found.system.steps, at)
  not is_within(floor, step.deadline)
    or (step.kind is :call(_, policy) and not is_within(floor, policy.timeout))
    or (at == found.start and floor > target)
}

// Some step that it waits for is too short, however far down, and even in another service.
spec fn has_too_short_under(found: Analysis, target: Int, at: Int) -> Bool {
  decreases at

  step = found.system.steps.get(at) else return false
  any part in step.parts {
    part < at and (is_too_short(found, target, part) or has_too_short_under(found, target, part))
  }
}

// The request gets to the step, and it's too short, or is unknown time where that can't be fitted.
pub spec fn is_unfittable(found: Analysis, target: Int, at: Int) -> Bool {
  steps = found.system.steps
  step = steps.get(at) else return false
  makes_calls = any other in steps { other.service == step.service and other.kind is :call(_, _) }
  found.reaches[at] is not none
    and (is_too_short(found, target, at)
      or (is_unknown_time(step) and (step.service == steps[found.start].service or makes_calls)))
}

spec fn is_obstacle(found: Analysis, target: Int, at: Int) -> Bool {
  is_unfittable(found, target, at) and not has_too_short_under(found, target, at)
}

pub spec fn is_first_obstacle(found: Analysis, target: Int, line: Int) -> Bool {
  (any at, step in found.system.steps { step.line == line and is_obstacle(found, target, at) })
    and every at, step in found.system.steps {
      if is_obstacle(found, target, at) { line <= step.line }
    }
}
