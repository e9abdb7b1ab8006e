// A slow model of --fit, written from its rules as the owner gave them. It works on a plan, so it
// shares nothing with the program.
import random
import ./plans { Plan, Planned, forever }

const ms = 1_000_000

pub data Request { plan: Plan, target: Int }

// The units are chosen so that times fall on and between whole milliseconds, and on both sides of
// the default need.
pub fn random_request(seed: u64) -> Request {
  var rng = random.new(~seed)
  unit = [ms / 4, ms, 5 * ms / 2][rng.below(3)]
  range = [40, 150, 600][rng.below(3)]
  Request { plan: plans.random_plan(seed, unit), target: unit * (1 + rng.below(range)) }
}

pub fn is_reached(plan: Plan, line: Int) -> Bool {
  service = plan.step(line).service
  service == "s0"
    or plan.steps.any((caller, step) => step.action == :call(service) and is_reached(plan, caller))
}

fn is_unknown(step: Planned) -> Bool {
  step.action == :work(forever) or (step.action is :service and step.parts.is_empty())
}

pub fn floor(plan: Plan, line: Int) -> Int {
  step = plan.step(line)
  below = step.parts.map(part => floor(plan, part))
  match step.action {
    :work(time) => if time == forever { 0 } else { time }
    :service | :sequence => below.sum()
    :parallel => below.max() else panic("a group has steps")
    :call(name) => {
      is_to_unknown = plan.steps.any((_, other) => other.service == name and is_unknown(other))
      needs = step.needs else if is_to_unknown { min(100 * ms, step.timeout) } else { 0 }
      max(max(ms, needs), below[0])
    }
  }
}

// `floor` is none for a line that's only refused for its unknown time.
pub data Refusal { line: Int, floor: Int? }

pub fn refusal(request: Request) -> Refusal? {
  plan = request.plan
  for line, step in plan.steps {
    if not is_reached(plan, line) { continue }
    least = floor(plan, line)
    if step.timeout < least
        or step.deadline < least
        or (line == plan.line_of("s0") and least > request.target) {
      return Refusal { line, floor: least }
    }

    makes_calls =
      plan.steps.any((_, other) => other.service == step.service and other.action is :call(_))
    if is_unknown(step) and (step.service == "s0" or makes_calls) {
      return Refusal { line, floor: none }
    }
  }

  none
}
