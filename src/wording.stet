// The words for a step's name, its wait, and the sum behind that wait.
import ./analysis { Analysis }
import ./blame { is_none_just_if_unbounded }
import ./durations { Bound, Nanos, show }
import ./limit { Limit }
import ./policy { Policy }
import ./routes { has_route_with_no_limit }
import ./runs { can_hang }
import ./topology { Step }
import ./waits { only_unlimited_can_hang }

pub fn step_name(step: Step) -> Text {
  match step.kind {
    :service(name) => "service {name}"
    :call(name, _) => "call {name}"
    :work(_) => "work"
    :sequence => "sequence"
    :parallel => "parallel"
  }
}

pub fn limit_name(limit: Limit) -> Text {
  "the {show(limit.nanos)} {limit.setting.name} on line {limit.line}"
}

pub fn duration_phrase(time: Bound) -> Text {
  if time is :at_most(nanos) { "could take {show(nanos)}" } else { "may hang" }
}

// A wait is only unbounded if there's no `cap`, which is a limit above it.
pub fn wait_at(found: Analysis, at: Size, cap: Limit?) -> Text {
  proved require is_none_just_if_unbounded(found, at, cap)

  claim is_wait_text(found, at, cap, result)

  // Nothing below limits the step, and by some route, nothing above it does.
  claim (result == "unbounded")
    == (can_hang(found.system.steps, at)
      and has_route_with_no_limit(found.system.steps, found.start, at))

  proof only_unlimited_can_hang(found.system.steps, found.timings, at)
  if found.timings[at].wait is :at_most(nanos) { return show(nanos) }
  if cap is some(limit) { "{show(limit.nanos)} cap" } else { "unbounded" }
}

pub fn reason_at(found: Analysis, at: Size, cap: Limit?) -> Text {
  step = found.system.steps[at]
  timing = found.timings[at]
  reason = arithmetic(step, step.parts.map(part => found.timings[part].wait))
  match (timing.needed, timing.wait) {
    (_, :unlimited) => if cap is some(limit) {
      "{reason}; capped by {limit_name(limit)}"
    } else {
      reason
    }
    (:unlimited, _) => "{reason}; cut short by its deadline"
    (:at_most(needed), :at_most(wait)) => if needed > wait {
      "{reason} = {show(needed)}, cut short by its deadline"
    } else {
      reason
    }
  }
}

// `waits` has the wait for each of the step's parts.
fn arithmetic(step: Step, waits: [Bound]) -> Text {
  match step.kind {
    :work(:at_most(_)) => "as given"
    :work(:unlimited) => "may hang"
    :call(name, policy) => attempts(name, policy, waits[0])
    :service(_) if waits.is_empty() => "no steps given, so it may hang"
    :service(_) | :sequence | :parallel if waits.has(:unlimited) => "a step in it may hang"
    :service(_) | :sequence | :parallel if waits.size == 1 => "its one step"
    :service(_) | :sequence if waits.size <= longest_listed_sum => times_in(waits).join(" + ")
    :service(_) | :sequence => "the sum of its {waits.size.with_commas()} steps"
    :parallel => "the slowest of its {waits.size.with_commas()} steps"
  }
}

// A longer sum is easier to read from the rows below it.
const longest_listed_sum = 5

fn times_in(waits: [Bound]) -> List<Text> {
  waits.filter_map(wait => if wait is :at_most(nanos) { show(nanos) } else { none })
}

fn attempts(service: Str, policy: Policy, service_wait: Bound) -> Text {
  each = match (service_wait, policy.timeout) {
    (:unlimited, :unlimited) => return "no timeout, and {service} may hang"
    (:at_most(wait), :unlimited) => "{show(wait)} for {service}"
    (:at_most(wait), :at_most(timeout)) if wait <= timeout => "{show(wait)} for {service}"
    (_, :at_most(timeout)) => "{show(timeout)} timeout"
  }

  if policy.attempts == 1 { return each }
  pauses = Nanos.of(policy.time_paused(policy.attempts)) else panic("the call's total fits")
  product = "{policy.attempts.with_commas()} attempts x {each}"
  if pauses == 0 { product } else { "{product} + {show(pauses)} paused" }
}

// The text gives the step's own wait, or else its cap, or else says that it has neither.
pub spec fn is_wait_text(found: Analysis, at: Int, cap: Limit?, text: Str) -> Bool {
  timing = found.timings.get(at) else return false
  if timing.wait is :at_most(nanos) { return text == show(nanos) }
  if cap is some(limit) { text == show(limit.nanos) + " cap" } else { text == "unbounded" }
}
