// A slow model of --fit, written from its rules as the owner gave them. It works on a plan, so it
// shares nothing with the program but the writing of a duration.
import random
import ./durations { show }
import ./model
import ./plans { Plan, Planned, forever }

const ms = 1_000_000

pub data Request { plan: Plan, target: Int, rounding: Int? = none }

// The units are chosen so that times fall on and between whole milliseconds, and on both sides of
// the default need.
pub fn random_request(seed: u64) -> Request {
  var rng = random.new(~seed)
  unit = [ms / 4, ms, 5 * ms / 2][rng.below(3)]
  range = [40, 150, 600][rng.below(3)]
  Request { plan: plans.random_plan(seed, unit), target: unit * (1 + rng.below(range)) }
}

pub fn is_reached(plan: Plan, line: Int) -> Bool {
  service = plan.step(line).service
  service == "s0"
    or plan.steps.any((caller, step) => step.action == :call(service) and is_reached(plan, caller))
}

fn is_unknown(step: Planned) -> Bool {
  step.action == :work(forever) or (step.action is :service and step.parts.is_empty())
}

pub fn floor(plan: Plan, line: Int, default_need: Int = 100 * ms) -> Int {
  step = plan.step(line)
  below = step.parts.map(part => floor(plan, part, default_need))
  match step.action {
    :work(time) => if time == forever { 0 } else { time }
    :service | :sequence => below.sum()
    :parallel => below.max() else panic("a group has steps")
    :call(name) => {
      is_to_unknown = plan.steps.any((_, other) => other.service == name and is_unknown(other))
      own_limit = min(step.timeout, step.deadline)
      needs = step.needs else if is_to_unknown { min(default_need, own_limit) } else { 0 }
      max(max(ms, needs), below[0])
    }
  }
}

// What to say of the line, if one of its limits is shorter than its floor.
fn shortfall_message(request: Request, line: Int) -> Text? {
  plan = request.plan
  step = plan.step(line)
  least = floor(plan, line)
  (words, limit) = try [
    ("but its timeout is", step.timeout),
    ("but its deadline is", step.deadline),
    ("so it can't fit in", if line == plan.line_of("s0") { request.target } else { forever }),
  ].first_where(((_, time)) => time < least)

  ending = " needs at least {show(least)}, {words} {show(limit)}"
  if floor(plan, line, default_need: 0) > limit { return ending }
  ending + ". That counts a default need; add \"needs\" to calls to unknown time"
}

// Every line that this one waits for, even through calls.
fn lines_under(plan: Plan, line: Int) -> List<Int> {
  parts = plan.step(line).parts
  parts + parts.flat_map(part => lines_under(plan, part))
}

// `ending` is the end of the message, or none for a line that's refused for its unknown time.
pub data Refusal { line: Int, ending: Text? }

pub fn refusal(request: Request) -> Refusal? {
  plan = request.plan
  for line, step in plan.steps {
    if not is_reached(plan, line) { continue }
    if shortfall_message(request, line) is some(ending) {
      if lines_under(plan, line).any(below => shortfall_message(request, below) is not none) {
        continue
      }

      return Refusal { line, ending }
    }

    makes_calls =
      plan.steps.any((_, other) => other.service == step.service and other.action is :call(_))
    if is_unknown(step) and (step.service == "s0" or makes_calls) {
      return Refusal { line, ending: none }
    }
  }

  none
}

// The plan with its changes made, though its text is still the old one.
pub fn fitted(request: Request) -> Plan {
  plan = request.plan
  waits = Map.of(model.play(plan), visit => (visit.line, min(visit.took, forever)))
  var fitting = Fitting { original: plan, waits, rounding: request.rounding, plan }

  // A service only calls those with higher numbers.
  services = plan.steps.keys().filter(line => plan.step(line).depth == 0 and is_reached(plan, line))
  for service in services.sorted_by(line => plan.step(line).service) {
    calls = waits.keys().filter(line => plan.step(line).action == :call(plan.step(service).service))
    budget = calls.map(call => fitting.attempt_time(call)).min() else request.target
    fitting.fit_deadlines(service)
    fitting.fit(service, budget)
  }

  fitting.plan
}

// `waits` has the wait, before any change, for each line that the request gets to.
type Fitting { original: Plan, waits: Map<Int, Int>, rounding: Int?, plan: Plan }

fn Fitting.attempt_time(self, call: Int) -> Int {
  step = @plan.step(call)
  min(step.timeout, @waits.get(step.parts[0]) else panic("it's reached"))
}

fn Fitting.fit_deadlines(edit self, line: Int) {
  step = @original.step(line)
  if step.action is not :call(_) {
    for part in step.parts { @fit_deadlines(part) }
  }

  if step.deadline < forever { @fit(line, step.deadline) }
}

// Tries each share in turn, from well above the budget.
fn Fitting.fit(edit self, line: Int, budget: Int) {
  calls = @calls_in(line)
  if calls.is_empty() or @time(line, none) <= budget { return }
  var share = (budget / ms + 10) * ms
  while @time(line, share) > budget {
    share -= ms
    expect share >= 0
  }

  for call in calls {
    var step = @cut(call, share)
    if @rounding is some(multiple) and step.timeout < @plan.step(call).timeout {
      var rounded = 0
      while rounded + multiple <= step.timeout { rounded += multiple }
      if rounded >= floor(@original, call) { step.timeout = rounded }
    }

    @plan.steps[call] = step
  }
}

fn Fitting.calls_in(self, line: Int) -> List<Int> {
  step = @plan.step(line)
  if step.action is :call(_) { [line] } else { step.parts.flat_map(part => @calls_in(part)) }
}

fn Fitting.cut(self, call: Int, share: Int) -> Planned {
  var step = @plan.step(call)
  each = @attempt_time(call)
  while step.attempts > 1 and call_time(step, each) > share { step.attempts -= 1 }
  if each > share {
    timeout = max(share, floor(@original, call))
    if timeout < each { step.timeout = timeout }
  }

  step
}

fn call_time(step: Planned, each: Int) -> Int {
  var time = each
  for retry in 0..step.attempts - 1 {
    time += (step.pauses.get(retry) else step.pauses.last() else 0) + each
  }

  time
}

fn Fitting.time(self, line: Int, share: Int?) -> Int {
  step = @plan.step(line)
  match step.action {
    :work(time) => time
    :service | :sequence => step.parts.sum(part => @time(part, share))
    :parallel => step.parts.map(part => @time(part, share)).max() else panic("a group has steps")
    :call(_) => {
      cut = if share is some(time) { @cut(line, time) } else { step }
      call_time(cut, min(cut.timeout, @attempt_time(line)))
    }
  }
}

// The first request from this seed on that can be fitted.
pub fn fittable_request(seed: u64) -> Request {
  var next = seed
  while refusal(random_request(next)) is not none { next = next +% 1 }
  random_request(next)
}

// The same request, with a --round that may be finer than a share, or coarser than its timeouts.
pub fn rounded_request(seed: u64) -> Request {
  var rng = random.new(seed +% 1)
  rounding = [3 * ms / 10, ms, 10 * ms][rng.below(3)] * (1 + rng.below(8))
  Request { ..fittable_request(seed), rounding }
}

pub fn list(plan: Plan, changed: Plan) -> Text {
  var text = ""
  for line, was in plan.steps {
    now = changed.step(line)
    :call(name) = was.action else continue
    if now == was { continue }
    timeout: Text = if was.timeout == forever { "none" } else { show(was.timeout) }
    (word, uncounted) = if was.counts_retries { ("retries", 1) } else { ("attempts", 0) }
    text.add("  line {line}: {was.service} to {name}:")
    if now.timeout != was.timeout { text.add(" timeout {timeout} -> {show(now.timeout)},") }
    if now.attempts != was.attempts {
      text.add(" {word} {was.attempts - uncounted} -> {now.attempts - uncounted}")
    }

    text = text.trim_suffix(",") + "\n"
  }

  if text.is_empty() { "  Nothing to change.\n" } else { text }
}

// The file, with each changed line written again.
pub fn edited_text(plan: Plan, changed: Plan) -> Text {
  var edited = copy plan
  for line, step in changed.steps {
    :call(name) = step.action else continue
    if step == plan.step(line) { continue }
    written = plan.lines[line - 1]
    var text = "{written[..written.size - written.trim_start().size]}call {name}"
    for (setting, limit) in [("timeout", step.timeout), ("deadline", step.deadline)] {
      if limit < forever {
        text.add(" {setting} {limit}ns")
      } else if step.zero_limits.has(setting) {
        text.add(" {setting} 0")
      }
    }

    text.add(" attempts {step.attempts}")
    if not step.pauses.is_empty() {
      text.add(" pause " + step.pauses.map(pause => "{pause}ns").join(", "))
    }

    if step.needs is some(needs) { text.add(" needs {needs}ns") }
    edited.lines[line - 1] = text
  }

  edited.text()
}
