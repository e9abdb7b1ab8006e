// Random systems. Each is made up first and then written out as a file, so a test knows what the
// file means without the program's reader. Nothing here uses the program's types.
import random { Rng }
import ./spellings { one_of }

// How long a hang lasts, and the value of a limit that's missing. It's far longer than anything
// else in a plan. The other times are a few units, so that ties are common.
pub const forever = 1_000_000_000_000

pub type Action = service | call(name: Text) | work(time: Int) | sequence | parallel

pub data Planned {
  action: Action,
  service: Text,
  depth: Int,
  deadline: Int,
  timeout: Int = forever,
  attempts: Int = 1,
  pauses: List<Int> = [],
  needs: Int? = none,
  parts: List<Int> = [],         // the lines of what it waits for. For a call, that's the service.
  zero_limits: List<Text> = [],  // the missing limits that are written as 0
  counts_retries: Bool = false,
}

pub data Plan {
  line_break: Text,
  unit: Int,  // in nanoseconds
  lines: List<Text> = [],
  steps: Map<Int, Planned> = Map(),  // by their lines, in the file's order
}

// The request starts at s0, wherever that's written.
pub fn random_plan(seed: u64, unit: Int = 1) -> Plan {
  var rng = random.new(seed)
  var plan = Plan { line_break: one_of(["\n", "\n", "\r\n"], edit rng), unit }
  count = 2 + rng.below(3)
  var order = List.filled_by(count, index => Int(index))
  rng.shuffle(edit order)
  for index in order {
    deadline = plan.maybe_limit(edit rng, 4)
    service = Planned { action: :service, service: "s{index}", depth: 0, deadline }
    line = plan.add(edit rng, service, indent: "")
    if rng.below(8) > 0 { plan.add_steps(edit rng, line, "", index + 1, count) }
  }

  for line in plan.steps.keys() {
    if plan.step(line).action is :call(name) { plan.add_part(line, plan.line_of(name)) }
  }

  plan
}

pub fn Plan.text(self) -> Text { @lines.join(@line_break) }

pub fn Plan.step(self, line: Int) -> Planned { @steps.get(line) else panic("no step on this line") }

pub fn Plan.line_of(self, service: Str) -> Int {
  @steps.keys().first_where(line => @step(line).service == service) else panic("no such service")
}

// The steps only call services from `first` on, so there's no circle.
fn Plan.add_steps(edit self, edit rng: Rng, parent: Int, outer: Str, first: Int, count: Int) {
  above = @step(parent)
  indent = outer + one_of([" ", "  ", "    ", "\t"], edit rng)
  for _ in 0..if rng.below(8) == 0 { 3 } else { 1 + rng.below(2) } {
    deadline = @maybe_limit(edit rng, 6)
    var step = Planned {
      action: :parallel,
      service: above.service,
      depth: above.depth + 1,
      deadline,
    }

    choice = rng.below(12)
    if choice < 3 and step.depth < 3 {
      if choice == 0 { step.action = :sequence }
    } else if choice < 10 and first < count {
      step.action = :call("s{first + rng.below(count - first)}")
      step.timeout = @maybe_limit(edit rng, 2)
      step.attempts = 1 + rng.below(4)
      if rng.below(2) == 0 {
        step.pauses = List.filled_by(1 + rng.below(4), _ => rng.below(5) * @unit)
      }

      if rng.below(3) == 0 { step.needs = rng.below(12) * @unit }
    } else {
      step.action = :work(if rng.below(10) == 0 { forever } else { rng.below(6) * @unit })
    }

    line = @add(edit rng, step, indent)
    @add_part(parent, line)
    if step.action is :sequence | :parallel { @add_steps(edit rng, line, indent, first, count) }
  }
}

fn Plan.maybe_limit(self, edit rng: Rng, one_in: Int) -> Int {
  if rng.below(one_in) > 0 { return forever }

  // Some limits are long enough to last into a caller's retries.
  range = if rng.below(2) == 0 { 30 } else { 120 }
  (1 + rng.below(range)) * @unit
}

// Writes the step at the end of the file, and returns its line.
fn Plan.add(edit self, edit rng: Rng, take step: Planned, indent: Str) -> Int {
  while rng.below(6) == 0 {
    @lines.push(one_of(["", " \t", "# call s0", "   # work 1h"], edit rng))
  }

  @lines.push(indent + spellings.write(edit step, edit rng))
  @steps[@lines.size] = step
  @lines.size
}

fn Plan.add_part(edit self, line: Int, part: Int) {
  edit step = @steps.get(line) else panic("no step on this line")
  step.parts.push(part)
}
