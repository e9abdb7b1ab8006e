// Mistakes that are planted in random systems, and in the example.
import ./main { calculate, example_file }
import ./plans { Plan }
import ./problem { Problem }

// Changes one byte of the example, or cuts it off there.
test "a damaged file gets a report or one of its own lines" (position: u16, new_byte: u8?) {
  var input = copy example_file
  index = Int(position) % input.size
  if new_byte is some(byte) { input[index] = byte } else { input.truncate(index) }
  _ = calculate(input, none) catch e {
    expect e is Problem(problem) and 1 <= problem.line <= input.split('\n').count()
  }
}

// Adds a line just above a planned step and level with it, so that it takes that step's line.
fn with_line_above(plan: Plan, line: Int, added: Str) -> Text {
  below = plan.lines[line - 1]
  var changed = copy plan
  changed.lines.insert(line - 1, below[..below.size - below.trim_start().size] + added)
  changed.text()
}

fn refusal(text: Str) -> Problem {
  _ = calculate(text, "s0") catch e {
    Problem(problem) = e else panic("there's an s0")
    return problem
  }

  panic("the file was accepted")
}

test "a mistake anywhere in a system is refused at its own line" (seed: u64) {
  plan = plans.random_plan(seed)
  for line, step in plan.steps {
    if step.action is :service { continue }
    for (mistake, start) in [
      ("work -1ns", "work can't be negative"),
      ("work 1ns deadline 5", "bad deadline"),
      ("call leaf timeout -0.5ns", "timeout can't be negative"),
      ("call leaf retries 1 pause 1ns, 2ns, 1d", "bad pause"),
      ("call nobody", "there's no service named nobody"),
      ("call leaf timeout 2000000h retries 1", "overflow"),
    ] {
      problem = refusal(with_line_above(plan, line, mistake) + "\nservice leaf")
      expect problem.line == line and problem.message.starts_with(start)
    }
  }
}

// Whether the step waits for the service, however indirectly, or is that service.
fn leads_to(plan: Plan, line: Int, service: Str) -> Bool {
  line == plan.line_of(service) or plan.step(line).parts.any(part => leads_to(plan, part, service))
}

test "one more call is refused just when it closes a circle, and is then named" (seed: u64) {
  plan = plans.random_plan(seed)
  for line, step in plan.steps {
    if step.action is :service { continue }
    for called_line, called in plan.steps {
      if called.action is not :service { continue }
      text = with_line_above(plan, line, "call {called.service} timeout 1ns")
      if leads_to(plan, called_line, step.service) {
        problem = refusal(text)
        calls = problem.message.trim_prefix("circular call: ").split_text(", ").list()
        expect calls.has("{step.service} calls {called.service} on line {line}")
        expect calls.any(call => call.ends_with(" on line {problem.line}"))
      } else {
        expect calculate(text, "s0") succeeds
      }
    }
  }
}
