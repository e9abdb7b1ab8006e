import ./helpers { service_named }
import ./model
import ./plans

// The wait for the service named a, or the line of an overflow.
fn wait_for(text: Str) -> Text {
  system = topology.parse(text)
  timings = worst_cases(system) catch problem { return "overflow on line {problem.line}" }
  match timings[service_named(system, "a")].wait {
    :at_most(nanos) => durations.show(nanos)
    :unlimited => "no limit"
  }
}

test "a sequence adds up, and parallel steps take as long as the slowest" {
  expect wait_for("service a\n work 1s\n work 2s") == "3s"
  expect wait_for("service a\n parallel\n  work 1s\n  work 2s") == "2s"
  expect wait_for("service a\n parallel\n  work 2s\n  sequence\n   work 1s\n   work 1.5s") == "2.5s"
}

test "an attempt ends at its timeout or with the answer, whichever is first" {
  call = "service a\n call b timeout 2s retries 2 pause 100ms\nservice b\n"
  expect wait_for(call) == "6.2s"
  expect wait_for(call + " work 1s") == "3.2s"
  expect wait_for(call + " work 5s") == "6.2s"
}

test "a missing timeout leaves the wait to what's below it" {
  call = each("service a\n call b\nservice b\n", "service a\n call b timeout 0\nservice b\n")
  expect wait_for(call) == "no limit"
  expect wait_for(call + " work unknown") == "no limit"
  expect wait_for(call + " call c timeout 1s\nservice c") == "1s"
}

test "a deadline covers a whole step, with its retries" {
  expect wait_for("service a\n call b timeout 2s retries 9 deadline 5s\nservice b") == "5s"
  expect wait_for("service a deadline 5s\n work unknown") == "5s"
  expect wait_for("service a deadline 5s\n work 1s") == "1s"
}

test "an overflow names its line, even under a deadline" {
  expect wait_for("service a\n work 2562047h47m16.854775806s\n work 1ns")
    == "2562047h47m16.854775807s"
  expect wait_for("service a\n work 2562047h47m16.854775807s\n work 1ns") == "overflow on line 1"
  expect wait_for("service a deadline 1s\n call b timeout 1h retries 2562047\nservice b")
    == "overflow on line 2"
  expect wait_for("service a\n call b retries 2 pause 2000000h\nservice b\n work 0")
    == "overflow on line 2"
}

test "a total that has a hang in it has no limit, in any order" {
  expect wait_for("service a\n work 2000000h\n work 2000000h\n work unknown") == "no limit"
}

test "every wait is the one that the model's slowest request sees" (seed: u64) {
  plan = plans.random_plan(seed)
  found = model.analyze(plan)
  visits = model.play(plan)
  for at, step in found.system.steps {
    for visit in visits.filter(visit => visit.line == step.line) {
      expect found.timings[at].wait == model.as_bound(visit.took)
    }
  }
}
