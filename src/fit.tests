import ./fit_model
import ./helpers { analyze }
import ./model { as_bound }
import ./plans { Plan, forever }

fn fit_a(text: Str, target: Str, round: Str = "1ns") -> Fit {
  of(analyze(text, from: "a"), durations.parse(target), durations.parse(round))
}

// The attempts and the timeout of each call, in the file's order.
fn settings(text: Str, target: Str, round: Str = "1ns") -> Text {
  system = fit_a(text, target, round).after.system
  system.in_file_order()
    .filter_map(at => {
      :call(_, policy) = system.steps[at].kind else return none
      :at_most(timeout) = policy.timeout else return "{policy.attempts} x none"
      "{policy.attempts} x {durations.show(timeout)}"
    })
    .join(", ")
}

test "the calls get one share, in whole milliseconds, so quick ones are left alone" {
  text = "service a\n call b timeout 50ms retries 1\n call b\n call b timeout 9s\nservice b"
  expect settings(text, "1.1019s") == "2 x 50ms, 1 x 500ms, 1 x 500ms"
}

test "a share can be above a budget that isn't in whole milliseconds" {
  expect settings("service a\n call b timeout 1.25ms attempts 3\nservice b", "2.5ms")
    == "2 x 1.25ms"
}

test "a service's budget is the shortest attempt among the calls that the request makes" {
  text = "service top\n call b timeout 1s\nservice a\n call b timeout 3s\n call b timeout 2s\n"
  expect settings(text + "service b\n call c\nservice c", "1m") == "1 x 1s, 1 x 3s, 1 x 2s, 1 x 2s"
}

test "deadlines are fitted first, from the inside out" {
  text = "service a deadline 5s\n sequence deadline 3s\n  call b deadline 1s\n  call b\n call b"
  expect settings(text + "\nservice b", "1m") == "1 x 1s, 1 x 2s, 1 x 2s"
  expect settings(text + "\nservice b", "4s") == "1 x 1s, 1 x 1.5s, 1 x 1.5s"
}

test "the longest duration can be fitted, though shares may add up to more" {
  most = "2562047h47m16.854775807s"
  expect settings("service a\n call b\nservice b", most) == "1 x 2562047h47m16.854s"
  expect settings("service a\n call b\n call b retries 1000000000\nservice b", most)
    == "1 x 1281023h53m38.427s, 1 x 1281023h53m38.427s"
}

test "changes that make another service's total overflow are refused at its line" {
  text = "service top\n call a retries 2000000000\nservice a\n call b\nservice b"
  expect settings(text, "1s") == "2000000001 x none, 1 x 1s"
  expect fit_a(text, "7s") fails Problem { line: 2, .. }
}

test "the time that rounding frees isn't shared out again" {
  text = "service a\n call b timeout 750ms attempts 3\n call b\nservice b"
  expect settings(text, "3.4s") == "2 x 750ms, 1 x 1.9s"
  expect settings(text, "3.4s", round: "1s") == "2 x 750ms, 1 x 1s"
}

test "a later cut starts from the rounded timeouts, and may round them again" {
  text = "service a\n call b deadline 2.9s\n call b timeout 2.5s\nservice b"
  expect settings(text, "4.5s") == "1 x 2.25s, 1 x 2.25s"
  expect settings(text, "4.5s", round: "1s") == "1 x 2s, 1 x 2.5s"
  expect settings(text, "3.9s", round: "1s") == "1 x 1s, 1 x 1s"
}

test "a called service's budget comes from the rounded timeout" {
  text = "service a\n call b\nservice b\n call c timeout 600ms attempts 3\nservice c"
  expect settings(text, "1.5s") == "1 x 1.5s, 2 x 600ms"
  expect settings(text, "1.5s", round: "1s") == "1 x 1s, 1 x 600ms"
}

test "rounding leaves a call what it needs, and time for its service's work" {
  for (rest, target, expected) in [
    (" needs 1.2s\nservice b", "1.544s", "1 x 1.544s"),
    (" needs 1.2s\nservice b", "2.544s", "1 x 2s"),
    ("\nservice b", "900ms", "1 x 900ms"),
    (" needs 0\nservice b", "900ms", "1 x 900ms"),
    ("\nservice b\n work 1.2s\n call c\nservice c", "1.9s", "1 x 1.9s, 1 x 700ms"),
  ] {
    expect settings("service a\n call b" + rest, target, round: "1s") == expected
  }
}

test "it's the rounded changes that mustn't make a total overflow" {
  text = "service top\n call a retries 2000000000\nservice a\n call b\nservice b"
  expect settings(text, "7s", round: "4s") == "2000000001 x none, 1 x 4s"
  expect fit_a(text, "7s", round: "5s") fails Problem { line: 2, .. }
}

fn fitted_system(request: fit_model.Request) -> Topology {
  of(model.analyze(request.plan), request.target, request.rounding else no_rounding).after.system
}

test "every timeout and count is the model's" (seed: u64) {
  request = each(fit_model.fittable_request(seed), fit_model.rounded_request(seed))
  expected = fit_model.fitted(request)
  for step in fitted_system(request).steps {
    :call(_, policy) = step.kind else continue
    expect policy.timeout == as_bound(expected.step(step.line).timeout)
    expect policy.attempts == expected.step(step.line).attempts
  }
}

fn with_settings(take plan: Plan, system: Topology) -> Plan {
  for step in system.steps {
    :call(_, policy) = step.kind else continue
    edit planned = plan.steps.get(step.line) else panic("it's planned")
    planned.attempts = policy.attempts
    planned.timeout = if policy.timeout is :at_most(nanos) { nanos } else { forever }
  }

  plan
}

// Whether the line is unknown time, or has some under it in its own service.
fn has_unknown_time(plan: Plan, line: Int) -> Bool {
  step = plan.step(line)
  match step.action {
    :work(time) => time == forever
    :call(_) => false
    :service | :sequence | :parallel =>
      step.parts.is_empty() or step.parts.any(part => has_unknown_time(plan, part))
  }
}

test "played out with the changes, a request is in time, and only unknown time is cut" (seed: u64) {
  request = each(fit_model.fittable_request(seed), fit_model.rounded_request(seed))
  plan = with_settings(request.plan, fitted_system(request))
  visits = model.play(plan)
  for visit in visits {
    step = plan.step(visit.line)
    expect step.service != "s0" or visit.start + visit.took <= request.target
    expect visit.cut_off.is_empty()
    expect visit.took == visit.needed or has_unknown_time(plan, visit.line)
    if step.action is :call(_) and not has_unknown_time(plan, step.parts[0]) {
      expect visits.all(answer => answer.line != step.parts[0] or answer.took <= step.timeout)
    }
  }
}
