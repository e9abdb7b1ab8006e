import ./fit_model
import ./helpers { service_named }
import ./model

// The floor of the service named a.
fn floor_text(text: Str) -> Text {
  system = topology.parse(text)
  match of(system)[service_named(system, "a")].time {
    :at_most(nanos) => durations.show(nanos)
    :unlimited => "overflow"
  }
}

test "floors add up in sequence, and the longest counts in parallel" {
  expect floor_text("service a\n work 1s\n work unknown\n parallel\n  work 2s\n  work 3s") == "4s"
}

test "a call's floor is the longest of 1ms, its need and its service's floor" {
  expect floor_text("service a\n call b retries 5 pause 1s\nservice b\n work 1us") == "1ms"
  expect floor_text("service a\n call b needs 2s\nservice b\n work 1s") == "2s"
  expect floor_text("service a\n call b needs 2s\nservice b\n work 3s") == "3s"
}

test "a call straight to unknown time needs 100ms, unless its line says less" {
  b = each("\nservice b", "\nservice b\n parallel\n  work unknown deadline 5ms")
  expect floor_text(each("service a\n call b", "service a\n call b timeout 0") + b) == "100ms"
  expect floor_text("service a\n call b timeout 30ms" + b) == "30ms"
  expect floor_text("service a\n call b needs 0" + b) == "1ms"
  expect floor_text("service a\n call c\nservice c\n call b needs 7ms" + b) == "7ms"
}

test "a call's own deadline shortens its default need, but a limit on another line doesn't" {
  expect floor_text("service a\n call b timeout 70ms deadline 50ms\nservice b") == "50ms"
  expect floor_text("service a\n call b timeout 30ms deadline 50ms\nservice b") == "30ms"
  expect floor_text("service a\n call b deadline 50ms needs 80ms\nservice b") == "80ms"
  expect floor_text("service a deadline 50ms\n call b\nservice b deadline 50ms") == "100ms"
}

test "every floor is the model's" (seed: u64) {
  request = fit_model.random_request(seed)
  found = model.analyze(request.plan)
  floors = of(found.system)
  for at, step in found.system.steps {
    expect floors[at].time == :at_most(fit_model.floor(request.plan, step.line))
  }
}
