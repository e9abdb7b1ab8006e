import ./fit_model
import ./helpers { analyze, verdict }
import ./model

fn refusal(text: Str, target: Str = "10s") -> Text {
  found = analyze(text, from: "a")
  nanos = durations.parse(target)
  verdict(() => check(found, floors.of(found.system), nanos))
}

test "a call's own limits are never refused over a need that nobody wrote" {
  limits = ["none", "0", "1ms", "50.5ms", "99.999999ms", "100ms", "5s"]
  call = "call b timeout {each(limits)} deadline {each(limits)} retries {each(0, 3)}"
  expect refusal("service a\n {call}\nservice b" + each("", "\n work unknown")) == "accepted"
}

const hint = ". That counts a default need; add \"needs\" to calls to unknown time"

test "a default need is only blamed if the floor would be within that limit without it" {
  text = "service a\n work 1s\n call b\nservice b\n call c\n call c needs 100ms\nservice c"
  expect refusal(text, "1.101s") == "1: a needs at least 1.2s, so it can't fit in 1.101s{hint}"
  expect refusal(text, "1.1009s") == "1: a needs at least 1.2s, so it can't fit in 1.1009s"

  // Only the limit that the message gives counts, though another on that line is shorter still.
  expect refusal("service a deadline 50ms\n work 20ms\n call b\nservice b", "10ms")
    == "1: a needs at least 120ms, but its deadline is 50ms{hint}"
}

test "a default need is blamed for a floor that it takes over the largest duration" {
  most = "2562047h47m16.854s"
  expect refusal("service a\n work 2562047h47m16.8s\n call b\nservice b", most)
    == "1: overflow: a needs at least 292 years, so it can't fit in {most}{hint}"
}

test "a limit may equal its floor, but not be shorter" {
  exact = "service a deadline 2s\n call b timeout 2s deadline 2s needs 2s\nservice b"
  expect refusal(exact, "2s") == "accepted"
  expect refusal(exact, "1.999999999s") == "1: a needs at least 2s, so it can't fit in 1.999999999s"
  expect refusal("service a\n call b timeout 999us\nservice b")
    == "2: this call needs at least 1ms, but its timeout is 999us"
  expect refusal("service a\n work 2s deadline 1s")
    == "2: this step needs at least 2s, but its deadline is 1s"
}

test "unknown time is only accepted in a called service that makes no calls" {
  expect refusal("service a\n call b\nservice b\n work 1s\n work unknown") == "accepted"
  expect refusal("service a deadline 1s").starts_with("1: a has unknown time")
  expect refusal("service top\n call a\nservice a\n work unknown").starts_with("4: a has unknown")
  expect refusal("service a\n call b\nservice b\n work unknown deadline 1s\n call c\nservice c")
    .starts_with("4: b has unknown time")
}

test "the first line in the file is named, of those that the request gets to" {
  text = "service top\n work unknown\n call a timeout 1ms\nservice b\n work 2s deadline 1s\n"
  expect refusal(text + "service a deadline 1s\n call b").starts_with("5: ")
  expect refusal(text + "service a\n work 1s") == "accepted"
}

test "a line is passed over for one that's too short far under it, but not for unknown time" {
  above = "service a\n call b\nservice b\n parallel\n  call c\nservice c\n"
  expect refusal(above + " work 2s deadline 1s", "1s").starts_with("7: ")
  expect refusal(above + " work unknown\n call d needs 2s\nservice d", "1s").starts_with("1: ")
  expect refusal(above + " work unknown\n call d needs 2s timeout 1s\nservice d", "1s")
    .starts_with("7: c has unknown time")
}

test "floors that overflow are refused, but not in a service that the request never gets to" {
  calls = " call b needs 2000000h\n call b needs 2000000h\nservice b"
  expect refusal("service a\n" + calls, "2562047h47m16.854775807s")
    .starts_with("1: overflow: a needs at least 292 years")
  expect refusal("service a\n work 1s\nservice spare\n" + calls) == "accepted"
}

test "every refusal is the model's" (seed: u64) {
  request = fit_model.random_request(seed)
  found = model.analyze(request.plan)
  expected = fit_model.refusal(request)
  check(found, floors.of(found.system), request.target) catch problem {
    expect problem.line == expected?.line
    if expected?.ending is some(ending) {
      expect problem.message.last_bytes(ending.size) == ending
    } else {
      expect problem.message.contains(" has unknown time")
    }

    return
  }

  expect expected is none
}
