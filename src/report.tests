import ./helpers { analyze }
import ./model
import ./plans
import ./printed

// The report's lines, without the padding between columns.
fn lines_for(text: Str) -> List<Text> {
  render(analyze(text)).lines().map(line => line.words().list().join(" "))
}

test "a wait with no limit above or below it is unbounded" {
  lines = lines_for("service a\n call b retries 1\nservice b")
  expect lines[0] == "The wait for a request to a is unbounded."
  expect lines.has("2 call b unbounded 2 no timeout, and b may hang")
  expect lines.has("3 service b unbounded 2 no steps given, so it may hang")
}

test "a wait with a limit only above it is capped, and not unbounded" {
  lines = lines_for("service a deadline 5s\n call b\nservice b")
  expect lines[0] == "A request to a can wait up to 5s."
  expect lines.has("1 service a 5s 1 a step in it may hang; cut short by its deadline")
  expect lines.has(
    "2 call b 5s cap 1 no timeout, and b may hang; capped by the 5s deadline on line 1"
  )

  expect not lines.any(line => line.contains("unbounded"))
}

test "the chain's cap is on its own path, and the table's covers every path" {
  lines = lines_for("""
    service api
      parallel
        call db timeout 1s retries 9
        call db timeout 5s
    service db
    """)

  expect lines.filter(line => line.contains("capped")) == [
    "5 service db 1s cap no steps given, so it may hang; capped by the 1s timeout on line 3",
    "5 service db 5s cap 11 no steps given, so it may hang; capped by the 5s timeout on line 4",
  ]
}

test "the chain's cap is its shortest limit, however far above" {
  lines = lines_for("""
    service api
      call db timeout 2.5s
      call orders timeout 2s retries 1
    service orders
      call db timeout 30s
    service db
      work unknown
    """)

  expect lines.filter(line => line.contains("capped")) == [
    "6 service db 2s cap a step in it may hang; capped by the 2s timeout on line 3",
    "7 work 2s cap may hang; capped by the 2s timeout on line 3",
    "6 service db 2.5s cap 3 a step in it may hang; capped by the 2.5s timeout on line 2",
    "7 work 2.5s cap may hang; capped by the 2.5s timeout on line 2",
  ]
}

// Random systems seldom tie, so this tries every mix of limits, beside a more patient path.
test "of equal limits, the chain cites the nearest, and a timeout before its deadline" {
  settings = [("timeout", 6), ("deadline", 6), ("deadline", 5), ("timeout", 3)]
  times = settings.map(_ => each("1s", "2s"))
  lines = lines_for("""
    service a
      parallel
        call b timeout {times[3]} retries 9
        call c timeout 5s
    service b deadline {times[2]}
      call c timeout {times[0]} deadline {times[1]}
    service c
    """)

  first = times.find("1s") else 0
  (setting, line) = settings[first]
  cited = "capped by the {times[first]} {setting} on line {line}"
  expect lines.has("7 service c {times[first]} cap no steps given, so it may hang; {cited}")
}

// Whether some step may hang, and two paths to it would wait for different times.
fn has_unequal_caps(plan: plans.Plan) -> Bool {
  hangs = model.play(plan).filter(visit => visit.took >= plans.forever)
  Set.of(hangs.map(visit => (visit.line, visit.above.limit))).size
    > Set.of(hangs.map(visit => visit.line)).size
}

test "where paths to a hang have different limits, each table has the model's caps" (seed: u64) {
  var next = seed
  while not has_unequal_caps(plans.random_plan(next)) { next = next +% 1 }
  plan = plans.random_plan(next)
  printed.check_report(plan, render(model.analyze(plan)))
}

test "a step is unbounded just when the model could wait for it forever" (seed: u64) {
  plan = plans.random_plan(seed)
  found = model.analyze(plan)
  visits = model.play(plan)
  for at in found.reached_steps() {
    seen = visits.filter(visit => visit.line == found.system.steps[at].line)
    expect (wait_at(found, at, found.reach_of(at).cap) == "unbounded")
      == seen.any(visit => min(visit.took, visit.above.limit) >= plans.forever)
  }
}

test "a sum of more than five steps is counted, and not spelled out" {
  five = "service a" + "\n work 1s".repeat(5)
  expect lines_for(five).has("1 service a 5s 1 1s + 1s + 1s + 1s + 1s")
  expect lines_for(five + "\n work 1s").has("1 service a 6s 1 the sum of its 6 steps")
}

test "each of the deepest services has a headline" {
  lines = lines_for("service a\n call b retries 1\n call c\nservice b\nservice c")
  expect lines[1..3] == [
    "Up to 2 requests could land on b, one of the deepest services.",
    "Up to 1 request could land on c, one of the deepest services.",
  ]
}

test "a zero timeout and a service that's left out are pointed out" {
  lines = lines_for("service a\n call b timeout 0s\nservice b\nservice c\n work 1s deadline 0")
  expect lines.last_items(5) == [
    "GOOD TO KNOW",
    "Only the steps in the file take time. If a service can hang by itself, add \"work unknown\".",
    "Requests are counted as if every retry is sent, even after a caller has given up.",
    "line 2: a timeout or deadline of 0 is read as no limit.",
    "line 4: this request never gets to c. To start there, use --from.",
  ]
}

test "a name can't send an escape to the terminal" {
  expect not lines_for("service a\x1b[2J").any(line => line.contains("\x1b"))
}

test "each kind of limit says who gives up on what" {
  lines = lines_for("""
    service a
      call b timeout 2s retries 1 deadline 3s
      parallel deadline 1s
        work 5s deadline 4s
    service b
    """)

  expect lines.filter(line => line.contains("gives up")) == [
    "line 2: a gives up on b after 2s, but b may hang.",
    "line 2: a gives up on b after 3s, but the whole call could take 4s.",
    "line 3: a gives up on these steps after 1s, but they could take 4s.",
    "line 4: a gives up on this work after 4s, but it could take 5s.",
  ]
}

test "a cutoff names its attempts, its limit and the time that's left" {
  lines = lines_for("""
    service a deadline 7s
      call b retries 2
    service b
      call c timeout 2s retries 1
    service c
    """)

  at = lines.find("RETRIES THAT COULD BE CUT OFF") else panic("the section is always there")
  expect lines[at + 1..at + 5] == [
    "line 2: attempts 2-3 from a to b could be cut off,",
    "since the 7s deadline on line 1 can leave 7s for a call that could take 12s.",
    "line 4: all 2 attempts from b to c could be cut off if a caller above retries,",
    "since the 7s deadline on line 1 can run out before this call starts.",
  ]

  expect lines_for("service a\n call b timeout 1s retries 2\nservice b").has("None.")
}
