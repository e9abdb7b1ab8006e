// These tests run the real main, with the real Go code, on a simulated machine.
import server/scenarios { CommandResult, run_command, write_file }
import ./fit_model
import ./plans { Plan }
import ./printed

const example_report: [u8] = embed "../test/example.out"

pub fn with_tool(scene: fn()) {
  bad = "service a\n\tcall b timeout -1s\nservice b\n"
  scenarios.run(main, autostart: false, files: [("bad", bad)], scene)
}

test "with no file, the user is pointed to the example" with scenarios {
  with_tool(() => {
    result = run_command("")
    expect result.exit_code == 2 and result.stderr.contains("--example for one to start from")
  })
}

test "the example that's printed gives its report" with scenarios {
  with_tool(() => {
    expect run_command("-", input: run_command("--example").stdout)
      == CommandResult { stdout: example_report.utf8_lossy() }
  })
}

test "the request can start at another service" with scenarios {
  with_tool(() => {
    expect run_command("- --from orders", input: example_file).stdout.lines()[..2] == [
      "A request to orders can wait up to 6.22s.",
      "Up to 3 requests could land on postgres, the deepest service.",
    ]

    expect run_command("- --from nobody", input: example_file)
      == CommandResult { exit_code: 2, stderr: "timeout-budget: there's no service named nobody\n" }
  })
}

test "a mistake stops the calculation, and its line is shown" with scenarios {
  with_tool(() => {
    expect run_command("bad") == CommandResult {
      exit_code: 1,
      stderr: "bad:2: timeout can't be negative, and it's -1s\n  2 | call b timeout -1s\n",
    }

    for (input, start) in [
      ("service a\n work 5", "2: bad work: missing unit"),
      ("service a\n call a", "2: circular call"),
      ("service a\n call b timeout 2000000h retries 1\nservice b", "2: overflow"),
      ("service a\n call b attempts 9223372036854775807\n call b\nservice b", "4: overflow"),
      ("", "1: there's no service here"),
    ] {
      result = run_command("-", input: input)
      expect result.exit_code == 1 and result.stdout == ""
      expect result.stderr.starts_with("standard input:{start}")
    }

    latin_1 = concat(["service a\n work 5", [0xb5], "s"])
    expect run_command("-", input: latin_1).stderr.starts_with("standard input:2: this isn't UTF-8")
  })
}

test "a mistake is given with its file's name and its line" with scenarios {
  with_tool(
    () => for (text, start) in [
      (
        "service api\n  call db timeout 2s retries 2 pause 100ms, -200ms\nservice db\n",
        "2: pause can't be negative",
      ),
      ("service api\n  work 20ms\n  call db timeout 30\nservice db\n", "3: bad timeout"),
      (
        "service api\n  call orders timeout 2s\nservice orders\n  call stock timeout 1s\nservice stock\n  call orders timeout 500ms\n",
        "6: circular call",
      ),
      (
        "service api deadline 10s\n  call db timeout 1000000h retries 2\nservice db\n",
        "2: overflow",
      ),
    ] {
      write_file("calls.txt", text)
      result = run_command("calls.txt")
      expect result.exit_code == 1 and result.stdout == ""
      expect result.stderr.starts_with("calls.txt:{start}")
    }
  )
}

test "a --from that isn't in the file ends with 2" with scenarios {
  with_tool(() => {
    write_file("calls.txt", "service api\n  call db timeout 1s\nservice db\n")
    expect run_command("calls.txt --from orders")
      == CommandResult { exit_code: 2, stderr: "timeout-budget: there's no service named orders\n" }
  })
}

test "a file that can't be read ends with 2" with scenarios {
  with_tool(() => {
    expect run_command("x")
      == CommandResult { exit_code: 2, stderr: "timeout-budget: \"x\": no such file or folder\n" }
  })
}

// Changes one byte of the example, or cuts it off there.
test "a damaged file gets a report or one of its own lines" (position: u16, new_byte: u8?) {
  var input = copy example_file
  index = Int(position) % input.size
  if new_byte is some(byte) { input[index] = byte } else { input.truncate(index) }
  _ = calculate(input, none) catch e {
    expect e is Problem(problem) and 1 <= problem.line <= input.split('\n').count()
  }
}

test "all that's printed about a random system is what the model saw" (seed: u64) with scenarios {
  with_tool(
    () => for offset in 0..5 {
      plan = plans.random_plan(seed +% u64(offset))
      result = run_command("- --from s0", input: plan.text())
      expect result.exit_code == 0 and result.stderr == ""
      printed.check_report(plan, result.stdout)
    }
  )
}

// Adds a line just above a planned step and level with it, so that it takes that step's line.
fn with_line_above(plan: Plan, line: Int, added: Str) -> Text {
  below = plan.lines[line - 1]
  var changed = copy plan
  changed.lines.insert(line - 1, below[..below.size - below.trim_start().size] + added)
  changed.text()
}

fn refusal(text: Str) -> Problem {
  _ = calculate(text, "s0") catch e {
    Problem(problem) = e else panic("there's an s0")
    return problem
  }

  panic("the file was accepted")
}

test "a mistake anywhere in a system is refused at its own line" (seed: u64) {
  plan = plans.random_plan(seed)
  for line, step in plan.steps {
    if step.action is :service { continue }
    for (mistake, start) in [
      ("work -1ns", "work can't be negative"),
      ("work 1ns deadline 5", "bad deadline"),
      ("call leaf timeout -0.5ns", "timeout can't be negative"),
      ("call leaf retries 1 pause 1ns, 2ns, 1d", "bad pause"),
      ("call nobody", "there's no service named nobody"),
      ("call leaf timeout 2000000h retries 1", "overflow"),
    ] {
      problem = refusal(with_line_above(plan, line, mistake) + "\nservice leaf")
      expect problem.line == line and problem.message.starts_with(start)
    }
  }
}

// Whether the step waits for the service, however indirectly, or is that service.
fn leads_to(plan: Plan, line: Int, service: Str) -> Bool {
  line == plan.line_of(service) or plan.step(line).parts.any(part => leads_to(plan, part, service))
}

test "one more call is refused just when it closes a circle, and is then named" (seed: u64) {
  plan = plans.random_plan(seed)
  for line, step in plan.steps {
    if step.action is :service { continue }
    for called_line, called in plan.steps {
      if called.action is not :service { continue }
      text = with_line_above(plan, line, "call {called.service} timeout 1ns")
      if leads_to(plan, called_line, step.service) {
        problem = refusal(text)
        calls = problem.message.trim_prefix("circular call: ").split_text(", ").list()
        expect calls.has("{step.service} calls {called.service} on line {line}")
        expect calls.any(call => call.ends_with(" on line {problem.line}"))
      } else {
        expect calculate(text, "s0") succeeds
      }
    }
  }
}

// Checks that the list is followed by the usual report on the file with those edits.
fn expect_fit(text: Str, options: Str, list: [Str], edits: [(Str, Str)], from: Str = "") {
  var edited = copy text
  for (was, now) in edits { edited = edited.replace(was, now) }
  report = run_command("-{from}", input: edited).stdout
  expect run_command("- --fit {options}{from}", input: text)
    == CommandResult { stdout: "{list.join("\n")}\n\n{report}" }
}

const gateway = """
  service gateway deadline 10s
    call auth timeout 500ms
    parallel
      call orders timeout 3s retries 3 pause 100ms, 200ms, 400ms
      call ads
  service auth
    work 50ms
  service ads
    work 800ms
  service orders
    work 20ms
    call postgres timeout 2s retries 2 pause 100ms
  service postgres
  """

test "--fit lowers retries at every level" with scenarios {
  list = [
    "TO FIT IN 7s",
    "  line 4: gateway to orders: retries 3 -> 1",
    "  line 12: orders to postgres: retries 2 -> 0",
  ]
  edits = [("retries 3", "retries 1"), ("retries 2", "retries 0")]
  with_tool(() => expect_fit(gateway, "7s", list, edits))
}

test "--fit gives each call what it needs, and the rest one share" with scenarios {
  text = """
    service shop
      call cache timeout 50ms retries 1
      call bank timeout 30s attempts 3 pause 1s needs 2s
      call mail timeout 0
      call audit
    service cache
    service bank
    service mail
      work unknown
    service audit
    """

  list = [
    "TO FIT IN 3.001s",
    "  line 3: shop to bank: timeout 30s -> 2s, attempts 3 -> 1",
    "  line 4: shop to mail: timeout none -> 450ms",
    "  line 5: shop to audit: timeout none -> 450ms",
  ]
  edits = [
    ("30s attempts 3", "2s attempts 1"),
    ("timeout 0", "timeout 450ms"),
    ("call audit", "call audit timeout 450ms"),
  ]
  with_tool(() => expect_fit(text, "3.001s", list, edits))
}

test "--fit makes steps fit their deadlines, however long the duration" with scenarios {
  text = """
    service api
      sequence deadline 1s
        call users timeout 2s
      call feed timeout 5s retries 1 pause 1s
    service feed
      call users timeout 4s
    service users
      work 100ms
      call db timeout 400ms attempts 4 pause 50ms
    service db
    """

  list = [
    "TO FIT IN 1m",
    "  line 3: api to users: timeout 2s -> 1s",
    "  line 9: users to db: attempts 4 -> 2",
  ]
  edits = [("timeout 2s", "timeout 1s"), ("attempts 4", "attempts 2")]
  with_tool(() => expect_fit(text, "1m", list, edits))
}

test "--fit only looks at the services that the request gets to" with scenarios {
  text = """
    service web
      work unknown
      call api timeout 1ms
    service api
      call db timeout 1s retries 1 pause 500ms
    service db
    """

  list = ["TO FIT IN 2.5s", "  Nothing to change."]
  with_tool(() => expect_fit(text, "2500ms", list, [], from: " --from api"))
}

test "the note on a limit of 0 goes with its timeout, and stays with its deadline" with scenarios {
  text = "service a\n call b timeout 0 deadline 0 retries 1000000000\nservice b"
  list = ["TO FIT IN 1m30s", "  line 2: a to b: timeout none -> 1m30s, retries 1000000000 -> 0"]
  edits = [("timeout 0", "timeout 90s"), ("1000000000", "0")]
  with_tool(() => expect_fit(text, "90s", list, edits))
}

test "a name in the list of changes can't control a terminal" {
  text = calculate("service a\u{1b}\n call b\u{7}\nservice b\u{7}", none, 1_000_000_000)
  expect text.contains("timeout none -> 1s") and not text.has(0x1b) and not text.has(7)
}

// The line and the message that --fit refuses the file with, which --round mustn't change.
fn fit_refusal(text: Str, target: Str) -> Text {
  result = run_command("- --fit {target}", input: text)
  expect result.exit_code == 1 and result.stdout == ""
  expect result.stderr.starts_with("standard input:")
  expect run_command("- --fit {target} --round 100ms", input: text) == result
  result.stderr.lines()[0].trim_prefix("standard input:")
}

test "a file that can't be fitted gets its line, and no report" with scenarios {
  with_tool(
    () => for (input, target, start) in [
      (
        "service api\n  work 300ms\n  call bank timeout 5s needs 2s\n  call db timeout 1s\nservice bank\nservice db\n",
        "2s",
        "1: api needs at least 2.4s",
      ),
      (
        "service api\n  call orders timeout 2s\n  call ads timeout 500ms\nservice orders\n  work unknown\n  call db timeout 1s\nservice ads\n  work 800ms\nservice db\n",
        "10s",
        "3: this call needs at least 800ms",
      ),
      (
        "service api\n  call orders timeout 2s\nservice orders\n  work unknown\n  call db timeout 1s\nservice db\n",
        "10s",
        "4: orders has unknown time",
      ),
      ("service a\n call b attempts 9223372036854775807\n call b\nservice b", "1s", "4: overflow"),
      ("service a\n call b timeout 2000000h retries 1\nservice b", "1s", "2: overflow"),
    ] {
      expect fit_refusal(input, target).starts_with(start)
    }
  )
}

test "--fit accepts a call whose deadline is shorter than the default need" with scenarios {
  text = "service api\n  call db deadline 50ms\nservice db\n"
  list = ["TO FIT IN 1h", "  line 2: api to db: timeout none -> 50ms"]
  with_tool(() => expect_fit(text, "1h", list, [("call db", "call db timeout 50ms")]))
}

test "a refusal says when a default need is the obstacle" with scenarios {
  with_tool(() => {
    expect fit_refusal("service api deadline 50ms\n  call db\nservice db\n", "1h")
      == "1: api needs at least 100ms, but its deadline is 50ms. That counts a default need; "
        + "add \"needs\" to calls to unknown time"
  })
}

test "--fit passes over a line that's too short if one under it is too" with scenarios {
  nested = "service api\n  call db timeout 1s\nservice db\n  work 2s deadline 500ms\n"
  several = """
    service api
      call orders timeout 1s
      call ads timeout 500ms
    service orders
      call bank timeout 1s needs 2s
    service ads
      work 800ms
    service bank
    """

  with_tool(() => {
    expect fit_refusal(nested, "1h") == "4: this step needs at least 2s, but its deadline is 500ms"
    expect fit_refusal(several, "2s")
      == "3: this call needs at least 800ms, but its timeout is 500ms"
  })
}

// Each is written straight after an option's name.
const bad_durations: List<Text> = [
  " 0", " 0.1ns", " -1s", "=-0", " 7", " 1d", " none", " 2562048h", "=", "",
]

test "a duration to fit in has to be above 0, whatever is in the file" with scenarios {
  with_tool(
    () => for value in bad_durations {
      result = run_command("bad --fit{value}")
      expect result.exit_code == 2 and result.stdout == "" and result.stderr.contains("--fit")
    }
  )
}

test "--round rounds the timeouts at every level" with scenarios {
  list = [
    "TO FIT IN 1.5s",
    "  line 4: gateway to orders: timeout 3s -> 1.4s, retries 3 -> 0",
    "  line 12: orders to postgres: timeout 2s -> 1.3s, retries 2 -> 0",
  ]
  edits = [("3s retries 3", "1.4s retries 0"), ("2s retries 2", "1.3s retries 0")]
  with_tool(() => expect_fit(gateway, "1.5s --round 100ms", list, edits))
}

test "--round leaves a timeout that wasn't lowered, even if its retries were" with scenarios {
  text = """
    service shop
      call cache timeout 750ms retries 1
      call search timeout 1250ms attempts 6
      call bank timeout 30s
      call mail
    service cache
    service search
    service bank
    service mail
    """

  list = [
    "TO FIT IN 12s",
    "  line 3: shop to search: attempts 6 -> 2",
    "  line 4: shop to bank: timeout 30s -> 3s",
    "  line 5: shop to mail: timeout none -> 3s",
  ]
  edits = [("attempts 6", "attempts 2"), ("30s", "3s"), ("call mail", "call mail timeout 3s")]
  with_tool(() => expect_fit(text, "12s --round 1s", list, edits))
}

test "--round leaves deadlines, and a later cut uses the time that it freed" with scenarios {
  text = """
    service api
      sequence deadline 1250ms
        call users timeout 5s
      call feed timeout 5s
    service users
    service feed
    """

  list = [
    "TO FIT IN 4s",
    "  line 3: api to users: timeout 5s -> 1s",
    "  line 4: api to feed: timeout 5s -> 3s",
  ]
  edits = [("users timeout 5s", "users timeout 1s"), ("feed timeout 5s", "feed timeout 3s")]
  with_tool(() => expect_fit(text, "4s --round 500ms", list, edits))
}

test "--round changes nothing in a system that already fits" with scenarios {
  text = """
    service web
      call api timeout 1s
    service api
      work 15ms
      call db timeout 1234ms retries 1 pause 25ms
    service db
    """

  list = ["TO FIT IN 3s", "  Nothing to change."]
  with_tool(() => expect_fit(text, "3s --round 1s", list, [], from: " --from api"))
}

test "--round never suggests a timeout of 0, which would mean no limit" with scenarios {
  text = "service api\n  call db timeout 5s\nservice db\n"
  list = ["TO FIT IN 900ms", "  line 2: api to db: timeout 5s -> 900ms"]
  with_tool(() => expect_fit(text, "900ms --round 1s", list, [("5s", "900ms")]))
}

test "--round leaves a cut as it is if rounding would take it below its floor" with scenarios {
  text = "service api\n  call db timeout 5s\n  call cache timeout 5s\nservice db\nservice cache\n"
  list = [
    "TO FIT IN 1.9s",
    "  line 2: api to db: timeout 5s -> 950ms",
    "  line 3: api to cache: timeout 5s -> 950ms",
  ]
  with_tool(() => expect_fit(text, "1.9s --round 1s", list, [("5s", "950ms")]))
}

test "--round may land on a floor, and fitting carries on from an unrounded cut" with scenarios {
  text = """
    service shop
      call bank timeout 5s needs 1.2s
      call mail timeout 5s needs 1s
    service bank
      work 600ms
      call db timeout 5s
    service mail
    service db
    """

  list = [
    "TO FIT IN 3.088s",
    "  line 2: shop to bank: timeout 5s -> 1.544s",
    "  line 3: shop to mail: timeout 5s -> 1s",
    "  line 6: bank to db: timeout 5s -> 944ms",
  ]
  edits = [
    ("bank timeout 5s", "bank timeout 1.544s"),
    ("mail timeout 5s", "mail timeout 1s"),
    ("db timeout 5s", "db timeout 944ms"),
  ]
  with_tool(() => expect_fit(text, "3.088s --round 1s", list, edits))
}

test "--round needs --fit and a duration above 0, whatever is in the file" with scenarios {
  file = each("bad", "-")
  with_tool(() => {
    for options in bad_durations.map(value => "--fit 2s --round{value}") + ["--round 100ms"] {
      result = run_command("{file} {options}", input: example_file)
      expect result.exit_code == 2 and result.stdout == ""
      expect result.stderr.lines()[0].contains("--round")
    }
  })
}

test "a random system's list is the model's, and its report is the edited file's" (seed: u64) {
  request = each(fit_model.fittable_request(seed), fit_model.rounded_request(seed))
  rounding = request.rounding else no_rounding
  fitted = fit_model.fitted(request)
  edited = fit_model.edited_text(request.plan, fitted)
  title = "TO FIT IN {durations.show(request.target)}"
  report = calculate(edited, "s0")
  expect calculate(request.plan.text(), "s0", request.target, rounding)
    == "{title}\n{fit_model.list(request.plan, fitted)}\n{report}"
  expect calculate(edited, "s0", request.target, rounding)
    == "{title}\n  Nothing to change.\n\n{report}"
}
