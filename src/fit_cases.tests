// What the command prints with --fit, and what it refuses.
import server/scenarios { CommandResult, run_command }
import ./cuts { no_rounding }
import ./durations
import ./fit_model
import ./main { calculate, with_tool }

// Checks that the list is followed by the usual report on the file with those edits.
pub fn expect_fit(text: Str, options: Str, list: [Str], edits: [(Str, Str)], from: Str = "") {
  var edited = copy text
  for (was, now) in edits { edited = edited.replace(was, now) }
  report = run_command("-{from}", input: edited).stdout
  expect run_command("- --fit {options}{from}", input: text)
    == CommandResult { stdout: "{list.join("\n")}\n\n{report}" }
}

pub const gateway = """
  service gateway deadline 10s
    call auth timeout 500ms
    parallel
      call orders timeout 3s retries 3 pause 100ms, 200ms, 400ms
      call ads
  service auth
    work 50ms
  service ads
    work 800ms
  service orders
    work 20ms
    call postgres timeout 2s retries 2 pause 100ms
  service postgres
  """

test "--fit lowers retries at every level" with scenarios {
  list = [
    "TO FIT IN 7s",
    "  line 4: gateway to orders: retries 3 -> 1",
    "  line 12: orders to postgres: retries 2 -> 0",
  ]
  edits = [("retries 3", "retries 1"), ("retries 2", "retries 0")]
  with_tool(() => expect_fit(gateway, "7s", list, edits))
}

test "--fit gives each call what it needs, and the rest one share" with scenarios {
  text = """
    service shop
      call cache timeout 50ms retries 1
      call bank timeout 30s attempts 3 pause 1s needs 2s
      call mail timeout 0
      call audit
    service cache
    service bank
    service mail
      work unknown
    service audit
    """

  list = [
    "TO FIT IN 3.001s",
    "  line 3: shop to bank: timeout 30s -> 2s, attempts 3 -> 1",
    "  line 4: shop to mail: timeout none -> 450ms",
    "  line 5: shop to audit: timeout none -> 450ms",
  ]
  edits = [
    ("30s attempts 3", "2s attempts 1"),
    ("timeout 0", "timeout 450ms"),
    ("call audit", "call audit timeout 450ms"),
  ]
  with_tool(() => expect_fit(text, "3.001s", list, edits))
}

test "--fit makes steps fit their deadlines, however long the duration" with scenarios {
  text = """
    service api
      sequence deadline 1s
        call users timeout 2s
      call feed timeout 5s retries 1 pause 1s
    service feed
      call users timeout 4s
    service users
      work 100ms
      call db timeout 400ms attempts 4 pause 50ms
    service db
    """

  list = [
    "TO FIT IN 1m",
    "  line 3: api to users: timeout 2s -> 1s",
    "  line 9: users to db: attempts 4 -> 2",
  ]
  edits = [("timeout 2s", "timeout 1s"), ("attempts 4", "attempts 2")]
  with_tool(() => expect_fit(text, "1m", list, edits))
}

test "--fit only looks at the services that the request gets to" with scenarios {
  text = """
    service web
      work unknown
      call api timeout 1ms
    service api
      call db timeout 1s retries 1 pause 500ms
    service db
    """

  list = ["TO FIT IN 2.5s", "  Nothing to change."]
  with_tool(() => expect_fit(text, "2500ms", list, [], from: " --from api"))
}

test "the note on a limit of 0 goes with its timeout, and stays with its deadline" with scenarios {
  text = "service a\n call b timeout 0 deadline 0 retries 1000000000\nservice b"
  list = ["TO FIT IN 1m30s", "  line 2: a to b: timeout none -> 1m30s, retries 1000000000 -> 0"]
  edits = [("timeout 0", "timeout 90s"), ("1000000000", "0")]
  with_tool(() => expect_fit(text, "90s", list, edits))
}

test "a name in the list of changes can't control a terminal" {
  text = calculate("service a\u{1b}\n call b\u{7}\nservice b\u{7}", none, 1_000_000_000)
  expect text.contains("timeout none -> 1s") and not text.has(0x1b) and not text.has(7)
}

// The line and the message that --fit refuses the file with, which --round mustn't change.
fn fit_refusal(text: Str, target: Str) -> Text {
  result = run_command("- --fit {target}", input: text)
  expect result.exit_code == 1 and result.stdout == ""
  expect result.stderr.starts_with("standard input:")
  expect run_command("- --fit {target} --round 100ms", input: text) == result
  result.stderr.lines()[0].trim_prefix("standard input:")
}

test "a file that can't be fitted gets its line, and no report" with scenarios {
  with_tool(
    () => for (input, target, start) in [
      (
        "service api\n  work 300ms\n  call bank timeout 5s needs 2s\n  call db timeout 1s\nservice bank\nservice db\n",
        "2s",
        "1: api needs at least 2.4s",
      ),
      (
        "service api\n  call orders timeout 2s\n  call ads timeout 500ms\nservice orders\n  work unknown\n  call db timeout 1s\nservice ads\n  work 800ms\nservice db\n",
        "10s",
        "3: this call needs at least 800ms",
      ),
      (
        "service api\n  call orders timeout 2s\nservice orders\n  work unknown\n  call db timeout 1s\nservice db\n",
        "10s",
        "4: orders has unknown time",
      ),
      ("service a\n call b attempts 9223372036854775807\n call b\nservice b", "1s", "4: overflow"),
      ("service a\n call b timeout 2000000h retries 1\nservice b", "1s", "2: overflow"),
    ] {
      expect fit_refusal(input, target).starts_with(start)
    }
  )
}

test "--fit accepts a call whose deadline is shorter than the default need" with scenarios {
  text = "service api\n  call db deadline 50ms\nservice db\n"
  list = ["TO FIT IN 1h", "  line 2: api to db: timeout none -> 50ms"]
  with_tool(() => expect_fit(text, "1h", list, [("call db", "call db timeout 50ms")]))
}

test "a refusal says when a default need is the obstacle" with scenarios {
  with_tool(() => {
    expect fit_refusal("service api deadline 50ms\n  call db\nservice db\n", "1h")
      == "1: api needs at least 100ms, but its deadline is 50ms. That counts a default need; "
        + "add \"needs\" to calls to unknown time"
  })
}

test "--fit passes over a line that's too short if one under it is too" with scenarios {
  nested = "service api\n  call db timeout 1s\nservice db\n  work 2s deadline 500ms\n"
  several = """
    service api
      call orders timeout 1s
      call ads timeout 500ms
    service orders
      call bank timeout 1s needs 2s
    service ads
      work 800ms
    service bank
    """

  with_tool(() => {
    expect fit_refusal(nested, "1h") == "4: this step needs at least 2s, but its deadline is 500ms"
    expect fit_refusal(several, "2s")
      == "3: this call needs at least 800ms, but its timeout is 500ms"
  })
}

test "a random system's list is the model's, and its report is the edited file's" (seed: u64) {
  request = each(fit_model.fittable_request(seed), fit_model.rounded_request(seed))
  rounding = request.rounding else no_rounding
  fitted = fit_model.fitted(request)
  edited = fit_model.edited_text(request.plan, fitted)
  title = "TO FIT IN {durations.show(request.target)}"
  report = calculate(edited, "s0")
  expect calculate(request.plan.text(), "s0", request.target, rounding)
    == "{title}\n{fit_model.list(request.plan, fitted)}\n{report}"
  expect calculate(edited, "s0", request.target, rounding)
    == "{title}\n  Nothing to change.\n\n{report}"
}
