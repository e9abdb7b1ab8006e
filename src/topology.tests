import ./helpers { verdict }
import ./model { as_bound }
import ./plans { Planned }
import ./policy { Policy }

fn refusal(text: Str) -> Text { verdict(() => parse(text)) }

fn Topology.start_name(self) -> Str { @steps[@default_start()].service }

test "two calls to one service share it" {
  system = parse("service api\n call db\n call db\nservice db\n work 1s")
  db = system.find_service("db") else panic("db is declared")
  calls = system.steps[system.default_start()].parts.map(part => system.steps[part])
  expect calls.map(call => call.line) == [2, 3]
  expect calls.all(call => call.parts == [db])
  expect system.find_service("cache") is none
}

test "a request starts at the service that nobody calls, wherever it's written" {
  expect parse("service spare\nservice db\nservice api\n call db").start_name() == "api"
  expect parse("service b\n call c\nservice a\n call b\nservice c").start_name() == "a"
  expect parse("service b\n call c\nservice a\n call c\nservice c").start_name() == "b"
  expect parse("service b\nservice a").start_name() == "b"
}

test "a circular call is refused, with each call in the circle" {
  expect refusal("service a\n call a") == "2: circular call: a calls a on line 2"
  expect refusal("service top\n call a\nservice a\n parallel\n  call b\nservice b\n call a")
    == "7: circular call: a calls b on line 5, b calls a on line 7"
}

test "a circle is refused even under a timeout, or apart from the other services" {
  expect refusal("service a\n call a timeout 1s").starts_with("2: circular call")
  expect refusal("service a\n call b\nservice b\nservice c\n call c").starts_with("5: circular")
}

test "each service is described exactly once" {
  expect refusal("service a\n call bb\nservice b").starts_with("2: there's no service named bb")
  expect refusal("service a\n\nservice a") == "3: a is already described on line 1"
  expect refusal("# nothing yet\n").starts_with("1: there's no service here")
}

fn kind_in_plan(step: Planned) -> Kind {
  match step.action {
    :service => :service(step.service)
    :call(name) => :call(name, Policy {
      timeout: as_bound(step.timeout),
      attempts: step.attempts,
      pauses: step.pauses.map(pause => durations.Nanos(pause)),
      needs: step.needs.map(needs => durations.Nanos(needs)),
    })
    :work(time) => :work(as_bound(time))
    :sequence => :sequence
    :parallel => :parallel
  }
}

test "every step, retry and pause is read as it was planned, and in its place" (seed: u64) {
  plan = plans.random_plan(seed)
  system = parse(plan.text())
  expect system.in_file_order().map(at => system.steps[at].line) == plan.steps.keys()
  for step in system.steps {
    planned = plan.step(step.line)
    expect step.kind == kind_in_plan(planned)
    expect step.deadline == as_bound(planned.deadline)
    expect step.spelling == Spelling {
      has_zero_timeout: planned.zero_limits.has("timeout"),
      has_zero_deadline: planned.zero_limits.has("deadline"),
      counts_retries: planned.counts_retries,
    }

    expect step.service == planned.service and step.depth == planned.depth
    expect step.parts.map(part => system.steps[part].line) == planned.parts
  }
}

test "a request starts at the first service in a plan that calls and isn't called" (seed: u64) {
  plan = plans.random_plan(seed)
  steps = plan.steps.values()
  start = steps.first_where(first => {
    steps.any(step => step.service == first.service and step.action is :call(_))
      and not steps.any(step => step.action == :call(first.service))
  }) else steps[0]

  system = parse(plan.text())
  expect system.steps[system.default_start()].line == plan.line_of(start.service)
}
