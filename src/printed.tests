// Checks the text of a report against what the model saw. Only the writing and reading of a single
// duration is shared with the program, and durations.tests compares that with Go.
import ./durations { parse, show }
import ./model { Visit }
import ./plans { Plan, forever }

// A plan, and the visits to each line that the request gets to, in the file's order.
type Played { plan: Plan, visits: Map<Int, List<Visit>> }

pub fn check_report(plan: Plan, report: Str) {
  all = model.play(plan)
  reached = plan.steps.keys().filter(line => all.any(visit => visit.line == line))
  visits = Map.of(reached, line => (line, all.filter(visit => visit.line == line)))
  played = Played { plan, visits }
  lines = report.lines().map(line => line.words().list().join(" "))

  expect paragraph(lines) == played.headlines()
  expect section(lines, "WHERE A CALLER GIVES UP FIRST") == played.give_ups()
  played.check_chain(section(lines, "THE CHAIN RESPONSIBLE"))
  played.check_levels(section(lines, "EVERY LEVEL"))
  played.check_cutoffs(section(lines, "RETRIES THAT COULD BE CUT OFF"))
  expect section(lines, "GOOD TO KNOW").filter(line => line.starts_with("line ")) == played.notes()
}

fn paragraph(lines: [Text]) -> List<Text> { lines[..lines.find("") else lines.size] }

fn section(lines: [Text], title: Str) -> List<Text> {
  at = lines.find_where(line => line == title) else return []
  paragraph(lines[at + 1..])
}

fn Played.at(self, line: Int) -> List<Visit> { @visits.get(line) else panic("it's reached") }

fn Played.took(self, line: Int) -> Int { min(@at(line)[0].took, forever) }

fn Played.hops(self, line: Int) -> Int? { @at(line).map(visit => visit.above.hops).max() }

fn Played.headlines(self) -> List<Text> {
  wait = @took(@plan.line_of("s0"))
  first: Text = if wait == forever {
    "The wait for a request to s0 is unbounded."
  } else {
    "A request to s0 can wait up to {show(wait)}."
  }

  called = @visits.keys().filter(line => @plan.step(line).action is :service and @hops(line) != 0)
  deepest = called.filter(line => @hops(line) == called.filter_map(other => @hops(other)).max())
  rank = if deepest.size == 1 { "the deepest service" } else { "one of the deepest services" }
  [first] + deepest.map(line => {
    requests = @at(line).size.with_noun("request")
    "Up to {requests} could land on {@plan.step(line).service}, {rank}."
  })
}

fn Played.chain(self) -> List<Int> {
  var chain: List<Int> = [@plan.line_of("s0")]
  loop {
    parts = @plan.step(chain[chain.size - 1]).parts
    slowest = parts.sorted_by(part => -@took(part)).first() else return chain
    chain.push(slowest)
  }
}

fn could_take(time: Int) -> Text {
  if time >= forever { "may hang" } else { "could take {show(time)}" }
}

fn Played.give_ups(self) -> List<Text> {
  var lines = List<Text>()
  for line, visits in @visits {
    step = @plan.step(line)
    (target, whole): (Text, Str) = match step.action {
      :call(name) => (" on {name}", "the whole call")
      :service => ("", "its work")
      :work(_) => (" on this work", "it")
      :sequence | :parallel => (" on these steps", "they")
    }

    start = "line {line}: {step.service} gives up{target} after"
    if step.action is :call(name) and @took(step.parts[0]) > step.timeout {
      lines.push("{start} {show(step.timeout)}, but {name} {could_take(@took(step.parts[0]))}.")
    }

    if min(visits[0].needed, forever) > step.deadline {
      lines.push("{start} {show(step.deadline)}, but {whole} {could_take(visits[0].needed)}.")
    }
  }

  lines
}

// How long the callers above a row wait for it, and the limits that the row may cite for that.
data Cap { time: Int = forever, names: List<Text> = [] }

fn Played.check_chain(self, table: [Text]) {
  chain = @chain()
  expect table.size == 1 + chain.size
  for index, line in chain {
    @check_row(table[index + 1], line, @shortest_limit_on(chain[..index]), has_requests: false)
  }
}

// The shortest limit on these lines. Of equals, it's the nearest, and a timeout before a deadline.
fn Played.shortest_limit_on(self, lines: [Int]) -> Cap {
  var cap = Cap {}
  for line in lines.reversed() {
    step = @plan.step(line)
    for (setting, time) in [("timeout", step.timeout), ("deadline", step.deadline)] {
      if time < cap.time {
        cap = Cap { time, names: ["the {show(time)} {setting} on line {line}"] }
      }
    }
  }

  cap
}

fn Played.check_levels(self, table: [Text]) {
  expect table.size == 1 + @visits.size
  for index, line in @visits.keys() {
    @check_row(table[index + 1], line, @cap_on_every_path(line), has_requests: true)
  }
}

fn Played.cap_on_every_path(self, line: Int) -> Cap {
  time = @at(line).map(visit => visit.above.limit).max() else forever
  expiries = @at(line).flat_map(visit => visit.above.expiries)
  Cap { time, names: expiries.filter(each => each.limit == time).map(each => limit_name(each)) }
}

fn Played.check_row(self, row: Str, line: Int, cap: Cap, has_requests: Bool) {
  step = @plan.step(line)
  (name, requests): (Text, Text) = match step.action {
    :service => ("service {step.service}", " {@at(line).size.with_commas()}")
    :call(called) => ("call {called}", " {(@at(line).size * step.attempts).with_commas()}")
    :work(_) => ("work", "")
    :sequence => ("sequence", "")
    :parallel => ("parallel", "")
  }

  cells = "{line} {name} {@wait_text(line, cap)}{if has_requests { requests } else { "" }} "
  expect row.first_bytes(cells.size) == cells
  @check_reason(line, cap, row.trim_prefix(cells))
}

fn Played.wait_text(self, line: Int, cap: Cap) -> Text {
  if @took(line) < forever { return show(@took(line)) }
  if cap.time < forever { "{show(cap.time)} cap" } else { "unbounded" }
}

// Any sum that's shown has to come to what the step needs, and any cap has to name its limit.
fn Played.check_reason(self, line: Int, cap: Cap, reason: Str) {
  visits = @at(line)
  needed = min(visits[0].needed, forever)
  expect reason.contains("may hang") == (needed == forever)
  expect reason.ends_with("cut short by its deadline") == (@took(line) < needed)

  if reason.contains(" steps") and needed < forever {
    expect reason.contains(" of its {@plan.step(line).parts.size} steps")
  }

  (sum, total) = reason.trim_suffix(", cut short by its deadline").cut_text(" = ")
  if total is some(text) { expect parse(text) == needed }
  if sum[0].is_digit() {
    expect sum.split_text(" + ").list().sum(term => value_of(term)) == needed
  }

  (_, cited) = reason.cut_text("; capped by ")
  expect (cited is not none) == (@took(line) == forever and cap.time < forever)
  if cited is some(name) { expect cap.names.any(each => each == name) }
}

// Reads a term such as "3 attempts x 2ns timeout" or "5ns paused".
fn value_of(term: Str) -> Int {
  match term.words().list() {
    [count, "attempts", "x", each, ..] => (count.to_int() else panic("a count")) * parse(each)
    [time, ..] => parse(time)
    else => panic("a term is empty")
  }
}

fn limit_name(expiry: model.Expiry) -> Text {
  "the {show(expiry.limit)} {expiry.setting} on line {expiry.line}"
}

fn Played.check_cutoffs(self, printed: [Text]) {
  var next = 0
  for line, all in @visits {
    step = @plan.step(line)
    :call(name) = step.action else continue
    var first_named = step.attempts + 1
    for when in ["", " if a caller above retries"] {
      visits = all.filter(visit => when != "" or not visit.above.is_retrying)
      first = visits.flat_map(visit => visit.cut_off).min() else continue
      if max(first, 2) >= first_named { continue }
      first_named = max(first, 2)
      lost = attempts_from(first, step.attempts)
      expect printed.get(next)
        == "line {line}: {lost} from {step.service} to {name} could be cut off{when},"
      expect tightest_limits(visits).has(printed[next + 1])
      next += 2
    }
  }

  if next == 0 { expect printed == ["None."] } else { expect printed.size == next }
}

fn attempts_from(first: Int, last: Int) -> Text {
  if first == 1 { return "all {last} attempts" }
  if first == last { "attempt {last} of {last}" } else { "attempts {first}-{last}" }
}

// The report may blame any of the limits that tie for leaving the call the least time.
fn tightest_limits(visits: [Visit]) -> List<Text> {
  lefts = visits.flat_map(visit => {
    visit.expiries.map(expiry => (limit_name(expiry), max(expiry.time - visit.start, -1)))
  })

  least = lefts.map(((_, left)) => left).min()
  lefts.filter(((_, left)) => left == least).map(((name, left)) => if left < 0 {
    "since {name} can run out before this call starts."
  } else {
    "since {name} can leave {show(left)} for a call that {could_take(visits[0].needed)}."
  })
}

fn Played.notes(self) -> List<Text> {
  var notes = List<Text>()
  for line, step in @plan.steps {
    if @visits.has(line) {
      if not step.zero_limits.is_empty() {
        notes.push("line {line}: a timeout or deadline of 0 is read as no limit.")
      }
    } else if step.action is :service {
      notes.push(
        "line {line}: this request never gets to {step.service}. To start there, use --from."
      )
    }
  }

  notes
}
