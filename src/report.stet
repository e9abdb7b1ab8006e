// Lays out the report, with the answer first and the working last.
import printf
import unicode
import ./analysis { Analysis }
import ./blame { GiveUp, is_none_just_if_unbounded, is_shortest_limit_on, is_slowest_chain }
import ./cutoffs { Cutoff }
import ./durations { show }
import ./limit { Limit }
import ./reach { attempts_of, is_deepest, most_runs }
import ./runs { can_hang }
import ./waits { only_unlimited_can_hang }
import ./wording { duration_phrase, is_wait_text, limit_name, reason_at, step_name, wait_at }

pub fn render(found: Analysis) -> Text {
  claim printable(wait_headline(found)).bytes.is_prefix_of(result.bytes)

  report_lines(found).map(line => printable(line)).join("")
}

// The names come from the file, and mustn't be able to control a terminal.
pub fn printable(line: Str) -> Text { printf.replace_control_chars(line) + "\n" }

fn report_lines(found: Analysis) -> List<Text> {
  claim ([wait_headline(found)] + request_headlines(found)).is_prefix_of(result)

  [wait_headline(found)]
    + request_headlines(found)
    + section("The chain responsible", chain_table(found))
    + section(
      "Where a caller gives up first",
      blame.give_ups(found).map(each => give_up_line(found, each)),
    )
    + section("Retries that could be cut off", cutoff_lines(found))
    + section("Every level", level_table(found))
    + section("Good to know", notes(found))
}

// A section with nothing to say is left out.
fn section(title: Str, body: [Text]) -> List<Text> {
  var lines = List<Text>()
  if not body.is_empty() { lines.append(["", title.upper_ascii()]) }
  for line in body { lines.push("  {line}") }
  lines
}

fn table_lines(rows: [List<Text>], alignments: [unicode.Align]) -> List<Text> {
  unicode.format_table(rows, alignments).lines().map(line => copy line)
}

fn wait_headline(found: Analysis) -> Text {
  spec service = found.system.steps[found.start].service
  claim if can_hang(found.system.steps, found.start) {
    result == "The wait for a request to {service} is unbounded."
  } else {
    found.timings[found.start].wait is :at_most(nanos)
      and result == "A request to {service} can wait up to {show(nanos)}."
  }

  proof only_unlimited_can_hang(found.system.steps, found.timings, found.start)
  name = found.system.steps[found.start].service
  match found.timings[found.start].wait {
    :at_most(nanos) => "A request to {name} can wait up to {show(nanos)}."
    :unlimited => "The wait for a request to {name} is unbounded."
  }
}

fn request_headlines(found: Analysis) -> List<Text> {
  // Each of the deepest services that's called has a line with its count.
  claim every at in 0..found.system.steps.size {
    if at != found.start and is_deepest(found.system.steps, found.reaches, at) {
      any line in result { gives_count(found, at, line) }
    }
  }

  claim every line in result {
    any at in 0..found.system.steps.size {
      is_deepest(found.system.steps, found.reaches, at) and gives_count(found, at, line)
    }
  }

  deepest = reach.deepest_services(found.system, found.reaches).filter(at => at != found.start)
  rank = if deepest.size == 1 { "the deepest service" } else { "one of the deepest services" }
  deepest.map(at => request_headline(found, at, rank))
}

fn request_headline(found: Analysis, at: Size, rank: Str) -> Text {
  claim gives_count(found, at, result)

  requests = found.reach_of(at).runs.with_noun("request")
  "Up to {requests} could land on {found.system.steps[at].service}, {rank}."
}

spec fn gives_count(found: Analysis, at: Int, line: Str) -> Bool {
  step = found.system.steps.get(at) else return false
  count = most_runs(found.system.steps, found.start, at)
  noun = if count == 1 { " request" } else { " requests" }
  start = "Up to ".bytes + decimal_with_commas(count) + noun.bytes + " could land on ".bytes
  (start + step.service.bytes + ",".bytes).is_prefix_of(line.bytes)
}

fn chain_table(found: Analysis) -> List<Text> {
  rows: List<List<Text>> = [["line", "step", "wait", "why"]]
  table_lines(rows + chain_rows(found, blame.slowest_chain(found)), [:right, :left, :right])
}

// This and `level_rows` use loops, which prove in a second or two. With `filled_by` and `map`,
// their proofs take half a minute together.
fn chain_rows(found: Analysis, chain: [Size]) -> List<List<Text>> {
  proved require is_slowest_chain(found, chain)

  claim result.size == chain.size and every index, cap in blame.caps_along(found, chain) {
    is_shortest_limit_on(found.system.steps, chain[..index], cap)
      and gives_wait(found, chain[index], cap, result[index])
  }

  caps = blame.caps_along(found, chain)
  var rows = List<List<Text>>()
  for index, at in chain {
    depth = if found.system.steps[at].kind is :service(_) { 0 } else { 1 }
    rows.push(step_row(found, at, depth, caps[index], requests: none))
  }

  rows
}

fn level_table(found: Analysis) -> List<Text> {
  rows: List<List<Text>> = [["line", "step", "wait", "requests", "why"]]
  table_lines(rows + level_rows(found), [:right, :left, :right, :right])
}

fn level_rows(found: Analysis) -> List<List<Text>> {
  spec reached = found.reached_steps()
  claim result.size == reached.size and every index, at in reached {
    gives_wait(found, at, found.reaches[at]?.cap, result[index])
      and is_count_text(found, at, result[index][3])
  }

  var rows = List<List<Text>>()
  for at in found.reached_steps() {
    depth = found.system.steps[at].depth
    rows.push(step_row(found, at, depth, found.reach_of(at).cap, requests_at(found, at)))
  }

  rows
}

// A row of either table. `requests` is none for the chain, which has no such column.
fn step_row(
  found: Analysis,
  at: Size,
  depth: Size,
  cap: Limit?,
  take requests: Text?,
) -> List<Text> {
  proved require is_none_just_if_unbounded(found, at, cap)

  claim gives_wait(found, at, cap, result)
  claim if old requests is some(count) { result[3] == count }

  step = found.system.steps[at]
  name = "  ".repeat(depth) + step_name(step)
  wait = wait_at(found, at, cap)
  why = reason_at(found, at, cap)
  match take requests {
    some(count) => ["{step.line}", name, wait, count, why]
    none => ["{step.line}", name, wait, why]
  }
}

// The row has the step's line in its first cell, and that step's wait in its third.
spec fn gives_wait(found: Analysis, at: Int, cap: Limit?, row: [Text]) -> Bool {
  step = found.system.steps.get(at) else return false
  row.size > 3
    and row[0].bytes == signed_decimal(step.line)
    and is_wait_text(found, at, cap, row[2])
}

spec fn is_count_text(found: Analysis, at: Int, text: Str) -> Bool {
  step = found.system.steps.get(at) else return false
  if step.kind is not :service(_) | :call(_, _) { return text == "" }
  text.bytes
    == decimal_with_commas(most_runs(found.system.steps, found.start, at) * attempts_of(step))
}

// The requests that a service gets, or that a call sends.
fn requests_at(found: Analysis, at: Size) -> Text {
  claim is_count_text(found, at, result)

  runs = found.reach_of(at).runs
  match found.system.steps[at].kind {
    :service(_) => runs.with_commas()
    :call(_, policy) => (runs * policy.attempts).with_commas()  // It's part of its service's count.
    :work(_) | :sequence | :parallel => ""
  }
}

fn give_up_line(found: Analysis, give_up: GiveUp) -> Text {
  step = found.system.steps[give_up.at]
  (target, subject): (Text, Text) = match step.kind {
    :call(name, _) if give_up.limit.setting is :timeout => (" on {name}", name)
    :call(name, _) => (" on {name}", "the whole call")
    :service(_) => ("", "its work")
    :work(_) => (" on this work", "it")
    :sequence | :parallel => (" on these steps", "they")
  }

  "line {step.line}: {step.service} gives up{target} after {show(give_up.limit.nanos)}, "
    + "but {subject} {duration_phrase(give_up.needed)}."
}

// Says so if there are none, since that answers the reader's question too.
fn cutoff_lines(found: Analysis) -> List<Text> {
  lines = cutoffs.find(found).flat_map(cutoff => describe_cutoff(found, cutoff))
  if lines.is_empty() { ["None."] } else { lines }
}

fn describe_cutoff(found: Analysis, cutoff: Cutoff) -> List<Text> {
  step = found.system.steps[cutoff.at]
  :call(name, policy) = step.kind else panic("only a call is retried")
  first = cutoff.first.with_commas()
  last = policy.attempts.with_commas()
  lost: Text = if cutoff.first == 1 {
    "all {last} attempts"
  } else if cutoff.first == policy.attempts {
    "attempt {last} of {last}"
  } else {
    "attempts {first}-{last}"
  }

  when = if cutoff.needs_late_start { " if a caller above retries" } else { "" }
  effect: Text = match cutoff.remainder.left {
    some(left) =>
      "can leave {show(left)} for a call that {duration_phrase(found.timings[cutoff.at].needed)}"
    none => "can run out before this call starts"
  }

  [
    "line {step.line}: {lost} from {step.service} to {name} could be cut off{when},",
    "  since {limit_name(cutoff.remainder.limit)} {effect}.",
  ]
}

fn notes(found: Analysis) -> List<Text> {
  var lines: List<Text> = [
    "Only the steps in the file take time. If a service can hang by itself, add \"work unknown\".",
    "Requests are counted as if every retry is sent, even after a caller has given up.",
  ]

  for at in found.system.in_file_order() {
    step = found.system.steps[at]
    if found.reaches[at] is not none and step.spelling.has_zero_limit() {
      lines.push("line {step.line}: a timeout or deadline of 0 is read as no limit.")
    } else if found.reaches[at] is none and step.kind is :service(name) {
      lines.push("line {step.line}: this request never gets to {name}. To start there, use --from.")
    }
  }

  lines
}
