// Lays out the report, with the answer first and the working last.
import printf
import unicode
import ./analysis { Analysis }
import ./blame { GiveUp }
import ./cutoffs { Cutoff }
import ./durations { show }
import ./reach
import ./wording { duration_phrase, limit_name, reason_at, step_name, wait_at }

pub fn render(found: Analysis) -> Text {
  lines = [wait_headline(found)]
    + request_headlines(found)
    + section("The chain responsible", chain_table(found))
    + section(
      "Where a caller gives up first",
      blame.give_ups(found).map(each => give_up_line(found, each)),
    )
    + section("Retries that could be cut off", cutoff_lines(found))
    + section("Every level", level_table(found))
    + section("Good to know", notes(found))

  // The names come from the file, and mustn't be able to control a terminal.
  lines.map(line => printf.replace_control_chars(line) + "\n").join("")
}

// A section with nothing to say is left out.
fn section(title: Str, body: [Text]) -> List<Text> {
  var lines = List<Text>()
  if not body.is_empty() { lines.append(["", title.upper_ascii()]) }
  for line in body { lines.push("  {line}") }
  lines
}

fn table_lines(rows: [List<Text>], alignments: [unicode.Align]) -> List<Text> {
  unicode.format_table(rows, alignments).lines().map(line => copy line)
}

fn wait_headline(found: Analysis) -> Text {
  name = found.system.steps[found.start].service
  match found.timings[found.start].wait {
    :at_most(nanos) => "A request to {name} can wait up to {show(nanos)}."
    :unlimited => "The wait for a request to {name} is unbounded."
  }
}

fn request_headlines(found: Analysis) -> List<Text> {
  deepest = reach.deepest_services(found.system, found.reaches).filter(at => at != found.start)
  rank = if deepest.size == 1 { "the deepest service" } else { "one of the deepest services" }
  deepest.map(at => {
    requests = found.reach_of(at).runs.with_noun("request")
    "Up to {requests} could land on {found.system.steps[at].service}, {rank}."
  })
}

fn chain_table(found: Analysis) -> List<Text> {
  var rows: List<List<Text>> = [["line", "step", "wait", "why"]]
  for at in blame.slowest_chain(found) {
    step = found.system.steps[at]
    name = if step.kind is :service(_) { step_name(step) } else { "  {step_name(step)}" }
    rows.push(["{step.line}", name, wait_at(found, at), reason_at(found, at)])
  }

  table_lines(rows, [:right, :left, :right])
}

fn give_up_line(found: Analysis, give_up: GiveUp) -> Text {
  step = found.system.steps[give_up.at]
  (target, subject): (Text, Text) = match step.kind {
    :call(name, _) if give_up.limit.setting is :timeout => (" on {name}", name)
    :call(name, _) => (" on {name}", "the whole call")
    :service(_) => ("", "its work")
    :work(_) => (" on this work", "it")
    :sequence | :parallel => (" on these steps", "they")
  }

  "line {step.line}: {step.service} gives up{target} after {show(give_up.limit.nanos)}, "
    + "but {subject} {duration_phrase(give_up.needed)}."
}

// Says so if there are none, since that answers the reader's question too.
fn cutoff_lines(found: Analysis) -> List<Text> {
  lines = cutoffs.find(found).flat_map(cutoff => describe_cutoff(found, cutoff))
  if lines.is_empty() { ["None."] } else { lines }
}

fn describe_cutoff(found: Analysis, cutoff: Cutoff) -> List<Text> {
  step = found.system.steps[cutoff.at]
  :call(name, policy) = step.kind else panic("only a call is retried")
  first = cutoff.first.with_commas()
  last = policy.attempts.with_commas()
  lost: Text = if cutoff.first == 1 {
    "all {last} attempts"
  } else if cutoff.first == policy.attempts {
    "attempt {last} of {last}"
  } else {
    "attempts {first}-{last}"
  }

  when = if cutoff.needs_late_start { " if a caller above retries" } else { "" }
  effect: Text = match cutoff.budget.left {
    some(left) =>
      "can leave {show(left)} for a call that {duration_phrase(found.timings[cutoff.at].needed)}"
    none => "can run out before this call starts"
  }

  [
    "line {step.line}: {lost} from {step.service} to {name} could be cut off{when},",
    "  since {limit_name(cutoff.budget.limit)} {effect}.",
  ]
}

fn level_table(found: Analysis) -> List<Text> {
  var rows: List<List<Text>> = [["line", "step", "wait", "requests", "why"]]
  for at in found.reached_steps() {
    step = found.system.steps[at]
    name = "  ".repeat(step.depth) + step_name(step)
    rows.push([
      "{step.line}",
      name,
      wait_at(found, at),
      requests_at(found, at),
      reason_at(found, at),
    ])
  }

  table_lines(rows, [:right, :left, :right, :right])
}

// The requests that a service gets, or that a call sends.
fn requests_at(found: Analysis, at: Size) -> Text {
  runs = found.reach_of(at).runs
  match found.system.steps[at].kind {
    :service(_) => runs.with_commas()
    :call(_, policy) => (runs * policy.attempts).with_commas()  // It's part of its service's count.
    :work(_) | :sequence | :parallel => ""
  }
}

fn notes(found: Analysis) -> List<Text> {
  var lines: List<Text> = [
    "Only the steps in the file take time. If a service can hang by itself, add \"work unknown\".",
    "Requests are counted as if every retry is sent, even after a caller has given up.",
  ]

  for at in found.system.in_file_order() {
    step = found.system.steps[at]
    if found.reaches[at] is not none and step.has_zero_limit {
      lines.push("line {step.line}: a timeout or deadline of 0 is read as no limit.")
    } else if found.reaches[at] is none and step.kind is :service(name) {
      lines.push("line {step.line}: this request never gets to {name}. To start there, use --from.")
    }
  }

  lines
}
