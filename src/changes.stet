// Lists what --fit would change, above the report on the system with those changes.
import ./durations { Bound, show }
import ./fit { Fit }
import ./report { printable }
import ./topology { Step }

pub fn render(fitted: Fit) -> Text {
  // It ends with the usual report on the changed system.
  claim any report.render(found) returned text { found == fitted.after and result.ends_with(text) }

  list = ["TO FIT IN {show(fitted.target)}"] + change_lines(fitted) + [""]
  list.map(line => printable(line)).join("") + report.render(fitted.after)
}

fn change_lines(fitted: Fit) -> List<Text> {
  lines = fitted.before.system.in_file_order().filter_map(at => {
    change_line(fitted.before.system.steps[at], fitted.after.system.steps[at])
  })

  if lines.is_empty() { ["  Nothing to change."] } else { lines }
}

// Counts have no commas, since they're meant to be copied into the file.
fn change_line(before: Step, after: Step) -> Text? {
  (:call(name, was), :call(_, now)) = (before.kind, after.kind) else return none
  var settings = List<Text>()
  if now.timeout != was.timeout {
    settings.push("timeout {timeout_text(was.timeout)} -> {timeout_text(now.timeout)}")
  }

  if now.attempts != was.attempts {
    settings.push(
      if before.spelling.counts_retries {
        "retries {was.attempts - 1} -> {now.attempts - 1}"
      } else {
        "attempts {was.attempts} -> {now.attempts}"
      }
    )
  }

  if settings.is_empty() { return none }
  "  line {before.line}: {before.service} to {name}: {settings.join(", ")}"
}

fn timeout_text(timeout: Bound) -> Text {
  if timeout is :at_most(nanos) { show(nanos) } else { "none" }
}
