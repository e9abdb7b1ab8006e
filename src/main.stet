// timeout-budget FILE [--from SERVICE] [--fit DURATION [--round DURATION]]
// timeout-budget --example
//
// Reads a description of which services call which, and prints how long a request can wait.
import cli
import io
import printf
import ./analysis { Analysis }
import ./changes
import ./cuts { Rounding, no_rounding }
import ./durations { Nanos }
import ./fit
import ./problem { Problem }
import ./report
import ./topology

// Works out the longest that a request can wait through nested retries and timeouts.
//
// With --fit, it lists timeouts and retries to lower, and then reports as if you had lowered them.
// The file isn't changed. The list is one way to fit, and not the only one. To steer it, add
// "needs 800ms" to a call: that's the shortest timeout it can live with. Without that, a call to a
// service with unknown time needs the shortest of 100ms, its timeout and its own deadline. Limits
// on other lines don't shorten that default, and a refusal says when it's the obstacle.
//
// With --round as well, each timeout that's lowered is rounded down to a multiple of that duration,
// so with 100ms, 1.544s becomes 1.5s. If that would be less than the call and its service need,
// the timeout isn't rounded at all. Nor are other timeouts, pauses, deadlines and work.
data Options {
  file: cli.FileOrDash?,  // which services call which, or - for standard input
  start: Text?,  // where the request starts, if not at the service that nobody calls
  fit: Text?,  // say what to lower, so that the request waits no longer than this, such as 7s
  round: Text?,  // with --fit, round lowered timeouts down to a multiple of this, such as 100ms
  example: Bool,  // print a file to start from
}
  where example == (file is none), "give either a FILE, or --example for one to start from",
    round is none or fit is not none, "--round only works with --fit"

Options is cli.Cli {
  file as "FILE", start as "--from SERVICE", fit as "--fit DURATION", round as "--round DURATION"
}

pub const example_file: [u8] = embed "example.txt"

data UnknownStart { name: Text }
data BadDurationOption {}

// Go reads it, like the durations in the file.
fn parse_duration_option(option: Text?) -> Nanos? {
  claim if succeeds {
    if option is some(given) {
      any durations.parse(text) returned nanos { text == given and result == nanos and nanos > 0 }
    } else {
      result is none
    }
  }

  nanos = durations.parse(try option) catch _ { fail BadDurationOption {} }
  if nanos == 0 { fail BadDurationOption {} }
  nanos
}

fn decode(input: [u8]) -> Str {
  if input.utf8() is some(text) { return text }
  index = input.split('\n').list().find_where(line => line.utf8() is none)
    else panic("a line break is never inside a character")
  fail Problem { line: index + 1, message: "this isn't UTF-8 text" }
}

fn analyze(input: [u8], start_name: Text?) -> Analysis {
  // It's about the system in the whole input, and all of the service that was asked for.
  claim before topology.parse(text) { text.bytes == input }
  claim if succeeds {
    (any topology.parse(_) returned system { system == result.system })
      and if start_name is some(name) {
        result.system.steps[result.start].kind is :service(_)
          and result.system.steps[result.start].service == name
      } else {
        any topology.Topology.default_start(_) returned start { start == result.start }
      }
  }

  system = topology.parse(decode(input))
  start = if start_name is some(name) {
    system.find_service(name) else fail UnknownStart { name }
  } else {
    system.default_start()
  }

  analysis.of(system, start)
}

pub fn calculate(
  input: [u8],
  start_name: Text?,
  target: Nanos? = none,
  rounding: Rounding = no_rounding,
) -> Text {
  claim before analyze(given, name) { given == input and name == start_name }

  // Without --fit, the answer is the report on the system as it's written.
  claim if succeeds and target is none {
    any report.render(found) returned text {
      text == result and any analyze(_, _) returned written { written == found }
    }
  }

  // With it, that same system is fitted to the duration, and with the rounding, that were asked
  // for.
  claim if succeeds and target is some(nanos) {
    any changes.render(fitted) returned text {
      text == result
        and fitted.target == nanos
        and fitted.rounding == rounding
        and any analyze(_, _) returned written { written == fitted.before }
    }
  }

  found = analyze(input, start_name)
  if target is some(nanos) {
    changes.render(fit.of(found, nanos, rounding))
  } else {
    report.render(found)
  }
}

// Prints the place, in the form that editors follow, and then the line itself.
fn report_problem(file: cli.FileOrDash, input: [u8], problem: Problem) -> u8 {
  name = if file.file() is none { "standard input" } else { file.text() }
  io.print_error(printf.replace_control_chars("{name}:{problem.line}: {problem.message}"))
  if input.split('\n').get(problem.line - 1) is some(line) and not line.trim().is_empty() {
    source = line.trim().utf8_lossy().replace("\t", " ")
    io.print_error("  {problem.line} | {printf.replace_control_chars(source)}")
  }

  1
}

fn print(text: [u8]) -> u8 {
  claim if result == 0 { io.printed() == text } else { io.with_stdout failed _ }

  io.with_stdout(add => add(text)) catch e {
    return io.report(3, "timeout-budget: the output is incomplete: {e}")
  }

  0
}

fn main() -> u8 {
  // Once the file is read, all of it goes to `calculate`, along with any --from, --fit and --round.
  claim after io.Reader.read_all(_, _) returned _ { calculate called }
  claim before calculate(given, start_name, target, rounding) {
    (any io.Reader.read_all(_, _) returned contents { given == contents })
      and any cli.read<Options>(_) returned chosen {
        start_name == chosen.start
          and (any parse_duration_option(option) returned parsed {
            option == chosen.fit and target == parsed
          })
          and any parse_duration_option(option) returned parsed {
            option == chosen.round and rounding == (parsed else no_rounding)
          }
      }
  }

  // A report is printed whole if the exit code is 0, and a mistake gets no report at all.
  claim every calculate(_, _, _, _) returned text { result != 0 or io.printed() == text.bytes }
  claim if calculate failed _ { print never called and result != 0 }
  claim never uses Stdout except [print, cli.read, cli.report]

  // Whatever was asked for, the program only ends with 0 once `print` has seen it written.
  claim if result == 0 { print(_) returned 0 }
  claim Exit.quit never called

  options = cli.read<Options>("timeout-budget", prints_help: false) catch e {
    if e.reason is :help { return print(e.help.map(line => "{line}\n").join("")) }
    return cli.report(e)
  }

  target = parse_duration_option(options.fit) catch _ {
    return io.report(
      2,
      "timeout-budget: --fit needs a duration above 0, such as 250ms, 7s or 2m30s",
    )
  }

  rounding = parse_duration_option(options.round) catch _ {
    return io.report(2, "timeout-budget: --round needs a duration above 0, such as 100ms or 1s")
  }

  file = options.file else return print(example_file)
  input = io.reader_or_stdin(file.path()).read_all() catch e {
    return io.report(2, "timeout-budget: {e}")
  }

  text = calculate(input, options.start, target, rounding else no_rounding) catch e {
    return match e {
      Problem(problem) => report_problem(file, input, problem)
      UnknownStart(start) => io.report(2, "timeout-budget: there's no service named {start.name}")
    }
  }

  print(text)
}
