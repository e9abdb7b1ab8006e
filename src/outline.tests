import unicode
import ./helpers { verdict }
import ./plans

fn refusal(text: Str) -> Text { verdict(() => parse(text)) }

test "indentation decides what each step belongs to" {
  text = """
    service api
      parallel
        call a

        # A comment can be anywhere.
        sequence
          call b
          work 1s
      call c
    service a
    """

  entries = parse(each(text, text.replace("  ", "\t"), "\u{feff}" + text.replace("\n", "\r\n")))
  expect entries.map(entry => entry.statement.line) == [1, 2, 3, 6, 7, 8, 9, 10]
  expect entries.map(entry => entry.depth) == [0, 1, 2, 2, 3, 3, 1, 0]
  expect entries.map(entry => entry.children) == [[1, 6], [2, 3], [], [4, 5], [], [], [], []]
  expect entries[5].service == "api" and entries[7].service == "a"
}

test "unclear indentation is refused at its line" {
  for (text, start) in [
    ("call a", "1: a step has to be indented under"),
    ("service a\ncall b", "2: a step has to be indented under"),
    ("service a\n    call b\n  call c", "3: this doesn't line up"),
    ("service a\n call b\n\tcall c", "3: this doesn't line up"),
    ("service a\n\tparallel\n    call c", "3: this doesn't line up"),
    ("service a\n  call b\n    call c", "3: this is indented under line 2"),
    ("service a\n  work 1s\n    call c", "3: this is indented under line 2"),
    ("service a\n  parallel\n  call b", "2: no steps are indented under this line"),
    ("service a\n  sequence", "2: no steps are indented under this line"),
  ] {
    expect refusal(text).starts_with(start)
  }
}

test "a bad duration is refused at its line" {
  expect refusal("service a\n\n  work 5\n").starts_with("3: bad work: missing unit")
}

test "a step can't hide behind a comment and a lone carriage return" {
  expect refusal(each("service a\n work 1s # x\r work 5s", "service a\n # x\r work 5s\n work 1s"))
    .starts_with("2: there's a carriage return inside this line")
  expect refusal("service a # x\r\r\n work 1s\r") == "accepted"
}

test "a step can't hide behind a comment and a line break from a word processor" {
  line_break = each("\u{2028}", "\u{b}")
  expect refusal("service a\n work 1s # x{line_break} work 5s").starts_with("2: there's a")
}

// Unicode's white space either moves along the line, or starts a new one. The last is U+3000.
test "a comment can hold any character but one that starts a new line" {
  for code in 0..=0x3000 {
    char = Char.of(u32(code)) else panic("the surrogates come later")
    if char == '\n' { continue }
    answer = refusal("service a\n sequence # x{char} work unknown\n  work unknown")
    if char.is_space() and char != '\t' and unicode.category(char) is not :space_separator {
      expect answer.starts_with("2: there's a")
    } else {
      expect answer == "accepted"
    }
  }
}

test "a service that's written as a step of another is refused" {
  expect refusal("service api\n  work 1s\n  service db\n    work 30s")
    .starts_with("3: this service is indented under")
}

// How far in the line's text starts, in an editor with tabs of this width.
fn column_of(line: Str, tab_width: Int) -> Int {
  var column = 0
  for byte in line.bytes {
    match byte {
      ' ' => column += 1
      '\t' => column += tab_width - column % tab_width
      else => break
    }
  }

  column
}

// Each line belongs to the nearest one above it that starts further left, and to no other.
fn check_nesting(lines: [Text], entries: [Entry], tab_width: Int) {
  columns = entries.map(entry => column_of(lines[entry.statement.line - 1], tab_width))
  for at, column in columns {
    expect entries.find_where(entry => entry.children.has(at))
      == columns[..at].find_last_where(above => above < column)
  }
}

test "however a line is indented, it's nested as it looks, or it's refused" (seed: u64) {
  plan = plans.random_plan(seed)
  for line in plan.steps.keys() {
    for indent in ["", " ", "  ", "     ", "\t", " \t", "\t\t "] {
      var lines = copy plan.lines
      lines[line - 1] = indent + plan.lines[line - 1].trim_start()
      entries = parse(lines.join("\n")) catch _ { continue }
      for tab_width in [2, 4, 8] { check_nesting(lines, entries, tab_width) }
    }
  }
}

test "a file can be indented as a whole" (seed: u64) {
  plan = plans.random_plan(seed)
  margin = each("    ", "\t")
  expect parse(plan.lines.map(line => margin + line).join("\n")) == parse(plan.text())
}
