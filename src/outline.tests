fn refusal(text: Str) -> Text {
  _ = parse(text) catch problem { return "{problem.line}: {problem.message}" }
  "accepted"
}

test "indentation decides what each step belongs to" {
  text = """
    service api
      parallel
        call a

        # A comment can be anywhere.
        sequence
          call b
          work 1s
      call c
    service a
    """

  entries = parse(each(text, text.replace("  ", "\t"), "\u{feff}" + text.replace("\n", "\r\n")))
  expect entries.map(entry => entry.statement.line) == [1, 2, 3, 6, 7, 8, 9, 10]
  expect entries.map(entry => entry.depth) == [0, 1, 2, 2, 3, 3, 1, 0]
  expect entries.map(entry => entry.children) == [[1, 6], [2, 3], [], [4, 5], [], [], [], []]
  expect entries[5].service == "api" and entries[7].service == "a"
}

test "unclear indentation is refused at its line" {
  for (text, start) in [
    ("call a", "1: a step has to be indented under"),
    ("service a\ncall b", "2: a step has to be indented under"),
    ("service a\n    call b\n  call c", "3: this doesn't line up"),
    ("service a\n call b\n\tcall c", "3: this doesn't line up"),
    ("service a\n\tparallel\n    call c", "3: this doesn't line up"),
    ("service a\n  call b\n    call c", "3: this is indented under line 2"),
    ("service a\n  work 1s\n    call c", "3: this is indented under line 2"),
    ("service a\n  parallel\n  call b", "2: no steps are indented under this line"),
    ("service a\n  sequence", "2: no steps are indented under this line"),
  ] {
    expect refusal(text).starts_with(start)
  }
}

test "a bad duration is refused at its line" {
  expect refusal("service a\n\n  work 5\n").starts_with("3: bad work: missing unit")
}

test "a step can't hide behind a comment and a lone carriage return" {
  expect refusal(each("service a\n work 1s # x\r work 5s", "service a\n # x\r work 5s\n work 1s"))
    .starts_with("2: there's a carriage return inside this line")
  expect refusal("service a # x\r\r\n work 1s\r") == "accepted"
}

test "a service that's written as a step of another is refused" {
  expect refusal("service api\n  work 1s\n  service db\n    work 30s")
    .starts_with("3: this service is indented under")
}
