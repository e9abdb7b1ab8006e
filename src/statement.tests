const ms = 1_000_000

fn kind_of(text: Str) -> Kind { (parse(1, text) else panic("expected a statement")).kind }

fn refusal(text: Str) -> Text {
  _ = parse(7, text) catch problem {
    expect problem.line == 7
    return problem.message
  }

  "accepted"
}

test "each kind of line is read" {
  expect parse(1, each("", "  \t", "# call db")) is none
  expect kind_of(each("service api", "service api:")) == :service("api")
  expect kind_of("  work 5ms  # parsing") == :work(:at_most(5 * ms))
  expect kind_of("work unknown") == :work(:unlimited)
  expect kind_of("sequence") == :sequence
  expect parse(3, "parallel: deadline 2ms")
    == Statement { line: 3, kind: :parallel, deadline: :at_most(2 * ms) }
}

test "a name can have both quotes and a colon" {
  expect kind_of(`service "api":`) == :service("api")
}

test "settings can be pasted from several kinds of configuration" {
  text = each(
    "call db:5432 timeout 2ms retries 2 pause 1ms, 3ms",
    "call db:5432 pause 1ms,3ms, attempts: 3, timeout: '2ms'",
    "call \"db:5432\" timeout=\"2ms\" retries = 2 pause=1ms , 3ms,",
  )

  policy = Policy { timeout: :at_most(2 * ms), attempts: 3, pauses: [1 * ms, 3 * ms] }
  expect kind_of(text) == :call("db:5432", policy)
}

test "a timeout that's missing, none or zero is no limit" {
  kind = Kind.call("db", Policy { timeout: :unlimited })
  expect parse(1, each("call db", "call db timeout none")) == Statement { line: 1, kind }
  expect parse(1, each("call db timeout 0", "call db timeout 0.1ns"))
    == Statement { line: 1, kind, spelling: Spelling { has_zero_timeout: true } }
  expect parse(1, "call db deadline 0s") == Statement {
    line: 1,
    kind,
    deadline: :unlimited,
    spelling: Spelling { has_zero_deadline: true },
  }
}

test "a call can say what it needs, even after a list of pauses" {
  expect kind_of(
    each("call db needs 8ms attempts 1 pause 0", "call db retries 0 pause 0, needs: 8ms")
  ) == :call("db", Policy { pauses: [0], needs: 8 * ms })
  expect parse(1, "call db needs 0")
    == Statement { line: 1, kind: :call("db", Policy { needs: 0 }) }
}

test "no value can be negative" {
  for start in [
    "work",
    "service a deadline",
    "call a timeout",
    "call a retries 2 pause 1s,",
    "call a needs",
  ] {
    expect refusal("{start} -1s").ends_with("can't be negative, and it's -1s")
  }

  expect refusal("call a retries -1") == "retries can't be negative, and it's -1"
  expect refusal("call a attempts -1") == "attempts can't be negative, and it's -1"
}

test "a line that could be misread is refused" {
  for (text, start) in [
    ("cal db", "a line starts with service, call, work, parallel or sequence, and not \"cal\""),
    ("call", "\"call\" needs a service's name"),
    ("service \"\"", "\"service\" needs a service's name"),
    ("call db timeout", "\"timeout\" needs a duration"),
    ("call db timeout \"\"", "bad timeout: invalid duration \"\""),
    ("call db timeout 30", "bad timeout: missing unit in duration \"30\""),
    ("call db timeout 1m 30s", "expected timeout, retries, attempts, pause, deadline or needs"),
    (
      "call db retries 1 pause 1m 30s",
      "expected timeout, retries, attempts, pause, deadline or needs",
    ),
    ("call db retries 1 pause 0,5s", "bad pause: unknown unit"),
    ("call db timeout 1s timeout 2s", "timeout is given twice"),
    ("call db retries 1 attempts 2", "give retries or attempts, but not both"),
    ("call db pause 1s", "there's a pause between attempts, so say how many"),
    ("call db attempts 0", "attempts includes the first try"),
    ("call db retries 1,000", "retries has to be a whole number"),
    ("call db retries 9223372036854775807", "overflow"),
    ("call db attempts 99999999999999999999", "overflow"),
    ("service api timeout 1s", "only a call takes \"timeout\""),
    ("service api needs 1s", "only a call takes \"needs\""),
    ("call db needs none", "bad needs: invalid duration"),
    ("call db needs 1s needs 2s", "needs is given twice"),
  ] {
    expect refusal(text).starts_with(start)
  }
}

test "no-break spaces don't turn a deadline into part of a name" {
  expect refusal("service api\u{a0}deadline\u{a0}5s")
    .starts_with("there's an unusual space (U+00A0)")
}

test "with any kind of space in any of its gaps, a line means the same or is refused" {
  plain = each("service api deadline 5s", "call db retries 3", "call db # note")
  words = plain.words().list()
  for code in 0..=0x3000 {
    space = Char.of(u32(code)) else panic("the surrogates come later")
    if not space.is_space() { continue }
    for gaps in 0..2.pow(words.size) {
      var text = ""
      for at, word in words {
        text.add("{if (gaps >> at) % 2 == 1 { space } else { ' ' }}{word}")
      }

      statement = parse(1, text) catch _ { continue }
      expect statement == parse(1, plain)
    }
  }
}

test "a # inside quotes doesn't hide the settings after it" {
  expect refusal(`call "replica #2" timeout 5s retries 3`).ends_with(`and not "#2"`)
}

// Every text of up to four characters that could upset the splitting of a line.
fn awkward_texts() -> List<Text> {
  var texts: List<Text> = [""]
  for _ in 0..4 {
    texts = [""] + texts.flat_map(text => "a #=,:'\"".char_list().map(char => "{text}{char}"))
  }

  texts
}

test "no name or value hides the settings after it" {
  quote = each("", "'", "\"")
  for text in awkward_texts() {
    // The value would end at its closing quote, or at a space if it has no quotes.
    if text.contains(if quote == "" { " " } else { quote }) { continue }
    for start in ["call {quote}db", "call db timeout={quote}1s", "call db pause 1s,{quote}2s"] {
      statement = parse(1, "{start}{text}{quote} retries 3") catch _ { continue }
      expect statement?.kind is some(:call(_, policy)) and policy.attempts == 4
    }
  }
}

test "a comment changes nothing, whatever is in it" {
  line = each("", "call bob's", "call db#2", `call "#2"`, `call 'db' retries=2 pause="1s, 2s"`)
  for text in awkward_texts() { expect parse(1, "{line} #{text}") == parse(1, line) }
}

test "any line is read or refused, without a panic" (text: Text) {
  _ = refusal(each("", "call db ", "call db retries 1 pause ") + text)
}
