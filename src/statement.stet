// Reads one line of the file, such as `call db timeout 2s retries 3 pause 100ms, 400ms`.
import ./durations { Bound, Nanos }
import ./policy { Attempts, Policy }
import ./problem { Problem }

pub type Kind = service(name: Text) | call(name: Text, Policy) | work(Bound) | sequence | parallel

pub data Statement {
  line: Int,
  kind: Kind,
  deadline: Bound = :unlimited,
  spelling: Spelling = Spelling {},
}

// How a line was written, where that changes the words of the output and none of its figures.
pub data Spelling {
  has_zero_timeout: Bool = false,  // A timeout of 0 was read as no limit.
  has_zero_deadline: Bool = false,
  counts_retries: Bool = false,  // It says "retries", and not "attempts".
}

pub fn Spelling.has_zero_limit(self) -> Bool { @has_zero_timeout or @has_zero_deadline }

type Setting = timeout | retries | attempts | pause | deadline | needs

// Returns none for a line that's blank or a comment.
pub fn parse(line: Int, text: Str) -> Statement? {
  var words = Words { line, rest: split_words(text) }
  words.check_spaces()
  keyword = try words.rest.pop_front()
  kind: Kind = match keyword.trim_suffix(":") {
    "service" => :service(words.name_after("service"))
    "call" => :call(words.name_after("call"), Policy {})
    "work" => :work(words.work_time())
    "sequence" => :sequence
    "parallel" => :parallel
    else => fail words.problem(
      "a line starts with service, call, work, parallel or sequence, and not \"{keyword}\""
    )
  }

  var statement = Statement { line, kind }
  read_settings(edit statement, edit words)
  statement
}

fn read_settings(edit statement: Statement, edit words: Words) {
  var seen = List<Setting>()
  while words.rest.pop_front() is some(word) {
    if word == "," { continue }
    setting = Setting.from_name(word.trim_suffix(":")) else fail words.problem(
      "expected timeout, retries, attempts, pause, deadline or needs, and not \"{word}\""
    )

    if seen.has(setting) { fail words.problem("{setting.name} is given twice") }
    seen.push(setting)
    read_setting(edit statement, edit words, setting)
  }

  if seen.has(:retries) and seen.has(:attempts) {
    fail words.problem("give retries or attempts, but not both: 2 retries are 3 attempts")
  }

  // Taking this for a single attempt would hide the retries that were left out by mistake.
  if seen.has(:pause) and not seen.has(:retries) and not seen.has(:attempts) {
    fail words.problem("there's a pause between attempts, so say how many, as in \"retries 2\"")
  }

  statement.spelling.counts_retries = seen.has(:retries)
}

fn read_setting(edit statement: Statement, edit words: Words, setting: Setting) {
  if setting is :deadline {
    statement.deadline = words.limit_after("deadline", edit statement.spelling.has_zero_deadline)
    return
  }

  :call(_, policy) = edit statement.kind else fail words.problem(
    "only a call takes \"{setting.name}\". This line can have a limit, as in \"deadline 5s\""
  )

  match setting {
    :timeout =>
      policy.timeout = words.limit_after("timeout", edit statement.spelling.has_zero_timeout)
    :retries => policy.attempts = words.attempts_after("retries", uncounted: 1)
    :attempts => policy.attempts = words.attempts_after("attempts", uncounted: 0)
    :pause => policy.pauses = words.pauses()
    :needs => policy.needs = words.duration_after("needs")
    :deadline => panic("a deadline was read above")
  }
}

// Splits at spaces and `=`, and drops quotes and any comment, so that `timeout="2s"` can be pasted.
// A comma is a word of its own, except between digits, where "0,5s" mustn't become two pauses.
fn split_words(text: Str) -> Deque<Text> {
  var words = Deque<Text>()
  for chunk in without_comment(text).replace("=", " ").words() {
    var start = 0
    for at, byte in chunk.bytes {
      if byte == ',' and not is_between_digits(chunk, at) {
        if start < at { words.push_back(unquoted(chunk[start..at])) }
        words.push_back(",")
        start = at + 1
      }
    }

    if start < chunk.size { words.push_back(unquoted(chunk[start..])) }
  }

  words
}

const separators = ascii_set(" \t=,")

// A comment starts at a `#` that's outside quotes, and first on its line or after a space. A quote
// only opens at the start of a word, so that a name can have an apostrophe.
fn without_comment(text: Str) -> Str {
  var open_quote: u8? = none, previous: u8 = ' '
  for at, byte in text.bytes {
    if open_quote is some(quote) {
      if byte == quote { open_quote = none }
    } else if byte == '#' and previous.is_space() {
      return text[..at]
    } else if quotes.has(byte) and separators.has(previous) {
      open_quote = byte
    }

    previous = byte
  }

  text
}

fn is_between_digits(text: Str, at: Size) -> Bool {
  0 < at < text.size - 1 and text[at - 1].is_digit() and text[at + 1].is_digit()
}

const quotes = ascii_set("\"'")

// A colon may follow the closing quote.
fn unquoted(word: Str) -> Text {
  before_colon = word.strip_suffix(":") else return word.trim_chars(quotes)
  before_colon.trim_chars(quotes) + ":"
}

// The words of a line that haven't been read yet.
type Words { line: Int, rest: Deque<Text> }

fn Words.problem(self, take message: Text) -> Problem { Problem { line: @line, message } }

// Text that's pasted from a web page can have no-break spaces, which make several words into one.
fn Words.check_spaces(self) {
  for word in @rest {
    space = word.chars.first_where(char => char.is_space()) else continue
    code = Int(space).hex(4).upper_ascii()
    fail @problem("there's an unusual space (U+{code}) in this line. Retype it as a plain one")
  }
}

fn Words.value_after(edit self, keyword: Str, expected: Str) -> Text {
  if @rest.pop_front() is some(word) and word != "," { return word }
  fail @problem("\"{keyword}\" needs {expected} after it")
}

fn Words.name_after(edit self, keyword: Str) -> Text {
  name = @value_after(keyword, "a service's name").trim_suffix(":")
  if name.is_empty() {
    fail @problem("\"{keyword}\" needs a service's name after it")
  }

  name
}

fn Words.duration_after(edit self, keyword: Str) -> Nanos {
  word = @value_after(keyword, "a duration, such as 250ms,")
  durations.parse(word) catch e {
    fail @problem(match e {
      :negative => "{keyword} can't be negative, and it's {word}"
      :unreadable(reason) =>
        "bad {keyword}: {reason}. Go reads durations such as 250ms, 1.5s or 2m30s, up to 292 years"
    })
  }
}

// Skips the next word if it's this one.
fn Words.eat(edit self, word: Str) -> Bool {
  if @rest.first() != word { return false }
  _ = @rest.pop_front()
  true
}

fn Words.work_time(edit self) -> Bound {
  if @eat("unknown") { :unlimited } else { :at_most(@duration_after("work")) }
}

// In Go's http.Client and many others, 0 switches a timeout off. That's also the longer wait of the
// two things that it could mean.
fn Words.limit_after(edit self, keyword: Str, edit was_zero: Bool) -> Bound {
  claim if succeeds { result != :at_most(0) }

  if @eat("none") { return :unlimited }
  nanos = @duration_after(keyword)
  if nanos > 0 { return :at_most(nanos) }
  was_zero = true
  :unlimited
}

// `uncounted` is how many attempts the written number leaves out.
fn Words.attempts_after(edit self, keyword: Str, uncounted: Int) -> Attempts {
  word = @value_after(keyword, "a whole number")
  if word.starts_with("-") {
    fail @problem("{keyword} can't be negative, and it's {word}")
  }

  if word.is_empty() or not word.bytes.all(byte => byte.is_digit()) {
    fail @problem("{keyword} has to be a whole number, and it's \"{word}\"")
  }

  attempts = word.to_int()?.checked_add(uncounted)
    else fail @problem("overflow: {word} {keyword} are too many to count")
  Attempts.of(attempts) else fail @problem("attempts includes the first try, so it's at least 1")
}

fn Words.pauses(edit self) -> List<Nanos> {
  var pauses: List<Nanos> = [@duration_after("pause")]
  while @eat(",") and @rest.first() is some(word) and not is_setting(word) {
    pauses.push(@duration_after("pause"))
  }

  pauses
}

fn is_setting(word: Str) -> Bool { Setting.from_name(word.trim_suffix(":")) is not none }
