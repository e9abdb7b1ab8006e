// Writes a planned step as a line of the file, in any of the ways that README.md allows.
import random { Rng }
import ./plans { Planned, forever }

// Records in the step the spellings that the output depends on.
pub fn write(edit step: Planned, edit rng: Rng) -> Text {
  var settings = List<Text>()
  add_limit(edit settings, "deadline", step.deadline, edit step.zero_limits, edit rng)
  if step.action is :call(_) {
    add_limit(edit settings, "timeout", step.timeout, edit step.zero_limits, edit rng)
    add_retries(edit settings, edit step, edit rng)
    if step.needs is some(needs) {
      settings.push(setting("needs", duration(needs, edit rng), edit rng))
    }
  }

  rng.shuffle(edit settings)
  var text = opening(step, edit rng)
  for setting in settings {
    text.add(one_of([" ", " ", ", ", "\t "], edit rng) + setting)
  }

  text.add(one_of(["", "", "  ", " # retries 9", " #work 1h"], edit rng))
  text
}

pub fn one_of(choices: [Str], edit rng: Rng) -> Text { choices[rng.below(choices.size)] }

fn opening(step: Planned, edit rng: Rng) -> Text {
  colon = one_of(["", "", ":"], edit rng)
  match step.action {
    :service => "service {quoted(step.service, edit rng)}{colon}"
    :call(name) => "call {quoted(name, edit rng)}{colon}"
    :work(time) => if time == forever { "work unknown" } else { "work {duration(time, edit rng)}" }
    :sequence => "sequence{colon}"
    :parallel => "parallel{colon}"
  }
}

fn add_limit(
  edit settings: List<Text>,
  name: Str,
  limit: Int,
  edit zeros: List<Text>,
  edit rng: Rng,
) {
  if limit < forever {
    settings.push(setting(name, duration(limit, edit rng), edit rng))
  } else if rng.below(4) == 0 {
    value = one_of(["none", "0", "0s"], edit rng)
    if value != "none" { zeros.push(name) }
    settings.push(setting(name, value, edit rng))
  }
}

fn add_retries(edit settings: List<Text>, edit step: Planned, edit rng: Rng) {
  if step.attempts == 1 and step.pauses.is_empty() and rng.below(2) == 0 { return }
  step.counts_retries = rng.below(2) == 0
  if step.counts_retries {
    settings.push(setting("retries", "{step.attempts - 1}", edit rng))
  } else {
    settings.push(setting("attempts", quoted("{step.attempts}", edit rng), edit rng))
  }

  if not step.pauses.is_empty() {
    pauses = step.pauses.map(pause => duration(pause, edit rng))
    settings.push(setting("pause", pauses.join(one_of([", ", ",", " , "], edit rng)), edit rng))
  }
}

fn setting(name: Str, value: Str, edit rng: Rng) -> Text {
  quoted(name, edit rng) + one_of([" ", " ", ": ", "=", " = "], edit rng) + value
}

fn duration(nanos: Int, edit rng: Rng) -> Text {
  text: Text = match rng.below(5) {
    0 => "{nanos / 1000}.{(nanos % 1000).zero_pad(3)}{one_of(["us", "µs"], edit rng)}"
    1 => "+{nanos / 2}ns{nanos - nanos / 2}ns"
    else => "{nanos}ns"
  }

  quoted(text, edit rng)
}

fn quoted(word: Str, edit rng: Rng) -> Text {
  quote = one_of(["", "", "\"", "'"], edit rng)
  quote + word + quote
}
