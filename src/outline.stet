// Reads the whole file, and works out from its indentation which lines belong to which.
import ./problem { Problem }
import ./statement { Statement }

pub data Entry {
  statement: Statement,
  service: Text,              // the service that this line declares or belongs to
  depth: Size,                // 0 for a service, 1 for its own steps, and so on
  children: List<Size> = [],  // the positions of the entries directly under this one
}

// An entry that later lines may still be indented under.
type Open { at: Size, indent: Str, child_indent: Str? = none }

// Returns the entries in the file's order.
pub fn parse(text: Str) -> List<Entry> {
  var entries = List<Entry>(), open = List<Open>()
  for index, line in text.trim_prefix("\u{feff}").lines() {
    check_is_one_line(line, index + 1)
    parsed = statement.parse(index + 1, line) else continue
    indent = line[..line.size - line.trim_start().size]
    if parsed.kind is :service(name) {
      if open.first() is some(above) {
        check_is_not_under(entries[above.at], above.indent, indent, parsed.line)
      }

      open.clear()
      entries.push(Entry { statement: parsed, service: name, depth: 0 })
    } else {
      parent = find_parent(edit open, indent, parsed.line)
      check_has_room(entries[parent].statement, parsed.line)
      position = entries.size
      entries[parent].children.push(position)
      entries.push(Entry { statement: parsed, service: entries[parent].service, depth: open.size })
    }

    open.push(Open { at: entries.size - 1, indent })
  }

  for entry in entries { check_not_empty(entry) }
  entries
}

// An editor may show each of these as a line break.
table line_break_name(char: Char) -> Str? {
  '\r'       => "carriage return"
  '\u{b}'    => "vertical tab"
  '\u{c}'    => "form feed"
  '\u{85}'   => "next-line character (U+0085)"
  '\u{2028}' => "line separator (U+2028)"
  '\u{2029}' => "paragraph separator (U+2029)"
  else       => none
}

// After a comment, what looks like the next step would be dropped with it, and the wait would be
// too short.
fn check_is_one_line(text: Str, line: Int) {
  var line_break: Str? = none
  for char in text.chars {
    if char.is_space() {
      line_break = line_break else line_break_name(char)
    } else if line_break is some(name) {
      fail Problem {
        line,
        message: "there's a {name} inside this line. Save the file with LF or CR LF endings",
      }
    }
  }
}

// An indented service was most likely meant as a call, and the wait would be too short without it.
fn check_is_not_under(above: Entry, above_indent: Str, indent: Str, line: Int) {
  if not above_indent.starts_with(indent) {
    fail Problem {
      line,
      message: "this service is indented under {above.service}. To wait for it there, use "
        + "\"call\". Otherwise line it up with line {above.statement.line}",
    }
  }
}

// Closes the entries that a line with this indentation isn't under, and returns the one that it is.
fn find_parent(edit open: List<Open>, indent: Str, line: Int) -> Size {
  from indent

  while open.last() is some(last) and last.indent.size >= indent.size { _ = open.pop() }

  edit parent = open.last() else fail Problem {
    line,
    message: "a step has to be indented under a line such as \"service checkout\"",
  }

  if not indent.starts_with(parent.indent) or (parent.child_indent else indent) != indent {
    fail Problem {
      line,
      message: "this doesn't line up with the steps above it. Check its spaces and tabs",
    }
  }

  parent.child_indent = indent
  parent.at
}

fn check_has_room(parent: Statement, line: Int) {
  if parent.kind is :call(_, _) | :work(_) {
    fail Problem {
      line,
      message: "this is indented under line {parent.line}, but steps only go under service, "
        + "parallel or sequence",
    }
  }
}

// An empty group most likely has steps that weren't indented, and would be timed in the wrong way.
fn check_not_empty(entry: Entry) {
  if entry.statement.kind is :sequence | :parallel and entry.children.is_empty() {
    fail Problem { line: entry.statement.line, message: "no steps are indented under this line" }
  }
}
