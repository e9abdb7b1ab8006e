// The described system, with each call linked to its service and no circular calls.
import graph
import ./durations { Bound }
import ./outline { Entry }
import ./problem { Problem }
import ./statement { Kind, Spelling }

// One line of the file. A service is a step too, which runs its parts in sequence.
pub data Step {
  line: Int,
  kind: Kind,
  deadline: Bound,  // for the whole step, with any retries
  spelling: Spelling,
  service: Text,      // the service that this line declares or belongs to
  depth: Size,        // how deeply it's indented in that service
  parts: List<Size>,  // the positions of what it waits for. For a call, that's the service.
}
  where match kind {
    :call(_, _) => parts.size == 1
    :work(_) => parts.size == 0
    :sequence | :parallel => parts.size > 0
    :service(_) => true
  }

// A step comes after all of its parts. So one pass forward works upward from the dependencies, and
// one pass backward works down to them, however many paths lead to a shared service.
pub data Topology { steps: List<Step> }
  where every at, step in steps {
    every part in step.parts { part < at }
  }

pub fn parse(text: Str) -> Topology {
  // The answer is all the lines of this text, linked.
  claim if succeeds {
    any outline.parse(source) returned lines {
      source == text and any link(given) returned linked { given == lines and linked == result }
    }
  }

  entries = outline.parse(text)
  if entries.is_empty() {
    fail Problem { line: 1, message: "there's no service here. Start with \"service NAME\"" }
  }

  link(entries)
}

// Joins each call to its service, and puts every step after its parts.
fn link(entries: [Entry]) -> Topology {
  // No line is lost, changed or given the wrong parts on the way.
  claim if succeeds {
    result.steps.size == entries.size and every entry in entries {
      any step in result.steps { is_step_for(entries, entry, result.steps, step) }
    }
  }

  services = index_services(entries)
  var parts = List<List<Int>>()
  for at, entry in entries {
    invariant parts.size == at
    invariant every done in 0..at { are_parts_of(entries[done], services, parts[done]) }

    parts.push(parts_of(entry, services))
  }

  order = graph.Graph.of_lists(parts).reverse_toposort() catch cycle {
    fail circular_call(entries, cycle)
  }

  var positions = List.filled(entries.size, Size(0))
  for position, at in order {
    invariant every done in order[..position] {
      positions[done] < position and order[positions[done]] == done
    }

    positions[at] = position
  }

  prove every at in 0..entries.size { positions[at] < order.size and order[positions[at]] == at }
  steps = order.map(at => step_of(entries[at], parts[at].map(part => positions[part])))

  prove every at, entry in entries { is_step_for(entries, entry, steps, steps[positions[at]]) }
  Topology { steps }
}

fn index_services(entries: [Entry]) -> Map<Text, Size> {
  claim if succeeds {
    every name, at in result {
      at < entries.size and entries[at].statement.kind == :service(name)
    }
  }

  var services = Map<Text, Size>()
  for at, entry in entries {
    :service(name) = entry.statement.kind else continue
    if services.get(name) is some(first) {
      fail Problem {
        line: entry.statement.line,
        message: "{name} is already described on line {entries[first].statement.line}",
      }
    }

    services[name] = at
  }

  services
}

// A service has to be declared, or a misspelled name would hide all that the real one calls.
fn parts_of(entry: Entry, services: Map<Text, Size>) -> List<Int> {
  claim if succeeds { are_parts_of(entry, services, result) }

  :call(name, _) = entry.statement.kind else return entry.children.map(child => Int(child))
  service = services.get(name) else fail Problem {
    line: entry.statement.line,
    message: "there's no service named {name}. Check the spelling, or add \"service {name}\"",
  }

  [service]
}

fn step_of(entry: Entry, take parts: List<Size>) -> Step {
  Step {
    line: entry.statement.line,
    kind: entry.statement.kind,
    deadline: entry.statement.deadline,
    spelling: entry.statement.spelling,
    service: entry.service,
    depth: entry.depth,
    parts,
  }
}

// Lists the calls around the circle, and points to the last of them.
fn circular_call(entries: [Entry], cycle: graph.Cycle) -> Problem {
  var calls = List<Text>(), line = 0
  for at in cycle.nodes {
    entry = entries[at]
    :call(name, _) = entry.statement.kind else continue
    line = entry.statement.line
    calls.push("{entry.service} calls {name} on line {line}")
  }

  Problem { line, message: "circular call: {calls.join(", ")}" }
}

pub fn Topology.find_service(self, name: Str) -> Size? {
  @steps.find_where(step => step.kind is :service(_) and step.service == name)
}

// The positions of all the steps, in the file's order.
pub fn Topology.in_file_order(self) -> List<Size> {
  claim result.size == @steps.size and every at in 0..@steps.size { result.has(at) }
  claim every at in result { at < @steps.size }
  claim are_in_file_order(@steps, result)

  List.filled_by(@steps.size, at => Size(at)).sorted_by(at => @steps[at].line)
}

// Where a request starts unless the user chooses: the first service that calls others and that
// nobody calls, so that the file can be written in any order. With no calls, it's the first
// service.
pub fn Topology.default_start(self) -> Size {
  var callers = Set<Text>(), called = Set<Text>()
  for step in @steps {
    :call(name, _) = step.kind else continue
    callers.add(step.service)
    called.add(name)
  }

  // A service's own line comes before the lines of its steps.
  order = @in_file_order()
  order.first_where(at => callers.has(@steps[at].service) and not called.has(@steps[at].service))
    else order[0]
}

pub spec fn are_in_file_order(steps: [Step], positions: [Size]) -> Bool {
  (every at in positions { at < steps.size }) and every later in 0..positions.size {
    every earlier in 0..later {
      steps[positions[earlier]].line <= steps[positions[later]].line
    }
  }
}

spec fn are_parts_of(entry: Entry, services: Map<Text, Size>, parts: [Int]) -> Bool {
  if entry.statement.kind is :call(name, _) {
    services.get(name) is some(service) and parts.size == 1 and parts[0] == service
  } else {
    parts.size == entry.children.size
      and every index, child in entry.children { parts[index] == child }
  }
}

spec fn is_step_for(entries: [Entry], entry: Entry, steps: [Step], step: Step) -> Bool {
  step.line == entry.statement.line
    and step.kind == entry.statement.kind
    and step.deadline == entry.statement.deadline
    and step.spelling == entry.statement.spelling
    and step.service == entry.service
    and step.depth == entry.depth
    and (every part in step.parts { part < steps.size })
    and if step.kind is :call(name, _) {
      steps[step.parts[0]].kind == :service(name)
    } else {
      step.parts.size == entry.children.size and every index, child in entry.children {
        child < entries.size and steps[step.parts[index]].line == entries[child].statement.line
      }
    }
}
