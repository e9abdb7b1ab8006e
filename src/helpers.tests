// The steps that several modules' tests begin or end with.
import ./analysis { Analysis }
import ./problem { Problem }
import ./topology { Topology }

pub fn service_named(system: Topology, name: Str) -> Size {
  system.find_service(name) else panic("the test's file has that service")
}

pub fn analyze(text: Str, from: Str? = none) -> Analysis {
  system = topology.parse(text)
  start = if from is some(name) { service_named(system, name) } else { system.default_start() }
  analysis.of(system, start)
}

// The line and the message that the action fails with, or "accepted".
pub fn verdict<T>(action: fn() -> T fails Problem) -> Text {
  _ = action() catch problem { return "{problem.line}: {problem.message}" }
  "accepted"
}
