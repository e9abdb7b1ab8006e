// A timeout or a deadline together with its line, so that the report can say who gives up.
import ./durations { Nanos }
import ./topology { Step }

pub type Setting = timeout | deadline

pub data Limit { setting: Setting, nanos: Nanos, line: Int }

pub fn deadline_of(step: Step) -> Limit? {
  :at_most(nanos) = step.deadline else return none
  Limit { setting: :deadline, nanos, line: step.line }
}

pub fn timeout_of(step: Step) -> Limit? {
  :call(_, policy) = step.kind else return none
  :at_most(nanos) = policy.timeout else return none
  Limit { setting: :timeout, nanos, line: step.line }
}

// The shortest limit above the step's parts, given the shortest above the step. Of equals, it's the
// nearest, and a timeout is nearer than its call's deadline.
pub fn tightest_under(step: Step, above: Limit?) -> Limit? {
  tighter(tighter(above, deadline_of(step)), timeout_of(step))
}

fn tighter(outer: Limit?, inner: Limit?) -> Limit? {
  a = outer else return inner
  b = inner else return outer
  if a.nanos < b.nanos { a } else { b }
}
