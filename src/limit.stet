// A timeout or a deadline together with its line, so that the report can say who gives up.
import ./durations { Nanos }
import ./topology { Step }

pub type Setting = timeout | deadline

pub data Limit { setting: Setting, nanos: Nanos, line: Int }

pub fn deadline_of(step: Step) -> Limit? {
  :at_most(nanos) = step.deadline else return none
  Limit { setting: :deadline, nanos, line: step.line }
}

pub fn timeout_of(step: Step) -> Limit? {
  :call(_, policy) = step.kind else return none
  :at_most(nanos) = policy.timeout else return none
  Limit { setting: :timeout, nanos, line: step.line }
}
