// Everything that's worked out about one request, before any of it is put into words.
import ./problem { Problem }
import ./reach { Reach }
import ./routes { Route, leads_to }
import ./topology { Topology }
import ./waits { Timing }

// The claims are on the type, so they hold of whatever a report is made from.
pub type Analysis {
  pub readonly system: Topology,
  pub readonly start: Size,            // the service that gets the request
  pub readonly timings: List<Timing>,  // one for each step
  pub readonly reaches: List<Reach?>,  // one for each step
}
  claim @start < @system.steps.size and @reaches.size == @system.steps.size
  claim @reaches[@start] is not none
  claim waits.follows_rule(@system.steps, @timings)
  claim waits.is_never_too_short(@system.steps, @timings)
  claim waits.is_never_too_long(@system.steps, @timings)
  claim reach.has_exact_counts(@system.steps, @start, @reaches)
  claim reach.is_never_too_few(@system.steps, @start, @reaches)
  claim reach.sums_up_routes(@system.steps, @start, @reaches)

pub fn of(take system: Topology, start: Size) -> Analysis {
  claim if succeeds { result.system == old system and result.start == start }

  // Nothing is refused but an overflow.
  claim if fails Problem(problem) {
    waits.overflows_on((old system).steps, problem.line)
      or reach.has_too_many_on((old system).steps, start, problem.line)
  }

  timings = waits.worst_cases(system)
  reaches = reach.from_start(system, start)
  Analysis { system, start, timings, reaches }
}

// The steps that the request gets to, in the file's order.
pub fn Analysis.reached_steps(self) -> List<Size> {
  claim every at in result { at < @reaches.size and @reaches[at] is not none }
  claim every at, found in @reaches { found is none or result.has(at) }
  claim topology.are_in_file_order(@system.steps, result)

  @system.in_file_order().filter(at => @reaches[at] is not none)
}

pub fn Analysis.reach_of(self, at: Size) -> Reach {
  @reaches[at] else panic("only the steps that are reached are reported")
}

pub proof fn part_is_reached(found: Analysis, at: Int, index: Int) {
  require 0 <= at < found.system.steps.size, 0 <= index < found.system.steps[at].parts.size
  require found.reaches[at] is not none

  spec part = found.system.steps[at].parts[index]
  claim found.reaches[part] is not none

  prove every above: Route {
    if leads_to(found.system.steps, found.start, above, at) {
      leads_to(found.system.steps, found.start, :down(above, at, index), part)
    }
  }
}
