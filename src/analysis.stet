// Everything that's worked out about one request, before any of it is put into words.
import ./reach { Reach }
import ./topology { Topology }
import ./waits { Timing }

pub data Analysis {
  system: Topology,
  start: Size,            // the service that gets the request
  timings: List<Timing>,  // one for each step
  reaches: List<Reach?>,  // one for each step
}

pub fn of(take system: Topology, start: Size) -> Analysis {
  timings = waits.worst_cases(system)
  reaches = reach.from_start(system, start)
  Analysis { system, start, timings, reaches }
}

// The steps that the request gets to, in the file's order.
pub fn Analysis.reached_steps(self) -> List<Size> {
  @system.in_file_order().filter(at => @reaches[at] is not none)
}

pub fn Analysis.reach_of(self, at: Size) -> Reach {
  @reaches[at] else panic("only the steps that are reached are reported")
}
