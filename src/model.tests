// A slow model that plays out one request on a clock, attempt by attempt, with everything taking as
// long as it can. It plays a plan, so it shares neither the program's reader nor its arithmetic.
import ./analysis { Analysis }
import ./durations { Bound }
import ./plans { Plan, forever }
import ./topology

// What the program makes of the plan's file, for a test to compare with the model.
pub fn analyze(plan: Plan) -> Analysis {
  system = topology.parse(plan.text())
  start = system.find_service("s0") else panic("there's an s0")
  analysis.of(system, start)
}

pub fn as_bound(time: Int) -> Bound {
  if time >= forever { :unlimited } else { :at_most(time) }
}

fn cut_to(time: Int, limit: Int) -> Int {
  if limit < forever { min(time, limit) } else { time }
}

// One time that a step ran.
pub data Visit {
  line: Int,
  took: Int,
  above: Above,
  cut_off: List<Int>,  // the attempts, counted from 1, that ended after a limit above them had
}

// What lies between the start of the request and a visit.
pub data Above {
  hops: Int = 0,
  limit: Int = forever,      // the shortest timeout or deadline
  expiries: List<Int> = [],  // when each of them runs out
  is_retrying: Bool = false,
}

fn Above.under(self, limit: Int, now: Int) -> Above {
  if limit == forever { return self }
  Above { ..self, limit: min(@limit, limit), expiries: @expiries + [now + limit] }
}

pub fn play(plan: Plan) -> List<Visit> {
  var visits = List<Visit>()
  _ = visit(plan, plan.line_of("s0"), 0, Above {}, edit visits)
  visits
}

// Returns the time at which the step ends.
fn visit(plan: Plan, line: Int, start: Int, above: Above, edit visits: List<Visit>) -> Int {
  step = plan.step(line)
  inside = above.under(step.deadline, start)
  var now = start, cut_off = List<Int>()
  match step.action {
    :work(time) => now += time
    :service | :sequence => {
      if step.parts.is_empty() { now += forever }
      for part in step.parts { now = visit(plan, part, now, inside, edit visits) }
    }
    :parallel => for part in step.parts {
      now = max(now, visit(plan, part, start, inside, edit visits))
    }
    :call(_) => for attempt in 0..step.attempts {
      if attempt > 0 {
        now += (step.pauses.get(attempt - 1) else step.pauses.last() else 0)
      }

      called = Above {
        ..inside.under(step.timeout, now),
        hops: above.hops + 1,
        is_retrying: above.is_retrying or attempt > 0,
      }

      answered = visit(plan, step.parts[0], now, called, edit visits)
      now += cut_to(answered - now, step.timeout)
      if inside.expiries.any(expiry => expiry < now) { cut_off.push(attempt + 1) }
    }
  }

  took = cut_to(now - start, step.deadline)
  visits.push(Visit { line, took, above, cut_off })
  start + took
}
