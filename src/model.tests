// A slow model that plays out one request on a clock, attempt by attempt, with everything taking as
// long as it can. It plays a plan, so it shares neither the program's reader nor its arithmetic.
import ./analysis { Analysis }
import ./durations { Bound }
import ./helpers
import ./plans { Plan, forever }

// What the program makes of the plan's file, for a test to compare with the model.
pub fn analyze(plan: Plan) -> Analysis { helpers.analyze(plan.text(), from: "s0") }

pub fn as_bound(time: Int) -> Bound {
  if time >= forever { :unlimited } else { :at_most(time) }
}

fn cut_to(time: Int, limit: Int) -> Int {
  if limit < forever { min(time, limit) } else { time }
}

// One time that a step ran.
pub data Visit {
  line: Int,
  start: Int,
  needed: Int,  // how long it would have taken without its own deadline
  took: Int,
  above: Above,
  expiries: List<Expiry>,  // those above it, and its own deadline
  cut_off: List<Int>,      // the attempts, counted from 1, that ended after a limit above them had
}

// What lies between the start of the request and a visit.
pub data Above {
  hops: Int = 0,
  limit: Int = forever,         // the shortest timeout or deadline
  expiries: List<Expiry> = [],  // when each of them runs out
  is_retrying: Bool = false,
}

pub data Expiry { setting: Text, line: Int, limit: Int, time: Int }

fn Above.under(self, setting: Str, line: Int, limit: Int, now: Int) -> Above {
  if limit == forever { return self }
  expiry = Expiry { setting, line, limit, time: now + limit }
  Above { ..self, limit: min(@limit, limit), expiries: @expiries + [expiry] }
}

pub fn play(plan: Plan) -> List<Visit> {
  var visits = List<Visit>()
  _ = visit(plan, plan.line_of("s0"), 0, Above {}, edit visits)
  visits
}

// Returns the time at which the step ends.
fn visit(plan: Plan, line: Int, start: Int, above: Above, edit visits: List<Visit>) -> Int {
  step = plan.step(line)
  inside = above.under("deadline", line, step.deadline, start)
  var now = start, cut_off = List<Int>()
  match step.action {
    :work(time) => now += time
    :service | :sequence => {
      if step.parts.is_empty() { now += forever }
      for part in step.parts { now = visit(plan, part, now, inside, edit visits) }
    }
    :parallel => for part in step.parts {
      now = max(now, visit(plan, part, start, inside, edit visits))
    }
    :call(_) => for attempt in 0..step.attempts {
      if attempt > 0 {
        now += (step.pauses.get(attempt - 1) else step.pauses.last() else 0)
      }

      called = Above {
        ..inside.under("timeout", line, step.timeout, now),
        hops: above.hops + 1,
        is_retrying: above.is_retrying or attempt > 0,
      }

      answered = visit(plan, step.parts[0], now, called, edit visits)
      now += cut_to(answered - now, step.timeout)
      if inside.expiries.any(expiry => expiry.time < now) { cut_off.push(attempt + 1) }
    }
  }

  needed = now - start
  took = cut_to(needed, step.deadline)
  visits.push(Visit { line, start, needed, took, above, expiries: inside.expiries, cut_off })
  start + took
}
