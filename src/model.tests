// Random systems, and a slow model that plays out one request on a clock, attempt by attempt, with
// everything taking as long as it can. It shares no arithmetic with the program.
import random
import ./durations { Bound }
import ./topology { Topology }

// The times are a few nanoseconds, so that ties are common. s0 is where the request starts.
pub fn random_system(seed: u64) -> Topology {
  var rng = random.new(seed), text = ""
  count = 2 + rng.below(3)
  for service in 0..count {
    text.add("service s{service}{maybe_limit(edit rng, "deadline", 4)}\n")
    if rng.below(8) > 0 { text.add(random_steps(edit rng, 1, service + 1, count)) }
  }

  topology.parse(text)
}

// The steps only call services from `first` on, so there's no circle.
fn random_steps(edit rng: random.Rng, depth: Int, first: Int, count: Int) -> Text {
  var text = ""
  for _ in 0..1 + rng.below(2) {
    start = " ".repeat(depth)
    deadline = maybe_limit(edit rng, "deadline", 6)
    choice = rng.below(12)
    if choice < 3 and depth < 3 {
      text.add("{start}{if choice == 0 { "sequence" } else { "parallel" }}{deadline}\n")
      text.add(random_steps(edit rng, depth + 1, first, count))
    } else if choice < 10 and first < count {
      text.add("{start}call s{first + rng.below(count - first)}{deadline}")
      text.add("{maybe_limit(edit rng, "timeout", 2)} retries {rng.below(4)}")
      if rng.below(2) == 0 { text.add(" pause {rng.below(3)}ns, {rng.below(5)}ns") }
      text.add("\n")
    } else {
      time = if rng.below(10) == 0 { "unknown" } else { "{rng.below(6)}ns" }
      text.add("{start}work {time}{deadline}\n")
    }
  }

  text
}

fn maybe_limit(edit rng: random.Rng, keyword: Str, one_in: Int) -> Text {
  if rng.below(one_in) > 0 { return "" }

  // Some limits are long enough to last into a caller's retries.
  range = if rng.below(2) == 0 { 30 } else { 120 }
  " {keyword} {rng.below(range)}ns"
}

// How long a hang lasts in the model. It's far longer than anything else in a random system.
pub const forever = 1_000_000_000

pub fn as_bound(time: Int) -> Bound {
  if time >= forever { :unlimited } else { :at_most(time) }
}

fn cut_to(time: Int, limit: Bound) -> Int {
  if limit is :at_most(nanos) and nanos < time { nanos } else { time }
}

// One time that a step ran.
pub data Visit {
  at: Size,
  took: Int,
  above: Above,
  cut_off: List<Int>,  // the attempts, counted from 1, that ended after a limit above them had
}

// What lies between the start of the request and a visit.
pub data Above {
  hops: Int = 0,
  limit: Int = forever,      // the shortest timeout or deadline
  expiries: List<Int> = [],  // when each of them runs out
  is_retrying: Bool = false,
}

fn Above.under(self, bound: Bound, now: Int) -> Above {
  :at_most(nanos) = bound else return self
  Above { ..self, limit: min(@limit, nanos), expiries: @expiries + [now + nanos] }
}

pub fn play(system: Topology) -> List<Visit> {
  var visits = List<Visit>()
  _ = visit(system, start_of(system), 0, Above {}, edit visits)
  visits
}

pub fn start_of(system: Topology) -> Size { system.find_service("s0") else panic("there's an s0") }

// Returns the time at which the step ends.
fn visit(system: Topology, at: Size, start: Int, above: Above, edit visits: List<Visit>) -> Int {
  step = system.steps[at]
  inside = above.under(step.deadline, start)
  var now = start, cut_off = List<Int>()
  match step.kind {
    :work(time) => now += cut_to(forever, time)
    :service(_) | :sequence => {
      if step.parts.is_empty() { now += forever }
      for part in step.parts { now = visit(system, part, now, inside, edit visits) }
    }
    :parallel => for part in step.parts {
      now = max(now, visit(system, part, start, inside, edit visits))
    }
    :call(_, policy) => for attempt in 0..policy.attempts {
      if attempt > 0 {
        now += (policy.pauses.get(attempt - 1) else policy.pauses.last() else 0)
      }

      called = Above {
        ..inside.under(policy.timeout, now),
        hops: above.hops + 1,
        is_retrying: above.is_retrying or attempt > 0,
      }

      answered = visit(system, step.parts[0], now, called, edit visits)
      now += cut_to(answered - now, policy.timeout)
      if inside.expiries.any(expiry => expiry < now) { cut_off.push(attempt + 1) }
    }
  }

  took = cut_to(now - start, step.deadline)
  visits.push(Visit { at, took, above, cut_off })
  start + took
}
