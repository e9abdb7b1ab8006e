import ./helpers { analyze }
import ./model
import ./plans

// Each cutoff as its call's line, its first attempt, its limit's line and the time that's left.
fn cutoffs_in(text: Str) -> List<Text> {
  found = analyze(text)
  find(found).map(cut => {
    left = cut.remainder.left.map(nanos => durations.show(nanos)) else "nothing"
    late = if cut.needs_late_start { ", late" } else { "" }
    "{found.system.steps[cut.at].line}: {cut.first} by {cut.remainder.limit.line} with {left}{late}"
  })
}

test "a retry that ends just at the deadline fits" {
  call = "\n call b timeout 1s retries 2 pause 500ms\nservice b"
  expect cutoffs_in("service a deadline 4s" + call) == []
  expect cutoffs_in("service a deadline 3.999s" + call) == ["2: 3 by 1 with 3.999s"]
  expect cutoffs_in("service a deadline 2.499s" + call) == ["2: 2 by 1 with 2.499s"]
}

test "earlier steps use up the deadline, and parallel ones don't" {
  steps = "\n  work 2s\n  call b timeout 1s retries 2\nservice b"
  expect cutoffs_in("service a deadline 3s\n sequence" + steps) == ["4: 2 by 1 with 1s"]
  expect cutoffs_in("service a deadline 1s\n sequence" + steps) == ["4: 1 by 1 with nothing"]
  expect cutoffs_in("service a deadline 3s\n parallel" + steps) == []
}

test "a deadline can cut off retries two levels down, in a caller's own retry" {
  text =
    "service a deadline 7s\n call b retries 1\nservice b\n call c timeout 2s retries 1\nservice c"
  expect cutoffs_in(text) == ["2: 2 by 1 with 7s", "4: 2 by 1 with 3s, late"]
}

test "only callers on the request's way count" {
  text = "service a\n call b\nservice b\n call c timeout 2s retries 1\nservice c"
  expect cutoffs_in(text + "\nservice other\n call b timeout 1s") == []
}

test "billions of retries are searched at once" {
  expect cutoffs_in("service a\n call b timeout 1ns retries 9000000000000 deadline 1h\nservice b")
    == ["2: 3600000000001 by 2 with 1h"]
}

test "the retries that are named are those that the model sees cut off" (seed: u64) {
  // Few systems have a limit that ends during a caller's last attempt, so this tries many.
  for offset in 0..20 { compare_with_model(seed +% u64(offset)) }
}

fn compare_with_model(seed: u64) {
  plan = plans.random_plan(seed)
  found = model.analyze(plan)
  visits = model.play(plan)
  cutoffs = find(found)
  for line, step in plan.steps {
    seen = visits.filter(visit => visit.line == line)
    named = cutoffs.filter(cutoff => found.system.steps[cutoff.at].line == line)
    for retry in 2..=step.attempts {
      expect named.any(cutoff => cutoff.first <= retry)
        == seen.any(visit => visit.cut_off.has(retry))
      expect named.any(cutoff => cutoff.first <= retry and not cutoff.needs_late_start)
        == seen.any(visit => visit.cut_off.has(retry) and not visit.above.is_retrying)
    }
  }
}
