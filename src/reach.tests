import ./model
import ./plans

const diamond = """
  service a
    call b timeout 5s retries 2
    call db timeout 1s retries 1
  service b deadline 3s
    call db retries 3
    call cache
  service db
  service cache
  service spare
  """

fn reach_of(text: Str, name: Str) -> Reach? {
  system = topology.parse(text)
  from_start(system, system.default_start())[try system.find_service(name)]
}

test "retries multiply along a path, and paths add up" {
  cap = Limit { setting: :deadline, nanos: 3_000_000_000, line: 4 }
  expect reach_of(diamond, "db") == Reach { runs: 3 * 4 + 2, hops: 2, cap }
  expect reach_of(diamond, "spare") is none
}

test "one path with no limit leaves a shared service with no cap" {
  calls = each(" call b timeout 1s\n call b", " call b\n call b timeout 1s")
  expect reach_of("service a\n{calls}\nservice b", "b") == Reach { runs: 2, hops: 1, cap: none }
}

test "services that are equally deep are all the deepest" {
  system = topology.parse(diamond)
  deepest = deepest_services(system, from_start(system, system.default_start()))
  expect deepest.map(at => copy system.steps[at].service) == ["db", "cache"]
}

test "a count that overflows names the call that multiplies it, or the service where it adds up" {
  product = "service a\n call b attempts 4294967296\nservice b\n call c attempts 2147483648"
  expect reach_of("{product}\nservice c", "c") fails Problem { line: 4, .. }
  sum = "service a\n call b attempts 9223372036854775807\n call b\nservice b"
  expect reach_of(sum, "b") fails Problem { line: 4, .. }
}

test "counts, depths and caps are those that the model's request sees" (seed: u64) {
  plan = plans.random_plan(seed)
  found = model.analyze(plan)
  visits = model.play(plan)
  for at, step in found.system.steps {
    seen = visits.filter(visit => visit.line == step.line)
    expect (found.reaches[at] is none) == seen.is_empty()
    reach = found.reaches[at] else continue
    expect reach.runs == seen.size
    expect reach.hops == seen.map(visit => visit.above.hops).max()
    expect (reach.cap?.nanos else plans.forever) == seen.map(visit => visit.above.limit).max()
  }
}
