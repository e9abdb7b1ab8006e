// Why floors that are worked out from their parts' floors are exact.
part of floors

proof fn sum_is_exact(times: [Bound], exact: [Int]) {
  require times.size == exact.size
  require every i in 0..times.size { is_exactly(times[i], exact[i]) }

  claim exact.sum() >= 0
  claim if times.has(:unlimited) {
    exact.sum() > Int.max_value()
  } else {
    exact.sum() == times.sum(nanos_in)
  }

  if times.size > 0 {
    sum_is_exact(times[..times.size - 1], exact[..exact.size - 1])
  }
}

proof fn each_part_floor(system: Topology, at: Int, count: Int, default_need: Int) {
  require 0 <= at < system.steps.size, 0 <= count <= system.steps[at].parts.size

  claim every i, part in system.steps[at].parts[..count] {
    floors_of_parts(system.steps, at, count, default_need)[i]
      == floor_with_default_need(system.steps, part, default_need)
  }

  if count > 0 { each_part_floor(system, at, count - 1, default_need) }
}
