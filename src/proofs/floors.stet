// Why floors that are worked out from their parts' floors are exact, and why passing over lines
// never lets a file through.
part of floors

proof fn sum_is_exact(times: [Bound], exact: [Int]) {
  require times.size == exact.size
  require every i in 0..times.size { is_exactly(times[i], exact[i]) }

  claim exact.sum() >= 0
  claim if times.has(:unlimited) {
    exact.sum() > Int.max_value()
  } else {
    exact.sum() == times.sum(nanos_in)
  }

  if times.size > 0 {
    sum_is_exact(times[..times.size - 1], exact[..exact.size - 1])
  }
}

proof fn each_part_floor(system: Topology, at: Int, count: Int, assumed: Int) {
  require 0 <= at < system.steps.size, 0 <= count <= system.steps[at].parts.size

  claim every i, part in system.steps[at].parts[..count] {
    floors_of_parts(system.steps, at, count, assumed)[i]
      == floor_assuming(system.steps, part, assumed)
  }

  if count > 0 { each_part_floor(system, at, count - 1, assumed) }
}

// Going down through the lines that are passed over ends at one that isn't.
proof fn some_line_is_the_obstacle(found: Analysis, target: Int, at: Int) {
  require 0 <= at < found.system.steps.size
  decreases at

  claim if found.reaches[at] is not none and has_too_short_under(found, target, at) {
    any below in 0..at { is_obstacle(found, target, below) }
  }

  parts = found.system.steps[at].parts
  if found.reaches[at] is not none
      and parts.find_where(part => {
        is_too_short(found, target, part) or has_too_short_under(found, target, part)
      }) is some(index) {
    part_is_reached(found, at, index)
    some_line_is_the_obstacle(found, target, parts[index])
  }
}

proof fn part_is_reached(found: Analysis, at: Int, index: Int) {
  require 0 <= at < found.system.steps.size, 0 <= index < found.system.steps[at].parts.size
  require found.reaches[at] is not none

  spec part = found.system.steps[at].parts[index]
  claim found.reaches[part] is not none

  prove every above: Route {
    if leads_to(found.system.steps, found.start, above, at) {
      leads_to(found.system.steps, found.start, :down(above, at, index), part)
    }
  }
}
