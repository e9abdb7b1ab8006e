// Why passing over lines never lets a file through.
part of refusals

// Going down through the lines that are passed over ends at one that isn't.
proof fn some_line_is_the_obstacle(found: Analysis, target: Int, at: Int) {
  require 0 <= at < found.system.steps.size
  decreases at

  claim if found.reaches[at] is not none and has_too_short_under(found, target, at) {
    any below in 0..at { is_obstacle(found, target, below) }
  }

  parts = found.system.steps[at].parts
  if found.reaches[at] is not none
      and parts.find_where(part => {
        is_too_short(found, target, part) or has_too_short_under(found, target, part)
      }) is some(index) {
    part_is_reached(found, at, index)
    some_line_is_the_obstacle(found, target, parts[index])
  }
}
