// Why one pass from the callers down finds the least time that's left over all routes. When the
// pass gets to a step, it has been through all of that step's callers.
part of cutoffs

// What holds once the steps from `done` on have handed their remainders down.
spec fn are_least_from(found: Analysis, all: [Remainder?], is_late: Bool, done: Int) -> Bool {
  all.size == found.system.steps.size and every at, remainder in all {
    (every descent: Descent {
      if descends_to(found, descent, at) and comes_from(descent.route, done) {
        leaves_at_most(remainder, left_after(found, descent.limit, descent.route, is_late))
      }
    })
      and if found.reaches[at] is not none and remainder is some(known) {
        can_be_left(found, at, known, is_late)
      } else {
        true
      }
  }
}

// Whether the step at `at`, whose remainder is `own`, has handed it to its first `count` parts.
spec fn is_handed_down(
  found: Analysis,
  at: Int,
  own: Remainder?,
  is_late: Bool,
  count: Int,
  before: [Remainder?],
  after: [Remainder?],
) -> Bool {
  if not 0 <= at < found.system.steps.size { return false }
  parts = found.system.steps[at].parts
  before.size == found.system.steps.size
    and after.size == before.size
    and count <= parts.size
    and (every index in 0..count {
      is_low_enough(found, at, index, own, is_late, after[parts[index]])
    })
    and (every part in 0..after.size {
      if before[part] is some(known) { leaves_at_most(after[part], time_in(known)) }
    })
    and every part in 0..after.size {
      after[part] == before[part] or any index in 0..count {
        parts[index] == part and is_handed(found, at, index, own, is_late, after[part])
      }
    }
}

// The part's remainder allows for both the step's own remainder and its timeout.
spec fn is_low_enough(
  found: Analysis,
  at: Int,
  index: Int,
  own: Remainder?,
  is_late: Bool,
  given: Remainder?,
) -> Bool {
  step = found.system.steps.get(at) else return false
  (if own is some(known) {
    leaves_at_most(given, left_for_part(found, at, index, time_in(known), is_late))
  } else {
    true
  }) and (if timeout_of(step) is some(limit) { leaves_at_most(given, limit.nanos) } else { true })
}

// The part's remainder is the step's timeout, or what's left of the step's own remainder.
spec fn is_handed(
  found: Analysis,
  at: Int,
  index: Int,
  own: Remainder?,
  is_late: Bool,
  given: Remainder?,
) -> Bool {
  step = found.system.steps.get(at) else return false
  remainder = given else return false
  (timeout_of(step) == remainder.limit and time_in(remainder) == remainder.limit.nanos)
    or (own is some(known)
      and remainder.limit == known.limit
      and time_in(remainder) == left_for_part(found, at, index, time_in(known), is_late))
}

proof fn own_deadlines_are_least(found: Analysis, all: [Remainder?], is_late: Bool) {
  require all.size == found.system.steps.size
  require every at, step in found.system.steps { all[at] == fresh(deadline_of(step)) }

  claim are_least_from(found, all, is_late, all.size)

  prove every at, remainder in all {
    if found.reaches[at] is not none and remainder is some(known) {
      can_be_left(found, at, known, is_late)
    }
  } by {
    if remainder is some(known) {
      descent = Descent { limit: known.limit, owner: at, route: :start }
      prove descends_to(found, descent, at)
    }
  }
}

proof fn unreached_hands_nothing_down(found: Analysis, at: Int, all: [Remainder?], is_late: Bool) {
  require 0 <= at < all.size, are_least_from(found, all, is_late, at + 1), found.reaches[at] is none

  claim are_least_from(found, all, is_late, at)

  prove every part in 0..all.size {
    every descent: Descent {
      if descends_to(found, descent, part) and comes_from(descent.route, at) {
        comes_from(descent.route, at + 1)
      }
    }
  } by {
    if descent.route is :down(above, from, _) { stays_reached(found, descent.owner, above, from) }
  }
}

proof fn stays_reached(found: Analysis, owner: Int, route: Route, at: Int) {
  require 0 <= owner < found.reaches.size, found.reaches[owner] is not none
  require leads_to(found.system.steps, owner, route, at)

  claim 0 <= at < found.reaches.size and found.reaches[at] is not none

  if route is :down(above, from, index) {
    stays_reached(found, owner, above, from)
    part_is_reached(found, from, index)
  }
}

proof fn one_more_is_least(
  found: Analysis,
  at: Int,
  is_late: Bool,
  before: [Remainder?],
  after: [Remainder?],
) {
  require 0 <= at < before.size,
    are_least_from(found, before, is_late, at + 1),
    found.reaches[at] is not none
  require is_handed_down(
    found,
    at,
    before[at],
    is_late,
    found.system.steps[at].parts.size,
    before,
    after,
  )

  claim are_least_from(found, after, is_late, at)

  prove every part in 0..after.size {
    every descent: Descent {
      if descends_to(found, descent, part) and comes_from(descent.route, at) {
        leaves_at_most(after[part], left_after(found, descent.limit, descent.route, is_late))
      }
    }
  } by {
    if descent.route is :down(above, from, index) and from == at {
      prove is_low_enough(found, at, index, before[at], is_late, after[part])
      if not (above is :start and descent.limit.setting is :timeout) {
        prove descends_to(found, Descent { ..descent, route: above }, at)
        left = left_after(found, descent.limit, above, is_late)
        if before[at] is some(own) {
          less_leaves_less(found, at, index, time_in(own), left, is_late)
        }
      }
    }
  }

  prove every part, remainder in after {
    if found.reaches[part] is not none and remainder is some(known) {
      can_be_left(found, part, known, is_late)
    }
  } by {
    parts = found.system.steps[at].parts
    prove every index in 0..parts.size {
      if parts[index] == part and is_handed(found, at, index, before[at], is_late, remainder) {
        remainder is some(known) and can_be_left(found, part, known, is_late)
      }
    } by {
      if remainder is some(known) {
        handed_can_be_left(found, at, index, before[at], is_late, known)
      }
    }
  }
}

proof fn handed_can_be_left(
  found: Analysis,
  at: Int,
  index: Int,
  own: Remainder?,
  is_late: Bool,
  given: Remainder,
) {
  require 0 <= at < found.system.steps.size, 0 <= index < found.system.steps[at].parts.size
  require found.reaches[at] is not none, is_handed(found, at, index, own, is_late, given)
  require if own is some(known) { can_be_left(found, at, known, is_late) } else { true }

  spec part = found.system.steps[at].parts[index]
  claim can_be_left(found, part, given, is_late)

  if timeout_of(found.system.steps[at]) == given.limit and time_in(given) == given.limit.nanos {
    descent = Descent { limit: given.limit, owner: at, route: :down(:start, at, index) }
    prove descends_to(found, descent, part)
  } else {
    prove every descent: Descent {
      if descends_to(found, descent, at) {
        descends_to(found, Descent { ..descent, route: :down(descent.route, at, index) }, part)
      }
    }
  }
}

proof fn less_leaves_less(
  found: Analysis,
  at: Int,
  index: Int,
  less: Int,
  more: Int,
  is_late: Bool,
) {
  require less <= more

  claim left_for_part(found, at, index, less, is_late)
    <= left_for_part(found, at, index, more, is_late)

  if index > 0 { less_leaves_less(found, at, index - 1, less, more, is_late) }
}
