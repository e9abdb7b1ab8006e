// Why no retry that can be cut off is left out.
part of cutoffs

proof fn more_still_names(found: Analysis, earlier: [Cutoff], more: [Cutoff]) {
  claim every at in 0..found.system.steps.size {
    if names_every_overrun(found, at, earlier) or names_every_overrun(found, at, more) {
      names_every_overrun(found, at, earlier + more)
    }
  }

  prove every cutoff in earlier { (earlier + more).has(cutoff) }
  prove every cutoff in more { (earlier + more).has(cutoff) }
}

proof fn only_reached_steps_overrun(found: Analysis, cutoffs: [Cutoff]) {
  claim every at, reach in found.reaches {
    reach is not none or names_every_overrun(found, at, cutoffs)
  }

  prove every at, reach in found.reaches {
    every descent: Descent {
      if descends_to(found, descent, at) { reach is not none }
    }
  } by {
    stays_reached(found, descent.owner, descent.route, at)
  }
}
