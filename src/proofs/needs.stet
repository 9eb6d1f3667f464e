// The terms and lemmas that the proofs in needs.stet use.
part of needs

// Nothing on the two stretches needs more than `largest`.
spec fn covers(
  links: [Link],
  ruler: Ruler,
  largest: Need?,
  above: Stretch,
  below: Stretch,
) -> Bool {
  every need: Need {
    if asks_for(links, above, below, need) {
      largest is some(most) and ruler.steps(need.distance) <= ruler.steps(most.distance)
    }
  }
}

proof fn stretches_are_apart(axis: Axis) {
  claim every b in 0..axis.stretches.size {
    every a in 0..b { axis.stretches[a].last < axis.stretches[b].first }
  }
}

// So a search from each line, as far as its reach, comes to every need that isn't met.
pub proof fn a_line_answers(gearbox: Gearbox, need: Need) {
  require is_need(gearbox, need)
  claim answers_for(gearbox, need, need.upper) or answers_for(gearbox, need, need.lower)
}
