// The lemma that the proofs in spacing.stet use.
part of spacing

// The module is `over / under`.
proof fn steps_add_up(
  length: Fraction,
  ruler: Ruler,
  teeth: Int,
  over: Int,
  under: Int,
  slack: Fraction?,
) {
  per_unit = ruler.steps_per_unit.value()
  steps = teeth * ruler.half_module.value() + ruler.slack.value()

  require length.equals(steps, per_unit), over * per_unit == 2 * ruler.half_module.value() * under
  require if slack is some(extra) {
    extra.equals(ruler.slack.value(), per_unit)
  } else {
    ruler.slack.value() == 0
  }

  claim is_with_slack(length, teeth * over, 2 * under, slack)
}
