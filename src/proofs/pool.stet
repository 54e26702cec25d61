// The algebra of fractions that the claims about a range need.
part of pool

proof fn scaling_keeps_order(a: Int, b: Int, factor: Int) {
  require factor > 0
  claim (a <= b) == (a * factor <= b * factor)
}

// A number and a fraction that's equal to it are on the same side of any other fraction.
proof fn same_side(number: Number, top: Int, bottom: Int, other_top: Int, other_bottom: Int) {
  require bottom > 0, number.is_ratio(top, bottom)
  claim (number.top() * other_bottom <= other_top * number.bottom())
    == (top * other_bottom <= other_top * bottom)
  claim (other_top * number.bottom() <= number.top() * other_bottom)
    == (other_top * bottom <= top * other_bottom)
}

// Stepping from `first` stays within `last` for as many steps as there are gaps between them.
proof fn steps_fit_gaps(
  first: Number,
  last: Number,
  spacing: Number,
  width: Number,
  gaps: Number,
  steps: Int,
) {
  require spacing.top() > 0
  require width.is_ratio(
    last.top() * first.bottom() - first.top() * last.bottom(),
    last.bottom() * first.bottom(),
  )
  require gaps.is_ratio(width.top() * spacing.bottom(), width.bottom() * spacing.top())
  claim (steps * gaps.bottom() <= gaps.top())
    == ((first.top() * spacing.bottom() + steps * spacing.top() * first.bottom()) * last.bottom()
      <= last.top() * (first.bottom() * spacing.bottom()))

  same_side(gaps, width.top() * spacing.bottom(), width.bottom() * spacing.top(), steps, 1)
  same_side(
    width,
    last.top() * first.bottom() - first.top() * last.bottom(),
    last.bottom() * first.bottom(),
    steps * spacing.top(),
    spacing.bottom(),
  )
}

proof fn sum_is_after(range: Range, steps: Int, distance: Number, number: Number) {
  require distance.is_ratio(range.spacing.top() * steps, range.spacing.bottom())
  require number.is_ratio(
    range.first.top() * distance.bottom() + distance.top() * range.first.bottom(),
    range.first.bottom() * distance.bottom(),
  )
  claim range.is_after(steps, number)

  scaling_keeps_order(
    number.top() * range.bottom(),
    range.top_after(steps) * number.bottom(),
    distance.bottom(),
  )
  scaling_keeps_order(
    range.top_after(steps) * number.bottom(),
    number.top() * range.bottom(),
    distance.bottom(),
  )
}

// The steps that are counted are just those that land between the two ends.
proof fn counted_steps_are_within(range: Range, steps: Int, number: Number) {
  require steps >= 0, range.is_after(steps, number)
  claim range.first.is_at_most(number)
  claim number.is_at_most(range.last) == (steps < range.count.value())

  same_side(number, range.top_after(steps), range.bottom(), range.first.top(), range.first.bottom())
  scaling_keeps_order(
    steps,
    range.count.value() - 1,
    range.spacing.top() * range.first.bottom() * range.last.bottom(),
  )
  scaling_keeps_order(
    range.count.value(),
    steps,
    range.spacing.top() * range.first.bottom() * range.last.bottom(),
  )
}

proof fn steps_are_recovered(range: Range, steps: Int, number: Number) {
  require steps >= 0, range.is_after(steps, number)
  claim range.steps_to(number) == steps

  spec stride = range.spacing.top() * range.first.bottom() * number.bottom()
  big.division_is_unique(
    number.top() * range.bottom() - range.top_after(0) * number.bottom(),
    stride,
    steps,
    0,
  )
}

// Every value that a pool allows is among those that it counts.
pub proof fn has_position(of_pool: Pool, value: Value) {
  require of_pool.allows(value)
  claim 0 <= of_pool.position(value) < of_pool.size()
  claim if of_pool is :range(range) and value is :number(number) {
    range.is_after(of_pool.position(value), number)
  }

  if of_pool is :range(range) and value is :number(number) {
    prove every steps: Nat {
      if range.is_after(steps.value(), number) {
        range.steps_to(number) == steps.value() and steps.value() < range.count.value()
      }
    } by {
      steps_are_recovered(range, steps.value(), number)
      counted_steps_are_within(range, steps.value(), number)
    }
  }
}

proof fn position_settles_value(of_pool: Pool, value: Value, number: Number) {
  require of_pool.allows(value)
  require of_pool is :range(range) and range.is_after(of_pool.position(value), number)
  claim same_value(value, :number(number))

  has_position(of_pool, value)
  if of_pool is :range(range) and value is :number(other) {
    same_side(
      number,
      range.top_after(of_pool.position(value)),
      range.bottom(),
      other.top(),
      other.bottom(),
    )
  }
}
