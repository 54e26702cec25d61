// The values that a `draw` line picks from.
part proofs/pool

import big { Nat }
import ./formula { Value, same_value }
import ./number { Number }
import ./problems { problem }
import ./reader { Formula, Kind, Reader }

pub type Pool = range(Range) | listed(List<Value>)

// `first to last by spacing`.
pub type Range {
  pub readonly first: Number,
  pub readonly last: Number,
  pub readonly spacing: Number,
  pub readonly count: Nat,
}
  claim @spacing.top() > 0
  // The count takes in every value up to `last`, and none past it.
  claim @count.value() > 0 and @reaches(@count.value() - 1) and not @reaches(@count.value())

pub Range is Equal

// `first + steps * spacing` is this fraction.
pub spec fn Range.top_after(self, steps: Int) -> Int {
  @first.top() * @spacing.bottom() + steps * @spacing.top() * @first.bottom()
}

pub spec fn Range.bottom(self) -> Int { @first.bottom() * @spacing.bottom() }

pub spec fn Range.reaches(self, steps: Int) -> Bool {
  @top_after(steps) * @last.bottom() <= @last.top() * @bottom()
}

pub spec fn Range.is_after(self, steps: Int, number: Number) -> Bool {
  number.is_ratio(@top_after(steps), @bottom())
}

pub spec fn Range.steps_to(self, number: Number) -> Int {
  (number.top() * @bottom() - @top_after(0) * number.bottom())
    / (@spacing.top() * @first.bottom() * number.bottom())
}

// Whether the value is one that the `draw` line allows.
pub spec fn Pool.allows(self, value: Value) -> Bool {
  match self {
    :range(range) => value is :number(number)
      and range.first.is_at_most(number)
      and number.is_at_most(range.last)
      and any steps: Nat { range.is_after(steps.value(), number) }
    :listed(values) => values.has(value)
  }
}

// Where a value that the pool allows comes among its values.
pub spec fn Pool.position(self, value: Value) -> Int {
  match self {
    :range(range) => if value is :number(number) { range.steps_to(number) } else { 0 }
    :listed(values) => values.find(value) else 0
  }
}

pub spec fn Pool.size(self) -> Int {
  match self {
    :range(range) => range.count.value()
    :listed(values) => values.size
  }
}

// Reads `1 to 9`, `0.5 to 3 by 0.25` or `2, 3, 5`, and returns the kind of its values too.
pub fn Pool.parse(edit input: Reader) -> (Pool, Kind) {
  first = input.formula()
  if first.kind == :truth { fail problem("only numbers and text can be drawn") }

  if first.kind == :number and input.eat("to") {
    last = fixed_number(input.formula_of(:number))
    spacing = if input.eat("by") {
      fixed_number(input.formula_of(:number))
    } else {
      Number.of_int(1)
    }

    return (:range(Range.new(fixed_number(first), last, spacing)), :number)
  }

  var values: List<Value> = [fixed_value(first)]
  while input.eat(",") { values.push(fixed_value(input.formula_of(first.kind))) }
  (:listed(values), first.kind)
}

fn Range.new(take first: Number, take last: Number, take spacing: Number) -> Range {
  claim if succeeds {
    result.first == first and result.last == last and result.spacing == spacing
  }

  claim succeeds == (spacing.top() > 0 and first.is_at_most(last))

  if spacing.compare(Number.of_int(0)) <= 0 {
    fail problem("the number after `by` has to be above 0")
  }

  if last.compare(first) < 0 { fail problem("the range is empty: put its lower end first") }

  width = last.minus(first)
  gaps = width.divided_by(spacing) else panic("the spacing is above 0")
  most = gaps.floor()
  proof steps_fit_gaps(first, last, spacing, width, gaps, 0)
  proof steps_fit_gaps(first, last, spacing, width, gaps, most.value())
  proof steps_fit_gaps(first, last, spacing, width, gaps, most.value() + 1)
  prove most.value() >= 0
  Range { first, last, spacing, count: most.add_int(1).magnitude }
}

// Pools don't depend on each other, so every combination of values is equally likely.
fn fixed_value(written: Formula) -> Value {
  if not written.mentions.is_empty() {
    fail problem("what's drawn from can't depend on another name: relate the two with `require`")
  }

  written.expr.evaluate([]) catch reason { fail problem("`{written.source}` {reason.message}") }
}

fn fixed_number(written: Formula) -> Number {
  :number(number) = fixed_value(written) else panic("its kind has been checked")
  number
}

pub fn Pool.count(self) -> Nat {
  claim result.value() == @size()

  match self {
    :range(range) => range.count
    :listed(values) => Nat.from_u64(u64(values.size))
  }
}

pub fn Pool.value_at(self, index: Nat) -> Value {
  require index.compare(@count()) < 0
  claim @allows(result)
  claim every wanted: Value {
    if @allows(wanted) and @position(wanted) == index.value() { same_value(wanted, result) }
  }

  match self {
    :range(range) => {
      distance = range.spacing.times(Number.whole(index.to_integer()))
      number = range.first.plus(distance)
      proof sum_is_after(range, index.value(), distance, number)
      proof counted_steps_are_within(range, index.value(), number)
      prove every wanted: Value {
        if @allows(wanted) and @position(wanted) == index.value() {
          same_value(wanted, :number(number))
        }
      } by {
        position_settles_value(self, wanted, number)
      }

      :number(number)
    }
    :listed(values) => values[Int(index.to_u64() else panic("it's below a list's size"))]
  }
}
