// Works a question's solution, correctly or with one mistake.
import ./formula { Undefined, Value }
import ./question { Definition, Offset, Question, Slip, Step }
import ./reader { Formula }

// A run makes no mistake or exactly one, which is given by its position in the question's list.
pub type Run = correct | mistaken(Size)

// Why a draw can't go on a paper, and the run in which that showed.
pub data Unfair { run: Run, flaw: Flaw }

pub type Flaw =
  | undefined(Offset, Undefined)
  | unmet(Offset)
  | rounded_prompt(Offset)
  | same_value(Run)
  | same_look(Run)
  | same_once_rounded(Run)

pub spec fn gives(written: Formula, above: [Value], value: Value) -> Bool {
  written.expr.evaluate(above) returns worked and worked == value
}

// Whether a student on this run gets `value` for the definition, from her own values above it.
pub spec fn follows(
  definition: Definition,
  drawn: [Value],
  run: Run,
  above: [Value],
  value: Value,
) -> Bool {
  match definition.source {
    :drawn(pool) => pool < drawn.size and value == drawn[pool]
    :given(given) => gives(given, above, value)
    :step(step) => if step.slips.first_where(slip => run == :mistaken(slip.mistake)) is some(slip) {
      gives(slip.formula, above, value)
    } else {
      gives(step.correct, above, value)
    }
  }
}

pub spec fn is_worked(asked: Question, drawn: [Value], run: Run, values: [Value]) -> Bool {
  values.size == asked.definitions.size and every i in 0..values.size {
    follows(asked.definitions[i], drawn, run, values[..i], values[i])
  }
}

pub spec fn meets_conditions(asked: Question, run: Run, values: [Value]) -> Bool {
  every condition in asked.conditions {
    if run == :correct or condition.is_for_every_choice {
      condition.formula.expr.holds(values) returns true
    }
  }
}

// Returns what takes the place of the step on this run, or none if the step is done correctly.
pub fn slip_on(step: Step, run: Run) -> read Slip? {
  step.slips.first_where(slip => run == :mistaken(slip.mistake))
}

pub fn undefined(run: Run, offset: Offset, reason: Undefined) -> Unfair {
  Unfair { run, flaw: :undefined(offset, reason) }
}

fn evaluate(written: Formula, offset: Offset, run: Run, values: [Value]) -> Value fails Unfair {
  written.expr.evaluate(values) catch reason { fail undefined(run, offset, reason) }
}

fn next_value(definition: Definition, drawn: [Value], run: Run, above: [Value]) -> Value {
  claim if succeeds { follows(definition, drawn, run, above, result) }
  claim every value: Value {
    if follows(definition, drawn, run, above, value) { succeeds and result == value }
  }

  match definition.source {
    :drawn(pool) => drawn[pool]
    :given(given) => evaluate(given, definition.offset, run, above)
    :step(step) => if slip_on(step, run) is some(slip) {
      evaluate(slip.formula, slip.offset, run, above)
    } else {
      evaluate(step.correct, definition.offset, run, above)
    }
  }
}

// Returns a value for each of the question's definitions. `drawn` has one from each of its pools.
pub fn follow_steps(asked: Question, drawn: [Value], run: Run) -> List<Value> fails Unfair {
  claim if succeeds { is_worked(asked, drawn, run, result) }
  claim every worked: List<Value> {
    if is_worked(asked, drawn, run, worked) { succeeds and result == worked }
  }

  var values = List<Value>()
  for at, definition in asked.definitions {
    invariant every worked: List<Value> {
      if is_worked(asked, drawn, run, worked) { values == worked[..at] }
    }

    values.push(next_value(definition, drawn, run, values))
  }

  values
}

// Follows the steps, and fails unless the run meets its conditions.
pub fn work(asked: Question, drawn: [Value], run: Run) -> List<Value> fails Unfair {
  claim if succeeds { is_worked(asked, drawn, run, result) }
  claim if succeeds { meets_conditions(asked, run, result) }
  claim every worked: List<Value> {
    if is_worked(asked, drawn, run, worked) and meets_conditions(asked, run, worked) {
      succeeds and result == worked
    }
  }

  values = follow_steps(asked, drawn, run)
  for condition in asked.conditions {
    if run != :correct and not condition.is_for_every_choice { continue }
    is_met = condition.formula.expr.holds(values) catch reason {
      fail undefined(run, condition.offset, reason)
    }

    if not is_met { fail Unfair { run, flaw: :unmet(condition.offset) } }
  }

  values
}
