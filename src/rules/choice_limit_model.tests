// Writes questions with many mistakes at random, and compares `--choices` with the copy that the
// teacher made by deleting lines. The model here shares no code with the program.
import server/scenarios { run_command }
import ../command_helpers { with_files }

type Name = zebra | apple | mango | kiwi | fig | plum
type Shift = Int where -12 <= it <= 12
type Factor = Int where -3 <= it <= 3
type Limit = Int where 2 <= it <= 7

// In place of a step, a student multiplies the value above it and adds something.
data Slip { name: Name, factor: Factor, shift: Shift, rounds: Bool }

fn Slip.lines(self, above: Str, is_first: Bool) -> Text {
  formula = "{@factor} * {above} + ({@shift})"
  reveals: Text = if is_first { "reveals Made {@name.name} from \{{above}}.\n" } else { "" }
  "mistake {@name.name} = {if @rounds { "round({formula})" } else { formula }}\n{reveals}"
}

// The correct steps are x = a + 1 and y = 2 * x. One name can be under both.
data Plan { first: Slip, more: List<(Bool, Slip)>, is_positive: Bool }

fn Plan.under(self, is_x: Bool) -> List<Slip> {
  var slips = List<Slip>()
  for (is_under_x, slip) in [(true, @first)] + @more {
    if is_under_x == is_x and slips.all(other => other.name != slip.name) { slips.push(slip) }
  }

  slips
}

fn Plan.names(self) -> List<Name> {
  var names = List<Name>()
  for slip in @under(true) + @under(false) { names.push_unique(slip.name) }
  names
}

// Writes the question with only these mistakes.
fn Plan.source(self, kept: [Name]) -> Text {
  var text = "question q\ndraw a from 1 to 8\nask Start from \{a}.\n", named = Set<Name>()
  for (is_x, step, above) in [(true, "x = a + 1", "a"), (false, "y = 2 * x", "x")] {
    text.add("step {step}\n")
    for slip in @under(is_x) {
      if kept.has(slip.name) { text.add(slip.lines(above, is_first: named.add(slip.name))) }
    }
  }

  text + "answer \{y}\n" + if @is_positive { "require x > 0 in every choice\n" } else { "" }
}

fn Plan.answer(self, name: Name, a: Int) -> Int {
  (early, late) = (@under(true), @under(false))
  x = early.first_where(slip => slip.name == name).map(slip => slip.factor * a + slip.shift)
    else (a + 1)
  late.first_where(slip => slip.name == name).map(slip => slip.factor * x + slip.shift) else (2 * x)
}

test "`--choices` prints what a copy does, without the draws that would blame the wrong mistake" (
  plan: Plan,
  limit: Limit,
  seed: u8,
) with scenarios {
  set_time_limit(120s)
  names = plan.names()
  kept = names.first_items(limit - 1)
  var trimmed = plan.source(kept)
  for a in 1..=8 {
    wrong = kept.map(name => plan.answer(name, a))
    if names[kept.size..].any(name => wrong.has(plan.answer(name, a))) {
      trimmed.add("require a != {a}\n")
    }
  }

  with_files([("whole", plan.source(names)), ("copy", trimmed)], () => {
    limited = run_command("print whole -n 8 --seed {seed} --choices {limit}")
    copied = run_command("print copy -n 8 --seed {seed}")
    expect limited.exit_code == copied.exit_code and limited.stdout == copied.stdout
    if limited.exit_code != 0 {
      expect limited.stderr.starts_with("whole:1: `q` has no fair draw.")
      return
    }

    // Every version offers the same mistakes, and there's no other choice but the correct one.
    for page in limited.stdout.split('\u{c}').list()[8..] {
      verdicts = page.lines().filter_map(line => line.cut('[').1.map(verdict => Text(verdict)))
      expect verdicts.size <= limit
      expect verdicts.sorted()
        == (kept.map(name => "mistake: {name.name}]") + ["correct]"]).sorted()
    }
  })
}
