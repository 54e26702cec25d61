// What follows from a draw's being fair, which is why `Variant.new` finds no flaw in one.
part of variant

proof fn runs_agree(asked: Question, drawn: [Value], run: Run, a: [Value], b: [Value], size: Int) {
  require is_worked(asked, drawn, run, a), is_worked(asked, drawn, run, b), 0 <= size <= a.size
  claim a[..size] == b[..size]
  decreases size

  if size > 0 { runs_agree(asked, drawn, run, a, b, size - 1) }
}

proof fn honest_choice_is_unique(asked: Question, drawn: [Value], a: Choice, b: Choice) {
  require is_honest(a, asked, drawn), is_honest(b, asked, drawn), a.run == b.run
  claim a == b

  runs_agree(asked, drawn, a.run, a.values, b.values, a.values.size)
}

proof fn has_honest_choice(made: Variant, asked: Question, choice: Choice) {
  require made.is_of(asked), is_honest(choice, asked, made.drawn)
  claim made.choices.has(choice)

  if made.choices.first_where(other => other.run == choice.run) is some(other) {
    honest_choice_is_unique(asked, made.drawn, choice, other)
  }
}

proof fn accepted_is_fair(made: Variant, asked: Question, drawn: [Value]) {
  require made.drawn == drawn, made.is_of(asked)
  claim is_fair(asked, drawn)
}

proof fn fair_is_posed(asked: Question, drawn: [Value], correct: Choice) {
  require correct.run == :correct, is_honest(correct, asked, drawn)
  claim if is_fair(asked, drawn) {
    any prompt: List<Text> { is_posed(prompt, asked, correct.values) }
  }

  prove every made: Variant {
    if made.drawn == drawn and made.is_of(asked) { is_posed(made.prompt, asked, correct.values) }
  } by {
    has_honest_choice(made, asked, correct)
  }
}

proof fn fair_is_distinct(asked: Question, drawn: [Value], a: Choice, b: Choice) {
  require is_honest(a, asked, drawn), is_honest(b, asked, drawn), a.run != b.run
  claim if is_fair(asked, drawn) { not equal_in_value(a, b) and a.look != b.look }

  prove every made: Variant {
    if made.drawn == drawn and made.is_of(asked) { not equal_in_value(a, b) and a.look != b.look }
  } by {
    has_honest_choice(made, asked, a)
    has_honest_choice(made, asked, b)
  }
}

proof fn fair_has_one_cause(asked: Question, drawn: [Value], mistake: Size, wrong: Choice) {
  require is_honest(wrong, asked, drawn), wrong.run != :correct
  require asked.mistakes.size <= mistake < asked.mistakes.size + asked.left_out.size
  claim if is_fair(asked, drawn) { not leads_to(:mistaken(mistake), wrong, asked, drawn) }

  prove every made: Variant {
    if made.drawn == drawn and made.is_of(asked) {
      not leads_to(:mistaken(mistake), wrong, asked, drawn)
    }
  } by {
    has_honest_choice(made, asked, wrong)
  }
}
