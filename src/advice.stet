// Tells a question's author why its draws were turned down, and what she may want to change.
import unicode
import ./ambiguity { Clash }
import ./deck { combinations }
import ./exam { Entry }
import ./search { Tally, Versions }
import ./solution { Run, Unfair }

pub fn no_fair_draw(entry: Entry, tally: Tally) -> Text {
  name = entry.question.name
  headline = if tally.has_tried_all {
    "`{name}` has no fair draw. Every one was tried:"
  } else {
    "`{name}` had no fair draw among {tried(entry, tally)}. They were turned down because:"
  }

  "{headline}\n{reasons(entry, tally)}".trim_end()
}

pub fn ambiguous(entry: Entry, clash: Clash) -> Text {
  "`{entry.question.name}` can have the answer `{clash.earlier}` or `{clash.later}` "
    + "with the same wording. Does its `ask` leave out a number? "
    + "If the student is meant to need the choices, add the line `choices decide`."
}

pub fn summary(entry: Entry, tally: Tally) -> Text {
  choices = entry.question.mistakes.size + 1
  fair = tally.fair().with_commas()
  extent: Text = if tally.has_tried_all {
    "all {tally.tried.with_commas()}"
  } else {
    tried(entry, tally)
  }

  "{entry.question.name}: {choices} choices; fair draws: {fair} among {extent}\n{reasons(entry, tally)}"
}

// Warns if some versions share their numbers.
pub fn warning(entry: Entry, drawn: Versions) -> Text? {
  asked = entry.question

  // A question that draws nothing is meant to be the same on every paper.
  if drawn.different >= drawn.variants.size or asked.pools.is_empty() { return none }

  count = drawn.different.with_noun("different fair draw", "different fair draws")
  extent: Text = if drawn.tally.has_tried_all { "" } else { " among {tried(entry, drawn.tally)}" }
  "`{asked.name}` has only {count}{extent}, so some versions share its numbers"
}

fn tried(entry: Entry, tally: Tally) -> Text {
  total = combinations(entry.question.pools)
  spelled = if total.to_integer().to_int() is some(count) {
    count.with_commas()
  } else {
    total.decimal()
  }

  "{tally.tried.with_commas()} tried of {spelled}"
}

// Counts the draws by the first flaw that was found in each, the commonest first.
fn reasons(entry: Entry, tally: Tally) -> Text {
  var counts = tally.unfair.map((unfair, count) => (count, reason(entry, unfair)))
  if tally.repeated > 0 {
    counts.push((tally.repeated, "the same question as another draw"))
  }

  counts.sort_by(((count, why)) => (-count, why[..]))
  unicode.format_table(counts.map(((count, why)) => ["", count.with_commas(), why]), [
    :left,
    :right,
  ])
}

fn reason(entry: Entry, unfair: Unfair) -> Text {
  subject = describe(entry, unfair.run)
  context: Text = if unfair.run == :correct { "" } else { " after {subject}" }
  match unfair.flaw {
    :undefined(offset, why) => "line {entry.line + offset} {why.message}{context}"
    :unmet(offset) => "the condition on line {entry.line + offset} isn't met{context}"
    :rounded_prompt(offset) => "line {entry.line + offset} would show a rounded number"
    :same_value(other) => "{subject} gives the same value as {describe(entry, other)}"
    :same_look(other) => "{subject} is printed the same as {describe(entry, other)}"
    :same_once_rounded(other) =>
      "{subject} gives the same value as {describe(entry, other)}, once both are rounded"
  }
}

fn describe(entry: Entry, run: Run) -> Text {
  (offered, left_out) = (entry.question.mistakes[..], entry.question.left_out[..])
  match run {
    :correct => "the correct solution"
    :mistaken(mistake) if mistake < offered.size => "the mistake `{offered[mistake].name}`"
    :mistaken(mistake) => "the left-out mistake `{left_out[mistake - offered.size].name}`"
  }
}
