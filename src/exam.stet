// An exam, and the drawing of all its questions.
import ./ambiguity { Clash, is_settled }
import ./question { ChoiceCount, Question }
import ./search { Tally, Versions, is_exhausted, is_version }

// Every version is held in memory until it's printed.
pub const max_versions = 1000
pub type VersionCount = Int where 1 <= it <= max_versions

// How many of each question's draws are looked over, unless its versions need more.
const survey_size = 10_000

pub data Exam {
  title: Text = "Exam",
  instructions: List<Text> = [],
  seed: Text = "",
  versions: VersionCount = 4,
  entries: List<Entry> = [],
}

// A question, and the line of the file that has its heading.
pub data Entry { line: Int, question: Question }

pub type Outcome = drawn(Versions) | impossible(Tally) | ambiguous(Clash)

// Whether the versions keep every rule, and are what the search gives for this question by itself.
pub spec fn are_versions(drawn: Versions, asked: Question, seed: Str, count: VersionCount) -> Bool {
  opaque

  search.versions(asked, seed, count, survey_size: survey_size) returns alone
    and identical(alone, drawn)
    and every made in drawn.variants { is_version(made, asked) }
    and (asked.choices_decide or is_settled(drawn.variants))
}

pub spec fn is_outcome(outcome: Outcome, asked: Question, seed: Str, count: VersionCount) -> Bool {
  match outcome {
    :drawn(drawn) => are_versions(drawn, asked, seed, count)
    :impossible(tally) => if tally.has_tried_all {
      is_exhausted(asked, [])
    } else {
      tally.tried >= search.default_patience
    }
    :ambiguous(_) => not asked.choices_decide
  }
}

// Whether these are the versions of each of the exam's questions, in order.
pub spec fn Exam.has_drawn(self, questions: [Versions]) -> Bool {
  questions.size == @entries.size
    and every q, entry in @entries { are_versions(questions[q], entry.question, @seed, @versions) }
}

// Whether, however the exam is drawn, no version of a question has more than `count` choices.
pub spec fn Exam.fits(self, count: Int) -> Bool {
  opaque

  every questions: List<Versions> {
    if @has_drawn(questions) {
      every drawn in questions {
        every made in drawn.variants { made.choices.size <= count }
      }
    }
  }
}

pub fn Exam.limit_choices(edit self, count: ChoiceCount) {
  claim @fits(count)

  for edit entry in @entries { entry.question.limit_choices(count) }
}

fn draw_one(asked: Question, seed: Str, count: VersionCount) -> Outcome {
  claim is_outcome(result, asked, seed, count)

  drawn = search.versions(asked, seed, count, survey_size: survey_size) catch failure {
    return :impossible(failure.tally)
  }

  if not asked.choices_decide and drawn.tally.clash is some(clash) { return :ambiguous(clash) }

  :drawn(drawn)
}

// Returns an outcome for each question.
pub fn Exam.draw(self) -> List<Outcome> {
  claim result.size == @entries.size
    and every q, entry in @entries { is_outcome(result[q], entry.question, @seed, @versions) }

  @entries.map(entry => draw_one(entry.question, @seed, @versions))
}

// A question gets the same versions wherever it stands, and whatever the other questions are.
pub proof fn questions_are_independent(before: Exam, after: Exam, i: Size, j: Size) {
  require before.seed == after.seed, before.versions == after.versions
  require i < before.entries.size, j < after.entries.size
  require identical(before.entries[i].question, after.entries[j].question)

  claim if before.draw() returns first {
    if after.draw() returns second { identical(first[i], second[j]) }
  }
}

// No version of a question has a choice from a mistake that another version lacks.
pub proof fn versions_offer_the_same(
  drawn: Versions,
  asked: Question,
  seed: Str,
  count: VersionCount,
) {
  require are_versions(drawn, asked, seed, count)
  claim every a in drawn.variants {
    every b in drawn.variants {
      every choice in a.choices {
        any other in b.choices { other.run == choice.run }
      }
    }
  }
}
