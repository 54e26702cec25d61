// An exam, and the drawing of all its questions.
import ./question { Question }
import ./search { Tally, Versions }

pub type VersionCount = u32 where it >= 1

pub data Exam {
  title: Text = "Exam",
  instructions: List<Text> = [],
  seed: Text = "",
  versions: VersionCount = 4,
  entries: List<Entry> = [],
}

// A question, and the line of the file that has its heading.
pub data Entry { line: Int, question: Question }

pub type Outcome = drawn(Versions) | impossible(Tally)

fn draw_one(asked: Question, seed: Str, count: VersionCount) -> Outcome {
  :drawn(search.versions(asked, seed, count) catch failure { return :impossible(failure.tally) })
}

// Returns an outcome for each question.
pub fn Exam.draw(self) -> List<Outcome> {
  @entries.map(entry => draw_one(entry.question, @seed, @versions))
}

// A question gets the same versions wherever it stands, and whatever the other questions are.
pub proof fn questions_are_independent(before: Exam, after: Exam, i: Size, j: Size) {
  require before.seed == after.seed, before.versions == after.versions
  require i < before.entries.size, j < after.entries.size
  require identical(before.entries[i].question, after.entries[j].question)

  claim if before.draw() returns first {
    if after.draw() returns second { identical(first[i], second[j]) }
  }
}
