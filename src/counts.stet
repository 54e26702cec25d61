// Counts the students' answers.
part proofs/counts

import ./exam { Exam }
import ./marking { Student }
import ./solution { Run }

// `mistakes` has a count for each of the question's mistakes, in the order that it names them.
pub data QuestionCount { correct: Size, unanswered: Size, mistakes: List<Size> }

// Whether each student has a pick for each question, and made only mistakes that it has.
pub spec fn have_sat(students: [Student], of_exam: Exam) -> Bool {
  every student in students {
    student.picks.size == of_exam.entries.size and every q, entry in of_exam.entries {
      if student.run(q) is some(:mistaken(mistake)) { mistake < entry.question.mistakes.size }
    }
  }
}

fn how_many(students: [Student], q: Size, run: Run?) -> Size {
  students.count(student => student.run(q) == run)
}

spec fn is_count_of(counted: QuestionCount, students: [Student], q: Size) -> Bool {
  (every student in students { q < student.picks.size })
    and counted.correct == students.count(student => student.run(q) == :correct)
    and counted.unanswered == students.count(student => student.run(q) is none)
    and every mistake, times in counted.mistakes {
      times == students.count(student => student.run(q) == :mistaken(mistake))
    }
}

pub fn by_question(of_exam: Exam, students: [Student]) -> List<QuestionCount> {
  proved require have_sat(students, of_exam)
  claim result.size == of_exam.entries.size and every q, counted in result {
    is_count_of(counted, students, q)
      and counted.mistakes.size == of_exam.entries[q].question.mistakes.size
  }

  // Every answer is counted once.
  claim every counted in result {
    counted.correct + counted.unanswered + counted.mistakes.sum() == students.size
  }

  // The students' scores add up to the questions' correct answers.
  claim students.sum(student => student.score()) == result.sum(counted => counted.correct)

  questions = List.filled_by(of_exam.entries.size, q => QuestionCount {
    correct: how_many(students, q, :correct),
    unanswered: how_many(students, q, none),
    mistakes: List.filled_by(of_exam.entries[q].question.mistakes.size, mistake => {
      how_many(students, q, :mistaken(mistake))
    }),
  })

  prove every q, counted in questions {
    counted.correct + counted.unanswered + counted.mistakes.sum() == students.size
  } by {
    question_adds_up(counted, students, q)
  }

  proof scores_add_up(questions, students)
  questions
}

// A mistake's name, in all the questions that have it. `letters` is how many were given for those.
pub data MistakeCount { name: Text, chosen: Size, letters: Size, by_student: List<Size> }

// One question's mistake, by the positions of the question and of the mistake in it.
data Offer { name: Text, q: Size, mistake: Size }

fn offers(of_exam: Exam) -> List<Offer> {
  claim every offer: Offer {
    result.count(other => other == offer) == Int(is_offered(offer, of_exam))
  }

  var found = List<Offer>()
  for q, entry in of_exam.entries {
    for mistake, named in entry.question.mistakes {
      invariant every offer: Offer {
        is_passed = offer.q < q or (offer.q == q and offer.mistake < mistake)
        found.count(other => other == offer) == Int(is_offered(offer, of_exam) and is_passed)
      }

      found.push(Offer { name: named.name, q, mistake })
    }
  }

  found
}

spec fn is_offered(offer: Offer, of_exam: Exam) -> Bool {
  offer.q < of_exam.entries.size
    and offer.mistake < of_exam.entries[offer.q].question.mistakes.size
    and offer.name == of_exam.entries[offer.q].question.mistakes[offer.mistake].name
}

// Whether these are the counts of the students' answers to the questions that make these offers.
spec fn is_total_of(counted: MistakeCount, group: [Offer], students: [Student]) -> Bool {
  opaque

  (every student in students {
    every offer in group { offer.q < student.picks.size }
  })
    and counted.chosen == group.sum(offer => students.count(student => takes(student, offer)))
    and counted.letters
      == group.sum(offer => students.count(student => student.run(offer.q) is not none))
    and counted.by_student.size == students.size
    and every at, student in students {
      counted.by_student[at] == group.count(offer => takes(student, offer))
    }
}

spec fn takes(student: Student, offer: Offer) -> Bool {
  offer.q < student.picks.size and student.run(offer.q) == :mistaken(offer.mistake)
}

// Returns a count for each name, in the order that the exam first has them.
pub fn by_mistake(of_exam: Exam, students: [Student]) -> List<MistakeCount> {
  proved require have_sat(students, of_exam)
  claim every offer in offers(of_exam) { result.count(counted => counted.name == offer.name) == 1 }
  claim every counted in result {
    is_total_of(counted, offers(of_exam).filter(offer => offer.name == counted.name), students)
  }

  // What the students are charged with adds up to the mistake's own count.
  claim every counted in result { counted.by_student.sum() == counted.chosen }

  offers(of_exam).group_by(offer => offer.name).map((name, group) => total(name, group, students))
}

fn total(name: Str, group: [Offer], students: [Student]) -> MistakeCount {
  proved require every student in students {
    every offer in group { offer.q < student.picks.size }
  }

  claim result.name == name and is_total_of(result, group, students)
  claim result.by_student.sum() == result.chosen

  counted = MistakeCount {
    name,
    chosen: group.sum(offer => how_many(students, offer.q, :mistaken(offer.mistake))),
    letters: group.sum(offer => students.count(student => student.run(offer.q) is not none)),
    by_student: students.map(student => {
      Size(group.count(offer => student.run(offer.q) == :mistaken(offer.mistake)))
    }),
  }

  proof total_adds_up(counted, group, students)
  counted
}
