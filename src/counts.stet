// Counts the students' answers.
part proofs/counts

import ./exam { Exam }
import ./marking { Student }
import ./solution { Run }

// `mistakes` has a count for each of the question's mistakes, in the order that it names them.
pub data QuestionCount { correct: Size, unanswered: Size, mistakes: List<Size> }

// Whether each student has a pick for each question, and made only mistakes that it has.
pub spec fn have_sat(students: [Student], of_exam: Exam) -> Bool {
  every student in students {
    student.picks.size == of_exam.entries.size and every q, entry in of_exam.entries {
      if student.run(q) is some(:mistaken(mistake)) { mistake < entry.question.mistakes.size }
    }
  }
}

fn how_many(students: [Student], q: Size, run: Run?) -> Size {
  students.count(student => student.run(q) == run)
}

spec fn is_count_of(counted: QuestionCount, students: [Student], q: Size) -> Bool {
  (every student in students { q < student.picks.size })
    and counted.correct == students.count(student => student.run(q) == :correct)
    and counted.unanswered == students.count(student => student.run(q) is none)
    and every mistake, times in counted.mistakes {
      times == students.count(student => student.run(q) == :mistaken(mistake))
    }
}

pub fn by_question(of_exam: Exam, students: [Student]) -> List<QuestionCount> {
  proved require have_sat(students, of_exam)
  claim result.size == of_exam.entries.size and every q, counted in result {
    is_count_of(counted, students, q)
      and counted.mistakes.size == of_exam.entries[q].question.mistakes.size
  }

  // Every answer is counted once.
  claim every counted in result {
    counted.correct + counted.unanswered + counted.mistakes.sum() == students.size
  }

  // The students' scores add up to the questions' correct answers.
  claim students.sum(student => student.score()) == result.sum(counted => counted.correct)

  questions = List.filled_by(of_exam.entries.size, q => QuestionCount {
    correct: how_many(students, q, :correct),
    unanswered: how_many(students, q, none),
    mistakes: List.filled_by(of_exam.entries[q].question.mistakes.size, mistake => {
      how_many(students, q, :mistaken(mistake))
    }),
  })

  prove every q, counted in questions {
    counted.correct + counted.unanswered + counted.mistakes.sum() == students.size
  } by {
    question_adds_up(counted, students, q)
  }

  proof scores_add_up(questions, students)
  questions
}
