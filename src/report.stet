// Lays out the marks for the teacher.
import ./counts { MistakeCount, QuestionCount, have_sat }
import ./exam { Exam }
import ./marking { Student }
import ./paper { Paper, letter }
import ./question { Question }

pub fn text(of_exam: Exam, papers: [Paper], students: [Student]) -> Text {
  proved require have_sat(students, of_exam)

  var page = "{of_exam.title}\n\nStudents\n\n"
  for student in students {
    page.add(student_text(student, papers[student.version - 1], of_exam))
  }

  page.add("\nQuestions\n\n")
  questions = counts.by_question(of_exam, students)
  for q, counted in questions {
    page.add(question_text(q + 1, of_exam.entries[q].question, counted))
  }

  page.add("\nMistakes\n\n")
  made = counts.by_mistake(of_exam, students).filter(counted => counted.chosen > 0)
  if made.is_empty() { page.add("None.\n") }
  for at in ranking(made.map(counted => counted.chosen)) {
    page.add(mistake_text(made[at], students))
  }

  page
}

fn student_text(student: Student, own: Paper, of_exam: Exam) -> Text {
  var lines = "{student.name} (version {student.version}): {student.score()}/{student.picks.size}\n"
  for q, pick in student.picks {
    match pick {
      none => lines.add("  {q + 1} unanswered\n")
      some(chosen) => if chosen.run is :mistaken(mistake) {
        name = of_exam.entries[q].question.mistakes[mistake].name
        reveals = own.questions[q].choices[chosen.position].reveals.join(" ")
        lines.add("  {q + 1}-{letter(chosen.position)} {name}: {reveals}\n")
      }
    }
  }

  lines
}

fn question_text(number: Int, asked: Question, counted: QuestionCount) -> Text {
  var lines = "{number}. {asked.name}: {counted.correct} correct, {counted.unanswered} unanswered\n"
  for mistake in ranking(counted.mistakes) {
    lines.add("  {asked.mistakes[mistake].name}: {counted.mistakes[mistake]}\n")
  }

  lines
}

fn mistake_text(counted: MistakeCount, students: [Student]) -> Text {
  var lines = "{counted.name}: {counted.chosen} of {counted.letters}\n"
  for at in ranking(counted.by_student) {
    times = counted.by_student[at]
    if times > 0 { lines.add("  {students[at].name}: {times}\n") }
  }

  lines
}

// Returns the counts' positions, with the largest count first. Ties stay in order.
fn ranking(times: [Size]) -> List<Int> {
  List.filled_by(times.size, at => at).sorted_by(at => -times[at])
}

expect ranking([1, 0, 2, 1, 2]) == [2, 4, 0, 3, 1]
