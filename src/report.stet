// Lays out the marks for the teacher.
import ./exam { Exam }
import ./marking { Student }
import ./paper { Paper, letter }

pub fn text(of_exam: Exam, papers: [Paper], students: [Student]) -> Text {
  "{of_exam.title}\n\nStudents\n\n"
    + students.map(student => student_text(student, papers[student.version - 1], of_exam)).join("")
}

fn student_text(student: Student, own: Paper, of_exam: Exam) -> Text {
  var lines = "{student.name} (version {student.version}): {student.score()}/{student.picks.size}\n"
  for q, pick in student.picks {
    match pick {
      none => lines.add("  {q + 1} unanswered\n")
      some(chosen) => if chosen.run is :mistaken(mistake) {
        name = of_exam.entries[q].question.mistakes[mistake].name
        reveals = own.questions[q].choices[chosen.position].reveals.join(" ")
        lines.add("  {q + 1}-{letter(chosen.position)} {name}: {reveals}\n")
      }
    }
  }

  lines
}
