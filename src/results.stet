// Goes from the students' rows to the report or the table.
import ./counts { have_sat }
import ./exam { Exam }
import ./gradebook
import ./marking { Student, are_marked }
import ./paper { Paper }
import ./report
import ./search { Versions }
import ./sheet { Sheet }

// Whether the text has the marks for these rows, by the papers that `print` prints.
pub spec fn is_marking(text: Text, given: Sheet, of_exam: Exam, as_table: Bool) -> Bool {
  opaque

  any questions: List<Versions>, papers: List<Paper>, students: List<Student> {
    of_exam.has_drawn(questions)
      and papers.size == of_exam.versions
      and (every at, one in papers { one.is_version_of(questions, at + 1) })
      and are_marked(students, given, papers)
      and have_sat(students, of_exam)
      and laid_out(of_exam, papers, students, as_table) returns _
      and text == laid_out(of_exam, papers, students, as_table)
  }
}

pub fn page(of_exam: Exam, take questions: List<Versions>, given: Sheet, as_table: Bool) -> Text {
  proved require of_exam.has_drawn(questions)
  claim if succeeds { is_marking(result, given, of_exam, as_table) }

  papers = paper.collate(questions, of_exam.versions)
  laid_out(of_exam, papers, marking.mark(given, papers), as_table)
}

fn laid_out(of_exam: Exam, papers: [Paper], students: [Student], as_table: Bool) -> Text {
  proved require have_sat(students, of_exam)

  if as_table { gradebook.text(of_exam, students) } else { report.text(of_exam, papers, students) }
}
