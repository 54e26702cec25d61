// Why the counts add up, by student as by question.
part of counts

proof fn mistakes_add_up(students: [Student], q: Size, mistakes: [Size]) {
  require every student in students { q < student.picks.size }
  require every mistake, times in mistakes {
    times == students.count(student => student.run(q) == :mistaken(mistake))
  }

  claim mistakes.sum()
    == students.count(student => student.run(q) is some(:mistaken(made)) and made < mistakes.size)
  decreases mistakes.size

  if mistakes.size > 0 { mistakes_add_up(students, q, mistakes[..mistakes.size - 1]) }
}

proof fn question_adds_up(counted: QuestionCount, students: [Student], q: Size) {
  require is_count_of(counted, students, q)
  require every student in students {
    if student.run(q) is some(:mistaken(mistake)) { mistake < counted.mistakes.size }
  }

  claim counted.correct + counted.unanswered + counted.mistakes.sum() == students.size

  mistakes_add_up(students, q, counted.mistakes)
}

proof fn scores_add_up(questions: [QuestionCount], students: [Student]) {
  require every student in students { student.picks.size == questions.size }
  require every q, counted in questions { is_count_of(counted, students, q) }
  claim students.sum(student => student.score()) == questions.sum(counted => counted.correct)

  sum_by_rows_or_columns(
    students,
    range_list(0, questions.size),
    (student, q) => Int(0 <= q < student.picks.size and student.run(q) == :correct),
    student => student.score(),
    q => if 0 <= q < questions.size { questions[q].correct } else { 0 },
  )
}

proof fn total_adds_up(counted: MistakeCount, group: [Offer], students: [Student]) {
  require is_total_of(counted, group, students)
  claim counted.by_student.sum() == counted.chosen

  sum_by_rows_or_columns(
    students,
    group,
    (student, offer) => Int(takes(student, offer)),
    student => group.count(offer => takes(student, offer)),
    offer => students.count(student => takes(student, offer)),
  )
}
