// How the whole class did on an assignment. It isn't stored, so it can't fall behind the marks.
import ./book { Book }
import ./grade { Grade }
import ./scores { Total, score_for }

// Returns none if nobody has a score.
pub fn class_average_for(book: Book, column: Size) -> Grade? {
  require column < book.assignments.size

  assignment = book.assignments[column]
  penalty = book.categories[assignment.category].late_penalty
  var earned = 0, possible = 0
  for student in book.students {
    score = score_for(student.marks[column], assignment.possible, penalty) else continue
    earned += score.earned
    possible += score.possible
  }

  Grade.of_total(Total { earned, possible })
}
