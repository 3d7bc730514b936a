// How the whole class did on an assignment. It isn't stored, so it can't fall behind the marks.
import ./book { Book }
import ./grade { Grade }
import ./scores { Score, Total, score_for }

pub data ClassAverage { mean: Grade, score_count: Size }

// Returns none if nobody has a score.
pub fn class_average_for(book: Book, column: Size) -> ClassAverage? {
  require column < book.assignments.size

  var earned = 0, possible = 0, score_count = 0
  for row in 0..book.students.size {
    score = score_at(book, row, column) else continue
    earned += score.earned
    possible += score.possible
    score_count += 1
  }

  ClassAverage { mean: try Grade.of_total(Total { earned, possible }), score_count }
}

// Returns one for each of the book's assignments.
pub fn class_averages(book: Book) -> List<ClassAverage?> {
  List.filled_by(book.assignments.size, column => class_average_for(book, column))
}

// If just one classmate has a score, the average is that score, or gives it once the student's own
// is taken out. So it can't go on the slip of the student in this row.
pub fn ClassAverage.reveals_classmate(self, book: Book, row: Size, column: Size) -> Bool {
  @score_count == if score_at(book, row, column) is none { 1 } else { 2 }
}

fn score_at(book: Book, row: Size, column: Size) -> Score? {
  assignment = book.assignments[column]
  penalty = book.categories[assignment.category].late_penalty
  score_for(book.students[row].marks[column], assignment.possible, penalty)
}
