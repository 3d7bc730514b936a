// How the whole class did on an assignment. It isn't stored, so it can't fall behind the marks.
import ./book { Book }
import ./grade { Grade }
import ./rules { above_zero_among, mean_among, scores_among, work_at }
import ./scores { Score, Total, score_for }

pub data ClassAverage { mean: Grade, score_count: Size, above_zero_count: Size }

// There's an average just when someone has a score, and it's exactly the mean of the scores.
spec fn is_class_average(average: ClassAverage?, book: Book, column: Int) -> Bool {
  require 0 <= column < book.assignments.size

  count = scores_among(book, book.students, column)
  ClassAverage { mean, score_count, above_zero_count } = average else return count == 0
  count > 0
    and score_count == count
    and above_zero_count == above_zero_among(book, book.students, column)
    and mean.fraction().equals(mean_among(book, book.students, column))
}

pub spec fn are_class_averages(averages: [ClassAverage?], book: Book) -> Bool {
  averages.size == book.assignments.size
    and every column, average in averages { is_class_average(average, book, column) }
}

// Returns none if nobody has a score.
pub fn class_average_for(book: Book, column: Size) -> ClassAverage? {
  require column < book.assignments.size

  claim is_class_average(result, book, column)

  var earned = 0, possible = 0, score_count = 0, above_zero_count = 0
  for row in 0..book.students.size {
    invariant score_count == scores_among(book, book.students[..row], column)
    invariant above_zero_count == above_zero_among(book, book.students[..row], column)
    invariant earned == mean_among(book, book.students[..row], column).top
    invariant possible == mean_among(book, book.students[..row], column).bottom

    score = score_at(book, row, column) else continue
    earned += score.earned
    possible += score.possible
    score_count += 1
    if score.earned > 0 { above_zero_count += 1 }
  }

  ClassAverage {
    mean: try Grade.of_total(Total { earned, possible }),
    score_count,
    above_zero_count,
  }
}

// Returns one for each of the book's assignments.
pub fn class_averages(book: Book) -> List<ClassAverage?> {
  claim are_class_averages(result, book)

  List.filled_by(book.assignments.size, column => class_average_for(book, column))
}

// Whether the average may go on the slip of the student in this row. Once their own score is taken
// out, it would give away an only classmate's, or that every classmate has zero.
pub fn ClassAverage.may_go_on_slip(self, book: Book, row: Size, column: Size) -> Bool {
  require row < book.students.size, column < book.assignments.size
  proved require is_class_average(self, book, column)

  spec classmates = book.students.without(row)
  claim result
    == (scores_among(book, classmates, column) >= 2
      and above_zero_among(book, classmates, column) >= 1)

  own = score_at(book, row, column)
  scores = @score_count - if own is none { 0 } else { 1 }
  above_zero = @above_zero_count - if own is some(score) and score.earned > 0 { 1 } else { 0 }
  scores >= 2 and above_zero >= 1
}

fn score_at(book: Book, row: Size, column: Size) -> Score? {
  require row < book.students.size, column < book.assignments.size

  spec work = work_at(book, book.students[row].marks, none, column)
  claim match result {
    some(score) => work.counts and score.earned == work.earned and score.possible == work.possible
    none => not work.counts and work.earned == 0
  }

  assignment = book.assignments[column]
  penalty = book.categories[assignment.category].late_penalty
  score_for(book.students[row].marks[column], assignment.possible, penalty)
}
