// Works out where a student stands. Nothing here is stored, so it can't fall behind the marks.
import ./book { Book }
import ./drops { choose_drops }
import ./grade { Grade, Weighted, weighted_average }
import ./marks { Mark }
import ./scale { Letter }
import ./scores { Score, score_for }

pub data Standing {
  // One for each of the book's categories.
  categories: List<Weighted>,
  // The columns of the scores that were dropped.
  dropped: List<Size>,
  // This is none until some work counts.
  overall: Overall?,
}

pub data Overall { grade: Grade, letter: Letter }

// `marks` is one student's.
pub fn standing_for(book: Book, marks: [Mark]) -> Standing {
  Tally { categories, dropped } = tally(book, marks)
  grade = weighted_average(categories) else return Standing { categories, dropped, overall: none }
  letter = book.scale.letters[book.scale.position_for(grade)]
  Standing { categories, dropped, overall: Overall { grade, letter } }
}

data Tally { categories: List<Weighted> = [], dropped: List<Size> = [] }

// Within a category, points are added up, so a longer assignment counts for more. Its drops don't
// affect another's average, so the best drops for each are the best for the whole grade.
fn tally(book: Book, marks: [Mark]) -> Tally {
  var so_far = Tally {}
  for position, category in book.categories {
    var columns = List<Size>(), scores = List<Score>()
    for column, assignment in book.assignments {
      if assignment.category != position { continue }
      scores.push(
        score_for(marks[column], assignment.possible, category.late_penalty) else continue
      )
      columns.push(column)
    }

    drops = choose_drops(scores, category.drops)
    so_far.categories.push(Weighted { weight: category.weight, total: drops.kept })
    for at, column in columns {
      if drops.is_dropped[at] { so_far.dropped.push(column) }
    }
  }

  so_far
}
