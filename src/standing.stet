// Works out where a student stands. Nothing here is stored, so it can't fall behind the marks.
import ./book { Book }
import ./grade { Grade, Weighted, weighted_average }
import ./marks { Mark }
import ./scale { Letter }
import ./scores { Total, score_for }

pub data Standing {
  // One for each of the book's categories.
  categories: List<Weighted>,
  // This is none until some work counts.
  overall: Overall?,
}

pub data Overall { grade: Grade, letter: Letter }

// `marks` is one student's.
pub fn standing_for(book: Book, marks: [Mark]) -> Standing {
  categories = List.filled_by(book.categories.size, category => tally(book, marks, category))
  grade = weighted_average(categories) else return Standing { categories, overall: none }
  letter = book.scale.letters[book.scale.position_for(grade)]
  Standing { categories, overall: Overall { grade, letter } }
}

// Within a category, points are added up, so a longer assignment counts for more.
fn tally(book: Book, marks: [Mark], position: Size) -> Weighted {
  category = book.categories[position]
  var earned = 0, possible = 0
  for column, assignment in book.assignments {
    if assignment.category != position { continue }
    score = score_for(marks[column], assignment.possible, category.late_penalty) else continue
    earned += score.earned
    possible += score.possible
  }

  Weighted { weight: category.weight, total: Total { earned, possible } }
}
