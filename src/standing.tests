import ./book { Assignment, Category }
import ./marks { Possible }

// A book with one student, who has these marks out of these points in each category.
fn book_of(categories: [(Category, List<(Mark, Possible)>)]) -> Book {
  var book = Book.new()
  _ = book.add_student("Ada")
  for position, (category, work) in categories {
    book.add_category(Category { ..category, name: "Category {position}" })
    for number, (mark, possible) in work {
      column =
        book.add_assignment(Assignment { name: "Task {number}", category: position, possible })
      book.set_mark(0, column, mark)
    }
  }

  book
}

const plain = Category { name: "Work", weight: 1 }

fn standing_in(category: Category, work: List<(Mark, Possible)>) -> Standing {
  book = book_of([(category, work)])
  standing_for(book, book.students[0].marks)
}

fn Standing.percent(self) -> Text? { @overall.map(overall => overall.grade.percent_text()) }

test "excused and ungraded work isn't a zero, and missing work is" {
  uncounted: Mark = each(:excused, :ungraded, :late(none))
  expect standing_in(plain, [(:on_time(8), 10), (uncounted, 30)]).percent() == "80.00%"
  expect standing_in(plain, [(uncounted, 30)]).percent() is none
  expect standing_in(plain, [(:on_time(8), 10), (:missing, 30)]).percent() == "20.00%"
}

test "only late work pays the category's penalty" {
  strict = Category { ..plain, late_penalty: 25 }
  expect standing_in(strict, [(:late(8), 10), (:on_time(8), 10)]).percent() == "70.00%"
}

const drops_one = Category { ..plain, drops: 1 }

test "a drop isn't spent on excused or ungraded work, but can be on missing work" {
  standing =
    standing_in(drops_one, [(:excused, 10), (:ungraded, 10), (:on_time(6), 10), (:on_time(9), 10)])
  expect standing.dropped == [2] and standing.percent() == "90.00%"
  expect standing_in(drops_one, [(:on_time(6), 10), (:missing, 10)]).dropped == [1]
}

test "the drop is chosen after late penalties" {
  strict = Category { ..drops_one, late_penalty: 50 }
  expect standing_in(strict, [(:on_time(7), 10), (:late(10), 10)]).dropped == [1]
}
