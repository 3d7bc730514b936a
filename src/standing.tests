import ./book { Assignment, Category }
import ./marks { Possible }

// A book with one student, who has these marks out of these points in each category.
fn book_of(categories: [(Category, List<(Mark, Possible)>)]) -> Book {
  var book = Book.new()
  _ = book.add_student("Ada")
  for position, (category, work) in categories {
    book.add_category(Category { ..category, name: "Category {position}" })
    for number, (mark, possible) in work {
      column =
        book.add_assignment(Assignment { name: "Task {number}", category: position, possible })
      book.set_mark(0, column, mark)
    }
  }

  book
}

const plain = Category { name: "Work", weight: 1 }

fn standing_in(category: Category, work: List<(Mark, Possible)>) -> Standing {
  book = book_of([(category, work)])
  standing_for(book, book.students[0].marks)
}

fn Standing.percent(self) -> Text? { @overall.map(overall => overall.grade.percent_text()) }

test "excused and ungraded work isn't a zero, and missing work is" {
  uncounted: Mark = each(:excused, :ungraded, :late(none))
  expect standing_in(plain, [(:on_time(8), 10), (uncounted, 30)]).percent() == "80.00%"
  expect standing_in(plain, [(uncounted, 30)]).percent() is none
  expect standing_in(plain, [(:on_time(8), 10), (:missing, 30)]).percent() == "20.00%"
}

test "only late work pays the category's penalty" {
  strict = Category { ..plain, late_penalty: 25 }
  expect standing_in(strict, [(:late(8), 10), (:on_time(8), 10)]).percent() == "70.00%"
}

const drops_one = Category { ..plain, drops: 1 }

test "a drop isn't spent on excused or ungraded work, but can be on missing work" {
  standing =
    standing_in(drops_one, [(:excused, 10), (:ungraded, 10), (:on_time(6), 10), (:on_time(9), 10)])
  expect standing.dropped == [2] and standing.percent() == "90.00%"
  expect standing_in(drops_one, [(:on_time(6), 10), (:missing, 10)]).dropped == [1]
}

test "the drop is chosen after late penalties" {
  strict = Category { ..drops_one, late_penalty: 50 }
  expect standing_in(strict, [(:on_time(7), 10), (:late(10), 10)]).dropped == [1]
}

fn Standing.outlook(self) -> Outlook? { @overall?.outlook }

test "the needed average is rounded up, so that it's enough" {
  expect standing_in(plain, [(:on_time(85), 100), (:ungraded, 100)]).outlook()
    is some(:needs(Letter { name: "A", .. }, 950))

  // This takes 91.66…%.
  expect standing_in(plain, [(:on_time(85), 100), (:ungraded, 300)]).outlook()
    is some(:needs(_, 917))
}

test "the needed average allows for a drop that hasn't been used yet" {
  expect standing_in(drops_one, [(:on_time(50), 100), (:ungraded, 100)]).outlook()
    is some(:needs(_, 600))
}

test "the needed average allows for a category that hasn't begun" {
  book = book_of([
    (Category { ..plain, weight: 40 }, [(:on_time(75), 100)]),
    (Category { ..plain, weight: 60 }, [(:ungraded, 20)]),
  ])
  expect standing_for(book, book.students[0].marks).outlook() is some(:needs(_, 834))
}

test "the needed average allows for work that's already late" {
  strict = Category { ..plain, late_penalty: 10 }
  expect standing_in(strict, [(:on_time(79), 100), (:late(none), 100)]).outlook()
    is some(:needs(_, 900))
}

test "a letter may take full marks, or be out of reach" {
  expect standing_in(plain, [(:on_time(80), 100), (:ungraded, 100)]).outlook()
    is some(:needs(_, 1000))
  expect standing_in(plain, [(:on_time(80), 100), (:ungraded, 99.99)]).outlook()
      is some(:out_of_reach(_, at_best))
    and at_best.percent_text() == "89.99%"
}

test "there's nothing to aim for at the top, or when only missing and excused work is left" {
  expect standing_in(plain, [(:on_time(9), 10), (:ungraded, 10)]).outlook() is some(:at_top)
  expect standing_in(plain, [(:on_time(9), 10), (:missing, 1), (:excused, 9)]).outlook()
    is some(:no_work_left)
}

test "the largest numbers that can be typed don't overflow" {
  most = Category { ..plain, weight: 1_000_000, drops: 2 }
  work: List<(Mark, Possible)> = [
    (:on_time(1_000_000), 0.01),
    (:missing, 1_000_000),
    (:missing, 1_000_000),
    (:ungraded, 1_000_000),
  ]
  var long_term = List<(Mark, Possible)>()
  for _ in 0..20 { long_term += work }
  book = book_of([(most, long_term), (most, long_term)])
  expect standing_for(book, book.students[0].marks).outlook() is some(:needs(_, _))
}
