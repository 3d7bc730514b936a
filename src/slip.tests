import ./book { Assignment, Category }
import ./marks { Mark }

// Ada is in row 0, and Bo in row 1.
fn sample_book() -> Book {
  var book = Book.new()
  for name in ["Ada", "Bo"] { _ = book.add_student(name) }
  book.add_category(Category { name: "Homework", weight: 40, drops: 1, late_penalty: 10 })
  book.add_category(Category { name: "Tests", weight: 60 })
  for at, mark in [Mark.on_time(9.5), :missing, :late(8), :excused] {
    column = book.add_assignment(Assignment { name: "Sheet {at + 1}", category: 0, possible: 10 })
    book.set_mark(0, column, mark)
  }

  _ = book.add_assignment(Assignment { name: "Final", category: 1, possible: 100 })
  book
}

test "a slip shows how the grade came about" {
  book = sample_book()
  expect slip_text("Maths", book, book.students[0]) == """
    Progress slip for Ada
    Maths

    Grade so far: 83.50% (B)
    Scoring 94.4% on each remaining assignment would reach A.

    Homework: 83.50% (weight 40, drops up to 1, late work loses 10%)
      Sheet 1  9.5 / 10
      Sheet 2    0 / 10  missing, dropped
      Sheet 3    8 / 10  late (less 10%)
      Sheet 4    - / 10  excused

    Tests: no marks (weight 60)
      Final     - / 100  not graded yet

    Missing work counts as zero. Excused and ungraded work doesn't count.
    Letters begin at: A 90, B 80, C 70, D 60, F 0

    """
}

test "a student with no marks has no grade, rather than an F" {
  book = sample_book()
  expect slip_text("Maths", book, book.students[1]).contains("There's no grade yet.")
}

test "nothing about a classmate reaches a slip" (marks: [Mark; 5]) {
  var book = sample_book()
  before = slip_text("Maths", book, book.students[0])
  for column, mark in marks { book.set_mark(1, column, mark) }
  _ = book.add_student("Cy")
  expect slip_text("Maths", book, book.students[0]) == before and not before.contains("Bo")
}
