import ./book { Category }
import ./class_average { class_averages }
import ./marks { Mark, Points }
import ./samples { many_scores, only_ada_graded }

fn slip_for(book: Book, row: Size) -> Text { slip_text("Maths", book, class_averages(book), row) }

test "a slip shows how the grade came about" {
  book = only_ada_graded()
  expect slip_for(book, 0) == """
    Progress slip for Ada
    Maths

    Grade so far: 83.50% (B)
    Scoring 94.4% on each remaining assignment would reach A.

    Homework: 83.50% (weight 40, drops up to 1, late work loses 10%)
      Sheet 1  9.5 / 10
      Sheet 2    0 / 10  missing, dropped
      Sheet 3    8 / 10  late (less 10%)
      Sheet 4    - / 10  excused

    Tests: no marks (weight 60)
      Final     - / 100  not graded yet

    Missing work counts as zero. Excused and ungraded work doesn't count.
    Letters begin at: A 90, B 80, C 70, D 60, F 0

    """
}

test "a student with no marks has no grade, rather than an F" {
  book = only_ada_graded()
  expect slip_for(book, 1).contains("There's no grade yet.")
}

// Returns what follows the points on an assignment's line.
fn notes_for(book: Book, row: Size, assignment: Str) -> Text {
  slip = slip_for(book, row)
  line = slip.lines().first_where(each => each.starts_with("  {assignment}  "))
    else panic("there's no {assignment}")
  (line.cut('/').1 else panic("there are no points")).cut_text("  ").1 else ""
}

test "the class average is the last of a line's notes, whatever the student's own mark" {
  book = many_scores()
  expect notes_for(book, 1, "HW 1") == "missing, dropped, class average 68.71%"
  expect notes_for(book, 2, "HW 1") == "late (less 10%), class average 68.71%"
  expect notes_for(book, 3, "HW 1") == "excused, class average 68.71%"
  expect notes_for(book, 4, "Test 1") == "not graded yet, class average 81.71%"
  expect notes_for(book, 4, "HW 3") == "late (less 10%), not graded yet"
}

test "a slip leaves out a class average until two classmates have a score" {
  var book = many_scores()
  book.set_mark(0, 2, :on_time(10))
  expect notes_for(book, 0, "HW 3") == ""
  expect notes_for(book, 1, "HW 3") == "not graded yet"
  expect notes_for(book, 2, "HW 3") == "excused"

  book.set_mark(1, 2, :on_time(7))
  expect notes_for(book, 0, "HW 3") == "" and notes_for(book, 1, "HW 3") == ""
  expect notes_for(book, 2, "HW 3") == "excused, class average 85.00%"

  book.set_mark(3, 2, :missing)
  expect notes_for(book, 0, "HW 3") == "class average 56.66%"
}

test "any points that a classmate keeps are above zero, however few" {
  var book = many_scores()
  book.set_mark(1, 2, :missing)
  book.set_mark(3, 2, :late(0.01))
  expect notes_for(book, 0, "HW 3") == "not graded yet, class average 0.04%"
}

test "a slip is the same whatever an only classmate scored" (points: [Points; 5]) {
  var book = only_ada_graded()
  for column in 0..5 { book.set_mark(1, column, :missing) }
  before = slip_for(book, 0)
  for column, each in points { book.set_mark(1, column, :on_time(each)) }
  expect slip_for(book, 0) == before
}

// Late work loses all of its points in the test below.
table NoPoints | mark: Mark {
  ungraded     | :ungraded
  excused      | :excused
  handed_in    | :late(none)
  missing      | :missing
  zero         | :on_time(0)
  late         | :late(7)
}

test "a slip doesn't tell whether classmates have zeros or no scores" (
  own: Mark,
  classmates: [NoPoints; 4],
) {
  var book = only_ada_graded()
  for name in ["Cy", "Di", "Eve"] { _ = book.add_student(name) }
  book.change_category(1, Category { name: "Tests", weight: 60, late_penalty: 100 })
  book.set_mark(0, 4, own)
  before = slip_for(book, 0)
  for at, each in classmates { book.set_mark(at + 1, 4, each.mark) }
  expect slip_for(book, 0) == before
}

fn without_class_average(line: Str) -> Text {
  (start, some(percent)) = line.cut_text(" class average ") else return line
  expect percent.trim_suffix("%").to_float() is not none
  start.trim_suffix(",").trim_end()
}

test "nothing about a classmate reaches a slip, apart from the class averages" (
  marks: [(Mark, Mark); 5],
) {
  var book = only_ada_graded()
  before = slip_for(book, 0)
  _ = book.add_student("Cy")
  for column, (bos, cys) in marks {
    book.set_mark(1, column, bos)
    book.set_mark(2, column, cys)
  }

  after = slip_for(book, 0)
  expect after.lines().map(line => without_class_average(line))
    == before.lines().map(line => without_class_average(line))
  expect not after.contains("Bo")
}
