fn roster(book: Book) -> List<Text> { book.students.map(student => student.name) }

test "the roster is alphabetical, whatever the case or accents" {
  var book = Book.new()
  for name in ["Zoe", "ada", "Émile", "Fay"] { _ = book.add_student(name) }
  expect book.add_student("Bo") == 1
  expect roster(book) == ["ada", "Bo", "Émile", "Fay", "Zoe"]
}

test "an accent doesn't send a name to the end of its letter" {
  in_order: List<Text> = [
    "Álvarez", "Ayala", "López", "Lowe", "Müller", "Murphy", "Østergaard", "Zhang",
  ]
  var book = Book.new()
  for name in in_order.reversed() { _ = book.add_student(name) }
  expect roster(book) == in_order
}

test "two students can't share a name" {
  var book = Book.new()
  _ = book.add_student("Émile")
  expect book.add_student("E\u{301}MILE") fails :student_exists
  expect roster(book) == ["Émile"]
}

fn two_categories() -> Book {
  var book = Book.new()
  book.add_category(Category { name: "Homework", weight: 40 })
  book.add_category(Category { name: "Tests", weight: 60 })
  book
}

test "an assignment goes at the end of its category" {
  var book = two_categories()
  expect book.add_assignment(Assignment { name: "Final", category: 1, possible: 100 }) == 0
  expect book.add_assignment(Assignment { name: "One", category: 0, possible: 10 }) == 0
  expect book.add_assignment(Assignment { name: "Two", category: 0, possible: 10 }) == 1
  expect book.assignments.map(assignment => assignment.name) == ["One", "Two", "Final"]
}

test "a name can't repeat among categories, or among one category's assignments" {
  var book = two_categories()
  expect book.add_category(Category { name: "tests", weight: 1 }) fails :category_exists
  _ = book.add_assignment(Assignment { name: "Unit 1", category: 0, possible: 10 })
  _ = book.add_assignment(Assignment { name: "Unit 1", category: 1, possible: 10 })
  again = Assignment { name: "unit 1", category: 1, possible: 5 }
  expect book.add_assignment(again) fails :assignment_exists
}

test "marks stay put when students and assignments are added around them" {
  var book = two_categories()
  _ = book.add_student("Zoe")
  _ = book.add_assignment(Assignment { name: "Final", category: 1, possible: 100 })
  book.set_mark(0, 0, :on_time(91))
  _ = book.add_student("Ada")
  _ = book.add_assignment(Assignment { name: "One", category: 0, possible: 10 })
  expect book.students[0].marks == [:ungraded, :ungraded]
  expect book.students[1].marks == [:ungraded, :on_time(91)]
}

test "a book reads back as it was saved" (mark: Mark, name: Name, possible: Possible) {
  var book = two_categories()
  _ = book.add_student(name)
  _ = book.add_assignment(Assignment { name, category: 1, possible })
  book.set_mark(0, 0, mark)
  expect json.decode_saved<Book>(json.encode(book)) == book
}

// Ada has 1, 2 and 3 points on One, Two and Final. Bo has no marks.
fn marked_book() -> Book {
  var book = two_categories()
  for name in ["Ada", "Bo"] { _ = book.add_student(name) }
  _ = book.add_assignment(Assignment { name: "One", category: 0, possible: 10 })
  _ = book.add_assignment(Assignment { name: "Two", category: 0, possible: 10 })
  _ = book.add_assignment(Assignment { name: "Final", category: 1, possible: 10 })
  for column, mark in [Mark.on_time(1), :on_time(2), :on_time(3)] { book.set_mark(0, column, mark) }
  book
}

test "an assignment keeps its place unless its category changes, and its marks go with it" {
  var book = marked_book()
  expect book.change_assignment(0, Assignment { name: "ONE", category: 0, possible: 5 }) == 0
  expect book.change_assignment(0, Assignment { name: "One", category: 1, possible: 5 }) == 2
  expect book.students[0].marks == [:on_time(2), :on_time(3), :on_time(1)]
  book.remove_assignment(1)
  expect book.students[0].marks == [:on_time(2), :on_time(1)]
}

test "a student who's renamed takes their marks to their new row" {
  var book = marked_book()
  expect book.rename_student(0, "ADA") == 0 and book.rename_student(0, "Zoe") == 1
  expect roster(book) == ["Bo", "Zoe"] and book.students[1].marks[2] == :on_time(3)
}

test "a change that's refused leaves the book as it was" {
  var book = marked_book()
  expect book.rename_student(0, "bo") fails :student_exists
  expect book.change_category(0, Category { name: "Tests", weight: 1 }) fails :category_exists
  expect book.change_assignment(1, marked_book().assignments[0]) fails :assignment_exists
  expect book.remove_category(0) fails :category_in_use
  expect book == marked_book()
}

test "an empty category can be removed from before another" {
  var book = marked_book()
  for _ in 0..2 { book.remove_assignment(0) }
  book.remove_category(0)
  expect book.categories[book.assignments[0].category].name == "Tests"
}
