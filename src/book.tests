fn roster(book: Book) -> List<Text> { book.students.map(student => student.name) }

test "the roster is alphabetical, whatever the case or accents" {
  var book = Book.new()
  for name in ["Zoe", "ada", "Émile", "Fay"] { _ = book.add_student(name) }
  expect book.add_student("Bo") == 1
  expect roster(book) == ["ada", "Bo", "Émile", "Fay", "Zoe"]
}

test "two students can't share a name" {
  var book = Book.new()
  _ = book.add_student("Émile")
  expect book.add_student("E\u{301}MILE") fails :student_exists
  expect roster(book) == ["Émile"]
}
