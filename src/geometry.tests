// The class that the tests of keys, second windows and missing classmates start from.
import ./book { Assignment, Book, Category }
import ./marks { Mark }

pub const geometry_marks: List<List<Mark>> = [
  [:on_time(45), :on_time(90)],
  [:on_time(60), :on_time(70)],
  [:on_time(80), :on_time(85)],
]

// Ada, Ben and Cy have those marks on Test 1 and Test 2, which are out of 100.
pub fn geometry() -> Book {
  var book = Book.new()
  book.add_category(Category { name: "Tests", weight: 1 })
  for number in 1..=2 {
    _ = book.add_assignment(Assignment { name: "Test {number}", category: 0, possible: 100 })
  }

  for row, name in ["Ada", "Ben", "Cy"] {
    _ = book.add_student(name)
    for column, mark in geometry_marks[row] { book.set_mark(row, column, mark) }
  }

  book
}
