// The class that the tests of class averages start from.
import ./book { Assignment, Book, Category }
import ./marks { Mark }

const rows: List<(Text, List<Mark>)> = [
  ("Ada", [:on_time(8), :on_time(10), :ungraded, :on_time(45)]),
  ("Ben", [:missing, :on_time(7), :ungraded, :on_time(38)]),
  ("Cleo", [:late(9), :on_time(6), :excused, :on_time(52)]),
  ("Dev", [:excused, :on_time(9.5), :ungraded, :on_time(41)]),
  ("Eli", [:on_time(7), :on_time(8), :late(none), :ungraded]),
  ("Fay", [:on_time(10), :on_time(5), :ungraded, :on_time(30)]),
  ("Gus", [:on_time(6), :on_time(9), :ungraded, :on_time(44)]),
  ("Hal", [:on_time(9), :on_time(7.5), :ungraded, :on_time(36)]),
]

pub fn biology() -> Book {
  var book = Book.new()
  book.add_category(Category { name: "Homework", weight: 40, drops: 1, late_penalty: 10 })
  book.add_category(Category { name: "Tests", weight: 60 })
  for number in 1..=3 {
    _ = book.add_assignment(Assignment { name: "HW {number}", category: 0, possible: 10 })
  }

  _ = book.add_assignment(Assignment { name: "Test 1", category: 1, possible: 50 })
  for (name, marks) in rows {
    row = book.add_student(name)
    for column, mark in marks { book.set_mark(row, column, mark) }
  }

  book
}
