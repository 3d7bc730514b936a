// The classes and sheets that tests start from. Each class is named for what it shows.
import json
import ./book { Assignment, Book, Category }
import ./marks { Mark }

type Rows = List<(Text, List<Mark>)>

// The assignments have to be in the order of their categories, which is that of each row's marks.
fn class_of(categories: [Category], assignments: [Assignment], rows: Rows) -> Book {
  var book = Book.new()
  {
    for category in categories { book.add_category(category) }
    for assignment in assignments { _ = book.add_assignment(assignment) }
    for (name, marks) in rows {
      row = book.add_student(name)
      for column, mark in marks { book.set_mark(row, column, mark) }
    }
  } catch refusal {
    panic("{refusal.message}")
  }

  book
}

// A save wouldn't write the line break, so a test can tell if this file has been saved again.
pub fn file_text(book: Book) -> Text { json.encode(book) + "\n" }

// A | stands for the end of a line.
pub fn sheet_of(lines: Str) -> Text { lines.replace("|", "\n") }

// Each student has one mark, out of 100.
pub fn one_essay(marks: [(Text, Mark)] = [("Ada", :ungraded), ("Bo", :ungraded)]) -> Book {
  class_of(
    [Category { name: "Work", weight: 1 }],
    [Assignment { name: "Essay", category: 0, possible: 100 }],
    marks.map(((name, mark)) => (name, [mark])),
  )
}

pub const two_tests_marks: List<List<Mark>> = [
  [:on_time(45), :on_time(90)],
  [:on_time(60), :on_time(70)],
  [:on_time(80), :on_time(85)],
]

// Ada, Ben and Cy have those marks, with no drops or penalties.
pub fn two_tests() -> Book {
  class_of(
    [Category { name: "Tests", weight: 1 }],
    List.filled_by(2, at => Assignment { name: "Test {at + 1}", category: 0, possible: 100 }),
    [("Ada", two_tests_marks[0]), ("Ben", two_tests_marks[1]), ("Cy", two_tests_marks[2])],
  )
}

// Returns those marks, with the first of Test 1's replaced by these.
pub fn with_first_marks(marks: [Mark]) -> List<List<Mark>> {
  var rows = copy two_tests_marks
  for row, mark in marks { rows[row][0] = mark }
  rows
}

const homework_and_tests: List<Category> = [
  Category { name: "Homework", weight: 40, drops: 1, late_penalty: 10 },
  Category { name: "Tests", weight: 60 },
]

const first_unit: List<Assignment> = [
  Assignment { name: "HW 1", category: 0, possible: 10 },
  Assignment { name: "HW 2", category: 0, possible: 10 },
  Assignment { name: "HW 3", category: 0, possible: 10 },
  Assignment { name: "Test 1", category: 1, possible: 50 },
]

// Every kind of mark, and names that a sheet has to quote.
pub fn every_mark() -> Book {
  class_of(homework_and_tests, first_unit, [
    ("Ben", [:ungraded, :ungraded, :ungraded, :ungraded]),
    ("Ito, Haruki", [:on_time(8), :missing, :late(9), :on_time(41)]),
    ("Núñez, Ana", [:excused, :on_time(9.5), :late(none), :ungraded]),
  ])
}

pub const every_mark_sheet =
  "\u{feff}Student,Homework: HW 1 /10,Homework: HW 2 /10,Homework: HW 3 /10,Tests: Test 1 /50,"
    + "Grade,Letter\r\n"
    + "Ben,,,,,,\r\n"
    + "\"Ito, Haruki\",8,M,9L,41,81.40%,B\r\n"
    + "\"Núñez, Ana\",EX,9.5,L,,95.00%,A\r\n"

// Enough scores for class averages to go on the slips, except that HW 3 has none.
pub fn many_scores() -> Book {
  class_of(homework_and_tests, first_unit, [
    ("Ada", [:on_time(8), :on_time(10), :ungraded, :on_time(45)]),
    ("Ben", [:missing, :on_time(7), :ungraded, :on_time(38)]),
    ("Cleo", [:late(9), :on_time(6), :excused, :on_time(52)]),
    ("Dev", [:excused, :on_time(9.5), :ungraded, :on_time(41)]),
    ("Eli", [:on_time(7), :on_time(8), :late(none), :ungraded]),
    ("Fay", [:on_time(10), :on_time(5), :ungraded, :on_time(30)]),
    ("Gus", [:on_time(6), :on_time(9), :ungraded, :on_time(44)]),
    ("Hal", [:on_time(9), :on_time(7.5), :ungraded, :on_time(36)]),
  ])
}

// Ada's marks get each of a slip's notes, and Bo has none.
pub fn only_ada_graded() -> Book {
  sheets = List.filled_by(4, at => Assignment { name: "Sheet {at + 1}", category: 0, possible: 10 })
  class_of(
    homework_and_tests,
    sheets + [Assignment { name: "Final", category: 1, possible: 100 }],
    [
      ("Ada", [:on_time(9.5), :missing, :late(8), :excused, :ungraded]),
      ("Bo", List.filled(5, Mark.ungraded)),
    ],
  )
}
