import ./algebra { algebra, algebra_sheet }
import ./forms
import ./sheet_reader { read_sheet }
import ./sheet_writer { sheet_text }

// A | stands for the end of a line.
fn preview_of(lines: Str, book: Book = algebra()) -> Preview {
  Preview.of(book, read_sheet(book, lines.replace("|", "\n")))
}

fn lines_of(preview: Preview) -> List<Text> {
  [preview.summary()] + List.filled_by(preview.line_count(), at => preview.line(at))
}

fn without_anyone(book: Book) -> Book {
  var empty = Book.new()
  for category in book.categories { empty.add_category(category) }
  empty
}

test "a preview names what's new, skipped, replaced or extra credit" {
  preview = preview_of(
    "ID,test 1,Student,HW 3|17,45,\"NÚÑEZ, ANA\",8|12, 44 ,\"Ito, Haruki\"||31,52,Cleo,m"
  )
  expect lines_of(preview) == [
    "New students 1, new assignments 0, marks filled 3, marks replaced 2",
    "New student: Cleo",
    "Skipped column: ID",
    "Replaced: Ito, Haruki · Test 1 (Tests): 41 → 44",
    "Replaced: Núñez, Ana · HW 3 (Homework): L → 8L",
    "Extra credit: Cleo · Test 1 (Tests): 52 of 50",
  ]
  expect sheet_text(preview.after).lines()[1..] == [
    "Ben,,,,,,",
    "Cleo,,,M,52,62.40%,D",
    "\"Ito, Haruki\",8,M,9L,44,85.00%,B",
    "\"Núñez, Ana\",EX,9.5,8L,45,92.00%,A",
  ]
}

test "headings alone lay out a term, and the marks stay under their assignments" {
  preview = preview_of("Student,Tests: Final /100,Homework: HW 4 /10,Labs: Lab 1 /20")
  expect lines_of(preview) == [
    "New students 0, new assignments 2, marks filled 0, marks replaced 0",
    "New assignment: Tests: Final /100",
    "New assignment: Homework: HW 4 /10",
    "Skipped column: Labs: Lab 1 /20",
  ]
  expect preview.after.assignments.map(assignment => assignment.name)
    == ["HW 1", "HW 2", "HW 3", "HW 4", "Test 1", "Final"]
  expect preview.after.students[1].marks
    == [:on_time(8), :missing, :late(9), :ungraded, :on_time(41), :ungraded]
}

test "the exported form picks one of two assignments that share a name" {
  var book = algebra()
  for category in 0..2 {
    _ = book.add_assignment(Assignment { name: "Review", category, possible: 20 })
  }

  expect preview_of("Student,Review|Ben,15", book) fails forms.Invalid { message }
    and message.starts_with("Row 1:")
  preview = preview_of("Student,Tests: Review /20|Ben,15", book)
  expect lines_of(preview)
    == ["New students 0, new assignments 0, marks filled 1, marks replaced 0"]
  expect sheet_text(preview.after).lines()[1] == "Ben,,,,,,15,75.00%,C"
}

test "a name that's only nearly a student's is a new student" {
  expect preview_of("Student|Haruki Ito|\"Nunez, Ana\"|\"Ito,Haruki\"| BEN ").new_students
    == ["Haruki Ito", "Nunez, Ana", "Ito,Haruki"]
}

test "a sheet that changes nothing only has its skipped columns named" {
  book = preview_of("Student,HW 1|Ben,11").after
  expect lines_of(preview_of("Student,ID,HW 1|Ben,3,11", book))
    == ["Nothing to import", "Skipped column: ID"]
  expect lines_of(preview_of(algebra_sheet)) == ["Nothing to import"]
}

test "an exported sheet fills an empty class with the same categories" {
  preview = preview_of(algebra_sheet, without_anyone(algebra()))
  expect preview.summary() == "New students 3, new assignments 4, marks filled 7, marks replaced 0"
  expect sheet_text(preview.after) == algebra_sheet
}
