import random
import unicode
import ./book { Category }
import ./invalid { Invalid }
import ./marks { Number, Possible }
import ./samples { every_mark, every_mark_sheet, sheet_of }
import ./sheet_reader { read_sheet }
import ./sheet_writer { sheet_text }

fn preview_of(lines: Str, book: Book = every_mark()) -> Preview {
  Preview.of(book, read_sheet(book, sheet_of(lines)))
}

pub fn lines_of(preview: Preview) -> List<Text> {
  [preview.summary()] + List.filled_by(preview.line_count(), at => preview.line(at))
}

fn without_anyone(book: Book) -> Book {
  var empty = Book.new()
  for category in book.categories { empty.add_category(category) }
  empty
}

test "a preview names what's new, skipped, replaced or extra credit" {
  preview = preview_of(
    "ID,test 1,Student,HW 3|17,45,\"NÚÑEZ, ANA\",8|12, 44 ,\"Ito, Haruki\"||31,52,Cleo,m"
  )
  expect lines_of(preview) == [
    "New students 1, new assignments 0, marks filled 3, marks replaced 2",
    "New student: Cleo",
    "Skipped column: ID",
    "Replaced: Ito, Haruki · Test 1 (Tests): 41 → 44",
    "Replaced: Núñez, Ana · HW 3 (Homework): L → 8L",
    "Extra credit: Cleo · Test 1 (Tests): 52 of 50",
  ]
  expect sheet_text(preview.after).lines()[1..] == [
    "Ben,,,,,,",
    "Cleo,,,M,52,62.40%,D",
    "\"Ito, Haruki\",8,M,9L,44,85.00%,B",
    "\"Núñez, Ana\",EX,9.5,8L,45,92.00%,A",
  ]
}

test "headings alone lay out a term, and the marks stay under their assignments" {
  preview = preview_of("Student,Tests: Final /100,Homework: HW 4 /10,Labs: Lab 1 /20")
  expect lines_of(preview) == [
    "New students 0, new assignments 2, marks filled 0, marks replaced 0",
    "New assignment: Tests: Final /100",
    "New assignment: Homework: HW 4 /10",
    "Skipped column: Labs: Lab 1 /20",
  ]
  expect preview.after.assignments.map(assignment => assignment.name)
    == ["HW 1", "HW 2", "HW 3", "HW 4", "Test 1", "Final"]
  expect preview.after.students[1].marks
    == [:on_time(8), :missing, :late(9), :ungraded, :on_time(41), :ungraded]
}

test "the exported form picks one of two assignments that share a name" {
  var book = every_mark()
  for category in 0..2 {
    _ = book.add_assignment(Assignment { name: "Review", category, possible: 20 })
  }

  expect preview_of("Student,Review|Ben,15", book) fails Invalid { message }
    and message.starts_with("Row 1:")
  preview = preview_of("Student,Tests: Review /20|Ben,15", book)
  expect lines_of(preview)
    == ["New students 0, new assignments 0, marks filled 1, marks replaced 0"]
  expect sheet_text(preview.after).lines()[1] == "Ben,,,,,,15,75.00%,C"
}

test "a name that's only nearly a student's is a new student" {
  expect preview_of("Student|Haruki Ito|\"Nunez, Ana\"|\"Ito,Haruki\"| BEN ").new_students
    == ["Haruki Ito", "Nunez, Ana", "Ito,Haruki"]
}

test "a sheet that changes nothing only has its skipped columns named" {
  book = preview_of("Student,HW 1|Ben,11").after
  expect lines_of(preview_of("Student,ID,HW 1|Ben,3,11", book))
    == ["Nothing to import", "Skipped column: ID"]
  expect lines_of(preview_of(every_mark_sheet)) == ["Nothing to import"]
}

test "an exported sheet fills an empty class with the same categories" {
  preview = preview_of(every_mark_sheet, without_anyone(every_mark()))
  expect preview.summary() == "New students 3, new assignments 4, marks filled 7, marks replaced 0"
  expect sheet_text(preview.after) == every_mark_sheet
}

// These pieces mean something in CSV, in a heading or in a formula.
const name_pieces = [
  "a",
  "a",
  "É",
  "界",
  "7",
  " ",
  ":",
  ": ",
  ": ",
  "/",
  " /",
  " /5",
  ",",
  ";",
  "\"",
  "'",
  "=",
  "-",
  "@",
  "Student",
  "Grade",
  "\u{feff}",
  "\u{a0}",
]

// It's trimmed, as a name that's typed into a form is.
fn odd_name(edit rng: random.Rng) -> Name {
  pieces = List.filled_by(1 + rng.below(4), _ => name_pieces[rng.below(name_pieces.size)])
  Name.of(unicode.trim(pieces.join(""))) else "a"
}

fn odd_book(edit rng: random.Rng, marks: [Mark], possible: Possible) -> Book {
  var book = Book.new()
  for _ in 0..6 {
    // A name that's taken is left out.
    {
      book.add_category(Category { name: odd_name(edit rng), weight: 1, drops: 1 })
      category = rng.below(book.categories.size)
      _ = book.add_assignment(Assignment { name: odd_name(edit rng), category, possible })
      _ = book.add_student(odd_name(edit rng))
    } catch _ {}
  }

  for row in 0..book.students.size {
    for column in 0..book.assignments.size {
      book.set_mark(row, column, marks[rng.below(marks.size)])
    }
  }

  book
}

fn expect_round_trip(book: Book) {
  sheet = sheet_text(book)
  again = Preview.of(book, read_sheet(book, sheet))
  expect lines_of(again) == ["Nothing to import"] and again.after == book
  empty = without_anyone(book)
  expect Preview.of(empty, read_sheet(empty, sheet)).after == book
}

test "whatever the names, an export imports as no change, and rebuilds the class in an empty one" (
  seed: u64,
  marks: [Mark; 8],
  possible: Possible,
) {
  var rng = random.new(seed)
  for _ in 0..20 { expect_round_trip(odd_book(edit rng, marks, possible)) }
}

test "any name at all comes back from an export" (category: Name, task: Name, student: Name) {
  var book = Book.new()
  book.add_category(Category { name: category, weight: 1 })
  name = Name.of(unicode.trim(task)) else "a"
  _ = book.add_assignment(Assignment { name, category: 0, possible: 1 })
  _ = book.add_student(Name.of(unicode.trim(student)) else "a")
  expect_round_trip(book)
}
