import json
import ./book { Category }
import ./samples { every_mark, file_text }

fn column_of(book: Book, heading: Text) -> Column { read_headings(book, ["Student", heading])[1] }

fn refusal(book: Book, headings: [Text]) -> Text {
  _ = read_headings(book, headings) catch e { return e.message }
  "it was accepted"
}

test "a heading names an assignment in the exported form or by its name, in any case" {
  heading = each("Homework: HW 2 /10", "HW 2", " hw 2\u{a0}", " HOMEWORK :  hw 2  / 10.0 ")
  expect column_of(every_mark(), heading) == :marks(every_mark().assignments[1])
}

test "a new name in one of the categories is a new assignment" {
  expect column_of(every_mark(), "tests:  Unit 1: A / B /12.5")
    == :marks(Assignment { name: "Unit 1: A / B", category: 1, possible: 12.5 })
  expect column_of(every_mark(), "Tests: HW 1 /10")
    == :marks(Assignment { name: "HW 1", category: 1, possible: 10 })
}

test "any other column is skipped, however near its heading is" {
  heading = each(
    "HW1",
    "Final",
    "Labs: Lab 1 /20",
    "Tests: Final",
    "Tests: Quiz 1/2",
    "Tests:Final /5",
    "Tests: Final /0",
    "Tests: Final /1000001",
    "Tests: Final /1.125",
    "Tests:  /5",
    "Tests: Two\nlines /5",
    "HW 1 /10",
  )
  expect column_of(every_mark(), heading) == :skipped(heading)
}

test "Grade and Letter are ignored, and the headings end at the last that isn't blank" {
  var book = every_mark()
  _ = book.add_assignment(Assignment { name: "Grade", category: 0, possible: 1 })
  expect read_headings(book, ["grade", "", " STUDENT ", "Letter", " ", ""])
    == [:ignored, :skipped("number 2, which has no heading"), :student, :ignored]
}

test "headings that leave any doubt are refused" {
  var book = every_mark()
  for category in 0..2 {
    _ = book.add_assignment(Assignment { name: "Review", category, possible: 20 })
  }

  expect refusal(book, ["Name", "HW 1"]).contains("exactly one Student column")
  expect refusal(book, ["Student", "student"]).contains("exactly one Student column")
  expect refusal(book, ["Student", "Review"]) == "\"Review\" fits several assignments."
  expect refusal(book, ["Student", each("Tests: Test 1 /100", "Tests: Test 1 /0")])
    .starts_with("Test 1 is out of 50")
  expect refusal(book, ["Student", "HW 1", "Homework: HW 1 /10"])
    == "Two headings name Homework: HW 1 /10."
  expect refusal(book, ["Student", "Tests: Final /9", "Tests: FINAL /8"])
    .starts_with("Two headings")
}

test "a heading keeps its category when one category's name begins with another's" {
  var book = Book.new()
  for name in ["Tests", "Tests: Oral"] { book.add_category(Category { name, weight: 1 }) }
  (category, name, heading) =
    each((0, "Oral: One", "Tests : Oral: One /5"), (1, "One", "Tests: Oral: One /5"))
  assignment = Assignment { name, category, possible: 5 }
  expect heading_for(book, assignment) == heading
  expect column_of(book, heading) == :marks(assignment)
}

test "an exported heading finds its assignment in a file where two categories share a name" {
  book = json.decode_saved<Book>(file_text(every_mark()).replace("Tests", "Homework"))
  assignment = book.assignments[each(0..4)]
  expect column_of(book, heading_for(book, assignment)) == :marks(assignment)
}

test "a heading that's one assignment's exported form and another's name is refused" {
  var book = every_mark()
  _ = book.add_assignment(Assignment { name: "Homework: HW 1 /10", category: 1, possible: 5 })
  expect refusal(book, ["Student", "Homework: HW 1 /10"]).ends_with("fits several assignments.")
}
