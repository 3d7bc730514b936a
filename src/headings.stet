// The headings of a sheet's columns: how they're written, and what each one names.
import unicode
import ./book { Assignment, AssignmentKey, Book, Name }
import ./invalid { Invalid }
import ./marks { Number, Possible, number_text, read_number }
import ./names { NameKey }

// Returns the exported form, as in "Homework: HW 1 /10".
pub fn heading_for(book: Book, assignment: Assignment) -> Text {
  category = book.categories[assignment.category].name
  rest = ": {assignment.name} /{number_text(assignment.possible)}"

  // "Tests : Oral: Unit 1" can't be taken for Unit 1 in a category named "Tests: Oral".
  var start = copy category
  while readings(book, start + rest).last() is some(longest)
      and not NameKey.of(category).matches(book.categories[longest.key.category].name) {
    start.push(' ')
  }

  start + rest
}

// The assignment of a column of marks is one of the book's, or one to add to it.
pub type Column = student | marks(Assignment) | ignored | skipped(label: Text)

// Returns what each column holds, up to the last heading. Exactly one has the students' names.
pub fn read_headings(book: Book, headings: [Text]) -> List<Column> {
  student = NameKey.of("Student")
  if headings.count(heading => student.matches(heading)) != 1 {
    fail Invalid {
      message: "There has to be exactly one Student column, with commas between the headings.",
    }
  }

  last = headings.find_last_where(heading => not unicode.trim(heading).is_empty())
    else panic("one says Student")
  var columns = List<Column>(), named = Set<AssignmentKey>()
  for at, heading in headings[..last + 1] {
    column = column_for(book, unicode.trim(heading), at)
    if column is :marks(assignment) and not named.add(assignment.key()) {
      fail Invalid { message: "Two headings name {heading_for(book, assignment)}." }
    }

    columns.push(column)
  }

  columns
}

fn column_for(book: Book, heading: Str, at: Size) -> Column {
  key = NameKey.of(heading)
  if key.matches("Student") { return :student }
  if key.matches("Grade") or key.matches("Letter") { return :ignored }
  if key.matches("") { return :skipped("number {at + 1}, which has no heading") }
  if assignment_for(book, heading) is some(found) { :marks(found) } else { :skipped(heading) }
}

fn assignment_for(book: Book, heading: Str) -> Assignment? {
  (key, forms) = (NameKey.of(heading), readings(book, heading))
  fits = book.assignments.filter(
    assignment => key.matches(assignment.name)
      or forms.any(form => form.key.matches(assignment) and form.possible == assignment.possible)
  )
  if fits.size > 1 {
    fail Invalid { message: "\"{heading}\" fits several assignments." }
  }

  if fits.first() is some(only) { return only }

  if book.assignments.first_where(each => forms.any(form => form.key.matches(each)))
      is some(known) {
    fail Invalid {
      message: "{known.name} is out of {number_text(known.possible)}, but its heading is \"{heading}\".",
    }
  }

  Reading { key: AssignmentKey { category, .. }, name, possible } = try forms.last()
  Assignment { name, category, possible: try Possible.of(possible) }
}

// One way to take a heading in the exported form apart.
data Reading { key: AssignmentKey, name: Name, possible: Number }

// A name can have a colon in it, so there may be several. The longest category's comes last.
fn readings(book: Book, heading: Str) -> List<Reading> {
  (before, some(points)) = heading.cut_last('/') else return []
  names = before.strip_suffix(" ") else return []
  possible = read_number(points) else return []
  var found = List<Reading>()
  for at in 0..names.size {
    if not names.bytes[at..].starts_with(": ") { continue }
    category_key = NameKey.of(names[..at])
    name = Name.of(unicode.trim(names[at + 1..])) else continue
    for category, each in book.categories {
      if category_key.matches(each.name) {
        found.push(Reading { key: AssignmentKey.of(category, name), name, possible })
      }
    }
  }

  found
}
