// The headings of a sheet's columns: how they're written, and what each one names.
import unicode { name_key }
import ./book { Assignment, Book, Name }
import ./invalid { Invalid }
import ./marks { Number, Possible, number_text, read_number }

// Returns the exported form, as in "Homework: HW 1 /10".
pub fn heading_for(book: Book, assignment: Assignment) -> Text {
  category = book.categories[assignment.category].name
  rest = ": {assignment.name} /{number_text(assignment.possible)}"

  // "Tests : Oral: Unit 1" can't be taken for Unit 1 in a category named "Tests: Oral".
  var start = copy category
  while readings(book, start + rest).last() is some(longest)
      and name_key(book.categories[longest.category].name) != name_key(category) {
    start.push(' ')
  }

  start + rest
}

// The assignment of a column of marks is one of the book's, or one to add to it.
pub type Column = student | marks(Assignment) | ignored | skipped(label: Text)

// Returns what each column holds, up to the last heading. Exactly one has the students' names.
pub fn read_headings(book: Book, headings: [Text]) -> List<Column> {
  if headings.count(heading => name_key(heading) == "student") != 1 {
    fail Invalid {
      message: "There has to be exactly one Student column, with commas between the headings.",
    }
  }

  last = headings.find_last_where(heading => not unicode.trim(heading).is_empty())
    else panic("one says Student")
  var columns = List<Column>(), named = Set<(Size, Text)>()
  for at, heading in headings[..last + 1] {
    column = column_for(book, unicode.trim(heading), at)
    if column is :marks(assignment)
        and not named.add((assignment.category, name_key(assignment.name))) {
      fail Invalid { message: "Two headings name {heading_for(book, assignment)}." }
    }

    columns.push(column)
  }

  columns
}

fn column_for(book: Book, heading: Str, at: Size) -> Column {
  match name_key(heading) {
    "student" => :student
    "grade" | "letter" => :ignored
    "" => :skipped("number {at + 1}, which has no heading")
    else => if assignment_for(book, heading) is some(found) {
      :marks(found)
    } else {
      :skipped(heading)
    }
  }
}

fn assignment_for(book: Book, heading: Str) -> Assignment? {
  (key, forms) = (name_key(heading), readings(book, heading))
  fits = book.assignments.filter(
    assignment => name_key(assignment.name) == key
      or forms.any(form => form.names(assignment) and form.possible == assignment.possible)
  )
  if fits.size > 1 {
    fail Invalid { message: "\"{heading}\" fits several assignments." }
  }

  if fits.first() is some(only) { return only }

  if book.assignments.first_where(each => forms.any(form => form.names(each))) is some(known) {
    fail Invalid {
      message: "{known.name} is out of {number_text(known.possible)}, but its heading is \"{heading}\".",
    }
  }

  Reading { category, name, possible } = try forms.last()
  Assignment { name, category, possible: try Possible.of(possible) }
}

// One way to take a heading in the exported form apart.
data Reading { category: Size, name: Name, possible: Number }

fn Reading.names(self, assignment: Assignment) -> Bool {
  @category == assignment.category and name_key(@name) == name_key(assignment.name)
}

// A name can have a colon in it, so there may be several. The longest category's comes last.
fn readings(book: Book, heading: Str) -> List<Reading> {
  (before, some(points)) = heading.cut_last('/') else return []
  names = before.strip_suffix(" ") else return []
  possible = read_number(points) else return []
  var found = List<Reading>()
  for at in 0..names.size {
    if not names.bytes[at..].starts_with(": ") { continue }
    key = name_key(names[..at])
    name = Name.of(unicode.trim(names[at + 1..])) else continue
    for category, each in book.categories {
      if name_key(each.name) == key { found.push(Reading { category, name, possible }) }
    }
  }

  found
}
