// What importing a sheet would do. It's worked out once, so what's shown is what's then imported.
import ./book { Assignment, Book, Name }
import ./headings { heading_for }
import ./marks { Mark, number_text }
import ./names { NameKey }
import ./sheet_reader { Sheet }
import ./wording { mark_text }

// A place in the book as it is after the import.
data Cell { row: Size, column: Size }

pub type Preview {
  // The book with its new students and assignments, but none of the sheet's marks.
  before: Book,
  pub readonly after: Book,
  new_students: List<Name>,
  new_assignments: List<Assignment>,
  skipped: List<Text>,
  filled: Size,
  replaced: List<Cell>,
  extra_credit: List<Cell>,
}
  claim have_same_layout(@before, @after)
  claim @filled == filled_count(@before, @after, @before.students.size)
  claim lists_replaced(@before, @after, @replaced, Cell { row: @before.students.size, column: 0 })

// Whether only their marks can differ.
spec fn have_same_layout(a: Book, b: Book) -> Bool {
  a.categories == b.categories
    and a.assignments == b.assignments
    and a.scale == b.scale
    and a.students.size == b.students.size
    and every row, student in a.students { student.name == b.students[row].name }
}

spec fn mark_at(book: Book, row: Int, column: Int) -> Mark? {
  (try book.students.get(row)).marks.get(column)
}

spec fn is_filled(before: Book, after: Book, row: Int, column: Int) -> Bool {
  mark_at(before, row, column) == Mark.ungraded and mark_at(after, row, column) != Mark.ungraded
}

spec fn is_replaced(before: Book, after: Book, row: Int, column: Int) -> Bool {
  mark_at(before, row, column) != mark_at(after, row, column)
    and not is_filled(before, after, row, column)
}

spec fn filled_in_row(before: Book, after: Book, row: Int, columns: Int) -> Int {
  range_list(0, columns).count(column => is_filled(before, after, row, column))
}

spec fn filled_count(before: Book, after: Book, rows: Int) -> Int {
  range_list(0, rows).sum(row => filled_in_row(before, after, row, before.assignments.size))
}

// Whether `cells` has each replaced mark that comes before `end`, once, and nothing else.
spec fn lists_replaced(before: Book, after: Book, cells: [Cell], end: Cell) -> Bool {
  (every cell in cells {
    cell.is_before(end) and is_replaced(before, after, cell.row, cell.column)
  })
    and (every later in 0..cells.size {
      every earlier in 0..later { cells[earlier].is_before(cells[later]) }
    })
    and every cell: Cell {
      if cell.is_before(end) and is_replaced(before, after, cell.row, cell.column) {
        cells.has(cell)
      }
    }
}

spec fn Cell.is_before(self, other: Cell) -> Bool {
  @row < other.row or (@row == other.row and @column < other.column)
}

// The sheet has to have been read for this book.
pub fn Preview.of(book: Book, sheet: Sheet) -> Preview {
  claim result.after.students.size == book.students.size + result.new_students.size
  claim result.after.assignments.size == book.assignments.size + result.new_assignments.size
  claim result.after.categories == book.categories and result.after.scale == book.scale

  known = book.rows_by_name()
  new_students = sheet.rows.map(row => row.name).filter(name => not known.has(NameKey.of(name)))
  new_assignments = sheet.assignments.filter(assignment => not book.assignments.has(assignment))
  before = extended(book, new_students, new_assignments)

  var after = copy before
  extra_credit = enter_marks(edit after, sheet)
  (filled, replaced) = differences(before, after)
  Preview {
    before,
    after,
    new_students,
    new_assignments,
    skipped: sheet.skipped,
    filled,
    replaced,
    extra_credit,
  }
}

fn extended(book: Book, students: [Name], assignments: [Assignment]) -> Book {
  claim result.students.size == book.students.size + students.size
  claim result.assignments.size == book.assignments.size + assignments.size
  claim result.categories == book.categories and result.scale == book.scale

  var larger = copy book
  {
    // Assignments are first, since each one copies every student's marks.
    for assignment in assignments { _ = larger.add_assignment(assignment) }
    for name in students { _ = larger.add_student(name) }
  } catch _ {
    panic("a sheet's new names aren't in the book, and don't repeat")
  }

  larger
}

// Returns the cells for which the sheet has more points than are possible.
fn enter_marks(edit book: Book, sheet: Sheet) -> List<Cell> {
  claim have_same_layout(old book, book)

  rows = book.rows_by_name()
  columns = sheet.assignments.map(each => book.assignments.find(each) else panic("it was added"))
  var extra_credit = List<Cell>()
  for line in sheet.rows {
    some([row]) = rows.get(NameKey.of(line.name)) else panic("the student is there, just once")
    for at, entry in line.entries {
      column = columns[at]
      book.set_mark(row, column, entry.applied_to(book.students[row].marks[column]))
      if entry is :points(points) | :late_points(points)
          and points > sheet.assignments[at].possible {
        extra_credit.push(Cell { row, column })
      }
    }
  }

  extra_credit
}

// Returns how many marks were filled, and which were replaced.
fn differences(before: Book, after: Book) -> (Size, List<Cell>) {
  proved require have_same_layout(before, after)

  claim result.0 == filled_count(before, after, before.students.size)
  claim lists_replaced(before, after, result.1, Cell { row: before.students.size, column: 0 })

  var filled = 0, replaced = List<Cell>()
  for row, student in before.students {
    invariant filled == filled_count(before, after, row)

    for column, mark in student.marks {
      invariant filled
        == filled_count(before, after, row) + filled_in_row(before, after, row, column)
      invariant lists_replaced(before, after, replaced, Cell { row, column })

      if mark == after.students[row].marks[column] { continue }
      if mark is :ungraded { filled += 1 } else { replaced.push(Cell { row, column }) }
    }
  }

  (filled, replaced)
}

pub fn Preview.changes_nothing(self) -> Bool {
  @new_students.is_empty() and @new_assignments.is_empty() and @filled == 0 and @replaced.is_empty()
}

pub fn Preview.summary(self) -> Text {
  if @changes_nothing() { return "Nothing to import" }
  "New students {@new_students.size}, new assignments {@new_assignments.size}, "
    + "marks filled {@filled}, marks replaced {@replaced.size}"
}

// The lines below the summary come in this order.
type Section = new_students | new_assignments | skipped | replaced | extra_credit

fn Preview.size_of(self, section: Section) -> Size {
  match section {
    :new_students => @new_students.size
    :new_assignments => @new_assignments.size
    :skipped => @skipped.size
    :replaced => @replaced.size
    :extra_credit => if @changes_nothing() { 0 } else { @extra_credit.size }
  }
}

// This doesn't count the summary.
pub fn Preview.line_count(self) -> Size { Section.all.sum(section => @size_of(section)) }

// There can be a million lines, so each is only put into words when it's on the screen.
pub fn Preview.line(self, position: Size) -> Text {
  require position < @line_count()

  var at = position
  for section in Section.all {
    if at < @size_of(section) { return @line_in(section, at) }
    at -= @size_of(section)
  }

  panic("every line is in a section")
}

fn Preview.line_in(self, section: Section, at: Size) -> Text {
  match section {
    :new_students => "New student: {@new_students[at]}"
    :new_assignments => "New assignment: {heading_for(@after, @new_assignments[at])}"
    :skipped => "Skipped column: {@skipped[at]}"
    :replaced => {
      cell = @replaced[at]
      change = "{mark_text(cell.mark(@before))} → {mark_text(cell.mark(@after))}"
      "Replaced: {cell.name(@after)}: {change}"
    }
    :extra_credit => {
      cell = @extra_credit[at]
      possible = number_text(@after.assignments[cell.column].possible)
      "Extra credit: {cell.name(@after)}: {mark_text(cell.mark(@after))} of {possible}"
    }
  }
}

fn Cell.mark(self, book: Book) -> Mark { book.students[@row].marks[@column] }

// Two categories can each have an assignment of one name.
fn Cell.name(self, book: Book) -> Text {
  assignment = book.assignments[@column]
  "{book.students[@row].name} · {assignment.name} ({book.categories[assignment.category].name})"
}
