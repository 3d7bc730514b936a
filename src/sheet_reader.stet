// Reads a sheet that's to be imported, and refuses the whole of it if any part is faulty.
import csv
import system
import unicode
import ./book { Assignment, Book, Name }
import ./headings { Column, read_headings }
import ./invalid { Invalid }
import ./marks { Mark, Points, read_points }
import ./names { NameKey }

// What a cell says about a mark.
pub type Entry = empty | points(Points) | late_points(Points) | late | missing | excused

// Returns the mark that takes the place of `mark`.
pub fn Entry.applied_to(self, mark: Mark) -> Mark {
  claim if self is :empty { result == mark }
  claim if self is :points(points) {
    result.points() == points and (result is :late(_)) == (mark is :late(_))
  }

  claim if self is :late { result is :late(_) and result.points() == mark.points() }

  // No sheet can wipe a mark back to ungraded.
  claim if result is :ungraded { mark is :ungraded }

  match self {
    :empty => mark
    :points(points) => mark.with_points(points)
    :late_points(points) => :late(points)
    :late => :late(mark.points())
    :missing => :missing
    :excused => :excused
  }
}

// `entries` has one for each of the sheet's assignments, in the same order.
pub data Row { name: Name, entries: List<Entry> }

// No student or assignment is here twice. `skipped` names the columns that mean nothing.
pub data Sheet { assignments: List<Assignment>, rows: List<Row>, skipped: List<Text> }

// Fails with the reason, which begins with the number of the first faulty row.
pub fn read_sheet(book: Book, bytes: [u8]) -> Sheet {
  roster = book.rows_by_name()
  var columns = List<Column>(), rows = List<Row>(), seen = Set<NameKey>()
  each_row(bytes, cells => {
    if columns.is_empty() {
      columns = read_headings(book, cells.map(cell => csv.unescape_formula(cell)))
      return
    }

    row = read_row(columns, cells)
    key = NameKey.of(row.name)
    if not seen.add(key) {
      fail Invalid { message: "{row.name} has an earlier row too." }
    }

    if roster.get(key) is some(namesakes) and namesakes.size > 1 {
      fail Invalid { message: "The class has several students named {row.name}." }
    }

    rows.push(row)
  })

  if columns.is_empty() {
    fail Invalid { message: "The sheet is empty, so it has no Student column." }
  }

  var sheet = Sheet { assignments: [], rows, skipped: [] }
  for column in columns {
    match column {
      :marks(assignment) => sheet.assignments.push(assignment)
      :skipped(label) => sheet.skipped.push(label)
      :student | :ignored => {}
    }
  }

  sheet
}

// Passes on the cells of each row that isn't empty, and adds the row's number to any failure.
fn each_row(bytes: [u8], read: fn([Text]) fails Invalid) {
  var reader = csv.line_reader(','), number = 0, start = 0
  reader.max_row_bytes = system.no_limit
  while start < bytes.size or reader.is_mid_row() {
    // A spreadsheet numbers its empty rows, but not the lines inside a cell.
    if not reader.is_mid_row() { number += 1 }
    end = if bytes[start..].find('\n') is some(at) { start + at + 1 } else { bytes.size }
    outcome = if start < end { reader.add_line(bytes[start..end]) } else { reader.end() }
    start = end
    match outcome {
      :need_input => {}
      :row => if has_something(reader.row) {
        read(reader.row) catch e { fail Invalid { message: "Row {number}: {e.message}" } }
      }
      :invalid(kind) => fail Invalid {
        message: "Row {number}: This isn't UTF-8 CSV, since {kind.message()}.",
      }
    }
  }
}

fn has_something(cells: [Text]) -> Bool { cells.any(cell => not unicode.trim(cell).is_empty()) }

fn read_row(columns: [Column], cells: [Text]) -> Row {
  if cells.size > columns.size and has_something(cells[columns.size..]) {
    fail Invalid { message: "There's something beyond the last heading." }
  }

  var name: Name? = none, entries = List<Entry>()
  for at, column in columns {
    cell = unicode.trim(cells.get(at) else "")
    match column {
      :student => name = Name.of(csv.unescape_formula(cell))
      :marks(assignment) => entries.push(read_entry(cell) else fail not_a_mark(cell, assignment))
      :ignored | :skipped(_) => {}
    }
  }

  Row {
    name: name else fail Invalid { message: "It needs a student's name, on one line." },
    entries,
  }
}

fn read_entry(cell: Str) -> Entry? {
  text = cell.lower_ascii()
  match text {
    "" => :empty
    "l" => :late
    "m" => :missing
    "ex" => :excused
    else => if text.strip_suffix("l") is some(number) {
      :late_points(try read_points(number))
    } else {
      :points(try read_points(text))
    }
  }
}

fn not_a_mark(cell: Str, assignment: Assignment) -> Invalid {
  Invalid {
    message: "\"{unicode.truncate(cell, 30)}\" under {assignment.name} isn't a mark. "
      + "Use 9.5, 9.5L, L, M or EX, with 0 to 1000000 points and two decimals at most.",
  }
}
