// Draws the grid, with a row for each student and a column for each assignment.
import unicode
import extra/tui { Color, Frame, Style }
import ./app { App }
import ./book { Book }
import ./marks { Mark, number_text }
import ./standing { Standing, standing_for }
import ./wording { mark_text, needed_average_text }

// The categories, the assignments' names and their points come before the first student.
const heading_rows = 3

const category_colors: [Color; 4] = [:cyan, :magenta, :green, :blue]
const bold = Style { bold: true }
const dim = Style { dim: true }

// Where an assignment's column is on the screen.
data Column { assignment: Size, left: Int, width: Int }

// Draws the part of the grid that has the cursor, and keeps the scroll position in `app`.
pub fn draw(edit frame: Frame, edit app: App) {
  room_for_rows = max(frame.rows - heading_rows, 1)
  app.top_row = scrolled_row(app.top_row, app.row, room_for_rows, app.book.students.size)
  end_row = min(app.top_row + room_for_rows, app.book.students.size)

  longest_name = app.book.students.map(student => unicode.display_width(student.name)).max() else 0
  name_width = max(min(longest_name, frame.columns / 6), 7)
  marks_left = name_width + 3
  standings =
    app.book.students[app.top_row..end_row].map(student => standing_for(app.book, student.marks))
  cursor_width = if app.book.assignments.is_empty() {
    0
  } else {
    column_width(app.book, app.column)
  }

  room_for_summary = frame.columns - marks_left - cursor_width - 1
  marks_right = draw_summary(edit frame, app, standings, room_for_summary) - 1
  columns = place_columns(edit app, marks_left, marks_right)

  frame.put(1, 1, "Student", bold)
  draw_headings(edit frame, app.book, columns)
  if columns.first() is some(first) and first.assignment > 0 {
    frame.put(marks_left - 1, 1, "‹", bold)
  }

  if columns.last() is some(last) and last.assignment < app.book.assignments.size - 1 {
    frame.put(marks_right, 1, "›", bold)
  }

  for row in app.top_row..end_row {
    line = heading_rows + row - app.top_row
    is_current = row == app.row
    name = cut_in_middle(app.book.students[row].name, name_width)
    name_style = Style { bold: is_current, reverse: is_current and columns.is_empty() }
    frame.put(1, line, unicode.pad_end(name, name_width), name_style)
    for column in columns {
      is_dropped = standings[row - app.top_row].dropped.has(column.assignment)
      draw_cell(edit frame, app, row, column, line, is_dropped)
    }
  }
}

// Draws each student's standing against the right edge, in at most `room` columns, and returns
// where that begins. On a narrow screen, the parts that don't fit are left out.
fn draw_summary(edit frame: Frame, app: App, standings: [Standing], room: Int) -> Int {
  var summary = summary_columns(app.book, standings, frame.columns)
  while not summary.is_empty() and summary.sum(column => column.width()) + 1 > room {
    _ = summary.pop()
  }

  if summary.is_empty() { return frame.columns }

  border = frame.columns - summary.sum(column => column.width()) - 1
  for line in 0..frame.rows { frame.put(border, line, "│", dim) }
  var left = border + 2
  for column in summary {
    frame.put(left, 1, column.title, bold)
    for at, cell in column.cells {
      frame.put(left, heading_rows + at, cell, Style { bold: app.top_row + at == app.row })
    }

    left += column.width()
  }

  border
}

data SummaryColumn { title: Text, cells: List<Text> }

// This includes a space on each side.
fn SummaryColumn.width(self) -> Int {
  max(@cells.map(cell => unicode.display_width(cell)).max() else 0, @title.size) + 2
}

fn summary_columns(book: Book, standings: [Standing], screen_width: Int) -> List<SummaryColumn> {
  var summary: List<SummaryColumn> = [
    SummaryColumn { title: "Grade", cells: standings.map(standing => grade_text(standing)) },
    SummaryColumn { title: "Needs", cells: standings.map(standing => outlook_text(standing)) },
  ]

  // A dropped score's own cell may be scrolled out of sight.
  if book.categories.any(category => category.drops > 0) {
    room = max(screen_width / 6, 8)
    cells = standings.map(standing => dropped_text(book, standing, room))
    summary.push(SummaryColumn { title: "Dropped", cells })
  }

  summary
}

fn grade_text(standing: Standing) -> Text {
  overall = standing.overall else return "–".pad_start(7)
  "{overall.grade.percent_text().pad_start(7)} {overall.letter.name}"
}

fn outlook_text(standing: Standing) -> Text {
  match standing.overall?.outlook else return "" {
    :at_top => "top letter"
    :no_work_left => "no work left"
    :needs(next, average) => "{needed_average_text(average).pad_start(6)} for {next.name}"
    :out_of_reach(next, _) => " >100% for {next.name}"
  }
}

// Names as many as there's room for, and counts the rest, as in "Quiz 2 +1".
fn dropped_text(book: Book, standing: Standing, room: Int) -> Text {
  names = standing.dropped.map(column => book.assignments[column].name)
  for shown in reverse 1..=names.size {
    listed = names[..shown].join(", ")
    rest = if shown < names.size { " +{names.size - shown}" } else { "" }
    if shown == 1 or unicode.display_width(listed) + rest.size <= room {
      return cut_in_middle(listed, room - rest.size) + rest
    }
  }

  ""
}

fn draw_cell(edit frame: Frame, app: App, row: Size, column: Column, line: Int, is_dropped: Bool) {
  is_current = row == app.row and column.assignment == app.column
  if is_current and not app.typed.is_empty() {
    typed = unicode.truncate_start(app.typed, column.width - 1) + " "
    frame.put(column.left, line, right_aligned(typed, column.width), Style { underline: true })
    frame.cursor = (column.left + column.width - 1, line)
    return
  }

  mark = app.book.students[row].marks[column.assignment]
  text = if is_dropped { "({cell_text(mark)})" } else { cell_text(mark) + " " }
  style = Style { ..if is_dropped { dim } else { mark_style(mark) }, reverse: is_current }
  frame.put(column.left, line, right_aligned(text, column.width), style)
}

// A dot stands for points that are still to come. This runs for a whole column at each key, so the
// two texts that have one aren't put together here.
table cell_text(mark: Mark) -> Text {
  :ungraded   => "·"
  :late(none) => "·L"
  else        => mark_text(mark)
}

table mark_style(mark: Mark) -> Style {
  :ungraded   => Style {}
  :on_time(_) => Style {}
  :late(_)    => Style { color: :yellow }
  :missing    => Style { color: :red, bold: true }
  :excused    => Style { color: :cyan }
}

// Returns the first row to show, moved as little as it takes to fill the screen and show the
// cursor.
fn scrolled_row(top: Size, cursor: Size, room: Int, count: Size) -> Size {
  max(min(min(top, cursor), count - room), max(cursor - room + 1, 0))
}

// Lays out the columns that fit between `left` and `right`, scrolled to include the cursor's.
fn place_columns(edit app: App, left: Int, right: Int) -> List<Column> {
  book = app.book
  if book.assignments.is_empty() { return [] }

  var first = app.column, used = column_width(book, first)
  while first > app.left_column {
    used += column_width(book, first - 1) + 1
    if left + used > right { break }
    first -= 1
  }

  app.left_column = first
  var columns = List<Column>(), next_left = left
  for assignment in first..book.assignments.size {
    width = column_width(book, assignment)
    if assignment > first and next_left + width > right { break }
    columns.push(Column { assignment, left: next_left, width })
    next_left += width + 1
  }

  columns
}

// A long name is cut, but a number never is. Each has room for the brackets of a dropped score.
fn column_width(book: Book, column: Size) -> Int {
  assignment = book.assignments[column]
  widest_mark = book.students.map(student => cell_text(student.marks[column]).char_count()).max()
  widest_number = max(widest_mark else 0, number_text(assignment.possible).size)
  max(unicode.display_width(assignment.name).clamp(5, 9), widest_number + 2)
}

fn draw_headings(edit frame: Frame, book: Book, columns: [Column]) {
  for group in columns.chunks_by(column => book.assignments[column.assignment].category) {
    position = book.assignments[group[0].assignment].category
    category = book.categories[position]
    color = category_colors[position % category_colors.size]
    last = group[group.size - 1]
    width = last.left + last.width - group[0].left
    title = unicode.truncate("{category.name} ×{number_text(category.weight)}", width)
    frame.put(group[0].left, 0, unicode.pad_end(title + " ", width, '─'), Style { color })

    for column in group {
      assignment = book.assignments[column.assignment]
      name = right_aligned(cut_in_middle(assignment.name, column.width), column.width)
      possible = right_aligned("/{number_text(assignment.possible)} ", column.width)
      frame.put(column.left, 1, name, Style { color, bold: true })
      frame.put(column.left, 2, possible, dim)
    }
  }
}

fn right_aligned(text: Str, width: Int) -> Text {
  unicode.pad_start(unicode.truncate(text, width), width)
}

// Names often differ only at the end, as Homework 1 and Homework 2 do. The end gets any odd column,
// including one that a wide character leaves at the start.
fn cut_in_middle(name: Str, width: Int) -> Text {
  if unicode.display_width(name) <= width { return name }
  start = unicode.truncate(name, (width - 1) / 2, ellipsis: "")
  start + unicode.truncate_start(name, width - unicode.display_width(start))
}
