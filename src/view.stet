// The whole screen: the grid, the lines around it and any dialog.
import extra/term_ui as ui
import extra/tui { Style }
import ./app { App, Notice }
import ./book { Book }
import ./class_average { class_average_for }
import ./dialogs
import ./grid
import ./keys
import ./standing { standing_for }
import ./wording { category_average_phrase, mark_notes, outlook_sentence, points_phrase }

// This runs several times for each key, so the state only changes inside a handler.
pub fn show(edit app: App) {
  // Quitting takes a pass of its own, so that a last change that can't be saved can call it off.
  if app.is_quitting { ui.quit() }

  top_line(app)
  ui.canvas((edit frame) => grid.draw(edit frame, edit app))
  ui.separator()
  ui.column(padding: (1, 0), () => {
    for line in detail_lines(app) { ui.label(line) }
    dialogs.notice_line(
      if app.dialog is none { app.notice else first_step(app.book) } else { none }
    )
    ui.label(keys.hints, style: Style { dim: true })
  })

  if app.dialog is none { keys.listen(edit app) } else { dialogs.show(edit app) }
}

// The class's name gets the room that's left by the average of the assignment at the cursor.
fn top_line(app: App) {
  average = if app.mark() is none { none } else { class_average_for(app.book, app.column) }
  ending = average.map(found => " Class average {found.mean.percent_text()}") else ""
  style = Style { reverse: true, bold: true }
  ui.with_size(height: :fixed(1), (columns, _) => ui.row(() => {
    ui.label(" {app.class_name}", style: style, width: :fixed(max(columns - ending.size, 0)))
    ui.label(ending, style: style, width: :fixed(min(ending.size, columns)))
  }))
}

// Spells out the cell at the cursor, the student's average in each category and their outlook.
fn detail_lines(app: App) -> List<Text> {
  mark = app.mark() else return ["", "", ""]
  book = app.book
  student = book.students[app.row]
  assignment = book.assignments[app.column]
  standing = standing_for(book, student.marks)
  notes = mark_notes(mark, book.categories[assignment.category], standing.dropped.has(app.column))
  averages = List.filled_by(
    book.categories.size,
    at => "{book.categories[at].name} {category_average_phrase(standing.categories[at].total)}",
  )
  [
    "{student.name} · {assignment.name}: {points_phrase(mark, assignment)}  {notes}",
    averages.join(" · "),
    standing.overall.map(overall => outlook_sentence(overall.outlook)) else "",
  ]
}

// Says what a new book needs next.
fn first_step(book: Book) -> Notice? {
  if book.students.is_empty() { return :info("Press s to add your students.") }
  if book.categories.is_empty() { return :info("Press c to add a category, such as Homework.") }
  if book.assignments.is_empty() { return :info("Press a to add an assignment.") }
  none
}
