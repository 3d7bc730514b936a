// The whole screen: the grid, the lines around it and any dialog.
import extra/term_ui as ui
import extra/tui { Style }
import ./app { App }
import ./dialogs
import ./keys

// This runs several times for each key, so the state only changes inside a handler.
pub fn show(edit app: App) {
  ui.label(" Gradebook", style: Style { reverse: true, bold: true })
  for row, student in app.book.students {
    ui.label(" {student.name}", style: Style { reverse: row == app.row })
  }

  ui.spacer()
  ui.label(" s student  q quit", style: Style { dim: true })
  if app.dialog is none { keys.listen(edit app) } else { dialogs.show(edit app) }
}
