// What each key does on the grid.
import extra/term_ui as ui
import extra/tui { Key }
import ./app { App }
import ./forms { CategoryForm, StudentForm }

const page_rows = 10

pub fn listen(edit app: App) {
  ui.on_event(event => {
    // Ctrl-C, Ctrl-L and Ctrl-Z are left to the library.
    :key(key, :plain) = event else return false
    press(edit app, key)
    true
  })
}

fn press(edit app: App, key: Key) {
  app.notice = none
  match key {
    :up => app.move_to(app.row - 1, app.column)
    :down | :enter => app.move_to(app.row + 1, app.column)
    :left => app.move_to(app.row, app.column - 1)
    :right | :tab => app.move_to(app.row, app.column + 1)
    :page_up => app.move_to(app.row - page_rows, app.column)
    :page_down => app.move_to(app.row + page_rows, app.column)
    :home => app.move_to(app.row, 0)
    :end => app.move_to(app.row, app.book.assignments.size)
    :char('a') => app.new_assignment()
    :char('c') => app.open(:category(CategoryForm {}))
    :char('s') => app.open(:student(StudentForm {}))
    :char('q') => ui.quit()
    else => {}
  }
}
