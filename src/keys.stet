// What each key does on the grid.
import extra/term_ui as ui
import extra/tui { Key }
import ./app { App }
import ./forms { StudentForm }

pub fn listen(edit app: App) {
  ui.on_event(event => {
    // Ctrl-C, Ctrl-L and Ctrl-Z are left to the library.
    :key(key, :plain) = event else return false
    press(edit app, key)
    true
  })
}

fn press(edit app: App, key: Key) {
  app.notice = none
  match key {
    :up => app.move_to(app.row - 1)
    :down => app.move_to(app.row + 1)
    :char('s') => app.open(:student(StudentForm {}))
    :char('q') => ui.quit()
    else => {}
  }
}
