// What each key does on the grid.
import extra/term_ui as ui
import extra/tui { Key }
import ./app { App }
import ./forms { AssignmentForm, CategoryForm, ScaleForm, StudentForm }
import ./marks { Mark }

const page_rows = 10

pub const hints = "0-9 points  m missing  l late  x excused  u undo  p slips  ? help  q quit"

pub const help = """
  arrows   move; so do Tab, Home, End, Page Up and Page Down
  0-9 .    type points; Enter or any move enters them, and Esc cancels
  m        missing (M), which counts as zero
  x        excused (EX), which doesn't count
  l        late (L), on or off; it pays the category's penalty, if any
  Delete   back to ungraded (·), which doesn't count

  s a c    add a student, an assignment or a category
  S A C    edit or remove one
  g        set the letters and their boundaries
  u r      undo, redo
  v p      view this student's slip, export everyone's
  q        quit; each change is saved as it's made

  A score in (brackets) is dropped. Needs is the percentage to score on
  each remaining assignment for the next letter. >100% is out of reach.
  """

pub fn listen(edit app: App) {
  ui.on_event(event => {
    // Ctrl-C, Ctrl-L and Ctrl-Z are left to the library.
    :key(key, :plain) = event else return false
    press(edit app, key)
    true
  })
}

fn press(edit app: App, key: Key) {
  app.notice = none
  if edit_points(edit app, key) { return }

  // Any other key finishes the points first, as in a spreadsheet.
  if app.enter_typed() { run_command(edit app, key) }
}

// Returns false if the key has nothing to do with typing points.
fn edit_points(edit app: App, key: Key) -> Bool {
  match key {
    :char(char) if char is '0'..='9' | '.' and app.mark() is not none => app.typed.push_char(char)
    :backspace if not app.typed.is_empty() => _ = app.typed.pop()
    :escape => app.typed.clear()
    else => return false
  }

  true
}

// Marks that take one key move down, as Enter does, since a pile of papers is entered in a column.
fn mark_and_move_on(edit app: App, mark: Mark) {
  app.change_mark(_ => mark)
  app.move_to(app.row + 1, app.column)
}

fn run_command(edit app: App, key: Key) {
  match key {
    :up => app.move_to(app.row - 1, app.column)
    :down | :enter => app.move_to(app.row + 1, app.column)
    :left => app.move_to(app.row, app.column - 1)
    :right | :tab => app.move_to(app.row, app.column + 1)
    :page_up => app.move_to(app.row - page_rows, app.column)
    :page_down => app.move_to(app.row + page_rows, app.column)
    :home => app.move_to(app.row, 0)
    :end => app.move_to(app.row, app.book.assignments.size)
    :char('m') => mark_and_move_on(edit app, :missing)
    :char('x') => mark_and_move_on(edit app, :excused)
    :char('l') => app.change_mark(mark => mark.with_late_toggled())
    :delete => app.change_mark(_ => :ungraded)
    :char('a') => app.new_assignment()
    :char('c') => app.open(:category(CategoryForm {}))
    :char('s') => app.open(:student(StudentForm {}))
    :char('S') if not app.book.students.is_empty() =>
      app.open(:student(StudentForm.of(app.book, app.row)))
    :char('A') if not app.book.assignments.is_empty() =>
      app.open(:assignment(AssignmentForm.of(app.book, app.column)))
    :char('C') if not app.book.categories.is_empty() =>
      app.open(:categories(app.current_category()))
    :char('g') => app.open(:scale(ScaleForm { letters: app.book.scale.text() }))
    :char('v') if not app.book.students.is_empty() => app.open(:slip)
    :char('p') => app.request_slips()
    :char('u') => app.undo()
    :char('r') => app.redo()
    :char('?') => app.open(:help)
    :char('q') => app.is_quitting = true
    else => {}
  }
}
