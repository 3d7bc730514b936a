// What each key does on the grid.
import extra/term_ui as ui
import extra/tui { Key }
import ./app { App }
import ./forms { AssignmentForm, CategoryForm, ScaleForm, StudentForm }
import ./held_keys { meaning_of }
import ./marks { Mark }

const page_rows = 10

pub const hints = "0-9 points  m missing  l late  x excused  u undo  p slips  ? help  q quit"

pub const help = """
  arrows   move; so do Tab, Shift-Tab, Home, End, Page Up and Page Down
  0-9 .    type points; Enter or any move enters them, and Esc cancels
  m        missing (M), which counts as zero
  x        excused (EX), which doesn't count
  l        late (L), on or off; it pays the category's penalty, if any
  d        back to ungraded (·), which doesn't count; so does Delete

  s a c    add a student, an assignment or a category
  S A C    edit or remove one
  g        set the letters and their boundaries
  u r      undo, redo
  v p      view this student's slip, export everyone's
  e i      export the grades to a spreadsheet, import marks from one
  q        quit; each change is saved as it's made

  A score in (brackets) is dropped. Needs is the percentage to score on
  each remaining assignment for the next letter. >100% is out of reach.
  """

pub fn listen(edit app: App) {
  ui.on_event(event => {
    :key(key, held) = event else return false
    grid_key = meaning_of(key, held).on_grid else return false
    app.notice = none
    match grid_key {
      :plain(plain) => press(edit app, plain)
      :erase_points => app.typed.clear()
    }

    true
  })
}

type Command =
  | move(rows: Int, columns: Int)
  | first_column
  | last_column
  | mark(Mark)
  | toggle_late
  | clear
  | add_student
  | add_assignment
  | add_category
  | edit_student
  | edit_assignment
  | edit_category
  | edit_scale
  | undo
  | redo
  | view_slip
  | export_slips
  | export_sheet
  | import_sheet
  | help
  | quit

table command_for(key: Key) -> Command? {
  :up                   => :move(-1, 0)
  :down or :enter       => :move(1, 0)
  :left                 => :move(0, -1)
  :right or :tab        => :move(0, 1)
  :page_up              => :move(-page_rows, 0)
  :page_down            => :move(page_rows, 0)
  :home                 => :first_column
  :end                  => :last_column
  :char('m')            => :mark(:missing)
  :char('x')            => :mark(:excused)
  :char('l')            => :toggle_late
  :char('d') or :delete => :clear
  :char('s')            => :add_student
  :char('a')            => :add_assignment
  :char('c')            => :add_category
  :char('S')            => :edit_student
  :char('A')            => :edit_assignment
  :char('C')            => :edit_category
  :char('g')            => :edit_scale
  :char('u')            => :undo
  :char('r')            => :redo
  :char('v')            => :view_slip
  :char('p')            => :export_slips
  :char('e')            => :export_sheet
  :char('i')            => :import_sheet
  :char('?')            => :help
  :char('q')            => :quit
  else                  => none
}

fn press(edit app: App, key: Key) {
  command = command_for(key) else return edit_points(edit app, key)

  // A command finishes the points first, as in a spreadsheet.
  if not app.enter_typed() { return }

  // If they got a warning, a command that would hide it has to be given again.
  if app.notice is none or command.may_follow_warning() { run(edit app, command) }
}

// These leave a warning on the screen, or take away the points that it's about.
fn Command.may_follow_warning(self) -> Bool {
  self is :move(_, _) | :first_column | :last_column | :mark(_) | :toggle_late | :clear | :undo
}

// A stray character is kept, so that 9,5 or -5 is refused, and isn't quietly read as 95 or 5.
fn edit_points(edit app: App, key: Key) {
  match key {
    :char(char) => {
      begins_number = char is '0'..='9' | '.' | ',' | '-' | '+' and app.mark() is not none
      if begins_number or not app.typed.is_empty() { app.typed.push_char(char) }
    }
    :backspace => _ = app.typed.pop()
    :escape => app.typed.clear()
    else => {}
  }
}

fn run(edit app: App, command: Command) {
  book = app.book
  match command {
    :move(rows, columns) => app.move_to(app.row + rows, app.column + columns)
    :first_column => app.move_to(app.row, 0)
    :last_column => app.move_to(app.row, book.assignments.size - 1)
    :mark(mark) => {
      // This moves down, as Enter does, since a pile of papers is entered in a column.
      app.change_mark(_ => mark)
      app.move_to(app.row + 1, app.column)
    }
    :toggle_late => app.change_mark(mark => mark.with_late_toggled())
    :clear => app.change_mark(_ => :ungraded)
    :add_student => app.open(:student(StudentForm {}))
    :add_assignment => app.new_assignment()
    :add_category => app.open(:category(CategoryForm {}))
    :edit_student => if not book.students.is_empty() {
      app.open(:student(StudentForm.of(book, app.row)))
    }
    :edit_assignment => if not book.assignments.is_empty() {
      app.open(:assignment(AssignmentForm.of(book, app.column)))
    }
    :edit_category => if not book.categories.is_empty() {
      app.open(:categories(app.current_category()))
    }
    :edit_scale => app.open(:scale(ScaleForm { letters: book.scale.text() }))
    :undo => app.undo()
    :redo => app.redo()
    :view_slip => app.view_slip()
    :export_slips => app.request_slips()
    :export_sheet => app.request = :export_sheet
    :import_sheet => app.open(:sheet_path(""))
    :help => app.open(:help)
    :quit => app.is_quitting = true
  }
}
