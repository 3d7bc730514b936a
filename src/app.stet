// The state of the interface, and what the teacher can do to it. Nothing here knows the screen.
import unicode { name_key }
import ./book { Book, Refusal }
import ./class_average { class_averages }
import ./forms { AssignmentForm, CategoryForm, ScaleForm, StudentForm }
import ./invalid { Invalid }
import ./marks { Mark, number_text, read_points }
import ./preview { Preview }
import ./slip { slip_text }

pub type Dialog =
  | student(StudentForm)
  | category(CategoryForm)
  | assignment(AssignmentForm)
  | categories(selected: Size)  // the list from which to choose one to edit
  | scale(ScaleForm)
  | slip(text: Text)         // the slip of the student at the cursor
  | sheet_path(typed: Text)  // asks which sheet to import
  | preview(Frozen<Preview>)
  | help
  | alert(Attempt, reason: Text)  // what the file stopped, and why

// Work with other files, which main does.
pub type Request = export_slips | export_sheet | preview_sheet(path: Text)

// What the class's file can stop, if it has changed or can't be used.
pub type Attempt = save | request(Request)

pub type Notice = info(Text) | problem(Text)

// A book to go back or forward to, and where the cursor was when it changed.
pub data Version { book: Frozen<Book>, row: Size, column: Size }

pub type App {
  pub class_name: Text,
  pub readonly book: Frozen<Book>,
  // For undo and redo, with the nearest last. Versions share the students that didn't change.
  earlier: List<Version> = [],
  later: List<Version> = [],
  // These ask main to save the book, and to do any other work with files.
  needs_saving: Bool = false,
  pub request: Request? = none,
  pub is_quitting: Bool = false,
  // The cursor, which is 0 while there's nothing to be on.
  pub row: Size = 0,
  pub column: Size = 0,
  // How far the grid is scrolled.
  pub top_row: Size = 0,
  pub left_column: Size = 0,
  // Points that are being typed at the cursor, and aren't in the book yet.
  pub typed: Text = "",
  pub dialog: Dialog? = none,
  // What the last key did, or why it did nothing.
  pub notice: Notice? = none,
}
  // Whatever changes the book asks for a save, and only main's taking that request clears it.
  claim every method except [replace_book, take_save_request] {
    @needs_saving or (@book == old @book and not old @needs_saving)
  }

pub fn App.new(class_name: Str, take book: Book) -> App {
  App { class_name, book: Frozen.of(book) }
}

// Returns whether anything has asked for a save since this was last called.
pub fn App.take_save_request(edit self) -> Bool { replace(edit @needs_saving, false) }

// Every change that the teacher makes ends here.
fn App.commit(edit self, take book: Book) {
  claim @needs_saving and @book.value == book

  // Even an entry that changes nothing here is saved, since the file may now hold something else.
  @needs_saving = true
  if book == @book.value { return }
  @earlier.push(Version { book: @book, row: @row, column: @column })
  @later.clear()
  @book = Frozen.of(book)
}

pub fn App.undo(edit self) {
  version = @earlier.pop() else return @warn("There's nothing to undo.")
  @later.push(Version { ..version, book: @book })
  @restore(version)
  @notice = :info("Undone. Press r to redo.")
}

pub fn App.redo(edit self) {
  version = @later.pop() else return @warn("There's nothing to redo.")
  @earlier.push(Version { ..version, book: @book })
  @restore(version)
  @notice = :info("Redone.")
}

fn App.restore(edit self, version: Version) {
  @book = version.book
  @needs_saving = true
  @move_to(version.row, version.column)
}

pub fn App.warn(edit self, message: Str) { @notice = :problem(message) }

// Switches to a book that was changed elsewhere. Returns true if the cursor has moved, because its
// student or assignment can't be found there. Since it may have, any points that were being typed
// are dropped. So is the history, since undo would erase that change.
pub fn App.replace_book(edit self, take book: Book) -> Bool {
  claim @book.value == old book

  // Unless it's reported as moved, the cursor is on the same student and the same assignment.
  // These claims don't use `NameKey`, so that a slip in it can't change them too.
  claim if not result and (old @book).students.get(old @row) is some(before) {
    @book.students.get(@row) is some(after) and name_key(after.name) == name_key(before.name)
  }

  claim if not result and (old @book).assignments.get(old @column) is some(before) {
    @book.assignments.get(@column) is some(after)
      and name_key(after.name) == name_key(before.name)
      and name_key(@book.categories[after.category].name)
        == name_key((old @book).categories[before.category].name)
  }

  row = follow(@row, @book.row_keys(), book.row_keys())
  column = follow(@column, @book.column_keys(), book.column_keys())
  @book = Frozen.of(book)
  @typed.clear()
  (@earlier, @later) = ([], [])
  @move_to(row else @row, column else @column)
  row is none or column is none
}

// Returns where the key at `position` is afterward, or 0 if the cursor had nothing to be on. It's
// none if that key is gone, or if it's there twice, as it can be in a file that was edited by hand.
fn follow<K: Equal>(position: Size, before: [K], after: [K]) -> Size? {
  key = before.get(position) else return 0
  if before.count(other => other == key) > 1 or after.count(other => other == key) > 1 {
    return none
  }

  after.find(key)
}

// Moves the cursor, which stops at the edges of the grid.
pub fn App.move_to(edit self, row: Int, column: Int) {
  @row = nearest_position(row, @book.students.size)
  @column = nearest_position(column, @book.assignments.size)
}

fn nearest_position(wanted: Int, count: Size) -> Size { max(min(wanted, count - 1), 0) }

// Returns the mark at the cursor, or none if the grid has no cells.
pub fn App.mark(self) -> Mark? { (try @book.students.get(@row)).marks.get(@column) }

// Changes the mark at the cursor, if there is one.
pub fn App.change_mark(edit self, change: fn(Mark) -> Mark) {
  mark = change(@mark() else return)
  var book = copy @book.value
  book.set_mark(@row, @column, mark)
  @commit(book)
}

// Puts the typed points in the book. Returns false, and keeps them for correcting, if it can't.
pub fn App.enter_typed(edit self) -> Bool {
  if @typed.is_empty() { return true }
  points = read_points(@typed) else {
    @warn("Type 0 to 1000000, with two decimals at most, as in 9.25. Esc cancels.")
    return false
  }

  @typed.clear()
  @change_mark(mark => mark.with_points(points))

  // It's allowed, but it's more often a slip of the finger.
  possible = @book.assignments[@column].possible
  if points > possible {
    name = @book.students[@row].name
    @warn("{name} has {number_text(points)} of {number_text(possible)}: extra credit?")
  }

  true
}

pub fn App.open(edit self, take dialog: Dialog) { (@dialog, @notice) = (dialog, none) }

pub fn App.new_assignment(edit self) {
  if @book.categories.is_empty() {
    return @warn("An assignment needs a category. Press c to add one.")
  }

  @open(:assignment(AssignmentForm { category: @current_category() }))
}

// Returns the category at the cursor, or the first if there are no assignments.
pub fn App.current_category(self) -> Size { @book.assignments.get(@column)?.category else 0 }

// A slip's class averages take every mark in the book, so it isn't made again as it scrolls.
pub fn App.view_slip(edit self) {
  if @book.students.is_empty() { return }
  @open(:slip(slip_text(@class_name, @book, class_averages(@book), @row)))
}

pub fn App.request_slips(edit self) {
  if @book.students.is_empty() { return @warn("There are no students yet.") }
  @request = :export_slips
}

pub fn App.close_dialog(edit self) { (@dialog, @notice) = (none, none) }

// Makes the change that the open form describes, or leaves it open and says what's wrong.
pub fn App.save_form(edit self) {
  dialog = @dialog else return
  {
    match dialog {
      :student(form) => @save_student(form)
      :category(form) => @save_category(form)
      :assignment(form) => @save_assignment(form)
      :scale(form) => @save_scale(form)
      else => panic("only a form is saved")
    }
  } catch e {
    @warn(match e {
      Invalid(invalid) => invalid.message
      Refusal(refusal) => refusal.message
    })
  }
}

fn App.save_student(edit self, form: StudentForm) {
  var book = copy @book.value
  row = form.apply(edit book)
  @finish_form(book, row, @column)

  // A roster is typed all at once, so this form stays open for the next name.
  if form.editing is none {
    @open(:student(StudentForm {}))
    @notice = :info("Added {@book.students[row].name}.")
  }
}

fn App.save_category(edit self, form: CategoryForm) {
  var book = copy @book.value
  form.apply(edit book)
  @finish_form(book, @row, @column)
}

fn App.save_assignment(edit self, form: AssignmentForm) {
  var book = copy @book.value
  column = form.apply(edit book)
  @finish_form(book, if form.editing is none { 0 } else { @row }, column)
}

fn App.save_scale(edit self, form: ScaleForm) {
  var book = copy @book.value
  form.apply(edit book)
  @finish_form(book, @row, @column)
}

// Makes the form's change, puts the cursor at this cell and closes the form.
fn App.finish_form(edit self, take book: Book, row: Size, column: Size) {
  @commit(book)
  @move_to(row, column)
  @close_dialog()
}

// Removes whatever the open form is editing.
pub fn App.remove(edit self) {
  var book = copy @book.value
  name = match @dialog else return {
    :student(StudentForm { editing: some(row), .. }) => {
      book.remove_student(row)
      @book.students[row].name
    }
    :assignment(AssignmentForm { editing: some(column), .. }) => {
      book.remove_assignment(column)
      @book.assignments[column].name
    }
    :category(CategoryForm { editing: some(position), .. }) => {
      book.remove_category(position) catch refusal { return @warn(refusal.message) }
      @book.categories[position].name
    }
    else => return
  }

  @finish_form(book, @row, @column)
  @notice = :info("Removed {name}. Press u to undo.")
}

pub fn App.request_preview(edit self, typed: Str) {
  if typed.is_blank() { return @warn("Type the sheet's path.") }
  @request = :preview_sheet(typed.trim())
}

pub fn App.show_preview(edit self, take preview: Preview) {
  if preview.changes_nothing() and preview.line_count() == 0 {
    (@dialog, @notice) = (none, :info(preview.summary()))
  } else {
    @open(:preview(Frozen.of(preview)))
  }
}

pub fn App.accept_import(edit self, preview: Preview) {
  // The book becomes the one that was previewed, in one step for undo, or it stays as it is.
  claim @book.value == if preview.changes_nothing() { (old @book).value } else { preview.after }
  claim if @book != old @book {
    @earlier == old @earlier + [Version { book: old @book, row: @row, column: @column }]
  }

  @close_dialog()
  if preview.changes_nothing() { return }
  @commit(preview.after)
  @notice = :info("Imported. Press u to undo.")
}
