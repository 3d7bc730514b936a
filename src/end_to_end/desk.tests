// A window with no terminal, so that its book can be seen, beside the teacher's model of it.
import io
import random
import extra/term_ui as ui
import ../app { App }
import ../book { Book }
import ../class_average { class_averages }
import ../driver { escape }
import ../main { State, step }
import ../preview { lines_of }
import ../slip { slip_text }
import ../storage
import ../teacher { Contents, Offer, Register, Teacher }
import ./machine { class_file, dated, moved }

pub data Desk {
  state: State,
  session: ui.Session,
  teacher: Teacher,
  // What it last read or saved, which is none if there was no file.
  seen: Contents?,
  // What its last save was writing, if that met a full disk.
  unsaved: Contents? = none,
}

pub fn contents_of(saved: Register?) -> Contents? { saved.map(register => register.contents()) }

pub fn Desk.open(saved: Register?) -> Desk {
  (file, book) = storage.open(class_file)
  Desk {
    state: State {
      app: App.new("Maths", book else Book.new()),
      file,
      class_folder: ".",
      slips_folder: "slips",
    },
    session: ui.Session.new((80, 24)),
    teacher: Teacher.new(saved else Register.new()),
    seen: contents_of(saved),
  }
}

pub fn Desk.press(edit self, keys: Str) {
  driver.type_into(edit @session, keys)
  _ = @screen()
}

fn Desk.screen(edit self) -> Text {
  @session.render((edit provider) => with ui.View = edit provider { step(edit @state) }).text()
}

// Takes one action in the window and in its model. `saved` is the model of the file.
pub fn Desk.act(edit self, edit rng: random.Rng, edit saved: Register?, is_disk_full: Bool) {
  before = @teacher
  @press(@teacher.act(edit rng))
  @check_outcome(before, edit saved, is_disk_full)
}

// `before` is the model as it was before the action.
fn Desk.check_outcome(edit self, before: Teacher, edit saved: Register?, is_disk_full: Bool) {
  // Repeating a failed change overwrites nothing, if the other window has made it meanwhile.
  (held, wanted) = (contents_of(saved), @teacher.register.contents())
  is_behind = @seen != held and not (@unsaved == wanted and held == wanted)
  expect (@state.app.dialog is some(:alert(_, _)))
    == (@teacher.has_saved and (is_behind or is_disk_full))
  if @teacher.has_saved {
    if is_behind {
      (@teacher, @seen, @unsaved) = (before, held, none)
      @catch_up(saved)
    } else if is_disk_full {
      expect not @screen().contains(moved)
      (@teacher, @unsaved) = (before, wanted)
    } else {
      saved = copy @teacher.register
      (@seen, @unsaved) = (wanted, none)
    }
  }

  // Once a form or the alert is closed, nothing of this action is left to join the next one.
  @press(escape)
  expect @state.app.dialog is none and @state.app.typed.is_empty()
  expect Contents.of(@state.app.book) == @teacher.register.contents()
  expect (@state.app.row, @state.app.column) == (@teacher.row, @teacher.column)

  average = @teacher.register.contents().class_average(@teacher.column)
  expect text_after(@screen().lines()[0], "Class average ") == average
}

// Checks the cursor and the alert of a window that has just taken up the other one's change.
fn Desk.catch_up(edit self, saved: Register?) {
  has_moved = @teacher.catch_up(saved else panic("the other window saved"))
  expect (@state.app.row, @state.app.column) == (@teacher.row, @teacher.column)
  expect @screen().contains(moved) == has_moved
}

fn text_after(line: Str, words: Str) -> Text? { line.cut_text(words).1 }

// Checks that there's an alert just if the window was behind the file, and closes it.
fn Desk.was_behind(edit self, saved: Register?) -> Bool {
  is_behind = @seen != contents_of(saved)
  expect (@state.app.dialog is some(:alert(_, _))) == is_behind
  if is_behind {
    (@seen, @unsaved) = (contents_of(saved), none)
    @catch_up(saved)
    @press(escape)
  }

  is_behind
}

// Opens the preview of a sheet that the model makes up, unless the window is behind the file.
pub fn Desk.preview(edit self, edit rng: random.Rng, saved: Register?) -> Offer? {
  offer = @teacher.offer(edit rng)
  io.save("in.csv", offer.sheet)
  @press("iin.csv\r")
  if @was_behind(saved) { return none }
  some(:preview(preview)) = @state.app.dialog else panic("there's no preview")
  expect lines_of(preview).sorted() == offer.lines.sorted()
  offer
}

pub fn Desk.accept(edit self, offer: Offer, edit saved: Register?, is_disk_full: Bool) {
  before = @teacher
  @teacher.accept(offer)
  @press("\r")
  @check_outcome(before, edit saved, is_disk_full)
}

// Presses p. Either each slip is of what the file holds, or none is written and the teacher is
// told.
pub fn Desk.export(edit self, saved: Register?) {
  if @state.app.book.students.is_empty() { return }
  io.remove_tree("slips")
  @press("p")
  if @was_behind(saved) {
    expect not io.exists("slips")
    return
  }

  book = storage.open(class_file).1 else panic("the students were saved")
  folder = dated()
  for row, student in book.students {
    name = "{student.name}.txt"
    expect io.read_text("slips/{folder}/{name}")
      == slip_text(dated("Maths,"), book, class_averages(book), row)
    expect_class_averages(io.read_text("slips/{folder}/{name}"), student.name, Contents.of(book))
  }
}

fn expect_class_averages(slip: Str, student: Str, contents: Contents) {
  work = slip.lines().filter(line => line.starts_with("  "))
  expect work.size == contents.assignments.size
  for column, line in work {
    classmates = contents.scores(column).filter(((name, _)) => name != student)
    is_given = classmates.size >= 2 and classmates.any(((_, score)) => score > 0)
    expected = if is_given { contents.class_average(column) } else { none }
    expect text_after(line, "class average ") == expected
  }
}
