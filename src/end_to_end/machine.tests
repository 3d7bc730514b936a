// Runs the real main on a simulated machine, with its own disk and terminals.
import json
import time
import extra/tui
import server/scenarios { HostProcess, becomes_true, read_file, start_command, wait, write_file }
import ../book { Book }
import ../main
import ../marks { Mark }
import ../samples { file_text, sheet_of }

pub const class_file = "Maths.json"

// These are all different folders, however they're reached from the starting one.
pub const class_folders = ["", "period1/", "period1/late/", "slips/", "../period1/", "/srv/school/"]

pub const moved = "The cursor has moved."

// A test that calls this has to say `with scenarios`.
pub fn on_machine(scene: fn()) { scenarios.run(main.main, autostart: false, scene) }

// Writes the class's file, and opens a window on it. The cursor is on the first mark.
pub fn open_class(book: Book, file: Str = class_file) -> HostProcess {
  write_file(file, file_text(book))
  open_window(file)
}

// Opens a window on whatever the file holds, if it exists.
pub fn open_window(arguments: Str = class_file) -> HostProcess {
  window = start_command(arguments, has_terminal: true)
  press(window, "", "q quit")
  window
}

pub fn screen(window: HostProcess) -> Text {
  var pane = tui.Pane.new(80, 24, 0)
  _ = pane.push(window.terminal_output().bytes)
  pane.frame(0).text()
}

// Types the keys, and waits for the screen to show the text.
pub fn press(window: HostProcess, keys: Str, expected: Str) {
  window.type_text(keys)
  expect becomes_true(5s, () => screen(window).contains(expected))
}

// Types the keys, pauses, and returns the screen. It's for keys that may rightly change nothing.
pub fn screen_after(window: HostProcess, keys: Str) -> Text {
  window.type_text(keys)
  wait(1s)
  screen(window)
}

// Writes a sheet, and asks for its preview.
pub fn offer(window: HostProcess, lines: Str, expected: Str) {
  write_file("in.csv", sheet_of(lines))
  press(window, "iin.csv\r", expected)
}

// Returns the end of a student's row on the grid, which begins with their grade.
pub fn summary_of(window: HostProcess, name: Str) -> Text {
  shown = screen(window)
  row = shown.lines().first_where(line => line.starts_with(" {name}"))
    else panic("there's no {name}")
  (row.cut_text("│").1 else "").words().list().join(" ")
}

// A class that has no file yet is empty.
pub fn saved_book(file: Str = class_file) -> Book {
  json.decode_saved<Book>(read_file(file) else return Book.new())
}

pub fn saved_marks() -> List<List<Mark>> { saved_book().students.map(student => student.marks) }

// Whether the file is still the very one that `open_class` wrote for this book.
pub fn is_untouched(book: Book, file: Str = class_file) -> Bool {
  read_file(file) == file_text(book)
}

// Adds today's date, as in the names of a sheet and of a folder of slips.
pub fn dated(name: Str = "Maths") -> Text { "{name} {time.date(Clock.now())}" }

pub fn sheet_name(suffix: Str = "") -> Text { "{dated()}{suffix}.csv" }

pub fn slip_path(student: Str) -> Text { "slips/{dated()}/{student}.txt" }

pub fn slip_says(path: Str, text: Str) -> Bool {
  read_file(path) is some(slip) and slip.contains(text)
}
