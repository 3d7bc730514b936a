// gradebook FILE
//
// Shows a class's marks on the terminal, and saves each change in FILE as it's made.
import cli
import io
import json
import screen_io { ScreenIo }
import system
import terminal
import time
import zone
import extra/term_ui as ui
import ./app { App, Attempt, Request }
import ./book { Book }
import ./export
import ./invalid { Invalid }
import ./keyboard { Keyboard, Keys, SettledScreen }
import ./preview { Preview }
import ./sheet_reader { read_sheet }
import ./storage { BookFile }
import ./view

// Keeps one class's marks in FILE, which is created at the first change.
data Options {
  file: cli.File,
  slips: cli.File?,  // where progress slips go, in place of the slips folder beside FILE
}

Options is cli.Cli { file as "FILE", slips as "--slips FOLDER" }

// Beside its own file, a class's slips can't meet those of a class in another folder.
fn Options.slips_folder(self) -> Path {
  if @slips is some(folder) { return folder.path() }
  parent = @file.setting().parent_folder()
  if parent == "." { "slips" } else { "{parent.join_path("slips")}" }
}

// The book's file is only written by a save, which checks that nothing else has changed it.
claim never uses files except [files.read, BookFile.save, export.write_slips, export.write_sheet]

// How long the program has to finish after a signal such as SIGTERM.
const time_to_stop = 5s

pub data State { app: App, file: BookFile, class_folder: Path, slips_folder: Path }

// Runs the view, and saves what it changed before the screen can show that.
pub fn step(edit state: State) {
  before = state.app
  view.show(edit state.app)
  if state.app.take_save_request() {
    state.file.save(state.app.book) catch e {
      // The teacher is told to make the change again, so any points mustn't be there already.
      state.app = before
      state.app.typed.clear()
      alert(edit state, :save, e)
    }
  }

  if state.app.request.take() is some(request) { carry_out(edit state, request) }
}

fn carry_out(edit state: State, request: Request) {
  // A window that's behind the file would send old grades home or to the office, or compare a sheet
  // with old marks.
  claim before export.write_slips(_, _, _, _) { BookFile.check_unchanged returned _ }
  claim before export.write_sheet(_, _, _, _) { BookFile.check_unchanged returned _ }
  claim before Preview.of(_, _) { BookFile.check_unchanged returned _ }

  state.file.check_unchanged() catch e { return alert(edit state, :request(request), e) }
  match request {
    :export_slips => export_slips(edit state)
    :export_sheet => export_sheet(edit state)
    :preview_sheet(path) => preview_sheet(edit state, path)
  }
}

// Tells the teacher what the class's file has stopped, and why.
fn alert(edit state: State, attempt: Attempt, failure: io.Error) {
  reason = if failure.reason is :changed { catch_up(edit state) } else { "{failure}." }
  state.app.open(:alert(attempt, reason))
}

// Takes up whatever the file holds now that it has changed, and returns what to tell the teacher.
fn catch_up(edit state: State) -> Text {
  newer = state.file.reload() catch e {
    return "Something else has changed the file, and it can't be read: {e}."
  }

  book = newer else return "The file is gone. The next change writes it again."
  has_moved = state.app.replace_book(book)
  reason = "Something else has changed the file. The grid now shows what it holds."
  if has_moved { "{reason} The cursor has moved." } else { reason }
}

fn today() -> time.Date { zone.local(system.time_zone()).to_local(Clock.now()).date }

fn export_slips(edit state: State) {
  edit app = state.app
  folder = export.write_slips(state.slips_folder, app.class_name, today(), app.book) catch e {
    return app.warn("Not all of the slips were written: {e}")
  }

  wrote = "Wrote {app.book.students.size.with_noun("slip", "slips")} in {folder.display()}"
  old_slips = export.old_slips(folder, app.book) catch e {
    return app.warn("Couldn't look for old slips: {e}. {wrote}")
  }

  app.notice = match old_slips[..] {
    [] => :info(wrote)
    [only] => :problem("Old slips remain: {only}. {wrote}")
    [first, ..] => :problem("Old slips remain: {first} +{old_slips.size - 1}. {wrote}")
  }
}

fn export_sheet(edit state: State) {
  edit app = state.app
  name = export.write_sheet(state.class_folder, app.class_name, today(), app.book) catch e {
    return app.warn("Couldn't write the sheet: {e}")
  }

  app.notice = :info("Wrote {name}")
}

fn preview_sheet(edit state: State, typed: Str) {
  edit app = state.app
  sheet = read_sheet(app.book, read_typed_path(state.class_folder, typed)) catch e {
    return app.warn(match e {
      io.Error(problem) => "Couldn't read the sheet: {problem}"
      Invalid(invalid) => invalid.message
    })
  }

  app.show_preview(Preview.of(app.book, sheet))
}

// The teacher may name any file. The path doesn't leave this function, so it's only ever read.
fn read_typed_path(folder: Path, typed: Str) -> List<u8> uses files.read, system.any_path {
  path = system.any_path(if typed.starts_with("/") { typed } else { "{folder.display()}/{typed}" })

  // A pipe or a device might never end.
  if io.stat(path) is some(stat) and stat.kind is not :file | :folder {
    fail io.error(path, :not_file)
  }

  io.read(path)
}

// Takes over the terminal, runs the view until it ends, and then puts the terminal back.
fn run_on_screen(edit state: State) -> ui.Ending {
  options = ui.Options { uses_mouse: false }
  (ending, received) = terminal.full_screen(time_to_stop, screen => with ScreenIo = screen.io() {
    with Keys = Keyboard.new(), ScreenIo = SettledScreen {} {
      ui.run(edit state, options, (edit draft, edit provider) => with ui.View = edit provider {
        step(edit draft)
      })
    }
  })

  // If a signal stopped the program, it exits by that signal once main has returned.
  if received is some(signal) { Signals.exit_with_signal(signal) }
  ending
}

// A class is named after its file, so classes/Algebra 1.json is Algebra 1.
fn class_name(path: Str) -> Str { (path.split('/').last() else path).trim_suffix(".json") }

pub fn main() -> u8 {
  options = cli.read<Options>("gradebook") catch e { return cli.report(e) }
  (file, book) = storage.open(options.file.path()) catch e {
    return match e {
      io.Error(problem) => io.report(1, "gradebook: {problem}")
      json.Error(problem) => io.report(1, "gradebook: {options.file} isn't a gradebook: {problem}")
    }
  }

  var state = State {
    app: App.new(class_name(options.file.text()), book else Book.new()),
    file,
    class_folder: "{options.file.setting().parent_folder()}",
    slips_folder: options.slips_folder(),
  }

  ending = run_on_screen(edit state) catch e {
    return io.report(1, "gradebook: can't use the terminal: {e}")
  }

  match ending {
    :quit => 0
    :interrupted => 130  // as a shell reports Ctrl-C
  }
}
