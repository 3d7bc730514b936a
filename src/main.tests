// These tests run the real main on a simulated machine, with its own disk and terminals.
import file_details
import random
import sockets { FakeSignals }
import system { FakeDisk, FakeEnv, FakeLog, FakeStdin, FakeStdout }
import unix { FakeTerminal }
import server/scenarios {
  HostProcess, main_host, power_loss, read_file, remove_file, run_command, set_disk_fault, wait,
  write_file,
}
import ./app { Notice }
import ./book
import ./driver { ctrl_u, down, escape, right, up }
import ./marks { Number }
import ./samples { every_mark, every_mark_sheet, file_text, many_scores, one_essay, two_tests }
import ./end_to_end/desk { Desk }
import ./end_to_end/machine {
  class_file, class_folders, dated, is_untouched, offer, on_machine, open_class, open_window, press,
  saved_book, saved_marks, screen, sheet_name, slip_path, slip_says, summary_of,
}

test "p writes a slip for each student, with the points that were just typed" with scenarios {
  on_machine(() => {
    window = open_class(one_essay())
    folder = "slips/{dated()}"
    press(window, "91\r55p", "Wrote 2 slips in {folder}")
    expect slip_says("{folder}/Ada.txt", "91.00% (A)")
    expect slip_says("{folder}/Bo.txt", "55.00% (F)")
  })
}

test "points above what's possible get their warning before they reach a slip" with scenarios {
  on_machine(() => {
    window = open_class(one_essay())
    slip = slip_path("Ada")
    press(window, "950p", "Ada has 950 of 100: extra credit?")
    expect read_file(slip) is none and saved_marks()[0] == [:on_time(950)]
    press(window, "p", "Wrote 2 slips")
  })
}

// Gives Ada these points in the class's file, exports, and checks where it says that the slip went.
fn export_class(file: Str, points: Int, folder: Str, options: Str = "") {
  write_file(file, file_text(one_essay([("Ada", :on_time(Number.units(points * 100)))])))
  window = open_window("{file} {options}".trim())
  press(window, "p", "Wrote 1 slip in {folder}")
  window.type_text("q")
  expect window.wait_for_exit(5s) == 0
}

test "classes of one name have their slips beside their own files" with scenarios {
  on_machine(() => {
    day = dated("Algebra")
    export_class("period1/Algebra.json", 95, "period1/slips/{day}")
    export_class("period2/Algebra.json", 55, "period2/slips/{day}")
    expect slip_says("period1/slips/{day}/Ada.txt", "95.00% (A)")
    expect slip_says("period2/slips/{day}/Ada.txt", "55.00% (F)")
    expect not main_host().edit_disk(disk => disk.is_folder("slips"))

    export_class("period1/Algebra.json", 95, "out/{day}", options: "--slips out")
    expect slip_says("out/{day}/Ada.txt", "95.00% (A)")
  })
}

test "wherever the classes' files are, each keeps its own slips through any order of exports" (
  seed: u64,
) with scenarios {
  on_machine(() => {
    var rng = random.new(seed), exported = Map<Text, Int>()
    for points in 50..58 {
      folder = class_folders[rng.below(class_folders.size)]
      export_class(folder + class_file, points, "")
      exported[folder] = points
      for other, latest in exported { expect slip_says(other + slip_path("Ada"), "{latest}.00%") }
    }
  })
}

test "--slips chooses the folder" with scenarios {
  on_machine(() => {
    window = open_window("{class_file} --slips reports")
    press(window, "sAda\r{escape}p", "Wrote 1 slip in reports/Maths")
    expect read_file("reports/{dated()}/Ada.txt") is not none
  })
}

test "an export warns of old slips in its folder, and leaves them as they are" with scenarios {
  on_machine(() => {
    folder = "slips/{dated()}"
    window = open_class(one_essay([("Adda", :ungraded), ("Ben", :ungraded)]))
    press(window, "50p", "Wrote 2 slips")
    old_slip = read_file("{folder}/Adda.txt") else panic("it was exported")

    press(window, "S{ctrl_u}Ada\r90p", "\n Old slips remain: Adda.txt. Wrote 2 slips in {folder}\n")
    press(window, "{down}S\t\rp", "\n Old slips remain: Adda.txt +1. Wrote 1 slip in {folder}\n")
    expect read_file("{folder}/Adda.txt") == old_slip

    for name in ["Adda", "Ben"] { remove_file("{folder}/{name}.txt") }
    write_file("{folder}/notes.pdf", "notes")
    press(window, "p", "\n Wrote 1 slip in {folder}\n")
  })
}

// These are in alphabetical order, which isn't the order of their bytes.
const slip_names = ["Ada", "ada", "Ada Lee", "bo", "Émile", "Notes", "Zoe"]
const stray_files = ["Notes.TXT", "Zoe.txt", "bo.pdf", "bo.txt.bak", "txt", "Sent.txt/Ada.txt"]

// Writes "stale" in every file that's in the folder, and returns their names.
fn mark_stale(folder: Path) -> List<Text> {
  names = io.list(folder).filter(entry => entry.stat.kind is :file).map(entry => entry.name)
  for name in names { io.save("{folder}/{name}", "stale") }
  names
}

test "an export reports just the .txt files that it left unwritten, and deletes none" (seed: u64)
    with desk {
  run_as_written()  // Each export has to succeed.
  var rng = random.new(seed), desk = Desk.open(none)
  Disk.ignores_case = rng.chance(0.5)
  day = dated()
  io.make_folders("slips/{day}/Sent.txt")
  for _ in 0..4 {
    var book = Book.new()
    for _ in 0..=rng.below(5) {
      _ = book.add_student(slip_names[rng.below(slip_names.size)]) catch _ { 0 }
    }

    _ = desk.state.app.replace_book(book)
    Fs.write_file("slips/{day}/{stray_files[rng.below(stray_files.size)]}", "stray")
    var stale = List<Text>()
    names = mark_stale("slips/{day}")
    desk.press("p")
    for name in names {
      is_stale = io.read_text("slips/{day}/{name}") == "stale"
      if is_stale and (name.ends_with(".txt") or name.ends_with(".TXT")) { stale.push(name) }
    }

    wrote = "Wrote {book.students.size.with_noun("slip", "slips")} in slips/{day}"
    expected: Notice = match stale.sorted_by(name => slip_names.find(name.cut('.').0) else 0)[..] {
      [] => :info(wrote)
      [only] => :problem("Old slips remain: {only}. {wrote}")
      [first, ..] => :problem("Old slips remain: {first} +{stale.size - 1}. {wrote}")
    }

    expect desk.state.app.notice == expected
  }
}

test "a link is an old slip, wherever it leads" with desk {
  run_as_written()  // The export has to succeed.
  var desk = Desk.open(none)
  folder = dated()
  io.make_folders("slips/{folder}")
  io.save("sent.txt", "an old slip")
  targets: List<Path> = ["Ada.txt", "../../sent.txt", "nowhere"]
  file_details.make_symlink(targets[each(0..3)], "slips/{folder}/ADA.txt")
  desk.press("sAda\r{escape}p")
  expect desk.state.app.notice
    == :problem("Old slips remain: ADA.txt. Wrote 1 slip in slips/{folder}")
}

test "an export that can't look for old slips isn't a plain success" with desk {
  run_as_written()  // Only the listing is to fail.
  var desk = Desk.open(none)
  folder = dated()
  io.make_folders("slips/{folder}")
  file_details.chmod("slips/{folder}", 0o300)
  desk.press("sAda\r{escape}p")
  expect desk.state.app.notice is some(:problem(text))
    and text.starts_with("Couldn't look for old slips")
    and text.ends_with("Wrote 1 slip in slips/{folder}")
}

test "slips that can't be written aren't reported as written" with scenarios {
  on_machine(() => {
    write_file("slips", "a file is in the way")
    press(open_class(one_essay()), "p", "Not all of the slips were written")
  })
}

test "e writes a sheet beside the class's file, under the first name that's free" with scenarios {
  folder = each(class_folders)
  on_machine(() => {
    window = open_class(every_mark(), folder + class_file)
    press(window, "e", "Wrote {sheet_name()}")
    write_file(folder + sheet_name(" (3)"), "the office's own")
    press(window, "e", "Wrote {sheet_name(" (2)")}")
    press(window, "7e", "Wrote {sheet_name(" (4)")}")
    expect read_file(folder + sheet_name()) == every_mark_sheet
    expect read_file(folder + sheet_name(" (2)")) == every_mark_sheet
    expect read_file(folder + sheet_name(" (3)")) == "the office's own"
    expect read_file(folder + sheet_name(" (4)"))
      == every_mark_sheet.replace("Ben,,,,,,", "Ben,7,,,,70.00%,C")
  })
}

test "a folder or a link takes a sheet's name, wherever it leads" with desk {
  run_as_written()  // The export has to succeed.
  var desk = Desk.open(none)
  stem = dated()
  io.save("sent.csv", "an old sheet")
  io.make_folders("./{stem}.csv")
  targets: List<Path> = ["sent.csv", "nowhere", "../outside"]
  file_details.make_symlink(targets[each(0..3)], "./{stem} (2).csv")
  desk.press("e")
  expect desk.state.app.notice == :info("Wrote {stem} (3).csv")
  expect io.read_text("sent.csv") == "an old sheet" and not io.exists("nowhere")
}

test "a crash or a failing disk leaves a whole sheet or none, and the earlier one" with scenarios {
  on_machine(() => {
    window = open_class(every_mark())
    press(window, "e", "Wrote")
    press(window, "x", "Ito, Haruki ·")
    simulate(() => {
      window.type_text("e")
      wait(1s)
    })

    was_reported = screen(window).contains("Wrote")
    power_loss()
    expect read_file(sheet_name()) == every_mark_sheet
    second = read_file(sheet_name(" (2)"))
    if was_reported or second is not none {
      expect second == every_mark_sheet.replace("Ben,", "Ben,EX")
    }
  })
}

test "a sheet that can't be written isn't reported as written" with scenarios {
  on_machine(() => {
    window = open_class(every_mark())
    set_disk_fault(:full)
    press(window, "e", "Couldn't write the sheet")
    expect read_file(sheet_name()) is none
  })
}

test "i finds a sheet from the class's folder, or by its absolute path" with scenarios {
  folder = each(class_folders)
  on_machine(() => {
    window = open_class(every_mark(), folder + class_file)
    for name in [sheet_name(), sheet_name(" (2)")] {
      press(window, "e", "Wrote {name}")
      press(window, "i{name}\r", "Nothing to import")
    }

    expect is_untouched(every_mark(), folder + class_file)
    write_file("/srv/quiz/in.csv", "Student\nCleo")
    press(window, "i/srv/quiz/in.csv \r", "New student: Cleo")
    write_file("{folder}quiz/in.csv", "Student\nDi")
    press(window, "{escape}iquiz/../quiz/in.csv\r", "New student: Di")
  })
}

test "an import waits for Enter, and is one change to undo and redo" with scenarios {
  on_machine(() => {
    window = open_class(every_mark())
    lines = "ID,test 1,Student,HW 3|17,45,\"NÚÑEZ, ANA\",8|12, 44 ,\"Ito, Haruki\"||31,52,Cleo,m"
    offer(window, lines, "New students 1, new assignments 0, marks filled 3, marks replaced 2")
    for text in ["student: Cleo", "column: ID", "41 → 44", "L → 8L", "52 of 50"] {
      expect screen(window).contains(text)
    }

    press(window, "{escape}u", "nothing to undo")
    expect is_untouched(every_mark())

    offer(window, lines, "New students 1")
    press(window, "\r", "Imported")
    for (name, grade) in [
      ("Ben", "–"),
      ("Cleo", "62.40% D"),
      ("Ito", "85.00% B"),
      ("Núñez, Ana", "92.00% A"),
    ] {
      expect summary_of(window, name).starts_with(grade)
    }

    imported = saved_book()
    expect imported.students[2].marks == [:on_time(8), :missing, :late(9), :on_time(44)]
    press(window, "u", "Undone")
    expect saved_book() == every_mark()
    press(window, "r", "Redone")
    expect saved_book() == imported
  })
}

test "imported assignments are work that remains" with scenarios {
  on_machine(() => {
    window = open_class(every_mark())
    expect summary_of(window, "Ito").contains("no work left")
    offer(window, "Student,Tests: Final /100,Homework: HW 4 /10,Labs: Lab 1 /20", "column: Labs")
    press(window, "\r", "Imported")
    expect summary_of(window, "Ito").contains("97.8% for A")
  })
}

test "a sheet that's refused, or has nothing to import, changes nothing" with scenarios {
  on_machine(() => {
    window = open_class(every_mark())
    offer(window, "Student,HW 1|Ben,7||Cleo,7.125", "Row 4: \"7.125\" under HW 1 isn't a mark.")
    press(window, "{ctrl_u}\r", "Type the sheet's path.")
    press(window, "gone.csv\r", "no such file")
    press(window, "{ctrl_u}.\r", "a folder")
    window.type_text(escape)
    offer(window, "Student,ID|Ben,7", "Nothing to import")
    expect screen(window).contains("Skipped column: ID")
    press(window, "\ru", "nothing to undo")
    expect is_untouched(every_mark())
  })
}

test "a long preview scrolls to its end" with scenarios {
  on_machine(() => {
    window = open_class(every_mark())
    offer(window, "Student|" + List.filled_by(50, at => "Kid {at}").join("|"), "Kid 0")
    expect not screen(window).contains("Kid 49")
    press(window, driver.end, "New student: Kid 49")
  })
}

test "Enter imports what the preview showed, even if the sheet has changed" with scenarios {
  on_machine(() => {
    window = open_class(every_mark())
    offer(window, "Student,Test 1|Ben,40", "marks filled 1")
    write_file("in.csv", "Student,Test 1\nBen,10")
    press(window, "\r", "Imported")
    expect saved_book().students[0].marks[3] == :on_time(40)
  })
}

test "a crash or a failing disk leaves all of an import or none of it" with scenarios {
  on_machine(() => {
    window = open_class(every_mark())
    offer(window, "Student,HW 1,Tests: Final /100|Ben,7|Cleo,,80", "marks filled 2")
    simulate(() => {
      window.type_text("\r")
      wait(1s)
    })

    was_reported = screen(window).contains("Imported")
    power_loss()
    book = saved_book()
    if was_reported or book != every_mark() {
      expect book.students[0].marks[0] == :on_time(7) and book.students[1].marks[4] == :on_time(80)
    }
  })
}

test "an import that can't be saved is taken back" with scenarios {
  on_machine(() => {
    window = open_class(every_mark())
    offer(window, "Student|Cleo", "New student: Cleo")
    set_disk_fault(:full)
    press(window, "\r", "Not saved")
    press(window, "{escape}u", "nothing to undo")
    expect not screen(window).contains("Cleo") and is_untouched(every_mark())
  })
}

test "a slip has the class averages, whether it's viewed or exported" with scenarios {
  work = """
    Homework: 100.00% (weight 40, drops up to 1, late work loses 10%)
      HW 1     8 / 10  dropped, class average 68.71%
      HW 2    10 / 10  class average 77.50%
      HW 3     - / 10  not graded yet

    Tests: 90.00% (weight 60)
      Test 1  45 / 50  class average 81.71%
    """
  grade = "Grade so far: 94.00% (A)"
  on_machine(() => {
    window = open_class(many_scores())
    press(window, "v", grade)
    for line in work.lines() { expect screen(window).contains("{line}  ") }

    press(window, "{escape}p", "Wrote 8 slips")
    path = slip_path("Ada")
    expect slip_says(path, grade) and slip_says(path, "\n{work}\n")
    expect is_untouched(many_scores())

    press(window, "{down}x{up}{up}v", "8 / 10  dropped, class average 80.16%")
    press(window, "{escape}p", "Wrote 8 slips")
    expect slip_says(path, grade) and slip_says(path, "8 / 10  dropped, class average 80.16%")
  })
}

test "v has the points that were just typed in its class average, unless they weren't saved"
    with scenarios {
  on_machine(() => {
    window = open_class(many_scores())
    set_disk_fault(:full)
    press(window, "{down}5v", "Not saved")
    expect screen(window).contains("Class average 68.71%")
    press(window, "{escape}v", "class average 68.71%")
    set_disk_fault(:ok)
    press(window, "{escape}5v", "class average 75.85%")
  })
}

test "the class average follows an import, and stays out of the sheet" with scenarios {
  on_machine(() => {
    window = open_class(many_scores())
    press(window, driver.end, "Class average 81.71%")
    offer(window, "Student,Test 1|Eli,34", "marks filled 1")
    press(window, "\r", "Class average 80.00%")
    press(window, "e", "Wrote")
    sheet = read_file(sheet_name()) else panic("it was exported")
    expect sheet.lines().size == 9 and sheet.lines().all(line => line.count(",") == 6)
    expect not sheet.contains("average") and not sheet.contains("80.00%")
  })
}

// Exports the slips, and checks the end of an assignment's line on this one, viewed and in its
// file. The cursor has to be in the student's row.
fn expect_slip_line(window: HostProcess, student: Str, assignment: Str, ending: Str) {
  press(window, "v", "Progress slip for {student}")
  viewed = screen(window).lines().map(line => Text(line.cut_text("│").1 else ""))
  press(window, "{escape}p", "Wrote 3 slips")
  exported = read_file(slip_path(student)) else panic("no slip")
  expect exported.lines().first_where(line => line.starts_with("  {assignment}")) is some(line)
    and line.ends_with(ending)
    and viewed.any(other => other.contains("{line}   "))
}

test "a slip has no class average while every classmate's score is zero" with scenarios {
  on_machine(() => {
    window = open_class(two_tests())
    press(window, "{right}{down}mm{up}{up}", "Class average 30.00%")
    expect_slip_line(window, "Ada", "Test 2", " 90 / 100")
    for student in ["Ada", "Ben", "Cy"] {
      expect_slip_line(window, student, "Test 1", "100  class average 61.66%")
      window.type_text(down)
    }

    window.type_text(up)
    expect_slip_line(window, "Ben", "Test 2", "100  missing, class average 30.00%")
  })
}

test "a class average of zero is on the grid, and on nobody's slip" with scenarios {
  cys_key = each("m", "d")
  on_machine(() => {
    window = open_class(two_tests())
    press(window, "{right}d{down}m{cys_key}{up}{up}", "Class average 0.00%")
    expect_slip_line(window, "Ada", "Test 2", "100  not graded yet")
    window.type_text(down)
    expect_slip_line(window, "Ben", "Test 2", "100  missing")
  })
}

test "Ctrl-C isn't a success" with scenarios {
  on_machine(() => {
    window = open_window()
    window.type_text("\x03")
    expect window.wait_for_exit(5s) == 130 and read_file(class_file) is none
  })
}

test "it says so if there's no terminal" with scenarios {
  on_machine(() => {
    result = run_command(class_file)
    expect result.exit_code == 1 and result.stderr.contains("can't use the terminal")
  })
}

test "the terminal is put back after q, and after SIGTERM"
    with Env = FakeEnv { vars: Map(), arguments: [class_file] },
      Fs, Disk, FileInfo, FileControl = FakeDisk.new(),
      Log = FakeLog.new(),
      Signals = FakeSignals.new(),
      Stdin = FakeStdin { input: [], stays_open: true },
      Stdout, Console = FakeStdout.new(),
      Terminal = FakeTerminal.new() {
  run_as_written()  // If the key or the signal were lost, the program would rightly keep running.
  Stdin.after(1s, "q")
  expect main() == 0 and Terminal.mode is :normal

  Signals.after(1s, :term)
  _ = main()
  expect Terminal.mode is :normal and Signals.exit_signal == :term
}

expect class_name("classes/Algebra 1.json") == "Algebra 1"
