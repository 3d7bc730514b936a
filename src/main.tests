// These tests run the real main on a simulated machine, with its own disk and terminals.
import file_details
import sockets { FakeSignals }
import system { FakeDisk, FakeEnv, FakeLog, FakeStdin, FakeStdout }
import unix { FakeTerminal }
import server/scenarios {
  HostProcess, power_loss, read_file, run_command, set_disk_fault, wait, write_file,
}
import ./driver { ctrl_u, down, escape, right, up }
import ./samples { every_mark, every_mark_sheet, many_scores, two_tests }
import ./end_to_end/desk { Desk }
import ./end_to_end/machine {
  class_file, class_folders, dated, is_untouched, offer, on_machine, open_class, open_window, press,
  saved_book, screen, sheet_name, slip_path, slip_says, summary_of,
}

test "e writes a sheet beside the class's file, under the first name that's free" with scenarios {
  folder = each(class_folders)
  on_machine(() => {
    window = open_class(every_mark(), folder + class_file)
    press(window, "e", "Wrote {sheet_name()}")
    write_file(folder + sheet_name(" (3)"), "the office's own")
    press(window, "e", "Wrote {sheet_name(" (2)")}")
    press(window, "7e", "Wrote {sheet_name(" (4)")}")
    expect read_file(folder + sheet_name()) == every_mark_sheet
    expect read_file(folder + sheet_name(" (2)")) == every_mark_sheet
    expect read_file(folder + sheet_name(" (3)")) == "the office's own"
    expect read_file(folder + sheet_name(" (4)"))
      == every_mark_sheet.replace("Ben,,,,,,", "Ben,7,,,,70.00%,C")
  })
}

test "a folder or a link takes a sheet's name, wherever it leads" with desk {
  run_as_written()  // The export has to succeed.
  var desk = Desk.open(none)
  stem = dated()
  io.save("sent.csv", "an old sheet")
  io.make_folders("./{stem}.csv")
  targets: List<Path> = ["sent.csv", "nowhere", "../outside"]
  file_details.make_symlink(targets[each(0..3)], "./{stem} (2).csv")
  desk.press("e")
  expect desk.state.app.notice == :info("Wrote {stem} (3).csv")
  expect io.read_text("sent.csv") == "an old sheet" and not io.exists("nowhere")
}

test "a crash or a failing disk leaves a whole sheet or none, and the earlier one" with scenarios {
  on_machine(() => {
    window = open_class(every_mark())
    press(window, "e", "Wrote")
    press(window, "x", "Ito, Haruki ·")
    simulate(() => {
      window.type_text("e")
      wait(1s)
    })

    was_reported = screen(window).contains("Wrote")
    power_loss()
    expect read_file(sheet_name()) == every_mark_sheet
    second = read_file(sheet_name(" (2)"))
    if was_reported or second is not none {
      expect second == every_mark_sheet.replace("Ben,", "Ben,EX")
    }
  })
}

test "a sheet that can't be written isn't reported as written" with scenarios {
  on_machine(() => {
    window = open_class(every_mark())
    set_disk_fault(:full)
    press(window, "e", "Couldn't write the sheet")
    expect read_file(sheet_name()) is none
  })
}

test "i finds a sheet from the class's folder, or by its absolute path" with scenarios {
  folder = each(class_folders)
  on_machine(() => {
    window = open_class(every_mark(), folder + class_file)
    for name in [sheet_name(), sheet_name(" (2)")] {
      press(window, "e", "Wrote {name}")
      press(window, "i{name}\r", "Nothing to import")
    }

    expect is_untouched(every_mark(), folder + class_file)
    write_file("/srv/quiz/in.csv", "Student\nCleo")
    press(window, "i/srv/quiz/in.csv \r", "New student: Cleo")
    write_file("{folder}quiz/in.csv", "Student\nDi")
    press(window, "{escape}iquiz/../quiz/in.csv\r", "New student: Di")
  })
}

test "an import waits for Enter, and is one change to undo and redo" with scenarios {
  on_machine(() => {
    window = open_class(every_mark())
    lines = "ID,test 1,Student,HW 3|17,45,\"NÚÑEZ, ANA\",8|12, 44 ,\"Ito, Haruki\"||31,52,Cleo,m"
    offer(window, lines, "New students 1, new assignments 0, marks filled 3, marks replaced 2")
    for text in ["student: Cleo", "column: ID", "41 → 44", "L → 8L", "52 of 50"] {
      expect screen(window).contains(text)
    }

    press(window, "{escape}u", "nothing to undo")
    expect is_untouched(every_mark())

    offer(window, lines, "New students 1")
    press(window, "\r", "Imported")
    for (name, grade) in [
      ("Ben", "–"),
      ("Cleo", "62.40% D"),
      ("Ito", "85.00% B"),
      ("Núñez, Ana", "92.00% A"),
    ] {
      expect summary_of(window, name).starts_with(grade)
    }

    imported = saved_book()
    expect imported.students[2].marks == [:on_time(8), :missing, :late(9), :on_time(44)]
    press(window, "u", "Undone")
    expect saved_book() == every_mark()
    press(window, "r", "Redone")
    expect saved_book() == imported
  })
}

test "imported assignments are work that remains" with scenarios {
  on_machine(() => {
    window = open_class(every_mark())
    expect summary_of(window, "Ito").contains("no work left")
    offer(window, "Student,Tests: Final /100,Homework: HW 4 /10,Labs: Lab 1 /20", "column: Labs")
    press(window, "\r", "Imported")
    expect summary_of(window, "Ito").contains("97.8% for A")
  })
}

test "a sheet that's refused, or has nothing to import, changes nothing" with scenarios {
  on_machine(() => {
    window = open_class(every_mark())
    offer(window, "Student,HW 1|Ben,7||Cleo,7.125", "Row 4: \"7.125\" under HW 1 isn't a mark.")
    press(window, "{ctrl_u}\r", "Type the sheet's path.")
    press(window, "gone.csv\r", "no such file")
    press(window, "{ctrl_u}.\r", "a folder")
    window.type_text(escape)
    offer(window, "Student,ID|Ben,7", "Nothing to import")
    expect screen(window).contains("Skipped column: ID")
    press(window, "\ru", "nothing to undo")
    expect is_untouched(every_mark())
  })
}

test "a long preview scrolls to its end" with scenarios {
  on_machine(() => {
    window = open_class(every_mark())
    offer(window, "Student|" + List.filled_by(50, at => "Kid {at}").join("|"), "Kid 0")
    expect not screen(window).contains("Kid 49")
    press(window, driver.end, "New student: Kid 49")
  })
}

test "Enter imports what the preview showed, even if the sheet has changed" with scenarios {
  on_machine(() => {
    window = open_class(every_mark())
    offer(window, "Student,Test 1|Ben,40", "marks filled 1")
    write_file("in.csv", "Student,Test 1\nBen,10")
    press(window, "\r", "Imported")
    expect saved_book().students[0].marks[3] == :on_time(40)
  })
}

test "a crash or a failing disk leaves all of an import or none of it" with scenarios {
  on_machine(() => {
    window = open_class(every_mark())
    offer(window, "Student,HW 1,Tests: Final /100|Ben,7|Cleo,,80", "marks filled 2")
    simulate(() => {
      window.type_text("\r")
      wait(1s)
    })

    was_reported = screen(window).contains("Imported")
    power_loss()
    book = saved_book()
    if was_reported or book != every_mark() {
      expect book.students[0].marks[0] == :on_time(7) and book.students[1].marks[4] == :on_time(80)
    }
  })
}

test "an import that can't be saved is taken back" with scenarios {
  on_machine(() => {
    window = open_class(every_mark())
    offer(window, "Student|Cleo", "New student: Cleo")
    set_disk_fault(:full)
    press(window, "\r", "Not saved")
    press(window, "{escape}u", "nothing to undo")
    expect not screen(window).contains("Cleo") and is_untouched(every_mark())
  })
}

test "a slip has the class averages, whether it's viewed or exported" with scenarios {
  work = """
    Homework: 100.00% (weight 40, drops up to 1, late work loses 10%)
      HW 1     8 / 10  dropped, class average 68.71%
      HW 2    10 / 10  class average 77.50%
      HW 3     - / 10  not graded yet

    Tests: 90.00% (weight 60)
      Test 1  45 / 50  class average 81.71%
    """
  grade = "Grade so far: 94.00% (A)"
  on_machine(() => {
    window = open_class(many_scores())
    press(window, "v", grade)
    for line in work.lines() { expect screen(window).contains("{line}  ") }

    press(window, "{escape}p", "Wrote 8 slips")
    path = slip_path("Ada")
    expect slip_says(path, grade) and slip_says(path, "\n{work}\n")
    expect is_untouched(many_scores())

    press(window, "{down}x{up}{up}v", "8 / 10  dropped, class average 80.16%")
    press(window, "{escape}p", "Wrote 8 slips")
    expect slip_says(path, grade) and slip_says(path, "8 / 10  dropped, class average 80.16%")
  })
}

test "v has the points that were just typed in its class average, unless they weren't saved"
    with scenarios {
  on_machine(() => {
    window = open_class(many_scores())
    set_disk_fault(:full)
    press(window, "{down}5v", "Not saved")
    expect screen(window).contains("Class average 68.71%")
    press(window, "{escape}v", "class average 68.71%")
    set_disk_fault(:ok)
    press(window, "{escape}5v", "class average 75.85%")
  })
}

test "the class average follows an import, and stays out of the sheet" with scenarios {
  on_machine(() => {
    window = open_class(many_scores())
    press(window, driver.end, "Class average 81.71%")
    offer(window, "Student,Test 1|Eli,34", "marks filled 1")
    press(window, "\r", "Class average 80.00%")
    press(window, "e", "Wrote")
    sheet = read_file(sheet_name()) else panic("it was exported")
    expect sheet.lines().size == 9 and sheet.lines().all(line => line.count(",") == 6)
    expect not sheet.contains("average") and not sheet.contains("80.00%")
  })
}

// Exports the slips, and checks the end of an assignment's line on this one, viewed and in its
// file. The cursor has to be in the student's row.
fn expect_slip_line(window: HostProcess, student: Str, assignment: Str, ending: Str) {
  press(window, "v", "Progress slip for {student}")
  viewed = screen(window).lines().map(line => Text(line.cut_text("│").1 else ""))
  press(window, "{escape}p", "Wrote 3 slips")
  exported = read_file(slip_path(student)) else panic("no slip")
  expect exported.lines().first_where(line => line.starts_with("  {assignment}")) is some(line)
    and line.ends_with(ending)
    and viewed.any(other => other.contains("{line}   "))
}

test "a slip has no class average while every classmate's score is zero" with scenarios {
  on_machine(() => {
    window = open_class(two_tests())
    press(window, "{right}{down}mm{up}{up}", "Class average 30.00%")
    expect_slip_line(window, "Ada", "Test 2", " 90 / 100")
    for student in ["Ada", "Ben", "Cy"] {
      expect_slip_line(window, student, "Test 1", "100  class average 61.66%")
      window.type_text(down)
    }

    window.type_text(up)
    expect_slip_line(window, "Ben", "Test 2", "100  missing, class average 30.00%")
  })
}

test "a class average of zero is on the grid, and on nobody's slip" with scenarios {
  cys_key = each("m", "d")
  on_machine(() => {
    window = open_class(two_tests())
    press(window, "{right}d{down}m{cys_key}{up}{up}", "Class average 0.00%")
    expect_slip_line(window, "Ada", "Test 2", "100  not graded yet")
    window.type_text(down)
    expect_slip_line(window, "Ben", "Test 2", "100  missing")
  })
}

test "Ctrl-C isn't a success" with scenarios {
  on_machine(() => {
    window = open_window()
    window.type_text("\x03")
    expect window.wait_for_exit(5s) == 130 and read_file(class_file) is none
  })
}

test "it says so if there's no terminal" with scenarios {
  on_machine(() => {
    result = run_command(class_file)
    expect result.exit_code == 1 and result.stderr.contains("can't use the terminal")
  })
}

test "the terminal is put back after q, and after SIGTERM"
    with Env = FakeEnv { vars: Map(), arguments: [class_file] },
      Fs, Disk, FileInfo, FileControl = FakeDisk.new(),
      Log = FakeLog.new(),
      Signals = FakeSignals.new(),
      Stdin = FakeStdin { input: [], stays_open: true },
      Stdout, Console = FakeStdout.new(),
      Terminal = FakeTerminal.new() {
  run_as_written()  // If the key or the signal were lost, the program would rightly keep running.
  Stdin.after(1s, "q")
  expect main() == 0 and Terminal.mode is :normal

  Signals.after(1s, :term)
  _ = main()
  expect Terminal.mode is :normal and Signals.exit_signal == :term
}

expect class_name("classes/Algebra 1.json") == "Algebra 1"
