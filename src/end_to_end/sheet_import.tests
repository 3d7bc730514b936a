// Importing a sheet, from its path to its preview and the save.
import server/scenarios { power_loss, set_disk_fault, wait, write_file }
import ../book
import ../driver { ctrl_u, down, end, escape }
import ../samples { every_mark, two_tests }
import ./machine {
  class_file, class_folders, is_untouched, offer, on_machine, open_class, press, saved_book, screen,
  sheet_name, summary_of,
}

test "i finds a sheet from the class's folder, or by its absolute path" with scenarios {
  folder = each(class_folders)
  on_machine(() => {
    window = open_class(every_mark(), folder + class_file)
    for name in [sheet_name(), sheet_name(" (2)")] {
      press(window, "e", "Wrote {name}")
      press(window, "i{name}\r", "Nothing to import")
    }

    expect is_untouched(every_mark(), folder + class_file)
    write_file("/srv/quiz/in.csv", "Student\nCleo")
    press(window, "i/srv/quiz/in.csv \r", "New student: Cleo")
    write_file("{folder}quiz/in.csv", "Student\nDi")
    press(window, "{escape}iquiz/../quiz/in.csv\r", "New student: Di")
  })
}

test "an import waits for Enter, and is one change to undo and redo" with scenarios {
  on_machine(() => {
    window = open_class(every_mark())
    lines = "ID,test 1,Student,HW 3|17,45,\"NÚÑEZ, ANA\",8|12, 44 ,\"Ito, Haruki\"||31,52,Cleo,m"
    offer(window, lines, "New students 1, new assignments 0, marks filled 3, marks replaced 2")
    for text in ["student: Cleo", "column: ID", "41 → 44", "L → 8L", "52 of 50"] {
      expect screen(window).contains(text)
    }

    press(window, "{escape}u", "nothing to undo")
    expect is_untouched(every_mark())

    offer(window, lines, "New students 1")
    press(window, "\r", "Imported")
    for (name, grade) in [
      ("Ben", "–"),
      ("Cleo", "62.40% D"),
      ("Ito", "85.00% B"),
      ("Núñez, Ana", "92.00% A"),
    ] {
      expect summary_of(window, name).starts_with(grade)
    }

    imported = saved_book()
    expect imported.students[2].marks == [:on_time(8), :missing, :late(9), :on_time(44)]
    press(window, "u", "Undone")
    expect saved_book() == every_mark()
    press(window, "r", "Redone")
    expect saved_book() == imported
  })
}

test "imported assignments are work that remains" with scenarios {
  on_machine(() => {
    window = open_class(every_mark())
    expect summary_of(window, "Ito").contains("no work left")
    offer(window, "Student,Tests: Final /100,Homework: HW 4 /10,Labs: Lab 1 /20", "column: Labs")
    press(window, "\r", "Imported")
    expect summary_of(window, "Ito").contains("97.8% for A")
  })
}

test "an older sheet brings back an assignment that has been renamed" with scenarios {
  on_machine(() => {
    window = open_class(two_tests())
    press(window, "eA{ctrl_u}Midterm\r", "Ada · Midterm:")
    summary = "New students 0, new assignments 1, marks filled 3, marks replaced 0"
    press(window, "i{sheet_name()}\r", summary)
    press(window, "\r", "Imported")
    expect saved_book().assignments.map(each => each.name) == ["Midterm", "Test 2", "Test 1"]
    expect summary_of(window, "Ada").starts_with("60.00% D")
  })
}

test "after an import the cursor is in the same row, which may be another student's"
    with scenarios {
  on_machine(() => {
    window = open_class(two_tests())
    press(window, down, "Ben · Test 1:")
    offer(window, "Student|Abe", "New student: Abe")
    press(window, "\r", "Imported")
    expect screen(window).contains("Ada · Test 1:") and saved_book().students[1].name == "Ada"
  })
}

test "a sheet that's refused, or has nothing to import, changes nothing" with scenarios {
  on_machine(() => {
    window = open_class(every_mark())
    offer(window, "Student,HW 1|Ben,7||Cleo,7.125", "Row 4: \"7.125\" under HW 1 isn't a mark.")
    press(window, "{ctrl_u}\r", "Type the sheet's path.")
    press(window, "gone.csv\r", "no such file")
    press(window, "{ctrl_u}.\r", "a folder")
    window.type_text(escape)
    offer(window, "Student,ID|Ben,7", "Nothing to import")
    expect screen(window).contains("Skipped column: ID")
    press(window, "\ru", "nothing to undo")
    expect is_untouched(every_mark())
  })
}

test "a long preview scrolls to its end" with scenarios {
  on_machine(() => {
    window = open_class(every_mark())
    offer(window, "Student|" + List.filled_by(50, at => "Kid {at}").join("|"), "Kid 0")
    expect not screen(window).contains("Kid 49")
    press(window, end, "New student: Kid 49")
  })
}

test "Enter imports what the preview showed, even if the sheet has changed" with scenarios {
  on_machine(() => {
    window = open_class(every_mark())
    offer(window, "Student,Test 1|Ben,40", "marks filled 1")
    write_file("in.csv", "Student,Test 1\nBen,10")
    press(window, "\r", "Imported")
    expect saved_book().students[0].marks[3] == :on_time(40)
  })
}

test "a crash or a failing disk leaves all of an import or none of it" with scenarios {
  on_machine(() => {
    window = open_class(every_mark())
    offer(window, "Student,HW 1,Tests: Final /100|Ben,7|Cleo,,80", "marks filled 2")
    simulate(() => {
      window.type_text("\r")
      wait(1s)
    })

    was_reported = screen(window).contains("Imported")
    power_loss()
    book = saved_book()
    if was_reported or book != every_mark() {
      expect book.students[0].marks[0] == :on_time(7) and book.students[1].marks[4] == :on_time(80)
    }
  })
}

test "an import that can't be saved is taken back" with scenarios {
  on_machine(() => {
    window = open_class(every_mark())
    offer(window, "Student|Cleo", "New student: Cleo")
    set_disk_fault(:full)
    press(window, "\r", "Not saved")
    press(window, "{escape}u", "nothing to undo")
    expect not screen(window).contains("Cleo") and is_untouched(every_mark())
  })
}
