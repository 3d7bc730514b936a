// What a window does when another one has changed its file, or uses it at the same moment.
import server/scenarios { becomes_true, read_file, wait, write_file }
import ../driver { down, end, escape, home, right, up }
import ../marks
import ../samples {
  every_mark, every_mark_sheet, file_text, one_essay, two_tests, with_first_marks,
}
import ./machine {
  class_file, moved, offer, on_machine, open_class, open_window, press, saved_book, saved_marks,
  screen, sheet_name, slip_path, slip_says, summary_of,
}

test "of two windows that change a book at once, one is saved and the other is told"
    with scenarios {
  head_start = each(0ms, 1ms, 100ms)
  on_machine(() => {
    first = open_class(one_essay())
    second = open_window()
    second.type_text(down)
    wait(1s)
    first.type_text("m")
    if head_start > 0ms { wait(head_start) }
    second.type_text("x")
    expect becomes_true(
      5s,
      () => [first, second].any(window => screen(window).contains("Not saved")),
    )

    if screen(first).contains("Not saved") {
      expect saved_marks() == [[:ungraded], [:excused]]
      press(first, "{escape}m", " M")
    } else {
      expect saved_marks() == [[:missing], [:ungraded]]
      press(second, "{escape}x", "EX")
    }

    expect becomes_true(5s, () => saved_marks() == [[:missing], [:excused]])
  })
}

test "entering the mark that's shown isn't accepted if the file has another" with scenarios {
  on_machine(() => {
    first = open_class(one_essay())
    press(first, "80\r{up}", "80.00%")
    press(open_window(), "50\r", "50.00%")
    press(first, "80\r", "Not saved")
    press(first, "{escape}80\r", "80.00%")
    expect saved_marks() == [[:on_time(80)], [:ungraded]]
  })
}

test "undo is saved, and can't erase what another window saved" with scenarios {
  on_machine(() => {
    first = open_class(one_essay())
    press(first, "5\r{up}mu", "Undone")
    expect saved_marks() == [[:on_time(5)], [:ungraded]]

    press(open_window(), "x", "EX")
    press(first, "u", "Not saved")
    press(first, "{escape}u", "nothing to undo")
    expect saved_marks() == [[:excused], [:ungraded]]
  })
}

test "a window that's behind the file doesn't replace the slips with old grades" with scenarios {
  on_machine(() => {
    first = open_class(one_essay())
    slip = slip_path("Ada")
    press(first, "80\r", "80.00%")
    press(open_window(), "50p", "Wrote 2 slips")
    first.type_text("p")
    wait(1s)
    expect slip_says(slip, "50.00% (F)")
    expect screen(first).contains("Not exported")
    press(first, "{escape}p", "Wrote 2 slips")
    expect slip_says(slip, "50.00% (F)")
  })
}

test "a window that's behind the file writes no sheet" with scenarios {
  on_machine(() => {
    first = open_class(every_mark())
    press(open_window(), "7\r", "70.00%")
    press(first, "e", "then e again")
    expect read_file(sheet_name()) is none
    press(first, "{escape}e", "Wrote")
    expect read_file(sheet_name()) is some(sheet) and sheet.contains("Ben,7,")
  })
}

test "two windows that export at once get a sheet each" with scenarios {
  head_start = each(0ms, 1ms, 100ms)
  on_machine(() => {
    (first, second) = (open_class(every_mark()), open_window())
    first.type_text("e")
    if head_start > 0ms { wait(head_start) }
    press(second, "e", "Wrote")
    press(first, "", "Wrote")
    expect screen(first).contains("(2)") != screen(second).contains("(2)")
    expect read_file(sheet_name()) == every_mark_sheet
    expect read_file(sheet_name(" (2)")) == every_mark_sheet
  })
}

test "a window that's behind the file doesn't say that there's nothing to import" with scenarios {
  on_machine(() => {
    window = open_class(every_mark())
    press(open_window(), "{down}5\r", "Núñez, Ana ·")
    offer(window, "Student,HW 1|\"Ito, Haruki\",8", "Not imported")
    press(window, "{escape}iin.csv\r", "5 → 8")
  })
}

test "Enter imports nothing if another window has changed the file" with scenarios {
  on_machine(() => {
    window = open_class(every_mark())
    offer(window, "Student,Test 1|Ben,40", "marks filled 1")
    press(open_window(), "{end}30\r", "60.00%")
    press(window, "\r", "Something else has changed the file")
    expect saved_book().students[0].marks[3] == :on_time(30)
    press(window, "{escape}iin.csv\r", "30 → 40")
  })
}

test "the cursor stays on its student when another window adds one" with scenarios {
  (keys, failure) = each(
    ("20\r", "Not saved"),
    ("p", "Not exported"),
    ("e", "Not exported"),
    ("iin.csv\r", "Not imported"),
  )
  on_machine(() => {
    window = open_class(two_tests())
    press(window, down, "Ben · Test 1:")
    press(open_window(), "sAbe\r", "Added Abe.")
    press(window, keys, failure)
    expect not screen(window).contains(moved) and screen(window).contains("Ben · Test 1:")
    press(window, "{escape}20\r", "Cy · Test 1:")
    expect summary_of(window, "Ben").starts_with("45.00% F")
    expect saved_marks()[1..] == with_first_marks([:on_time(45), :on_time(20)])
  })
}

test "the cursor stays on its assignment when another window removes an earlier one"
    with scenarios {
  on_machine(() => {
    window = open_class(two_tests())
    press(window, "{down}{right}", "Ben · Test 2:")
    press(open_window(), each("", "aTest 3\t100\r{home}") + "A\t\t\t\r", "Removed Test 1.")
    press(window, "20\r", "Not saved")
    expect not screen(window).contains(moved) and screen(window).contains("Ben · Test 2:")
  })
}

test "the alert says that the cursor has moved, if its student or assignment is gone"
    with scenarios {
  (change, shown) = each(
    ("{down}S\t\r", "Removed Ben."),
    ("A\t\t\t\r", "Removed Test 1."),
    ("{down}Sji\r", "Benji · Test 1:"),
    ("Ab\r", "Ada · Test 1b:"),
    ("cOral\t1\rA\t\t{right}\r", "Oral 45.00%"),
    ("C\r!\r", "Tests! 67.50%"),
  )
  on_machine(() => {
    window = open_class(two_tests())
    press(window, down, "Ben · Test 1:")
    press(open_window(), change, shown)
    press(window, "20\r", "Not saved")
    expect screen(window).contains(moved)
    expect not saved_marks().any(marks => marks.has(:on_time(20)))
  })
}

test "a name is followed whatever its case, but not if a file that was edited by hand has it twice"
    with scenarios {
  (before, after, is_found) = each(("Cy", "Cy", true), ("Cy", "BEN", false), ("BEN", "Cy", false))
  on_machine(() => {
    class = file_text(two_tests())
    write_file(class_file, class.replace("Cy", before))
    window = open_window()
    press(window, down, "Ben · Test 1:")
    write_file(class_file, class.replace("Cy", after).replace("Ada", "Di").replace("Ben", "ben"))
    press(window, "20\r", "Not saved")
    expect screen(window).contains(moved) != is_found
    if is_found { expect screen(window).contains("ben · Test 1:") }
  })
}
