// Class averages on the top line and the slips, and when a slip leaves one out.
import server/scenarios { HostProcess, read_file, set_disk_fault }
import ../driver { down, end, escape, right, up }
import ../samples { many_scores, two_tests }
import ./machine {
  is_untouched, offer, on_machine, open_class, press, screen, sheet_name, slip_path, slip_says,
}

test "a slip has the class averages, whether it's viewed or exported" with scenarios {
  work = """
    Homework: 100.00% (weight 40, drops up to 1, late work loses 10%)
      HW 1     8 / 10  dropped, class average 68.71%
      HW 2    10 / 10  class average 77.50%
      HW 3     - / 10  not graded yet

    Tests: 90.00% (weight 60)
      Test 1  45 / 50  class average 81.71%
    """
  grade = "Grade so far: 94.00% (A)"
  on_machine(() => {
    window = open_class(many_scores())
    press(window, "v", grade)
    for line in work.lines() { expect screen(window).contains("{line}  ") }

    press(window, "{escape}p", "Wrote 8 slips")
    path = slip_path("Ada")
    expect slip_says(path, grade) and slip_says(path, "\n{work}\n")
    expect is_untouched(many_scores())

    press(window, "{down}x{up}{up}v", "8 / 10  dropped, class average 80.16%")
    press(window, "{escape}p", "Wrote 8 slips")
    expect slip_says(path, grade) and slip_says(path, "8 / 10  dropped, class average 80.16%")
  })
}

test "v has the points that were just typed in its class average, unless they weren't saved"
    with scenarios {
  on_machine(() => {
    window = open_class(many_scores())
    set_disk_fault(:full)
    press(window, "{down}5v", "Not saved")
    expect screen(window).contains("Class average 68.71%")
    press(window, "{escape}v", "class average 68.71%")
    set_disk_fault(:ok)
    press(window, "{escape}5v", "class average 75.85%")
  })
}

test "the class average follows an import, and stays out of the sheet" with scenarios {
  on_machine(() => {
    window = open_class(many_scores())
    press(window, end, "Class average 81.71%")
    offer(window, "Student,Test 1|Eli,34", "marks filled 1")
    press(window, "\r", "Class average 80.00%")
    press(window, "e", "Wrote")
    sheet = read_file(sheet_name()) else panic("it was exported")
    expect sheet.lines().size == 9 and sheet.lines().all(line => line.count(",") == 6)
    expect not sheet.contains("average") and not sheet.contains("80.00%")
  })
}

// Exports the slips, and checks the end of an assignment's line on this one, viewed and in its
// file. The cursor has to be in the student's row.
fn expect_slip_line(window: HostProcess, student: Str, assignment: Str, ending: Str) {
  press(window, "v", "Progress slip for {student}")
  viewed = screen(window).lines().map(line => Text(line.cut_text("│").1 else ""))
  press(window, "{escape}p", "Wrote 3 slips")
  exported = read_file(slip_path(student)) else panic("no slip")
  expect exported.lines().first_where(line => line.starts_with("  {assignment}")) is some(line)
    and line.ends_with(ending)
    and viewed.any(other => other.contains("{line}   "))
}

test "a slip has no class average while every classmate's score is zero" with scenarios {
  on_machine(() => {
    window = open_class(two_tests())
    press(window, "{right}{down}mm{up}{up}", "Class average 30.00%")
    expect_slip_line(window, "Ada", "Test 2", " 90 / 100")
    for student in ["Ada", "Ben", "Cy"] {
      expect_slip_line(window, student, "Test 1", "100  class average 61.66%")
      window.type_text(down)
    }

    window.type_text(up)
    expect_slip_line(window, "Ben", "Test 2", "100  missing, class average 30.00%")
  })
}

test "a class average of zero is on the grid, and on nobody's slip" with scenarios {
  cys_key = each("m", "d")
  on_machine(() => {
    window = open_class(two_tests())
    press(window, "{right}d{down}m{cys_key}{up}{up}", "Class average 0.00%")
    expect_slip_line(window, "Ada", "Test 2", "100  not graded yet")
    window.type_text(down)
    expect_slip_line(window, "Ben", "Test 2", "100  missing")
  })
}
