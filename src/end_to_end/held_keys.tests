// Keys with Shift, Ctrl or Alt held, on the grid and then in the dialogs.
import server/scenarios { set_disk_fault, write_file }
import ../driver {
  alt, backspace, ctrl_right, ctrl_u, ctrl_w, delete, down, home, left, right, shift_down,
  shift_tab, up,
}
import ../marks { Mark }
import ../samples { two_tests, two_tests_marks, with_first_marks }
import ./machine {
  is_untouched, on_machine, open_class, press, saved_book, saved_marks, screen, screen_after,
}

test "Shift-Tab enters the points and moves left" with scenarios {
  on_machine(() => {
    press(open_class(two_tests()), "{right}9{shift_tab}8\r", "Ben · Test 1:")
    expect saved_marks() == [[Mark.on_time(8), :on_time(9)]] + two_tests_marks[1..]
  })
}

test "an arrow moves with Shift or Ctrl held, and refused points hold the cursor" with scenarios {
  on_machine(() => {
    window = open_class(two_tests())
    press(window, "9{shift_down}8{ctrl_right}7\r{up}", "Ben · Test 2: 7 / 100")
    press(window, "9,5{shift_tab}", "two decimals at most")
    expect screen(window).contains("Ben · Test 2: 7 / 100")
    expect saved_marks()
      == [[:on_time(9), :on_time(90)], [:on_time(8), :on_time(7)], two_tests_marks[2]]
  })
}

test "a move with Alt enters the typed points, or stays put if they're refused" with scenarios {
  move = alt + each("\r", down)
  on_machine(() => {
    window = open_class(two_tests())
    press(window, "9{move}8\r", "Cy · Test 1:")
    press(window, "{up}{up}9,5{move}", "two decimals at most")
    expect screen(window).contains("Ada · Test 1:")
    expect saved_marks() == with_first_marks([:on_time(9), :on_time(8)])
  })
}

test "on the grid, a character with Alt does nothing, whether or not points are typed"
    with scenarios {
  typed = each("", "9")
  on_machine(() => {
    window = open_class(two_tests())
    before = screen_after(window, typed)
    for byte in 0x1b..0x7f {
      expect screen_after(window, "{alt}{Char(u8(byte))}") == before
    }

    expect is_untouched(two_tests())
  })
}

test "erased points don't join the next ones, and erasing nothing changes no mark" with scenarios {
  (key, after_97): (Text, Mark) = each(
    ("\x08", :on_time(98)),
    ("{alt}{backspace}", :on_time(8)),
    (ctrl_u, :on_time(8)),
    (ctrl_w, :on_time(8)),
  )
  on_machine(() => {
    window = open_class(two_tests())
    press(window, "{key}\r", "Ben · Test 1:")
    expect saved_marks() == two_tests_marks
    press(window, "{up}97{key}8\r7{key}8\r", "Cy · Test 1:")
    expect saved_marks() == with_first_marks([after_97, :on_time(8)])
  })
}

test "Shift-Down moves to a form's next field" with scenarios {
  on_machine(() => {
    _ = screen_after(open_class(two_tests()), "cHW\t30{shift_down}1\r")
    added = saved_book().categories[1]
    expect (added.name, added.weight, added.drops) == ("HW", 30, 1)
  })
}

test "Ctrl-J and Alt-Enter save a form" with scenarios {
  enter = each("\n", "{alt}\r")
  on_machine(() => {
    window = open_class(two_tests())
    press(window, "aQuiz\t10{enter}8\r{up}", "Ada · Quiz: 8 / 10\n")
    press(window, "sDee{enter}Eve{enter}", "Added Eve.")
    saved = saved_book()
    expect saved.students.map(student => student.name) == ["Ada", "Ben", "Cy", "Dee", "Eve"]
    expect saved.assignments[2].possible == 10
    expect saved_marks()[..3] == [
      two_tests_marks[0] + [:on_time(8)],
      two_tests_marks[1] + [:ungraded],
      two_tests_marks[2] + [:ungraded],
    ]
  })
}

test "Alt-Backspace erases a word in a form, and what's typed next stays there" with scenarios {
  on_machine(() => {
    press(open_class(two_tests()), "sAn{alt}{backspace}Emmy\r", "Added Emmy.")
    expect saved_marks() == two_tests_marks + [[:ungraded, :ungraded]]
  })
}

test "Alt-D erases no mark, from a form or on the grid" with scenarios {
  on_machine(() => {
    window = open_class(two_tests())
    expect screen_after(window, "S{home}{alt}d").contains("Edit student")
    expect not screen_after(window, "\x1b").contains("Edit student")
    expect screen_after(window, "{alt}d").contains("Ada · Test 1: 45 / 100")
    expect is_untouched(two_tests())
  })
}

test "neither Alt-Enter nor Alt-Esc gets past an alert" with scenarios {
  key = alt + each("\r", "\x1b")
  on_machine(() => {
    window = open_class(two_tests())
    set_disk_fault(:full)
    press(window, "5\r", "Not saved")
    set_disk_fault(:ok)
    expect screen_after(window, "6{key}").contains("Not saved")
    expect screen_after(window, "7\r").contains("Not saved")
    expect saved_marks() == two_tests_marks
  })
}

// Every ASCII key and some others, as terminals send them with Alt held, apart from Enter.
fn alt_keys() -> List<Text> {
  ascii = List.filled_by(128, byte => "{Char(u8(byte))}").filter(key => key != "\r" and key != "\n")
  others: List<Text> = ["é", up, down, left, home, shift_tab, delete, "\x1bOP", "\x1b[E"]
  (ascii + others).map(key => alt + key) + ["\x1b[27;3u", "\x1b[27;3;27~"]
}

test "whatever is typed with Alt, a dialog stays open and the class stays as it was"
    with scenarios {
  set_time_limit(120s)
  (opening, title) = each(
    ("s", "New student"),
    ("S", "Edit student"),
    ("A", "Edit assignment"),
    ("C", "Categories"),
    ("C\r", "Edit category"),
    ("g", "Letter boundaries"),
    ("i", "Import a sheet"),
    ("iin.csv\r", "New student: Di"),
    ("v", "Slip"),
    ("?", "Keys"),
    ("5\r", "Not saved"),
  )
  on_machine(() => {
    window = open_class(two_tests())
    write_file("in.csv", "Student\nDi")
    set_disk_fault(:full, optional: true)  // It's only there to raise the alert.
    press(window, opening, title)
    set_disk_fault(:ok)
    for key in alt_keys() { expect screen_after(window, key).contains(title) }
    expect not screen_after(window, "\x1b").contains(title)
    expect is_untouched(two_tests())
  })
}
