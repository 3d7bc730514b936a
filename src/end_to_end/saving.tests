// Each change is saved before it's shown, or else it's taken back.
import file_details
import io
import server/scenarios {
  main_host, power_loss, read_file, remove_file, run_command, set_disk_fault, wait, write_file,
}
import ../driver { down, escape }
import ../samples { file_text, one_essay, two_tests, with_first_marks }
import ./machine {
  class_file, dated, on_machine, open_class, open_window, press, saved_book, saved_marks, screen,
  screen_after, sheet_name, slip_path, slip_says,
}

test "a mark that's on the screen survives a power cut" with scenarios {
  on_machine(() => {
    press(open_window(), "sAda\rBo\r{escape}cWork\t1\raEssay\t100\r87.5l", "87.5L")
    power_loss()
    window = open_window()
    press(window, "", "87.5L")
    window.type_text("{down}64q")
    expect window.wait_for_exit(5s) == 0
    expect saved_marks() == [[:late(87.5)], [:on_time(64)]]
  })
}

test "a crash or a failing disk during a save leaves the old book or the new one" with scenarios {
  on_machine(() => {
    window = open_class(one_essay())
    press(window, "87\r", "87.00%")
    simulate(() => {
      window.type_text("64\r")
      wait(1s)
    })

    was_shown = screen(window).contains("64.00%")
    power_loss()
    marks = saved_marks()
    expect marks == [[:on_time(87)], [:on_time(64)]] or marks == [[:on_time(87)], [:ungraded]]
    if was_shown { expect marks[1] == [:on_time(64)] }
  })
}

test "a change that can't be saved is taken back, even on the way out" with scenarios {
  on_machine(() => {
    window = open_class(one_essay())
    set_disk_fault(:full)
    press(window, "71q", "Not saved")
    expect window.exit_code() is none and saved_marks() == [[:ungraded], [:ungraded]]

    set_disk_fault(:ok)
    window.type_text("{escape}71q")
    expect window.wait_for_exit(5s) == 0
    expect saved_marks() == [[:on_time(71)], [:ungraded]]
  })
}

test "points that weren't saved can be typed again, as the alert says" with scenarios {
  on_machine(() => {
    window = open_class(one_essay())
    set_disk_fault(:full)
    press(window, "7\r", "make the change again")
    set_disk_fault(:ok)
    press(window, "{escape}7\r", "no work left")
    expect saved_marks() == [[:on_time(7)], [:ungraded]]
  })
}

test "a book whose file is deleted stays open, and is written again" with scenarios {
  on_machine(() => {
    window = open_class(one_essay())
    remove_file(class_file)
    press(window, "x", "Not saved")
    press(window, "{escape}x", "EX")
    expect saved_marks() == [[:excused], [:ungraded]]
  })
}

test "a file that's damaged while it's open stops all work with files, until it's moved away"
    with scenarios {
  on_machine(() => {
    window = open_class(two_tests())
    write_file("in.csv", "Student\nDi")
    write_file(class_file, "shopping list")
    for (keys, failure, advice) in [
      ("5\r", "Not saved", "then make the change again."),
      ("p", "Not exported", "then p again."),
      ("e", "Not exported", "then e again."),
      ("iin.csv\r", "Not imported", "then i again."),
    ] {
      press(window, keys, failure)
      expect screen(window).contains("it can't be read") and screen(window).contains(advice)
      expect not screen_after(window, escape).contains(failure)
    }

    expect read_file(class_file) == "shopping list"
    expect read_file(slip_path("Ada")) is none and read_file(sheet_name()) is none

    remove_file(class_file)
    press(window, "5\r", "The file is gone.")
    press(window, "{escape}5\r", "Ben · Test 1:")
    expect saved_marks() == with_first_marks([:on_time(5)])
  })
}

test "a class that's opened through a link is saved in its file, and exported beside the link"
    with scenarios {
  on_machine(() => {
    write_file("a/C.json", file_text(two_tests()))
    main_host().run_function(() => {
      io.make_folders("b")
      file_details.make_symlink("../a/C.json", "b/Link.json")
    })

    window = open_window("b/Link.json")
    expect screen(window).starts_with(" Link ")
    press(window, "7\rp", "Wrote 3 slips in b/slips/{dated("Link")}")
    press(window, "e", "Wrote {dated("Link")}.csv")
    expect saved_book("a/C.json").students[0].marks[0] == :on_time(7)
    expect slip_says("b/slips/{dated("Link")}/Ada.txt", " 7 / 100")
    expect read_file("b/{dated("Link")}.csv") is not none
    main_host().run_function(() => {
      expect io.list("b").any(entry => entry.name == "Link.json" and entry.stat.kind is :link)
      expect io.list_names("a") == ["C.json"]
    })
  })
}

test "a file that isn't a whole gradebook is left alone" with scenarios {
  contents = each(
    "shopping list",
    "",
    "\{}",
    `{"categories":[],"assignments":[],"students":[],"from_the_future":1}`,
    `{"categories":[],"assignments":[],"students":[{"name":"Ada","marks":["missing"]}]}`,
    `{"categories":[],"assignments":[{"name":"A","category":0,"possible":1}],"students":[]}`,
  )
  on_machine(() => {
    write_file(class_file, contents)
    result = run_command(class_file, input: "sAda\r", has_terminal: true)
    expect result.exit_code == 1 and read_file(class_file) == contents
  })
}
