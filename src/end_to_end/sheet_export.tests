// Exporting a sheet, which never replaces a file.
import file_details
import io
import server/scenarios { power_loss, read_file, set_disk_fault, wait, write_file }
import ../app
import ../samples { every_mark, every_mark_sheet }
import ./desk { Desk }
import ./machine {
  class_file, class_folders, dated, on_machine, open_class, press, screen, sheet_name,
}

test "e writes a sheet beside the class's file, under the first name that's free" with scenarios {
  folder = each(class_folders)
  on_machine(() => {
    window = open_class(every_mark(), folder + class_file)
    press(window, "e", "Wrote {sheet_name()}")
    write_file(folder + sheet_name(" (3)"), "the office's own")
    press(window, "e", "Wrote {sheet_name(" (2)")}")
    press(window, "7e", "Wrote {sheet_name(" (4)")}")
    expect read_file(folder + sheet_name()) == every_mark_sheet
    expect read_file(folder + sheet_name(" (2)")) == every_mark_sheet
    expect read_file(folder + sheet_name(" (3)")) == "the office's own"
    expect read_file(folder + sheet_name(" (4)"))
      == every_mark_sheet.replace("Ben,,,,,,", "Ben,7,,,,70.00%,C")
  })
}

test "a folder or a link takes a sheet's name, wherever it leads" with desk {
  run_as_written()  // The export has to succeed.
  var desk = Desk.open(none)
  stem = dated()
  io.save("sent.csv", "an old sheet")
  io.make_folders("./{stem}.csv")
  targets: List<Path> = ["sent.csv", "nowhere", "../outside"]
  file_details.make_symlink(targets[each(0..3)], "./{stem} (2).csv")
  desk.press("e")
  expect desk.state.app.notice == :info("Wrote {stem} (3).csv")
  expect io.read_text("sent.csv") == "an old sheet" and not io.exists("nowhere")
}

test "a crash or a failing disk leaves a whole sheet or none, and the earlier one" with scenarios {
  on_machine(() => {
    window = open_class(every_mark())
    press(window, "e", "Wrote")
    press(window, "x", "Ito, Haruki ·")
    simulate(() => {
      window.type_text("e")
      wait(1s)
    })

    was_reported = screen(window).contains("Wrote")
    power_loss()
    expect read_file(sheet_name()) == every_mark_sheet
    second = read_file(sheet_name(" (2)"))
    if was_reported or second is not none {
      expect second == every_mark_sheet.replace("Ben,", "Ben,EX")
    }
  })
}

test "a sheet that can't be written isn't reported as written" with scenarios {
  on_machine(() => {
    window = open_class(every_mark())
    set_disk_fault(:full)
    press(window, "e", "Couldn't write the sheet")
    expect read_file(sheet_name()) is none
  })
}
