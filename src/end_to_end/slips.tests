// Exporting the slips: what's written, in which folder, and the warning of old ones.
import file_details
import io
import random
import server/scenarios { main_host, read_file, remove_file, write_file }
import ../app { Notice }
import ../book { Book }
import ../driver { ctrl_u, down, escape }
import ../marks { Number }
import ../samples { file_text, one_essay }
import ./desk { Desk }
import ./machine {
  class_file, class_folders, dated, on_machine, open_class, open_window, press, saved_marks,
  slip_path, slip_says,
}

test "p writes a slip for each student, with the points that were just typed" with scenarios {
  on_machine(() => {
    window = open_class(one_essay())
    folder = "slips/{dated()}"
    press(window, "91\r55p", "Wrote 2 slips in {folder}")
    expect slip_says("{folder}/Ada.txt", "91.00% (A)")
    expect slip_says("{folder}/Bo.txt", "55.00% (F)")
  })
}

test "points above what's possible get their warning before they reach a slip" with scenarios {
  on_machine(() => {
    window = open_class(one_essay())
    slip = slip_path("Ada")
    press(window, "950p", "Ada has 950 of 100: extra credit?")
    expect read_file(slip) is none and saved_marks()[0] == [:on_time(950)]
    press(window, "p", "Wrote 2 slips")
  })
}

test "slips that can't be written aren't reported as written" with scenarios {
  on_machine(() => {
    write_file("slips", "a file is in the way")
    press(open_class(one_essay()), "p", "Not all of the slips were written")
  })
}

// Gives Ada these points in the class's file, exports, and checks where it says that the slip went.
fn export_class(file: Str, points: Int, folder: Str, options: Str = "") {
  write_file(file, file_text(one_essay([("Ada", :on_time(Number.units(points * 100)))])))
  window = open_window("{file} {options}".trim())
  press(window, "p", "Wrote 1 slip in {folder}")
  window.type_text("q")
  expect window.wait_for_exit(5s) == 0
}

test "classes of one name have their slips beside their own files" with scenarios {
  on_machine(() => {
    day = dated("Algebra")
    export_class("period1/Algebra.json", 95, "period1/slips/{day}")
    export_class("period2/Algebra.json", 55, "period2/slips/{day}")
    expect slip_says("period1/slips/{day}/Ada.txt", "95.00% (A)")
    expect slip_says("period2/slips/{day}/Ada.txt", "55.00% (F)")
    expect not main_host().edit_disk(disk => disk.is_folder("slips"))

    export_class("period1/Algebra.json", 95, "out/{day}", options: "--slips out")
    expect slip_says("out/{day}/Ada.txt", "95.00% (A)")
  })
}

test "wherever the classes' files are, each keeps its own slips through any order of exports" (
  seed: u64,
) with scenarios {
  on_machine(() => {
    var rng = random.new(seed), exported = Map<Text, Int>()
    for points in 50..58 {
      folder = class_folders[rng.below(class_folders.size)]
      export_class(folder + class_file, points, "")
      exported[folder] = points
      for other, latest in exported { expect slip_says(other + slip_path("Ada"), "{latest}.00%") }
    }
  })
}

test "--slips chooses the folder" with scenarios {
  on_machine(() => {
    window = open_window("{class_file} --slips reports")
    press(window, "sAda\r{escape}p", "Wrote 1 slip in reports/Maths")
    expect read_file("reports/{dated()}/Ada.txt") is not none
  })
}

test "an export warns of old slips in its folder, and leaves them as they are" with scenarios {
  on_machine(() => {
    folder = "slips/{dated()}"
    window = open_class(one_essay([("Adda", :ungraded), ("Ben", :ungraded)]))
    press(window, "50p", "Wrote 2 slips")
    old_slip = read_file("{folder}/Adda.txt") else panic("it was exported")

    press(window, "S{ctrl_u}Ada\r90p", "\n Old slips remain: Adda.txt. Wrote 2 slips in {folder}\n")
    press(window, "{down}S\t\rp", "\n Old slips remain: Adda.txt +1. Wrote 1 slip in {folder}\n")
    expect read_file("{folder}/Adda.txt") == old_slip

    for name in ["Adda", "Ben"] { remove_file("{folder}/{name}.txt") }
    write_file("{folder}/notes.pdf", "notes")
    press(window, "p", "\n Wrote 1 slip in {folder}\n")
  })
}

// These are in alphabetical order, which isn't the order of their bytes.
const slip_names = ["Ada", "ada", "Ada Lee", "bo", "Émile", "Notes", "Zoe"]
const stray_files = ["Notes.TXT", "Zoe.txt", "bo.pdf", "bo.txt.bak", "txt", "Sent.txt/Ada.txt"]

// Writes "stale" in every file that's in the folder, and returns their names.
fn mark_stale(folder: Path) -> List<Text> {
  names = io.list(folder).filter(entry => entry.stat.kind is :file).map(entry => entry.name)
  for name in names { io.save("{folder}/{name}", "stale") }
  names
}

test "an export reports just the .txt files that it left unwritten, and deletes none" (seed: u64)
    with desk {
  run_as_written()  // Each export has to succeed.
  var rng = random.new(seed), desk = Desk.open(none)
  Disk.ignores_case = rng.chance(0.5)
  day = dated()
  io.make_folders("slips/{day}/Sent.txt")
  for _ in 0..4 {
    var book = Book.new()
    for _ in 0..=rng.below(5) {
      _ = book.add_student(slip_names[rng.below(slip_names.size)]) catch _ { 0 }
    }

    _ = desk.state.app.replace_book(book)
    Fs.write_file("slips/{day}/{stray_files[rng.below(stray_files.size)]}", "stray")
    var stale = List<Text>()
    names = mark_stale("slips/{day}")
    desk.press("p")
    for name in names {
      is_stale = io.read_text("slips/{day}/{name}") == "stale"
      if is_stale and (name.ends_with(".txt") or name.ends_with(".TXT")) { stale.push(name) }
    }

    wrote = "Wrote {book.students.size.with_noun("slip", "slips")} in slips/{day}"
    expected: Notice = match stale.sorted_by(name => slip_names.find(name.cut('.').0) else 0)[..] {
      [] => :info(wrote)
      [only] => :problem("Old slips remain: {only}. {wrote}")
      [first, ..] => :problem("Old slips remain: {first} +{stale.size - 1}. {wrote}")
    }

    expect desk.state.app.notice == expected
  }
}

test "a link is an old slip, wherever it leads" with desk {
  run_as_written()  // The export has to succeed.
  var desk = Desk.open(none)
  folder = dated()
  io.make_folders("slips/{folder}")
  io.save("sent.txt", "an old slip")
  targets: List<Path> = ["Ada.txt", "../../sent.txt", "nowhere"]
  file_details.make_symlink(targets[each(0..3)], "slips/{folder}/ADA.txt")
  desk.press("sAda\r{escape}p")
  expect desk.state.app.notice
    == :problem("Old slips remain: ADA.txt. Wrote 1 slip in slips/{folder}")
}

test "an export that can't look for old slips isn't a plain success" with desk {
  run_as_written()  // Only the listing is to fail.
  var desk = Desk.open(none)
  folder = dated()
  io.make_folders("slips/{folder}")
  file_details.chmod("slips/{folder}", 0o300)
  desk.press("sAda\r{escape}p")
  expect desk.state.app.notice is some(:problem(text))
    and text.starts_with("Couldn't look for old slips")
    and text.ends_with("Wrote 1 slip in slips/{folder}")
}
