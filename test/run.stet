// Types into the built program, PROGRAM, on a terminal of its own, and checks what it draws.
import exec
import io
import net
import settings
import tasks
import extra/tui

// Plays the program's output on `screen`, which is a terminal emulator, until that shows `text`.
fn wait_for(terminal: net.Conn, edit screen: tui.Pane, text: Str) {
  while not screen.frame(0).text().contains(text) {
    output = tasks.limit_waits(10s, () => terminal.next()) catch _ { none }
    _ = screen.push(output else panic("it didn't show {text}, but {screen.frame(0).text()}"))
  }
}

// Runs the program on the file. Each step types some keys, and waits for the screen to show a text.
fn session(file: Str, steps: [(Str, Str)]) {
  program = settings.program("PROGRAM") else panic("PROGRAM isn't set")
  options = exec.Start {
    input: :terminal,
    output: :terminal,
    rows: 24,
    columns: 80,
    input_permit: exec.any_input(),
  }

  :started(child) =
    exec.start("{program} {exec.any_argument(file)}", options) else panic("it didn't start")
  terminal = Exec.stream(child, :input) else panic("it has no terminal")
  var screen = tui.Pane.new(80, 24, 0)
  wait_for(terminal, edit screen, "q quit")
  for (keys, expected) in steps {
    terminal.add(keys.bytes)
    wait_for(terminal, edit screen, expected)
  }

  terminal.add("q".bytes)

  // Read to the end, since it can't end while the terminal's buffer is full.
  while tasks.limit_waits(10s, () => terminal.next()) is not none {}
  if not exec.wait_for_end(child) is :exited(0) { panic("it didn't end cleanly") }
}

// Dropping the 50 out of 100 helps Ada more than dropping the 0 out of 10.
fn new_class() {
  session("Class.json", [
    ("sAda\r", "Added Ada."),
    ("\x1b", "Press c"),
    ("cQuizzes\t100\t1\raQuiz 1\t10\r0\raQuiz 2\t100\r50\r", "50.00% F"),
    ("aQuiz 3\t100\r100\r", "90.90% A"),
  ])
  session("Class.json", [("", "90.90% A")])
}

// Only the built program is held to the limits in package.stet, which have to let the slips go
// beside any file.
fn classes_elsewhere() {
  io.with_temp_folder(far => {
    folders: List<Path> = ["period1", "year/term/period2", "{far}/period3"]
    for folder in folders {
      io.make_folders(folder)
      session("{folder.display()}/Algebra.json", [("sAda\r\x1b", "Press c"), ("p", "Wrote 1 slip")])
      day = io.list_names("{folder}/slips")[0]
      if not io.exists("{folder}/slips/{day}/Ada.txt") { panic("the slip isn't beside its class") }

      session("{folder.display()}/Algebra.json", [
        ("e", "Wrote Algebra"),
        ("i{day}.csv\r", "Nothing to import"),
      ])
      if not io.exists("{folder}/{day}.csv") { panic("the sheet isn't beside its class") }
    }
  })

  if io.exists("slips") { panic("there are slips in the starting folder") }
}

fn sheets_elsewhere() {
  io.with_temp_folder(far => {
    io.save("{far}/roster.csv", "Student\nBo")
    io.save("roster.csv", "Student\nCy")
    session("period1/Algebra.json", [
      ("i{far.display()}/roster.csv\r", "New student: Bo"),
      ("\x1b", "q quit"),
      ("i../roster.csv\r", "New student: Cy"),
      ("\ri/dev/zero\r", "Couldn't read the sheet"),
      ("\x1b", "Press c"),
      ("u", "Undone"),
    ])
  })
}

// 2,000 students with 600 assignments each, which is far more than any class has.
fn huge_class() {
  assignments =
    List.filled_by(600, at => "\{\"name\":\"Task {at}\",\"category\":0,\"possible\":10}")
  marks = List
    .filled_by(600, at => if at < 300 { "\{\"on_time\":{7 + at % 3}}" } else { "\"ungraded\"" })
    .join(",")
  students =
    List.filled_by(2000, at => "\{\"name\":\"Student {at.zero_pad(4)}\",\"marks\":[{marks}]}")
  io.save(
    "Class.json",
    """
      \{"categories":[\{"name":"Work","weight":1,"drops":10}],
      "assignments":[{assignments.join(",")}],"students":[{students.join(",")}]}
      """,
  )

  session("Class.json", [
    ("", "80.34% B"),
    ("m", "(M)"),
    ("u", "Undone"),
    ("p", "Wrote 2,000 slips"),
  ])
  folder = io.list_names("slips")[0]
  if io.list_names("slips/{folder}").size != 2000 { panic("a slip is missing") }
  session("Class.json", [("S\t\rp", "Old slips remain: Student 0000.txt. Wrote 1,999 slips")])
}

// Each step has the 10 seconds that `wait_for` allows. Accents make names slower to compare.
fn huge_sheet() {
  categories = `"categories":[{"name":"Work","weight":1,"drops":10}]`
  assignments =
    List.filled_by(600, at => "\{\"name\":\"Tâche {at}\",\"category\":0,\"possible\":10}")
  students = List.filled_by(2000, row => {
    marks = List.filled_by(600, at => "\{\"on_time\":{(row + at) % 10}.25}").join(",")
    "\{\"name\":\"Núñez, Élève {row.zero_pad(4)}\",\"marks\":[{marks}]}"
  })

  for folder in ["full", "empty"] { io.make_folders("./{folder}") }
  io.save(
    "full/Class.json",
    "\{{categories},\"assignments\":[{assignments.join(",")}],\"students\":[{students.join(",")}]}",
  )
  io.save("empty/Class.json", "\{{categories},\"assignments\":[],\"students\":[]}")
  session("full/Class.json", [("e", "Wrote Class")])
  name =
    io.list_names("full").first_where(each => each.ends_with(".csv")) else panic("there's no sheet")
  session("empty/Class.json", [
    ("i../full/{name}\r", "New students 2000, new assignments 600, marks filled 1200000"),
    ("\r", "Imported"),
    ("e", "Wrote Class"),
  ])
  if io.read("empty/{name}") != io.read("full/{name}") {
    panic("the sheet didn't come back the same")
  }
}

// Every cell is graded, and the marks vary. In each column, every 100 students have one each of 0
// to 99 points, except that the 0 is missing work and the 50 is late, which adds up to 4,945.
fn huge_averages() {
  assignments =
    List.filled_by(600, at => "\{\"name\":\"Task {at}\",\"category\":0,\"possible\":{100 + at}}")
  students = List.filled_by(2000, row => {
    marks = List.filled_by(600, at => match (row * 7 + at * at) % 100 {
      0 => "\"missing\""
      50 => "\{\"late\":50}"
      points => "\{\"on_time\":{points}}"
    })

    "\{\"name\":\"Student {row.zero_pad(4)}\",\"marks\":[{marks.join(",")}]}"
  })

  io.make_folders("varied")
  io.save(
    "varied/Class.json",
    """
      \{"categories":[\{"name":"Work","weight":1,"drops":10,"late_penalty":10}],
      "assignments":[{assignments.join(",")}],"students":[{students.join(",")}]}
      """,
  )

  session("varied/Class.json", [
    ("", "Class average 49.45%"),
    ("\t".repeat(100), "Class average 24.72%"),
    ("p", "Wrote 2,000 slips"),
  ])
  folder = io.list_names("varied/slips")[0]
  slip = io.read_text("varied/slips/{folder}/Student 1999.txt")
  if slip.count("class average") != 600 or not slip.contains("class average 7.07%") {
    panic("the slip doesn't have the class averages")
  }
}

fn main() {
  new_class()
  classes_elsewhere()
  sheets_elsewhere()
  huge_class()
  huge_sheet()
  huge_averages()
}
