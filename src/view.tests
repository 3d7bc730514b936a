import random
import unicode
import ./driver { Driver, ctrl_u, delete, down, end, escape, home, left, page_down, right, up }
import ./marks { Mark, Number, Points, number_text }
import ./samples { many_scores }

test "a roster is typed a name at a time, and the cursor stops at its ends" {
  var driver = Driver.new()
  expect driver.press("sZoe\r  Ada \r").contains("Added Ada.")
  _ = driver.press("{escape}{up}")
  expect ui.highlighted_text(driver.frame()).contains("Ada")
  _ = driver.press("{down}{down}")
  expect ui.highlighted_text(driver.frame()).contains("Zoe")
}

test "a name that's refused stays in the form, with the reason" {
  var driver = Driver.new()
  expect driver.press("s \r").contains("Type a name")
  screen = driver.press("Ada\rADA\r")
  expect screen.contains("already a student") and screen.contains("ADA")
  expect driver.app.book.students.size == 1
}

test "a new book says what to add next" {
  var driver = Driver.new()
  expect driver.press("").contains("Press s")
  expect driver.press("sAda\r{escape}").contains("Press c")
  expect driver.press("a").contains("needs a category")
  expect driver.press("cHomework\t40\r").contains("Press a")
}

fn before_summary(line: Str) -> Str { line.cut_text("│").0.trim() }

test "assignments are shown under their categories" {
  var driver = Driver.new()
  _ = driver.press("cWork\t40\rcTests\t60\r")
  lines = driver.press("aMidterm 1\t100\t{right}\raEssay one\t12.5\t{right}\r")
    .lines()
    .map(line => Text(line))
  expect before_summary(lines[1]) == "Work ×40  Tests ×60"
  expect before_summary(lines[2]) == "Student  Essay one Midterm 1"
  expect before_summary(lines[3]) == "/12.5      /100"
}

test "a form refuses a number that makes no sense" {
  var driver = Driver.new()
  expect driver.press("cWork\tlots\r").contains("The weight must be a number")
  expect driver.press("{ctrl_u} 40\t\t101\r").contains("can't be over 100%")
  _ = driver.press("{ctrl_u}\r")
  expect driver.press("aEssay\t0\r").contains("must be above 0")
  expect driver.app.book.assignments.is_empty()
}

test "the grid scrolls to keep the cursor in view" {
  var driver = Driver.new()
  _ = driver.press("cWork\t1\r")
  for number in 10..40 {
    _ = driver.press("sKid {number}\r{escape}aTask {number}\t5\r")
  }

  near = driver.press(home)
  expect near.contains("Kid 10") and near.contains("Task 10") and near.contains("›")
  far = driver.press("{end}{page_down.repeat(3)}")
  expect far.contains("Kid 39") and far.contains("Task 39") and far.contains("‹")
  expect not far.contains("Kid 10") and not far.contains("Task 10")
}

// Returns the line that has this text, with one space between its words.
fn line_with(screen: Str, text: Str) -> Text {
  line = screen.lines().first_where(line => line.contains(text)) else panic("{text} isn't shown")
  line.words().list().join(" ")
}

test "a row's grade follows each mark" {
  var driver = Driver.new()
  empty = driver.press("sAda\r{escape}cWork\t1\t\t10\raEssay\t20\r")
  expect line_with(empty, "Ada") == "Ada · │ –"
  expect line_with(driver.press("15\r"), "Ada") == "Ada 15 │ 75.00% C no work left"
  expect line_with(driver.press("l"), "Ada") == "Ada 15L │ 67.50% D no work left"
  expect line_with(driver.press("m"), "Ada") == "Ada M │ 0.00% F no work left"
  expect line_with(driver.press("x"), "Ada") == "Ada EX │ –"
}

test "the letters can be changed" {
  var driver = Driver.new()
  _ = driver.press("sAda\r{escape}cWork\t1\raEssay\t200\r179\r")
  expect line_with(driver.press(""), "Ada").contains("89.50% B")
  expect driver.press("g").contains("A 90, B 80, C 70, D 60, F 0")
  expect driver.press("{ctrl_u}A- 89.5\r").contains("has to begin at 0")
  expect line_with(driver.press(", F 0\r"), "Ada").contains("89.50% A-")
}

test "a row brackets its dropped scores, and names them" {
  var driver = Driver.new()
  _ = driver.press("sAda\r{escape}cQuizzes\t1\t3\r")
  expect line_with(driver.press("aQ1\t10\r4\raQ2\t10\r9\r"), "Ada")
    .starts_with("Ada (4) 9 │ 90.00% A")
  expect line_with(driver.press("aQ3\t10\rm"), "Ada").ends_with(" Q1, Q3")
  expect line_with(driver.press("aPop quiz\t10\r1\r"), "Ada").ends_with(" Q1, Q3 +1")
}

test "long names that begin alike can be told apart, and are whole below the grid" {
  var driver = Driver.new()
  _ = driver.press("sCastellanos-Ruiz, Carla\rCastellanos-Ruiz, Dmitri\r{escape}cWork\t1\r")
  screen = driver.press("aHomework 1\t10\raHomework 12\t10\raQuiz 1\t10\r{left}")
  expect before_summary(line_with(screen, "Student")) == "Student Home…rk 1 Home…k 12 Quiz 1"
  expect screen.lines()[4].starts_with(" Castel… Carla ")
  expect screen.lines()[5].starts_with(" Castel…Dmitri ")
  expect screen.contains("\n Castellanos-Ruiz, Carla · Homework 12:")

  slip = driver.press("v")
  expect slip.contains("Progress slip for Castellanos-Ruiz, Carla") and slip.contains("Homework 12")
}

test "a dropped score's long name keeps its end, and the count of the rest" {
  var driver = Driver.new()
  _ = driver.press("sAda\r{escape}cWork\t1\t2\raFinal\t10\r9\r")
  expect line_with(driver.press("aReading response 12\t10\r1\r"), "Ada").ends_with(" Readin…nse 12")
  expect line_with(driver.press("aQuiz\t10\r2\r"), "Ada").ends_with(" Read…se 12 +1")
}

// Wide characters and accents that are written separately are in half of the names.
fn some_name(edit rng: random.Rng) -> Text {
  letters = ["a", "b", "c", "d", "7", "-", "界", "語", "e\u{301}"]
  choices = if rng.chance(0.5) { 6 } else { letters.size }
  List.filled_by(1 + rng.below(40), _ => letters[rng.below(choices)]).join("")
}

// A name is whole if it fits. Otherwise each end has half of the room that the … leaves, and any
// odd column goes to the end. Only a wide character, which can't be split, leaves a side short.
fn expect_shown(shown: Str, name: Str, width: Int) {
  if unicode.display_width(name) <= width {
    expect shown == name
    return
  }

  (start, some(ending)) = shown.cut_text("…") else panic("{shown} has no …")
  letters = unicode.graphemes(name).list()
  expect start == letters.first_items(unicode.grapheme_count(start)).join("")
  expect ending == letters.last_items(unicode.grapheme_count(ending)).join("")
  slack = if name.contains("界") or name.contains("語") { 1 } else { 0 }
  expect 0 <= (width - 1) / 2 - unicode.display_width(start) <= slack
  expect 0 <= width - unicode.display_width(shown) <= slack
}

test "wherever the grid cuts a student's or an assignment's name, both of its ends are shown" (
  seed: u64,
) {
  var rng = random.new(seed)
  (student, assignment, columns) = (some_name(edit rng), some_name(edit rng), 80 + rng.below(100))
  var driver = Driver.new(size: (columns, 24))
  screen = driver.press("s{student}\r{escape}cWork\t1\t1\raFinal\t10\r9\ra{assignment}\t10\r1\r")
  heading = before_summary(screen.lines()[2]).words().list()
  row = screen.lines()[4].words().list()
  expect_shown(heading[2], assignment, 9)
  expect_shown(row[0], student, columns / 6)
  expect_shown(row[row.size - 1], assignment, columns / 6)
}

test "a row says what it takes to reach the next letter" {
  var driver = Driver.new()
  _ = driver.press("sAda\r{escape}cWork\t1\raFinal\t100\raEssay\t100\r")
  expect line_with(driver.press("85\r"), "Ada") == "Ada · 85 │ 85.00% B 95.0% for A"
  expect line_with(driver.press("m"), "Ada") == "Ada · M │ 0.00% F >100% for D"
  expect line_with(driver.press("90\r"), "Ada") == "Ada · 90 │ 90.00% A top letter"
}

test "the screen and the slip say that the needed average is for each remaining assignment" {
  (points, summary, sentence) = each(
    (7, "70.00% C 90.0% for B", "Scoring 90.0% on each remaining assignment would reach B."),
    (5, "50.00% F 70.0% for D", "Scoring 70.0% on each remaining assignment would reach D."),
    (1, "10.00% F >100% for D", "Full marks on all remaining work would give 55.00%, short of D."),
  )
  var driver = Driver.new()
  screen = driver.press("sAda\r{escape}cWork\t1\raOne\t10\raTwo\t10\r{points}\r")
  expect line_with(screen, "Ada").ends_with(summary) and screen.contains(sentence)
  expect line_with(driver.press("v"), sentence).starts_with("│ {sentence}")
}

test "the student at the cursor is spelled out below the grid, and v shows their slip" {
  var driver = Driver.new()
  _ = driver.press("vsAda\rBo\r{escape}cWork\t1\raFinal\t10\raEssay\t100\r")
  screen = driver.press("{down}41l")
  expect screen.contains("Bo · Essay: 41 / 100  late") and screen.contains("Work 41.00%")
  expect screen.contains("Full marks on all remaining work would give 46.36%, short of D.")
  expect driver.press("v").contains("Progress slip for Bo")
  expect not driver.press(escape).contains("Progress slip")
}

// The student's row, as it should read when every column fits.
fn expected_row(book: Book, row: Size) -> Text {
  student = book.students[row]
  standing = standing_for(book, student.marks)
  var words: List<Text> = [student.name]
  for column, mark in student.marks {
    cell = match mark {
      :on_time(points) => number_text(points)
      :late(some(points)) => number_text(points) + "L"
      :late(none) => "·L"
      :ungraded => "·"
      :missing => "M"
      :excused => "EX"
    }

    words.push(if standing.dropped.has(column) { "({cell})" } else { cell })
  }

  overall = standing.overall else return words.join(" ") + " │ –"
  words.push("│ {overall.grade.percent_text()} {overall.letter.name}")
  words.push(match overall.outlook {
    :at_top => "top letter"
    :no_work_left => "no work left"
    :needs(next, average) => "{average / 10}.{average % 10}% for {next.name}"
    :out_of_reach(next, _) => ">100% for {next.name}"
  })

  if not standing.dropped.is_empty() {
    words.push(standing.dropped.map(column => book.assignments[column].name).join(", "))
  }

  words.join(" ")
}

test "each row shows its own student's marks and standing, however far the grid is scrolled" (
  seed: u64,
) {
  var driver = Driver.new(), rng = random.new(seed)
  _ = driver.press(
    "cWork\t3\t1\t10\rcTests\t2\t1\raW1\t10\raW2\t12.5\raW3\t10\raT1\t10\t{right}\raT2\t8\r"
  )
  var book = copy driver.app.book.value
  for number in 10..22 {
    row = book.add_student("Kid{number}")
    for column in 0..5 {
      points: Points = Number.units(400 + rng.below(601))
      marks = [
        Mark.on_time(points),
        :on_time(points),
        :late(points),
        :late(none),
        :ungraded,
        :missing,
        :excused,
      ]
      book.set_mark(row, column, marks[rng.below(marks.size)])
    }
  }

  // Ten lines go to the headings and the details, which leaves five for students.
  driver = Driver.new(book, size: (120, 15))
  for keys in ["", down.repeat(7), page_down, up.repeat(8)] {
    screen = driver.press(keys)
    rows = screen.lines().filter(line => line.contains("Kid") and line.contains("│"))
    expect rows.size == 5 and driver.app.top_row <= driver.app.row < driver.app.top_row + 5
    for at, line in rows {
      expect line.words().list().join(" ") == expected_row(book, driver.app.top_row + at)
    }
  }
}

// Returns what follows the class's name on the top line.
fn after_name(screen: Str) -> Text { screen.lines()[0].trim_prefix(" Maths").trim() }

test "the top line has the class average of the assignment at the cursor, in any row" {
  var driver = Driver.new(many_scores())
  expect after_name(driver.press(down.repeat(each(0..8)))) == "Class average 68.71%"
  expect after_name(driver.press(right)) == "Class average 77.50%"
  expect after_name(driver.press(right)) == ""
  expect after_name(driver.press(right)) == "Class average 81.71%"
}

test "the class average follows each mark once it's entered, and undo" {
  var driver = Driver.new(many_scores())
  expect after_name(driver.press("{down}x")) == "Class average 80.16%"
  expect after_name(driver.press("u")) == "Class average 68.71%"
  expect after_name(driver.press("5")) == "Class average 68.71%"
  expect after_name(driver.press("\r")) == "Class average 75.85%"
}

test "the class average follows the late penalty and the points possible" {
  var driver = Driver.new(many_scores())
  expect after_name(driver.press("C\r\t\t\t{ctrl_u}50\r")) == "Class average 63.57%"
  expect after_name(driver.press("{end}A\t{ctrl_u}40\r")) == "Class average 102.14%"
}

test "there's no class average until there's a score, which may be a zero or a huge one" {
  var driver = Driver.new()
  for keys in ["", "cWork\t0\raEssay\t.01\r", "sAda\r{escape}", "x", "l"] {
    expect after_name(driver.press(keys)) == ""
  }

  expect after_name(driver.press("m")) == "Class average 0.00%"
  expect after_name(driver.press("1000000\r")) == "Class average 10000000000.00%"
}

test "the class average is at the right edge, and the class's name is cut to make room" {
  (columns, expected) = each(
    (32, " Maths      Class average 68.71%"),
    (27, " Maths Class average 68.71%"),
    (26, " Mat… Class average 68.71%"),
    (21, " Class average 68.71%"),
    (18, " Class average 68…"),
  )
  var driver = Driver.new(many_scores(), size: (columns, 24))
  expect driver.press("").lines()[0] == expected
  expect ui.highlighted_text(driver.frame()).contains(expected.trim())
}

test "a long name of wide characters leaves the class average whole" {
  var driver = Driver.new(many_scores())
  driver.app.class_name = "界".repeat(60)
  expect driver.press("").lines()[0] == " {"界".repeat(28)}…  Class average 68.71%"
}

test "? lists the keys" {
  var driver = Driver.new()
  screen = driver.press("?")
  expect screen.contains("arrows") and screen.contains("out of reach")
  expect screen.contains("e i      export the grades to a spreadsheet, import marks from one")
}

test "a narrow screen gives up the summary before the mark at the cursor" {
  (columns, expected) = each((30, "Ada 15 │ 75.00% C"), (20, "Ada 15"))
  var driver = Driver.new(size: (columns, 24))
  expect line_with(driver.press("sAda\r{escape}cWork\t1\raEssay\t20\r15\r"), "Ada") == expected
  driver.session.resize((1, 1))
  _ = driver.frame()
}

// Whole commands are among these, since random keys would rarely finish a form.
const presses: List<Text> = "m x l u r v p e i ? s a c g S A C 7 0.5 1000000 界é \r \t".split(' ')
    .map(keys => Text(keys))
  + [up, down, left, right, home, end, page_down, escape, delete]
  + ["sAl\r{escape}", "cTests\t3\t1\t20\r", "aQuiz\t0.01\r", "A\t\t{right}\r"]
  + ["S\t\r", "A\t\t\t\r", "C\r\t\t\t\t\r"]

type Side = Int where 1 <= it <= 100

test "no keys on any screen cause a panic, or leave the grid" (
  choices: [u8; 24],
  columns: Side,
  rows: Side,
) {
  var driver = Driver.new(size: (columns, rows / 3 + 1))
  _ = driver.press("sAda\rBo\r{escape}cWork\t1\t1\raOne\t10\raTwo\t5\r")
  for choice in choices {
    _ = driver.press(presses[choice % presses.size])
    book = driver.app.book
    expect driver.app.row < max(book.students.size, 1)
    expect driver.app.column < max(book.assignments.size, 1)
    expect book.assignments.map(assignment => assignment.category).is_sorted()
  }
}
