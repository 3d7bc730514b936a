import random
import extra/tui { Mods }
import ./driver { Driver, Move, alt, ctrl_u, down, escape, left, right, shift_right, shift_tab, up }
import ./samples { two_tests }
import ./sheet_reader { read_sheet }

// Ada has 8 out of 10 for Work, and Bo has 5. The cursor is on Bo, and Tests is empty.
fn on_graded_essay() -> Driver {
  var driver = Driver.new()
  _ = driver.press("sAda\rBo\r{escape}cWork\t1\t2\t15\rcTests\t1\raEssay\t10\r8\r5\r")
  driver
}

test "a form that's saved untouched, or closed, changes nothing" {
  var driver = on_graded_essay()
  before = driver.app.book
  _ = driver.press(each("S\r", "A\r", "C\r\r", "g\r", "Sby{escape}", "A\t0{escape}", "C{escape}"))
  expect driver.app.dialog is none and driver.app.book == before
}

test "a form that has a number out of range says so, stays open and adds nothing" {
  (keys, message) = each(
    ("cHW\t1000000.01\r", "The weight can't be over 1,000,000."),
    ("cHW\t30\t1.5\r", "Scores to drop must be a whole number, from 0 up."),
    ("aQuiz\t1000000.01\r", "Points possible must be above 0, and at most 1,000,000."),
  )
  var driver = Driver.new(two_tests())
  expect driver.press(keys).contains(message)
  expect driver.app.dialog is not none and driver.app.book.value == two_tests()
}

test "Left goes round to the last category, and Shift-Right doesn't choose one" {
  (key, category) = each((left, "Labs"), (shift_right, "Tests"))
  var driver = Driver.new(two_tests())
  _ = driver.press("cHW\t1\rcLabs\t1\raQuiz\t10\t{key}\r")
  book = driver.app.book
  expect book.assignments[2].name == "Quiz"
  expect book.categories[book.assignments[2].category].name == category
}

test "the cursor follows a student who's renamed" {
  var driver = on_graded_essay()
  expect driver.press("S{ctrl_u}Abe\r").contains("Abe · Essay: 5 / 10") and driver.app.row == 0
}

test "grades follow a change to an assignment or a category" {
  var driver = on_graded_essay()
  expect driver.press("A\t{ctrl_u}20\t{right}\r").contains("Work no marks · Tests 25.00%")
  expect driver.press("C").contains("Work: weight 1, drops up to 2, late work loses 15%")
  expect driver.press("\r\t\t\t{ctrl_u}50\rl").contains("Work no marks · Tests 12.50%")
}

test "a student or an assignment is removed by its form's button, and undo brings it back" {
  (keys, notice) = each(("S\t\r", "Removed Bo."), ("A\t\t\t\r", "Removed Essay."))
  var driver = on_graded_essay()
  before = driver.app.book
  expect driver.press(keys).contains(notice)
  expect driver.app.book.students.size + driver.app.book.assignments.size == 2
  expect driver.press("u").contains("Bo · Essay: 5 / 10") and driver.app.book == before
}

test "Down reaches the Remove button, and Space presses it" {
  var driver = Driver.new(two_tests())
  expect driver.press("S{down} ").contains("Removed Ada. Press u to undo.")
}

test "only an empty category can be removed" {
  var driver = on_graded_essay()
  expect driver.press("C\r\t\t\t\t\r").contains("assignments first")
  expect driver.press("{escape}C{down}\r\t\t\t\t\r").contains("Removed Tests.")
  expect driver.app.book.categories.map(category => category.name) == ["Work"]
}

test "q closes a slip or the help, and doesn't quit" {
  var driver = Driver.new(two_tests())
  _ = driver.press(each("v", "?"))
  expect driver.app.dialog is not none
  _ = driver.press("q")
  expect driver.app.dialog is none and not driver.session.has_quit()
}

// Returns Enter, Tab, Up or Down as a terminal may send it with anything held, and the plain key
// that it should act as.
fn some_held_key(edit rng: random.Rng) -> (Text, Text) {
  held = Mods.all[rng.below(Mods.all.size)]
  (keys, plain): (Text, Text) = match rng.below(9) {
    0 => (["\r", "\n", "\x1b[106;5u", "\x1b[106;6u"][rng.below(4)], "\r")
    1 => (Move.enter.keys(held), "\r")
    2..=3 => (Move.tab.keys(held), if held.has_shift { shift_tab } else { "\t" })
    4..=6 => (Move.up.keys(held), up)
    else => (Move.down.keys(held), down)
  }

  (if rng.chance(0.3) { alt + keys } else { keys }, plain)
}

test "in every form, and the list of categories, a held key does just what the plain one does" (
  seed: u64,
) {
  var rng = random.new(seed)

  // Letters that wrap give Up and Down somewhere to go in that form.
  letters = "A+ 97, A 93, A- 90, B+ 87, B 83, B- 80, C+ 77, C 73, C- 70, D+ 67, D 63, F 0"
  for opening in ["s", "S", "aQuiz", "A", "cLabs", "C", "C\r", "g{ctrl_u}{letters}", "i"] {
    var held = on_graded_essay(), plain = on_graded_essay()
    _ = (held.press(opening), plain.press(opening))
    for digit in 1..=5 {
      (held_keys, plain_keys) = some_held_key(edit rng)
      expect held.press("{held_keys}{digit}") == plain.press("{plain_keys}{digit}")
      expect held.app.dialog == plain.app.dialog and held.app.book == plain.app.book
      expect held.app.request == plain.app.request
    }
  }
}

test "an import is only accepted by a plain Enter" {
  var driver = on_graded_essay()
  book = driver.app.book
  driver.app.show_preview(Preview.of(book, read_sheet(book, "Student\nCy")))
  _ = driver.press(each("\n", "{alt}\r", Move.enter.keys(:shift)))
  expect driver.app.dialog is some(:preview(_)) and driver.app.book == book
  expect driver.press("\r").contains("Imported")
}
