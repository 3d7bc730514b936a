import extra/tui { Mods }
import ./book { Book }
import ./driver {
  Driver, Move, alt, backspace, ctrl_u, ctrl_w, delete, down, end, escape, home, left, page_down,
  right, up,
}
import ./marks { Number }
import ./samples { two_tests, with_first_marks }

// Ada, Bo and Cy, with two assignments of 10 points each. The cursor is on Ada's first.
fn on_blank_grid() -> Driver {
  var driver = Driver.new()
  _ = driver.press("sAda\rBo\rCy\r{escape}cWork\t1\raOne\t10\raTwo\t10\r{left}")
  driver
}

fn column_after(keys: Str, column: Size = 0) -> List<Mark> {
  var driver = on_blank_grid()
  _ = driver.press(keys)
  driver.app.book.students.map(student => student.marks[column])
}

test "a pile of papers is entered down a column" {
  expect column_after("9.5\rmx") == [:on_time(9.5), :missing, :excused]
  expect column_after("0\r\r7l") == [:on_time(0), :ungraded, :late(7)]
}

test "m moves down and l doesn't, and l is a switch even after points" {
  (keys, marks, adas_grade): (Text, List<Mark>, Text) = each(
    ("md", [:missing, :ungraded], "45.00% F"),
    ("l50l", [:on_time(50)], "70.00% C"),
    ("m{up}ll", [:ungraded], "90.00% A"),
  )
  var driver = Driver.new(two_tests())
  expect driver.press(keys).lines()[4].contains(adas_grade)
  expect driver.app.book.students.map(student => student.marks) == with_first_marks(marks)
}

test "moving away enters the points where they were typed" {
  expect column_after("8{right}6{left}") == [:on_time(8), :ungraded, :ungraded]
  expect column_after("8{right}6{left}", column: 1) == [:on_time(6), :ungraded, :ungraded]
}

type Digit = Int where 0 <= it <= 9

test "points stay in the cell where they were typed, whatever is held with the move after them" (
  steps: [(Digit, Move, Mods, Bool); 12],
) {
  var driver = on_blank_grid(), row = 0, column = 0
  var marks = List.filled(3, List.filled(2, Mark.ungraded))
  for (digit, move, held, has_alt_first) in steps {
    _ = driver.press("{digit}{if has_alt_first { alt } else { "" }}{move.keys(held)}")
    marks[row][column] = :on_time(Number.units(digit * 100))
    columns = if move is :tab and held.has_shift { -1 } else { move.columns }
    (row, column) = ((row + move.rows).clamp(0, 2), (column + columns).clamp(0, 1))
    expect driver.app.book.students.map(student => student.marks) == marks
    expect (driver.app.row, driver.app.column) == (row, column) and driver.app.typed.is_empty()
  }
}

test "every move stays put if the points are refused, and shows any warning about them" {
  keys = each("", alt) + each(Move.all).keys(each(Mods.plain, :shift, :ctrl, :ctrl_shift))
  var driver = on_blank_grid()
  _ = driver.press(down + each("", right))
  cursor = (driver.app.row, driver.app.column)
  expect driver.press("9,5{keys}").contains("two decimals at most")
  expect (driver.app.row, driver.app.column) == cursor and driver.app.mark() == :ungraded
  expect driver.press("{escape}95{keys}").contains("Bo has 95 of 10: extra credit?")
}

test "Ctrl-Enter moves down on a terminal that sends it as a line feed" {
  expect column_after("9\n8\r") == [:on_time(9), :on_time(8), :ungraded]
}

test "a letter with Ctrl isn't that letter's command" {
  expect column_after("8\r{up}{each("\x04", "\x0c", ctrl_u, "\x18")}")[0] == :on_time(8)
}

test "typing can be corrected or abandoned, and a mark cleared" {
  expect column_after("85{backspace}\r")[0] == :on_time(8)
  expect column_after("8\r{up}3{escape}\r")[0] == :on_time(8)
  expect column_after("8\r{up}{each(delete, "d")}")[0] == :ungraded
}

// The ways in which terminals send Backspace and what's held with it.
type Spelling = byte_7f | byte_08 | kitty_7f | kitty_08 | xterm_7f | xterm_08 | ctrl_h

// A single byte can only show Alt.
fn Spelling.keys(self, held: Mods) -> Text {
  (prefix, number) = (if held.has_alt { alt } else { "" }, Int(held) + 1)
  match self {
    :byte_7f => "{prefix}\x7f"
    :byte_08 => "{prefix}\x08"
    :kitty_7f => "\x1b[127;{number}u"
    :kitty_08 => "\x1b[8;{number}u"
    :xterm_7f => "\x1b[27;{number};127~"
    :xterm_08 => "\x1b[27;{number};8~"
    :ctrl_h => "{prefix}\x1b[104;{if held.has_shift { 6 } else { 5 }}u"
  }
}

type Stroke = digit(Digit) | backspace(Spelling, Mods) | ctrl_u | ctrl_w

test "the points that are entered are just the digits that weren't erased" (strokes: [Stroke; 6]) {
  var driver = on_blank_grid(), digits = ""
  _ = driver.press("4\r{up}")
  for stroke in strokes {
    (keys, left_over): (Text, Text) = match stroke {
      :digit(digit) => ("{digit}", "{digits}{digit}")
      :backspace(spelling, held) if held.has_alt => (spelling.keys(held), "")
      :backspace(spelling, held) => (spelling.keys(held), digits[..max(digits.size - 1, 0)])
      :ctrl_u => (ctrl_u, "")
      :ctrl_w => (ctrl_w, "")
    }

    _ = driver.press(keys)
    digits = left_over
    expect driver.app.typed == digits and driver.app.mark() == :on_time(4)
  }

  _ = driver.press("\r{up}")
  expect driver.app.mark() == :on_time(Number.units((digits.to_int() else 4) * 100))
}

test "Backspace erases on the grid and in a form, however it's sent and whatever is held" {
  var driver = on_blank_grid()
  for spelling in Spelling.all {
    for held in Mods.all {
      keys = "97{spelling.keys(held)}8\r"
      _ = driver.press("{keys}{up}C\r\t{ctrl_u}{keys}")
      expect driver.app.mark() == :on_time(if held.has_alt { 8 } else { 98 })

      // In a form, Ctrl-Backspace erases a word, if it can be told from Backspace.
      is_word = held.has_alt or (held.has_ctrl and spelling is not :byte_7f | :byte_08 | :ctrl_h)
      expect driver.app.book.categories[0].weight == if is_word { 8 } else { 98 }
    }
  }
}

test "missing work can be handed in late, and graded afterward" {
  expect column_after("m{up}l")[0] == :late(none)
  expect column_after("m{up}l6\r")[0] == :late(6)
}

test "points that can't be read stay on the screen, and hold the cursor there" {
  var driver = on_blank_grid()
  screen = driver.press(each("1.234", "1..2", "1000001", "9,5", "-5", "9/10", "1o") + "\rq")
  expect screen.contains("two decimals at most") and not driver.session.has_quit()
  expect driver.app.row == 0 and driver.app.mark() == :ungraded and not driver.app.typed.is_empty()
}

test "more points than are possible are taken, with a warning" {
  var driver = on_blank_grid()
  expect not driver.press("10\r").contains("extra credit")
  expect driver.press("95\r").contains("Bo has 95 of 10: extra credit?")
  expect driver.app.book.students[1].marks[0] == :on_time(95) and driver.app.row == 2
}

test "whichever key enters too many points, the warning is seen before anything else happens" {
  printable = List.filled_by(95, at => "{Char(u8(at + 32))}")
  for key in printable + ["\r", "\t", up, down, left, right, home, end, page_down, delete] {
    var driver = on_blank_grid()
    screen = driver.press("95{key}")
    if driver.app.book.students[0].marks[0].points() == 95 {
      expect screen.contains("Ada has 95 of 10: extra credit?")
      expect driver.app.dialog is none and driver.app.request is none
      expect not driver.session.has_quit()
    }
  }
}

test "a redo that would hide that warning waits to be pressed again" {
  expect column_after("95\r{up}mu95r")[0] == :on_time(95)
  expect column_after("95\r{up}mu95rr")[0] == :missing
}

test "marks do nothing in a grid that has no cells" {
  var driver = Driver.new()
  _ = driver.press("sAda\r{escape}5\rmxl{delete}")
  expect driver.app.book.students[0].marks.is_empty() and driver.app.typed.is_empty()
}

test "undo goes back one change at a time, and to its cell" {
  expect column_after("9\r8\rmuu") == [:on_time(9), :ungraded, :ungraded]
  expect column_after("9\r8\rmuur") == [:on_time(9), :on_time(8), :ungraded]
  expect column_after("9\r8\rmuuu5\r") == [:on_time(5), :ungraded, :ungraded]
}

test "a new change ends redo, and one that changes nothing doesn't" {
  expect column_after("9\ruxr")[0] == :excused
  expect column_after("9\ru{delete}r")[0] == :on_time(9)
}

test "undo reaches the empty book, and redo comes all the way back" {
  var driver = on_blank_grid()
  _ = driver.press("9\rm")
  full = driver.app.book
  expect driver.press("u".repeat(9)).contains("nothing to undo")
  expect driver.app.book.value == Book.new()
  expect driver.press("r".repeat(9)).contains("nothing to redo") and driver.app.book == full
}
