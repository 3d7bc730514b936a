import ./driver { Driver, down, escape, right }

const clear = "\x15"

// Ada has 8 out of 10 for Work, and Bo has 5. The cursor is on Bo, and Tests is empty.
fn small_class() -> Driver {
  var driver = Driver.new()
  _ = driver.press("sAda\rBo\r{escape}cWork\t1\t2\t15\rcTests\t1\raEssay\t10\r8\r5\r")
  driver
}

test "a form that's saved untouched, or closed, changes nothing" {
  var driver = small_class()
  before = driver.app.book
  _ = driver.press(each("S\r", "A\r", "C\r\r", "g\r", "Sby{escape}", "A\t0{escape}", "C{escape}"))
  expect driver.app.dialog is none and driver.app.book == before
}

test "the cursor follows a student who's renamed" {
  var driver = small_class()
  expect driver.press("S{clear}Abe\r").contains("Abe · Essay: 5 / 10") and driver.app.row == 0
}

test "grades follow a change to an assignment or a category" {
  var driver = small_class()
  expect driver.press("A\t{clear}20\t{right}\r").contains("Work no marks · Tests 25.00%")
  expect driver.press("C").contains("Work: weight 1, drops up to 2, late work loses 15%")
  expect driver.press("\r\t\t\t{clear}50\rl").contains("Work no marks · Tests 12.50%")
}

test "a student or an assignment is removed by its form's button, and undo brings it back" {
  (keys, notice) = each(("S\t\r", "Removed Bo."), ("A\t\t\t\r", "Removed Essay."))
  var driver = small_class()
  before = driver.app.book
  expect driver.press(keys).contains(notice)
  expect driver.app.book.students.size + driver.app.book.assignments.size == 2
  expect driver.press("u").contains("Bo · Essay: 5 / 10") and driver.app.book == before
}

test "only an empty category can be removed" {
  var driver = small_class()
  expect driver.press("C\r\t\t\t\t\r").contains("assignments first")
  expect driver.press("{escape}C{down}\r\t\t\t\t\r").contains("Removed Tests.")
  expect driver.app.book.categories.map(category => category.name) == ["Work"]
}
