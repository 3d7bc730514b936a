import ./driver { Driver, down, escape, up }

test "a roster is typed a name at a time, and the cursor stops at its ends" {
  var driver = Driver.new()
  expect driver.press("sZoe\r  Ada \r").contains("Added Ada.")
  _ = driver.press("{escape}{up}")
  expect ui.highlighted_text(driver.frame()).contains("Ada")
  _ = driver.press("{down}{down}")
  expect ui.highlighted_text(driver.frame()).contains("Zoe")
}

test "a name that's refused stays in the form, with the reason" {
  var driver = Driver.new()
  expect driver.press("s \r").contains("Type a name")
  screen = driver.press("Ada\rADA\r")
  expect screen.contains("already a student") and screen.contains("ADA")
  expect driver.app.book.students.size == 1
}
