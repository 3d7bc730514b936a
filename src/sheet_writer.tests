import ./samples { every_mark, every_mark_sheet }

test "a sheet has each student's marks, grade and letter" {
  expect sheet_text(every_mark()) == every_mark_sheet
}

test "a class with no students has just its headings" {
  expect sheet_text(Book.new()) == "\u{feff}Student,Grade,Letter\r\n"
}

test "a name is whole, and can't run as a formula" {
  (name, cell) = each(
    ("Castellanos-Ruiz, Maria \"Carla\"", "Castellanos-Ruiz, Maria \"Carla\""),
    ("'t Hooft", "'t Hooft"),
    ("=1+1", "'=1+1"),
  )
  var book = Book.new()
  _ = book.add_student(name)
  expect csv.rows(sheet_text(book), ',')[1] == [cell, "", ""]
}
