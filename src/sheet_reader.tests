import json
import ./samples { every_mark, file_text, sheet_of }

fn read(lines: Str) -> Sheet { read_sheet(every_mark(), sheet_of(lines)) }

fn refusal(lines: Str) -> Text {
  _ = read(lines) catch e { return e.message }
  "it was accepted"
}

test "columns come in any order, empty rows are ignored, and a short row ends in empty cells" {
  lines =
    "ID,test 1,Student,HW 3|17,45,\"NÚÑEZ, ANA\",8|12, 44 ,\"Ito, Haruki\"|| ,,|31,52, Cleo ,m, ,"
  sheet = read(each("", "|", "\u{feff}") + lines.replace("|", each("|", "\r|")) + each("", "|"))
  expect sheet.assignments == [every_mark().assignments[3], every_mark().assignments[2]]
  expect sheet.skipped == ["ID"]
  expect sheet.rows == [
    Row { name: "NÚÑEZ, ANA", entries: [:points(45), :points(8)] },
    Row { name: "Ito, Haruki", entries: [:points(44), :empty] },
    Row { name: "Cleo", entries: [:points(52), :missing] },
  ]
}

test "a byte order mark can come before a quoted heading" {
  expect read("\u{feff}\"Student\"|Ben").rows.size == 1
}

test "points follow the rules for typed points, and L alone keeps them" {
  (cell, before, after) = each(
    ("", Mark.late(9), Mark.late(9)),
    (".5", :missing, :on_time(0.5)),
    ("8", :late(9), :late(8)),
    ("8", :late(none), :late(8)),
    ("9.5l", :on_time(3), :late(9.5)),
    ("L", :on_time(3), :late(3)),
    ("l", :late(3), :late(3)),
    ("L", :excused, :late(none)),
    ("m", :late(3), :missing),
    ("Ex", :on_time(3), :excused),
  )
  expect read_entry(cell)?.applied_to(before) == after
}

test "a cell that isn't a mark is refused at its row" {
  cell =
    each("7.125", "-1", "85%", "7/10", "absent", "1000000.01", "\"9,5\"", "LL", "ML", "(7)", "x")
  expect refusal("Student,HW 1|Ben,7||Cleo,{cell}")
    .starts_with("Row 4: \"{cell.replace("\"", "")}\"")
}

test "a faulty sheet is refused with the reason, and its first faulty row" {
  (lines, start) = each(
    ("Student,HW 1|Ben,7|ben,8", "Row 3: ben has an earlier row"),
    ("Student|Cleo|CLEO|,,7", "Row 3: CLEO has an earlier row"),
    ("Student,HW 1|,7", "Row 2: It needs a student's name"),
    ("HW 1,Student|7", "Row 2: It needs a student's name"),
    ("Student|\"Ben|Cleo\"", "Row 2: It needs a student's name, on one line"),
    ("Student,HW 1|Ben,9,5", "Row 2: There's something beyond"),
    ("Student,HW 1,|Ben,9,5", "Row 2: There's something beyond"),
    ("Student,Tests: Test 1 /100|Ben,80", "Row 1: Test 1 is out of 50"),
    ("Student,HW 1,Homework: HW 1 /10|Ben,7,7", "Row 1: Two headings"),
    ("Ben|Cleo", "Row 1: There has to be exactly one Student column"),
    ("Student;HW 1|Ben;7", "Row 1: There has to be exactly one Student column"),
    ("", "The sheet is empty"),
    ("Student,Note|Ben,\"a||b\"||Cleo,\"c|d", "Row 4: This isn't UTF-8 CSV"),
    ("Student|Ben|Cl\"eo|Di", "Row 3: This isn't UTF-8 CSV"),
    ("Student,HW 1|Ben,?|\"Cleo", "Row 2: \"?\" under HW 1"),
  )
  expect refusal(lines).starts_with(start)
}

test "a sheet in another encoding is refused where that shows" {
  expect read_sheet(every_mark(), concat(["Student\nBen\nNu", [0xf1], "ez\n"])) fails Invalid {
    message,
  } and message.starts_with("Row 3: This isn't UTF-8 CSV")
}

test "a row isn't given to one of two students of the same name" {
  book = json.decode_saved<Book>(file_text(every_mark()).replace("Ito, Haruki", "BEN"))
  expect read_sheet(book, "Student\nBen") fails Invalid {
    message: "Row 2: The class has several students named Ben.",
  }
}

test "any bytes are read or refused, without a panic" (bytes: List<u8>) {
  _ = read_sheet(every_mark(), concat([each("", "Student,HW 1,Note\n"), bytes])) catch _ { return }
}
