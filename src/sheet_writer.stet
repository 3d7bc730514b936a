// A class's marks and grades, as CSV for a spreadsheet.
import csv
import ./book { Book }
import ./headings { heading_for }
import ./standing { standing_for }
import ./wording { mark_text }

pub fn sheet_text(book: Book) -> Text {
  // This kind of writer keeps a name such as =Ada from running as a formula.
  var writer = csv.Writer.for_people(',')
  titles = book.assignments.map(assignment => heading_for(book, assignment))
  writer.write_row(["Student"] + titles + ["Grade", "Letter"])
  for student in book.students {
    var row: List<Text> = [student.name]
    for mark in student.marks { row.push(mark_text(mark)) }
    overall = standing_for(book, student.marks).overall
    row.push(overall?.grade.percent_text() else "")
    row.push(overall?.letter.name else "")
    writer.write_row(row)
  }

  "\u{feff}{writer.take_text()}"
}
