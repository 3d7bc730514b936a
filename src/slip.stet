// A student's progress slip, as plain text.
import unicode
import ./book { Book }
import ./class_average { ClassAverage, are_class_averages }
import ./standing { Standing, standing_for }
import ./wording {
  category_average_phrase, mark_notes, outlook_sentence, points_phrase, policy_phrase,
}

// `heading` names the class. `averages` are the book's, which an export works out just once.
pub fn slip_text(heading: Str, book: Book, averages: [ClassAverage?], row: Size) -> Text {
  proved require are_class_averages(averages, book)

  student = book.students[row]
  standing = standing_for(book, student.marks)
  var slip = "Progress slip for {student.name}\n{heading}\n\n"
  if standing.overall is some(overall) {
    slip.add("Grade so far: {overall.grade.percent_text()} ({overall.letter.name})\n")
    slip.add("{outlook_sentence(overall.outlook)}\n")
  } else {
    slip.add("There's no grade yet.\n")
  }

  // One table for every category keeps their columns in line.
  work = work_lines(book, averages, row, standing)
  for position, category in book.categories {
    average = category_average_phrase(standing.categories[position].total)
    slip.add("\n{category.name}: {average} ({policy_phrase(category)})\n")
    for column, assignment in book.assignments {
      if assignment.category == position { slip.add("  {work[column]}\n") }
    }
  }

  slip.add("\nMissing work counts as zero. Excused and ungraded work doesn't count.\n")
  slip.add("Letters begin at: {book.scale.text()}\n")
  slip
}

// Returns a line for each assignment.
fn work_lines(book: Book, averages: [ClassAverage?], row: Size, standing: Standing) -> List<Text> {
  proved require are_class_averages(averages, book)

  var rows = List<List<Text>>()
  for column, assignment in book.assignments {
    mark = book.students[row].marks[column]
    var notes = mark_notes(mark, book.categories[assignment.category], standing.dropped.has(column))
    if averages[column] is some(average) and average.may_go_on_slip(book, row, column) {
      if not notes.is_empty() { notes.add(", ") }
      notes.add("class average {average.mean.percent_text()}")
    }

    rows.push([assignment.name, points_phrase(mark, assignment), notes])
  }

  unicode.format_table(rows, [:left, :right, :left]).lines().map(line => Text(line.trim_end()))
}
