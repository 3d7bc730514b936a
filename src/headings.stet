// The headings of a sheet's columns.
import ./book { Assignment, Book }
import ./marks { number_text }

// Returns the exported form, as in "Homework: HW 1 /10".
pub fn heading_for(book: Book, assignment: Assignment) -> Text {
  "{book.categories[assignment.category].name}: {assignment.name} /{number_text(assignment.possible)}"
}
