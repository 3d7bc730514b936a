// What has been typed into each form, and how it becomes a change to the book.
import unicode
import ./book { Book, Name }

// What's wrong with a form, in words for the teacher.
pub data Invalid { message: Text }

pub data StudentForm { name: Text = "" }

// Returns the student's row.
pub fn StudentForm.apply(self, edit book: Book) -> Size { book.add_student(read_name(@name)) }

fn read_name(typed: Str) -> Name {
  Name.of(unicode.trim(typed)) else fail Invalid { message: "Type a name, on one line." }
}
