// Everything that the teacher has entered for one class, and the ways to change it.
import unicode

pub type Name = Text where not it.is_blank() and it.bytes.all(byte => byte >= ' ')

pub data Student { name: Name }

pub table Refusal | message: Str {
  student_exists  | "There's already a student with that name."
}

pub type Book { pub readonly students: List<Frozen<Student>> = [] }

pub fn Book.new() -> Book { Book {} }

// Returns the student's row.
pub fn Book.add_student(edit self, name: Name) -> Size {
  if @students.any(other => is_same_name(other.name, name)) { fail Refusal.student_exists }
  row = @row_for(name)
  @students.insert(row, Frozen.of(Student { name }))
  row
}

// Returns the row at which this name keeps the roster in alphabetical order.
fn Book.row_for(self, name: Str) -> Size {
  key = sort_key(name)
  @students.find_where(other => sort_key(other.name) > key) else @students.size
}

// Splitting accents from their letters puts Émile among the Es.
fn sort_key(name: Str) -> Text { unicode.lower(unicode.nfd(name)) }

fn is_same_name(a: Str, b: Str) -> Bool { unicode.name_key(a) == unicode.name_key(b) }
