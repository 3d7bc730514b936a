// What has been typed into each form, and how it becomes a change to the book.
//
// A form's `editing` is the position of what it changes, or none if it adds something new.
import unicode
import ./book { Assignment, Book, Category, Name }
import ./invalid { Invalid }
import ./marks { LatePenalty, Number, Points, Possible, number_text, read_number }
import ./scale { read_scale }

pub data StudentForm { editing: Size? = none, name: Text = "" }

pub fn StudentForm.of(book: Book, row: Size) -> StudentForm {
  StudentForm { editing: row, name: book.students[row].name }
}

// Returns the student's row.
pub fn StudentForm.apply(self, edit book: Book) -> Size {
  name = read_name(@name)
  if @editing is some(row) { book.rename_student(row, name) } else { book.add_student(name) }
}

pub data CategoryForm {
  editing: Size? = none,
  name: Text = "",
  weight: Text = "",
  drops: Text = "",
  late_penalty: Text = "",
}

pub fn CategoryForm.of(book: Book, position: Size) -> CategoryForm {
  category = book.categories[position]
  CategoryForm {
    editing: position,
    name: category.name,
    weight: number_text(category.weight),
    drops: "{category.drops}",
    late_penalty: "{category.late_penalty}",
  }
}

pub fn CategoryForm.apply(self, edit book: Book) {
  name = read_name(@name)
  weight = Points.of(read_field("The weight", @weight))
    else fail Invalid { message: "The weight can't be over 1,000,000." }
  drops = read_count("Scores to drop", @drops)
  late_penalty = LatePenalty.of(read_count("The late penalty", @late_penalty))
    else fail Invalid { message: "The late penalty can't be over 100%." }
  category = Category { name, weight, drops, late_penalty }
  if @editing is some(position) {
    book.change_category(position, category)
  } else {
    book.add_category(category)
  }
}

pub data AssignmentForm {
  editing: Size? = none,
  name: Text = "",
  possible: Text = "",
  category: Size,
}

pub fn AssignmentForm.of(book: Book, column: Size) -> AssignmentForm {
  Assignment { name, category, possible } = book.assignments[column]
  AssignmentForm { editing: column, name, possible: number_text(possible), category }
}

// Returns the assignment's column.
pub fn AssignmentForm.apply(self, edit book: Book) -> Size {
  name = read_name(@name)
  possible = Possible.of(read_field("Points possible", @possible))
    else fail Invalid { message: "Points possible must be above 0, and at most 1,000,000." }
  assignment = Assignment { name, category: @category, possible }
  if @editing is some(column) {
    book.change_assignment(column, assignment)
  } else {
    book.add_assignment(assignment)
  }
}

pub data ScaleForm { letters: Text }

pub fn ScaleForm.apply(self, edit book: Book) {
  book.scale = read_scale(@letters) catch e { fail Invalid { message: e.message } }
}

fn read_field(title: Str, typed: Str) -> Number {
  read_number(typed) else fail Invalid { message: "{title} must be a number, such as 20 or 12.75." }
}

// A field that's left blank is 0.
fn read_count(title: Str, typed: Str) -> Size {
  if typed.is_blank() { return 0 }
  if typed.trim().to_int() is some(number) and Size.of(number) is some(count) { return count }
  fail Invalid { message: "{title} must be a whole number, from 0 up." }
}

fn read_name(typed: Str) -> Name {
  Name.of(unicode.trim(typed)) else fail Invalid { message: "Type a name, on one line." }
}
