// Everything that the teacher has entered for one class, and the ways to change it.
import json { Json }
import ./marks { LatePenalty, Mark, Points, Possible }
import ./names { NameKey, sort_key }
import ./scale { Scale, usual_scale }

pub type Name = Text where not it.is_blank() and it.bytes.all(byte => byte >= ' ')

// A weight is relative to the other categories' weights, so they needn't add up to 100.
// `drops` is how many of each student's scores are dropped.
pub data Category { name: Name, weight: Points, drops: Size = 0, late_penalty: LatePenalty = 0 }

// `category` is a position in the book's categories.
pub data Assignment { name: Name, category: Size, possible: Possible }

// What tells one of a book's assignments from the rest, since categories may each use a name.
pub data AssignmentKey { category: Size, name: NameKey }

pub fn AssignmentKey.of(category: Size, name: Str) -> AssignmentKey {
  AssignmentKey { category, name: NameKey.of(name) }
}

pub fn Assignment.key(self) -> AssignmentKey { AssignmentKey.of(@category, @name) }

pub fn AssignmentKey.matches(self, assignment: Assignment) -> Bool {
  @category == assignment.category and @name.matches(assignment.name)
}

// `marks` has one for each of the book's assignments, in the same order.
pub data Student { name: Name, marks: List<Mark> }

pub table Refusal   | message: Str {
  student_exists    | "There's already a student with that name."
  category_exists   | "There's already a category with that name."
  assignment_exists | "That category already has an assignment with that name."
  category_in_use   | "Move or remove this category's assignments first."
}

pub type Book {
  pub readonly categories: List<Category>,
  // These are the grid's columns, so each category's assignments are together.
  pub readonly assignments: List<Assignment>,
  pub readonly students: List<Frozen<Student>>,
  pub scale: Scale = usual_scale,
}
  claim every assignment in @assignments { assignment.category < @categories.size }
  claim every student in @students { student.marks.size == @assignments.size }
  // A change that's refused loses nothing.
  claim every method {
    if fails {
      @categories == old @categories
        and @assignments == old @assignments
        and @students == old @students
    }
  }

pub Book is Json { is_saved = true }

pub fn Book.new() -> Book { Book { categories: [], assignments: [], students: [] } }

pub fn Book.row_keys(self) -> List<NameKey> { @students.map(student => NameKey.of(student.name)) }

// These go by the category's name, since another version of the book may have it elsewhere.
pub fn Book.column_keys(self) -> List<(NameKey, NameKey)> {
  @assignments.map(each => (NameKey.of(@categories[each.category].name), NameKey.of(each.name)))
}

// A name only has several rows in a file that was edited by hand.
pub fn Book.rows_by_name(self) -> Map<NameKey, List<Size>> {
  var rows = Map<NameKey, List<Size>>()
  for row, key in @row_keys() { rows.get_or_insert(key, []).push(row) }
  rows
}

pub fn Book.add_category(edit self, category: Category) {
  claim if succeeds { @categories == old @categories + [category] }
  claim @assignments == old @assignments and @students == old @students

  key = NameKey.of(category.name)
  if @categories.any(other => key.matches(other.name)) { fail Refusal.category_exists }
  @categories.push(category)
}

pub fn Book.change_category(edit self, position: Size, category: Category) {
  require position < @categories.size

  claim if succeeds {
    @categories == (old @categories).with_item_at(position, category)
  }

  claim @assignments == old @assignments and @students == old @students

  key = NameKey.of(category.name)
  if has_other(@categories, position, other => key.matches(other.name)) {
    fail Refusal.category_exists
  }

  @categories[position] = category
}

// Only an empty category can be removed, so no marks go with it.
pub fn Book.remove_category(edit self, position: Size) {
  require position < @categories.size

  claim if succeeds { @categories == (old @categories).without(position) }

  // Every assignment is still in the category that it was in.
  claim @assignments.size == (old @assignments).size
  claim every column, before in old @assignments {
    @categories[@assignments[column].category] == (old @categories)[before.category]
      and @assignments[column].name == before.name
      and @assignments[column].possible == before.possible
  }

  claim @students == old @students

  if @assignments.any(assignment => assignment.category == position) {
    fail Refusal.category_in_use
  }

  @assignments = @assignments.map(assignment => if assignment.category > position {
    Assignment { ..assignment, category: assignment.category - 1 }
  } else {
    assignment
  })

  _ = @categories.remove(position)
}

// Puts the assignment at the end of its category, and returns its column.
pub fn Book.add_assignment(edit self, assignment: Assignment) -> Size {
  require assignment.category < @categories.size

  // Everyone's marks make room at the same place as the assignments do.
  claim if succeeds { @assignments[result] == assignment }
  claim if succeeds { @assignments.without(result) == old @assignments }
  claim @students.size == (old @students).size
  claim if succeeds {
    every row, before in old @students {
      @students[row].name == before.name
        and @students[row].marks[result] is :ungraded
        and @students[row].marks.without(result) == before.marks
    }
  }

  key = assignment.key()
  if @assignments.any(other => key.matches(other)) { fail Refusal.assignment_exists }
  column = column_for(@assignments, assignment.category)
  @assignments.insert(column, assignment)
  @students = @students.map(student => student.with_new_column(column))
  column
}

fn Student.with_new_column(self, column: Size) -> Frozen<Student> {
  var marks = copy @marks
  marks.insert(column, :ungraded)
  Frozen.of(Student { name: @name, marks })
}

// Returns the assignment's column, which is a new one if its category has changed.
pub fn Book.change_assignment(edit self, column: Size, assignment: Assignment) -> Size {
  require column < @assignments.size, assignment.category < @categories.size

  // Everyone's mark for it moves with it, and the rest keep their order.
  claim if succeeds { @assignments[result] == assignment }
  claim if succeeds {
    @assignments.without(result) == (old @assignments).without(column)
  }

  claim @students.size == (old @students).size
  claim if succeeds {
    every row, before in old @students {
      @students[row].name == before.name
        and @students[row].marks[result] == before.marks[column]
        and @students[row].marks.without(result) == before.marks.without(column)
    }
  }

  key = assignment.key()
  if has_other(@assignments, column, other => key.matches(other)) { fail Refusal.assignment_exists }

  previous = @assignments.remove(column)
  moved_to = if previous.category == assignment.category {
    column
  } else {
    column_for(@assignments, assignment.category)
  }

  @assignments.insert(moved_to, assignment)
  @students = @students.map(student => student.with_column_moved(column, moved_to))
  moved_to
}

fn Student.with_column_moved(self, from: Size, to: Size) -> Frozen<Student> {
  var marks = copy @marks
  mark = marks.remove(from)
  marks.insert(to, mark)
  Frozen.of(Student { name: @name, marks })
}

pub fn Book.remove_assignment(edit self, column: Size) {
  require column < @assignments.size

  claim @assignments == (old @assignments).without(column)
  claim @students.size == (old @students).size
  claim every row, before in old @students {
    @students[row].name == before.name and @students[row].marks == before.marks.without(column)
  }

  _ = @assignments.remove(column)
  @students = @students.map(student => student.without_column(column))
}

fn Student.without_column(self, column: Size) -> Frozen<Student> {
  var marks = copy @marks
  _ = marks.remove(column)
  Frozen.of(Student { name: @name, marks })
}

fn column_for(assignments: [Assignment], category: Size) -> Size {
  assignments.find_where(other => other.category > category) else assignments.size
}

// Returns the student's row.
pub fn Book.add_student(edit self, name: Name) -> Size {
  claim if succeeds { @students.without(result) == old @students }
  claim if succeeds { @students[result].name == name }
  claim if succeeds { @students[result].marks.all(mark => mark is :ungraded) }
  claim @assignments == old @assignments

  key = NameKey.of(name)
  if @students.any(other => key.matches(other.name)) { fail Refusal.student_exists }
  row = @row_for(name)
  marks = List.filled(@assignments.size, Mark.ungraded)
  @students.insert(row, Frozen.of(Student { name, marks }))
  row
}

// Returns the student's row, which follows their name.
pub fn Book.rename_student(edit self, row: Size, name: Name) -> Size {
  require row < @students.size

  claim if succeeds {
    @students[result].name == name and @students[result].marks == (old @students)[row].marks
  }

  claim if succeeds { @students.without(result) == (old @students).without(row) }
  claim @assignments == old @assignments

  key = NameKey.of(name)
  if has_other(@students, row, other => key.matches(other.name)) { fail Refusal.student_exists }
  previous = @students.remove(row)
  moved_to = @row_for(name)
  @students.insert(moved_to, Frozen.of(Student { name, marks: previous.marks }))
  moved_to
}

pub fn Book.remove_student(edit self, row: Size) {
  require row < @students.size

  claim @students == (old @students).without(row) and @assignments == old @assignments

  _ = @students.remove(row)
}

pub fn Book.set_mark(edit self, row: Size, column: Size, mark: Mark) {
  require row < @students.size, column < @assignments.size

  // That cell changes, and no other does.
  claim @students[row].marks == (old @students)[row].marks.with_item_at(column, mark)
  claim @students[row].name == (old @students)[row].name
  claim @students.without(row) == (old @students).without(row)
  claim @assignments == old @assignments and @categories == old @categories and @scale == old @scale

  @students[row].edit_value(student => student.marks[column] = mark)
}

// Returns the row at which this name keeps the roster in alphabetical order.
fn Book.row_for(self, name: Str) -> Size {
  key = sort_key(name)
  @students.partition_point(other => sort_key(other.name) <= key)
}

// A file may list its students in any order.
pub fn Book.sort_students(edit self) {
  claim is_permutation(@students, old @students) and @assignments == old @assignments

  @students.sort_with((a, b) => sort_key(a.name) < sort_key(b.name))
}

// Whether any item matches, apart from the one at `skipped`.
fn has_other<T>(items: [T], skipped: Size, matches: fn(T) -> Bool) -> Bool {
  items[..skipped].any(item => matches(item)) or items[skipped + 1..].any(item => matches(item))
}
