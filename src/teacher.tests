// A plain model of a teacher at work, for long runs of keys. Each action gives the keys to type,
// and says what the book should then hold.
//
// A mark is filed under the ids of its student and its assignment, so unlike a book's it can't slip
// when rows or columns move. Nothing here calls the code that changes a book.
import random { Rng }
import ./book { Assignment, Book, Category }
import ./driver {
  ctrl_right, ctrl_u, delete, down, end, home, left, right, shift_down, shift_tab, up,
}
import ./marks { Mark, Number, number_text }

// All that a book holds, in a form that can be compared.
pub data Contents {
  categories: List<Category>,
  assignments: List<Assignment>,
  students: List<(Text, List<Mark>)>,
  letters: Text,
}

pub fn Contents.of(book: Book) -> Contents {
  Contents {
    categories: book.categories,
    assignments: book.assignments,
    students: book.students.map(student => (student.name, student.marks)),
    letters: book.scale.text(),
  }
}

data Pupil { id: Int, name: Text }
data Group { id: Int, category: Category }
data Task { id: Int, name: Text, group: Int, possible: Number }

const scales = ["A 90, B 80, C 70, D 60, F 0", "Merit 72.5, Pass 40, Fail 0"]

// The lists are in the order in which their items arrived.
pub type Register {
  pupils: List<Pupil> = [],
  groups: List<Group> = [],
  tasks: List<Task> = [],
  marks: Map<(Int, Int), Mark> = Map(),
  letters: Text = scales[0],
  last_id: Int = 0,
}

pub fn Register.new() -> Register { Register {} }

fn Register.new_id(edit self) -> Int {
  @last_id += 1
  @last_id
}

fn Register.rows(self) -> List<Pupil> { @pupils.sorted_by(pupil => pupil.name.lower_ascii()) }

fn Register.columns(self) -> List<Task> { @tasks.sorted_by(task => @position_of(task.group)) }

fn Register.position_of(self, group: Int) -> Size {
  @groups.find_where(each => each.id == group) else panic("a task is in a group")
}

pub fn Register.contents(self) -> Contents {
  columns = @columns()
  Contents {
    categories: @groups.map(group => group.category),
    assignments: columns.map(task => Assignment {
      name: task.name,
      category: @position_of(task.group),
      possible: task.possible,
    }),
    students: @rows().map(
      pupil => (pupil.name, columns.map(task => @marks.get((pupil.id, task.id)) else :ungraded))
    ),
    letters: @letters,
  }
}

// Returns each score in the column, in ten-thousandths of a point, and whose it is.
pub fn Contents.scores(self, column: Int) -> List<(Text, Int)> {
  var scores = List<(Text, Int)>()
  assignment = @assignments.get(column) else return []
  penalty = @categories[assignment.category].late_penalty
  for (name, marks) in @students {
    match marks[column] {
      :on_time(points) => scores.push((name, points.units * 100))
      :late(some(points)) => scores.push((name, points.units * 100 - points.units * penalty))
      :missing => scores.push((name, 0))
      else => {}
    }
  }

  scores
}

pub fn Contents.class_average(self, column: Int) -> Text? {
  scores = @scores(column)
  if scores.is_empty() { return none }
  hundredths =
    scores.sum(((_, score)) => score) * 100 / (scores.size * @assignments[column].possible.units)
  "{hundredths / 100}.{(hundredths % 100).zero_pad(2)}%"
}

data Past { register: Register, row: Int, column: Int }

// What one window should be showing. `has_saved` says whether the last action had to be saved.
pub type Teacher {
  pub readonly register: Register,
  pub readonly row: Int = 0,
  pub readonly column: Int = 0,
  pub readonly has_saved: Bool = false,
  earlier: List<Past> = [],
  later: List<Past> = [],
}

pub fn Teacher.new(register: Register) -> Teacher { Teacher { register } }

// The window has found that another one changed the file. Returns whether the teacher has to be
// told that the cursor has moved. She goes by names, since the ids aren't on her screen.
pub fn Teacher.catch_up(edit self, register: Register) -> Bool {
  var row = @row, column = @column, has_moved = false
  if @register.rows().get(@row) is some(pupil) {
    found = register.rows().find_where(other => other.name.equals_no_case_ascii(pupil.name))
    (row, has_moved) = (found else row, found is none)
  }

  if @register.columns().get(@column) is some(task) {
    found = register.columns().find_where(
      other => other.name == task.name
        and register.category_of(other) == @register.category_of(task)
    )
    (column, has_moved) = (found else column, has_moved or found is none)
  }

  self = Teacher { register }
  @go_to(row, column)
  has_moved
}

fn Teacher.go_to(edit self, row: Int, column: Int) {
  @row = row.clamp(0, max(@register.pupils.size - 1, 0))
  @column = column.clamp(0, max(@register.tasks.size - 1, 0))
}

// Whatever is accepted has to be in the file, even if it's what this window was showing already.
fn Teacher.change_to(edit self, register: Register) {
  @has_saved = true
  if register.contents() == @register.contents() { return }
  @earlier.push(Past { register: @register, row: @row, column: @column })
  (@register, @later) = (register, [])
}

fn Teacher.change_mark(edit self, change: fn(Mark) -> Mark) {
  pupil = @register.rows().get(@row) else return
  task = @register.columns().get(@column) else return
  var register = copy @register
  register.marks[(pupil.id, task.id)] =
    change(register.marks.get((pupil.id, task.id)) else :ungraded)
  @change_to(register)
}

// Does something that needs one save at most, and returns its keys. A form that's refused stays
// open, so they should be followed by Esc.
pub fn Teacher.act(edit self, edit rng: Rng) -> Text {
  @has_saved = false

  // While there's something to redo, a teacher often goes on back and forth.
  if not @later.is_empty() and rng.chance(0.6) { return @press(pick(edit rng, ["u", "r"])) }
  match rng.below(20) {
    0..=1 => @use_student_form(edit rng)
    2..=4 => @use_assignment_form(edit rng)
    5..=6 => @use_category_form(edit rng)
    7 => @use_scale_form(edit rng)
    8..=12 => @enter_points(edit rng)
    else => @press(pick(edit rng, grid_keys))
  }
}

fn pick<T: Copy>(edit rng: Rng, items: [T]) -> T { items[rng.below(items.size)] }

fn some_number(edit rng: Rng) -> (Text, Number) {
  (text, hundredths) = pick(edit rng, [("7", 700), ("9.5", 950), (".25", 25), ("20", 2000)])
  (text, Number.units(hundredths))
}

// The key after the points enters them, whichever it is.
fn Teacher.enter_points(edit self, edit rng: Rng) -> Text {
  (text, points) = some_number(edit rng)
  @change_mark(mark => if mark is :late(_) { :late(points) } else { :on_time(points) })
  key = pick(edit rng, grid_keys)

  // Redo would hide the warning about extra credit, so it waits to be pressed again.
  is_extra = @register.columns().get(@column) is some(task) and points > task.possible
  text + if key == "r" and is_extra and not @register.pupils.is_empty() { key } else { @press(key) }
}

const grid_keys = [
  up,
  up,
  down,
  left,
  right,
  home,
  end,
  "\r",
  "\t",
  shift_tab,
  shift_down,
  ctrl_right,
  delete,
  "m",
  "x",
  "l",
  "l",
  "u",
  "u",
  "r",
]

fn Teacher.press(edit self, key: Str) -> Text {
  match key {
    driver.up => @go_to(@row - 1, @column)
    driver.down | driver.shift_down | "\r" => @go_to(@row + 1, @column)
    driver.left | driver.shift_tab => @go_to(@row, @column - 1)
    driver.right | driver.ctrl_right | "\t" => @go_to(@row, @column + 1)
    driver.home => @go_to(@row, 0)
    driver.end => @go_to(@row, @register.tasks.size)
    driver.delete => @change_mark(_ => :ungraded)
    "m" | "x" => {
      @change_mark(_ => if key == "m" { :missing } else { :excused })
      @go_to(@row + 1, @column)
    }
    "l" => @change_mark(mark => match mark {
      :on_time(points) => :late(points)
      :late(some(points)) => :on_time(points)
      :late(none) => :ungraded
      else => :late(none)
    })
    "u" => if @earlier.pop() is some(past) {
      @later.push(Past { ..past, register: @register })
      @return_to(past)
    }
    else => if @later.pop() is some(past) {
      @earlier.push(Past { ..past, register: @register })
      @return_to(past)
    }
  }

  key
}

fn Teacher.return_to(edit self, past: Past) {
  (@register, @has_saved) = (past.register, true)
  @go_to(past.row, past.column)
}

type Intent = add | change | remove

// Adding is likelier than removing, so that the class grows.
fn some_intent(edit rng: Rng, count: Size) -> Intent {
  if count == 0 {
    :add
  } else {
    pick(edit rng, [Intent.add, :add, :add, :change, :change, :remove])
  }
}

fn Teacher.use_student_form(edit self, edit rng: Rng) -> Text {
  var register = copy @register
  intent = some_intent(edit rng, register.pupils.size)
  id = if intent is :add { register.new_id() } else { register.rows()[@row].id }
  register.pupils.retain(pupil => pupil.id != id)
  if intent is :remove {
    @change_to(register)
    @go_to(@row, @column)
    return "S\t\r"
  }

  name = pick(edit rng, ["Ada", "ADA", "bo", "Cy", "Di", "Zoe"])
  if not register.pupils.any(other => other.name.lower_ascii() == name.lower_ascii()) {
    register.pupils.push(Pupil { id, name })
    @change_to(register)
    @go_to(register.rows().find_where(pupil => pupil.id == id) else panic("it was added"), @column)
  }

  if intent is :add { "s{name}\r" } else { "S{ctrl_u}{name}\r" }
}

fn Teacher.use_assignment_form(edit self, edit rng: Rng) -> Text {
  var register = copy @register
  if register.groups.is_empty() { return "a" }
  intent = some_intent(edit rng, register.tasks.size)
  current = register.columns().get(@column).map(task => task)
  id = if intent is not :add and current is some(task) { task.id } else { register.new_id() }
  if intent is :remove {
    register.tasks.retain(task => task.id != id)
    @change_to(register)
    @go_to(@row, @column)
    return "A\t\t\t\r"
  }

  // The form begins at the cursor's category, and each Right chooses the next.
  turns = rng.below(3)
  first = current.map(task => register.position_of(task.group)) else 0
  group = register.groups[(first + turns) % register.groups.size].id
  (text, possible) = some_number(edit rng)
  task = Task { id, name: pick(edit rng, ["Essay", "Lab", "Quiz"]), group, possible }
  if not register.tasks.any(
    other => other.id != id and other.group == group and other.name == task.name
  ) {
    if register.tasks.find_where(other => other.id == id and other.group == group) is some(at) {
      register.tasks[at] = task
    } else {
      register.tasks.retain(other => other.id != id)
      register.tasks.push(task)
    }

    @change_to(register)
    column = register.columns().find_where(other => other.id == id) else panic("it was added")
    @go_to(if intent is :add { 0 } else { @row }, column)
  }

  "{if intent is :add { "a" } else { "A" }}{ctrl_u}{task.name}\t{ctrl_u}{text}\t{right.repeat(turns)}\r"
}

fn Teacher.use_category_form(edit self, edit rng: Rng) -> Text {
  var register = copy @register
  count = register.groups.size
  intent = some_intent(edit rng, count)
  at = if intent is :add { count } else { rng.below(count) }
  id = register.groups.get(at)?.id else register.new_id()
  opening = if intent is :add { "c" } else { "C{home}{down.repeat(at)}\r" }
  if intent is :remove {
    register.groups.retain(group => group.id != id)
    if not register.tasks.any(task => task.group == id) { @change_to(register) }
    return "{opening}\t\t\t\t\r"
  }

  (text, weight) = some_number(edit rng)
  name = pick(edit rng, ["Work", "Tests", "Labs", "Oral"])
  category = Category { name, weight, drops: rng.below(3), late_penalty: rng.below(101) }
  if not register.groups.any(other => other.id != id and other.category.name == name) {
    if intent is :add {
      register.groups.push(Group { id, category })
    } else {
      register.groups[at].category = category
    }

    @change_to(register)
  }

  "{opening}{ctrl_u}{name}\t{ctrl_u}{text}\t{ctrl_u}{category.drops}\t{ctrl_u}{category.late_penalty}\r"
}

fn Teacher.use_scale_form(edit self, edit rng: Rng) -> Text {
  letters = pick(edit rng, scales)
  @change_to(Register { ..@register, letters })
  "g{ctrl_u}{letters}\r"
}

// A sheet, the lines of its preview in any order, and what importing it would leave.
pub data Offer { sheet: Text, lines: List<Text>, register: Register }

// Makes up a sheet of some old and some new students and assignments.
pub fn Teacher.offer(self, edit rng: Rng) -> Offer {
  var register = copy @register, lines = List<Text>(), filled = 0, replaced = 0
  tasks = some_tasks(edit rng, edit register)
  var sheet = tasks.map(task => @register.heading_of(edit rng, task) + ",").join("") + "Student,ID"
  for name in ["Zoe", "ada", "Eve", "BO"] {
    if rng.chance(0.5) { continue }
    if not register.pupils.any(pupil => pupil.name.equals_no_case_ascii(name)) {
      register.pupils.push(Pupil { id: register.new_id(), name })
      lines.push("New student: {name}")
    }

    pupil = copy (register.pupils.first_where(each => each.name.equals_no_case_ascii(name))
      else panic("it was added"))
    sheet.add("\n")
    for task in tasks {
      before = register.marks.get((pupil.id, task.id)) else :ungraded
      (cell, after) = some_cell(edit rng, before)
      sheet.add("{cell},")
      register.marks[(pupil.id, task.id)] = after
      place = "{pupil.name} · {task.name} ({register.category_of(task)})"
      if after != before and before == :ungraded { filled += 1 }
      if after != before and before != :ungraded {
        replaced += 1
        lines.push("Replaced: {place}: {spelled(before)} → {spelled(after)}")
      }

      if cell != "" and cell != "l" and after.points() is some(points) and points > task.possible {
        lines.push("Extra credit: {place}: {spelled(after)} of {number_text(task.possible)}")
      }
    }

    sheet.add(name)
  }

  new_tasks = register.tasks[@register.tasks.size..]
  for task in new_tasks { lines.push("New assignment: {register.full_heading(task)}") }
  if register.contents() == @register.contents() {
    lines = ["Nothing to import"]
  } else {
    lines.push(
      "New students {register.pupils.size - @register.pupils.size}, new assignments {new_tasks.size}, "
        + "marks filled {filled}, marks replaced {replaced}"
    )
  }

  Offer { sheet, lines: lines + ["Skipped column: ID"], register }
}

// Presses Enter on the offer's preview. The cursor stays where it was.
pub fn Teacher.accept(edit self, offer: Offer) {
  @has_saved = false
  if offer.register.contents() != @register.contents() { @change_to(offer.register) }
}

// Returns up to three different tasks, and adds any that are new to the register.
fn some_tasks(edit rng: Rng, edit register: Register) -> List<Task> {
  var tasks = List<Task>()
  for _ in 0..min(register.groups.size * 2, 3) {
    (name, group) = (pick(edit rng, ["Essay", "Lab", "Quiz"]), pick(edit rng, register.groups).id)
    if not register.tasks.any(task => task.name == name and task.group == group) {
      register.tasks.push(Task {
        id: register.new_id(),
        name,
        group,
        possible: some_number(edit rng).1,
      })
    }

    tasks.push_unique(
      register.tasks.first_where(task => task.name == name and task.group == group)
        else panic("it was added")
    )
  }

  tasks
}

fn Register.category_of(self, task: Task) -> Text {
  @groups[@position_of(task.group)].category.name
}

fn Register.full_heading(self, task: Task) -> Text {
  "{@category_of(task)}: {task.name} /{number_text(task.possible)}"
}

fn Register.heading_of(self, edit rng: Rng, task: Task) -> Text {
  is_only = @tasks.filter(other => other.name == task.name) == [task]
  if is_only and rng.chance(0.5) { task.name.upper_ascii() } else { @full_heading(task) }
}

// Returns a cell, and the mark that it makes of `mark`.
fn some_cell(edit rng: Rng, mark: Mark) -> (Text, Mark) {
  (text, points) = some_number(edit rng)
  match rng.below(7) {
    0 => ("", mark)
    1 => ("m", :missing)
    2 => (" EX", :excused)
    3 => ("l", if mark is :on_time(had) | :late(some(had)) { :late(had) } else { :late(none) })
    4 => ("{text}L", :late(points))
    else => (text, if mark is :late(_) { :late(points) } else { :on_time(points) })
  }
}

fn spelled(mark: Mark) -> Text {
  if mark is :missing { return "M" }
  if mark is :excused { return "EX" }
  (mark.points().map(points => number_text(points)) else "")
    + if mark is :late(_) { "L" } else { "" }
}
