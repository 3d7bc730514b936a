// The boxes that open over the grid, and their keys.
import extra/term_ui as ui
import extra/tui { Style }
import ./app { App, Attempt, Notice }
import ./book { Book }
import ./forms { AssignmentForm, CategoryForm, ScaleForm, StudentForm }
import ./held_keys { meaning_of }
import ./keys
import ./preview { Preview }
import ./wording { policy_phrase }

const width = ui.Length.fixed(64)
const label_width = ui.Length.fixed(17)

// What the teacher asked a dialog to do.
type Choice =
  | save_form
  | remove
  | edit_category(Size)
  | preview_sheet(path: Text)
  | accept_import(Frozen<Preview>)
  | close

pub fn show(edit app: App) {
  edit dialog = app.dialog else return
  choice = match edit dialog {
    :student(form) => student_form(edit form, app.notice)
    :category(form) => category_form(edit form, app.notice)
    :assignment(form) => assignment_form(edit form, app.book, app.notice)
    :categories(selected) => category_list(edit selected, app.book)
    :scale(form) => scale_form(edit form, app.notice)
    :slip(text) => page("Slip", text)
    :sheet_path(typed) => path_form(edit typed, app.notice)
    :preview(preview) => preview_list(preview)
    :help => page("Keys", keys.help)
    :alert(attempt, reason) => alert(attempt, reason)
  }

  match choice else return {
    :save_form => app.save_form()
    :remove => app.remove()
    :edit_category(position) => app.open(:category(CategoryForm.of(app.book, position)))
    :preview_sheet(path) => app.request_preview(path)
    :accept_import(preview) => app.accept_import(preview)
    :close => app.close_dialog()
  }
}

// Shows text that may be longer than the screen.
fn page(title: Str, text: Str) -> Choice? {
  var choice: Choice? = none
  ui.dialog(
    title,
    title,
    width: :fixed(78),
    height: :percent(100),
    () => ui.column(padding: (1, 0), () => {
      ui.scroll("page", () => ui.text(text.trim_end()))
      hint("↑↓ scroll  Esc close")
      if ui.is_pressed(:escape) or ui.is_pressed(:char('q')) { choice = :close }
    }),
  )

  choice
}

fn preview_list(preview: Frozen<Preview>) -> Choice? {
  var choice: Choice? = none
  ui.dialog(
    "preview",
    "Import",
    width: :fixed(78),
    height: :percent(100),
    () => ui.column(padding: (1, 0), () => {
      ui.text(preview.summary(), style: Style { bold: true })
      ui.scroll_list("changes", preview.line_count(), at => ui.text(preview.line(at)))
      hint(
        if preview.changes_nothing() {
          "↑↓ scroll  Esc close"
        } else {
          "↑↓ scroll  Enter import  Esc cancel"
        }
      )
      if ui.is_pressed(:enter) { choice = :accept_import(preview) }
      if ui.is_pressed(:escape) { choice = :close }
    }),
  )

  choice
}

// Returns the alert's title, and what to do once it's closed.
table alert_words(attempt: Attempt) -> (Str, Str) {
  :save                       => ("Not saved", "make the change again")
  :request(:export_slips)     => ("Not exported", "p again")
  :request(:export_sheet)     => ("Not exported", "e again")
  :request(:preview_sheet(_)) => ("Not imported", "i again")
}

// Only Esc closes this, so that it can't be typed past with the next mark.
fn alert(attempt: Attempt, reason: Str) -> Choice? {
  var choice: Choice? = none
  (title, next_step) = alert_words(attempt)
  ui.dialog("alert", title, width: width, () => ui.column(gap: 1, padding: (1, 0), () => {
    ui.text(reason, style: Style { color: :red, bold: true })
    hint("Press Esc, and then {next_step}.")
    if ui.is_pressed(:escape) { choice = :close }
  }))

  choice
}

fn category_list(edit selected: Size, book: Book) -> Choice? {
  var choice: Choice? = none
  count = book.categories.size
  ui.dialog(
    "categories",
    "Categories",
    width: :fixed(72),
    () => ui.column(gap: 1, padding: (1, 0), () => {
      selected = ui.list("categories", count, selected, height: :fixed(min(count, 10)), at => {
        ui.label("{book.categories[at].name}: {policy_phrase(book.categories[at])}")
      })

      hint("↑↓ choose  Enter edit  Esc close")
      if is_submitted() { choice = :edit_category(selected) }
      if ui.is_pressed(:escape) { choice = :close }
    }),
  )

  choice
}

fn student_form(edit form: StudentForm, notice: Notice?) -> Choice? {
  item_form("student", form.editing, notice, () => field("Name", edit form.name))
}

fn category_form(edit form: CategoryForm, notice: Notice?) -> Choice? {
  item_form("category", form.editing, notice, () => {
    field("Name", edit form.name, "such as Homework")
    field("Weight", edit form.weight, "its share of the grade, such as 30")
    field("Scores to drop", edit form.drops, "0")
    field("Late penalty %", edit form.late_penalty, "0")
  })
}

fn assignment_form(edit form: AssignmentForm, book: Book, notice: Notice?) -> Choice? {
  item_form("assignment", form.editing, notice, () => {
    field("Name", edit form.name)
    field("Points possible", edit form.possible)
    category_field(edit form.category, book)
  })
}

fn scale_form(edit form: ScaleForm, notice: Notice?) -> Choice? {
  form_dialog("Letter boundaries", notice, () => {
    hint("Each letter, and the percentage at which it begins:")
    _ = ui.text_input("letters", edit form.letters, max_rows: 4)
  })
}

fn path_form(edit typed: Text, notice: Notice?) -> Choice? {
  on_enter = Choice.preview_sheet(typed)
  form_dialog("Import a sheet", notice, on_enter, "Enter preview  Esc close", () => {
    hint("The path of a CSV file, from the class's folder:")
    _ = ui.text_input("path", edit typed)
  })
}

fn category_field(edit chosen: Size, book: Book) {
  ui.control("Category", has_focus => ui.row(() => {
    count = book.categories.size
    if ui.is_pressed(:left) { chosen = (chosen + count - 1) % count }
    if ui.is_pressed(:right) { chosen = (chosen + 1) % count }
    ui.label("Category", style: Style { bold: has_focus }, width: label_width)
    ui.label("‹ {book.categories[chosen].name} ›", style: Style { reverse: has_focus })
  }))
}

// A form that adds something, or that edits it and has a button to remove it.
fn item_form(noun: Str, editing: Size?, notice: Notice?, fields: fn()) -> Choice? {
  var is_removing = false
  choice = form_dialog(if editing is none { "New {noun}" } else { "Edit {noun}" }, notice, () => {
    fields()
    if editing is not none {
      ui.row(() => {
        ui.spacer()
        is_removing = ui.button("remove", "Remove {noun}")
      })
    }
  })

  if is_removing or (choice is some(:save_form) and ui.has_focus("remove")) {
    :remove
  } else {
    choice
  }
}

// `fields` draws the form's fields.
fn form_dialog(
  title: Str,
  notice: Notice?,
  on_enter: Choice = :save_form,
  keys_hint: Str = "Enter save  Tab next field  Esc close",
  fields: fn(),
) -> Choice? {
  var choice: Choice? = none
  ui.dialog(title, title, width: width, () => ui.column(padding: (1, 0), () => {
    fields()
    if is_submitted() { choice = on_enter }
    notice_line(notice)
    hint(keys_hint)
    if ui.is_pressed(:escape) { choice = :close }
  }))

  choice
}

// Returns true when a key that submits is pressed. No field or button gets that key.
fn is_submitted() -> Bool {
  var submits = false
  ui.intercept_keys(event => {
    submits = event is :key(key, held) and meaning_of(key, held).submits
    submits
  })

  submits
}

fn field(title: Str, edit value: Text, placeholder: Str = "") {
  ui.row(() => {
    ui.label(title, style: Style { bold: ui.has_focus(title) }, width: label_width)
    _ = ui.text_input(title, edit value, placeholder: placeholder)
  })
}

fn hint(text: Str) { ui.text(text, style: Style { dim: true }) }

pub fn notice_line(notice: Notice?) {
  match notice {
    some(:info(text)) => ui.text(text, style: Style { color: :green })
    some(:problem(text)) => ui.text(text, style: Style { color: :red, bold: true })
    none => ui.label("")
  }
}
