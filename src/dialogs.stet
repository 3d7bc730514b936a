// The boxes that open over the grid, and their keys.
import extra/term_ui as ui
import extra/tui { Style }
import ./app { App, Notice }
import ./forms { StudentForm }

const width = ui.Length.fixed(64)
const label_width = ui.Length.fixed(17)

// What the teacher asked a dialog to do.
type Choice = submit | close

pub fn show(edit app: App) {
  edit dialog = app.dialog else return
  choice = match edit dialog {
    :student(form) => student_form(edit form, app.notice)
  }

  match choice else return {
    :submit => app.submit()
    :close => app.close_dialog()
  }
}

fn student_form(edit form: StudentForm, notice: Notice?) -> Choice? {
  form_dialog("New student", notice, () => field("Name", edit form.name))
}

// `fields` draws the form's fields, and returns true if Enter was pressed in one of them.
fn form_dialog(title: Str, notice: Notice?, fields: fn() -> Bool) -> Choice? {
  var choice: Choice? = none
  ui.dialog(title, title, width: width, () => ui.column(padding: (1, 0), () => {
    if fields() { choice = :submit }
    notice_line(notice)
    hint("Enter save  Esc close")
    if ui.is_pressed(:escape) { choice = :close }
  }))

  choice
}

// Returns true when Enter is pressed.
fn field(title: Str, edit value: Text, placeholder: Str = "") -> Bool {
  var is_entered = false
  ui.row(() => {
    ui.label(title, style: Style { bold: ui.has_focus(title) }, width: label_width)
    is_entered = ui.text_input(title, edit value, placeholder: placeholder)
  })

  is_entered
}

fn hint(text: Str) { ui.text(text, style: Style { dim: true }) }

pub fn notice_line(notice: Notice?) {
  match notice {
    some(:info(text)) => ui.text(text, style: Style { color: :green })
    some(:problem(text)) => ui.text(text, style: Style { color: :red, bold: true })
    none => ui.label("")
  }
}
