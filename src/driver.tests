// Runs the screen with no terminal, for the tests of the modules that draw it.
import extra/term_ui as ui
import extra/tui { Frame, Mods }
import ./app { App }
import ./book { Book }
import ./keyboard { Keyboard }
import ./view

pub const up = "\x1b[A"
pub const down = "\x1b[B"
pub const right = "\x1b[C"
pub const left = "\x1b[D"
pub const home = "\x1b[H"
pub const end = "\x1b[F"
pub const page_down = "\x1b[6~"
pub const shift_tab = "\x1b[Z"
pub const shift_down = "\x1b[1;2B"
pub const shift_right = "\x1b[1;2C"
pub const ctrl_right = "\x1b[1;5C"
pub const delete = "\x1b[3~"
pub const backspace = "\x7f"
pub const ctrl_u = "\x15"  // erases a field, or the typed points
pub const ctrl_w = "\x17"

// Most terminals send this before a key that's pressed with Alt held.
pub const alt = "\x1b"

// Unlike the bare byte, this spelling of Esc can't be taken for Alt when a key comes right behind
// it.
pub const escape = "\x1b[27u"

// A terminal sends the number of the modifiers between `prefix` and `suffix`. Ten rows or columns
// are enough to reach an edge of a small class.
pub table Move | prefix: Str | suffix: Str | rows: Int | columns: Int {
  up           | "\x1b[1;"   | "A"         | -1        | 0
  down         | "\x1b[1;"   | "B"         | 1         | 0
  right        | "\x1b[1;"   | "C"         | 0         | 1
  left         | "\x1b[1;"   | "D"         | 0         | -1
  home         | "\x1b[1;"   | "H"         | 0         | -10
  end          | "\x1b[1;"   | "F"         | 0         | 10
  page_up      | "\x1b[5;"   | "~"         | -10       | 0
  page_down    | "\x1b[6;"   | "~"         | 10        | 0
  tab          | "\x1b[9;"   | "u"         | 0         | 1
  enter        | "\x1b[13;"  | "u"         | 1         | 0
}

pub fn Move.keys(self, held: Mods) -> Text { "{@prefix}{Int(held) + 1}{@suffix}" }

pub data Driver { app: App, session: ui.Session }

pub fn Driver.new(take book: Book = Book.new(), size: (Int, Int) = (80, 24)) -> Driver {
  Driver { app: App.new("Maths", book), session: ui.Session.new(size) }
}

pub fn Driver.frame(edit self) -> Frame {
  @session.render((edit provider) => with ui.View = edit provider { view.show(edit @app) })
}

// Types the keys, and returns the text on the screen.
pub fn Driver.press(edit self, keys: Str) -> Text {
  type_into(edit @session, keys)
  @frame().text()
}

// Sends the keys all at once, and then pauses.
pub fn type_into(edit session: ui.Session, keys: Str) {
  var keyboard = Keyboard.new()
  keyboard.receive(keys)
  keyboard.pause()
  session.send_keys(keyboard.hand_on(Size.largest()).utf8() else panic("keys are text"))
}
