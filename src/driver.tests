// Runs the screen with no terminal, for the tests of the modules that draw it.
import extra/term_ui as ui
import extra/tui { Frame }
import ./app { App }
import ./book { Book }
import ./keyboard { Keyboard }
import ./view

pub const up = "\x1b[A"
pub const down = "\x1b[B"
pub const right = "\x1b[C"
pub const left = "\x1b[D"
pub const home = "\x1b[H"
pub const end = "\x1b[F"
pub const page_down = "\x1b[6~"
pub const shift_tab = "\x1b[Z"
pub const shift_down = "\x1b[1;2B"
pub const ctrl_right = "\x1b[1;5C"
pub const delete = "\x1b[3~"
pub const backspace = "\x7f"

// Most terminals send this before a key that's pressed with Alt held.
pub const alt = "\x1b"

// Unlike the bare byte, this spelling of Esc can't be taken for Alt when a key comes right behind
// it.
pub const escape = "\x1b[27u"

pub data Driver { app: App, session: ui.Session }

pub fn Driver.new(take book: Book = Book.new(), size: (Int, Int) = (80, 24)) -> Driver {
  Driver { app: App.new("Maths", book), session: ui.Session.new(size) }
}

pub fn Driver.frame(edit self) -> Frame {
  @session.render((edit provider) => with ui.View = edit provider { view.show(edit @app) })
}

// Types the keys, and returns the text on the screen.
pub fn Driver.press(edit self, keys: Str) -> Text {
  type_into(edit @session, keys)
  @frame().text()
}

// Sends the keys all at once, and then pauses.
pub fn type_into(edit session: ui.Session, keys: Str) {
  var keyboard = Keyboard.new()
  keyboard.receive(keys)
  keyboard.pause()
  session.send_keys(keyboard.hand_on(Size.largest()).utf8() else panic("keys are text"))
}
