// Stands between the terminal and the widgets, and settles which key the terminal's bytes mean.
//
// The widgets only take keys by reading bytes, so each key is handed on as bytes again.
import screen_io { ScreenIo }
import tasks
import extra/term_ui as ui
import extra/tui { Event, InputParser, Mods }

// `ready` is what has been settled, and hasn't been handed on yet.
pub shared type Keyboard { parser: InputParser, ready: List<u8> = [] }

pub fn Keyboard.new() -> Keyboard {
  Keyboard { parser: InputParser.new(ui.Options {}.max_paste_bytes) }
}

pub fn Keyboard.receive(edit self, bytes: [u8]) {
  @parser.push(bytes)
  while @parser.next() is some(event) { @ready.extend(settled(event, @parser.last_bytes())) }
}

// Returns how long a pause has to be, or none if no bytes are waiting to see what follows them.
pub fn Keyboard.pause_time(self) -> Duration? { @parser.next_timeout() }

// Alt is sent as Esc's byte before a key, so that byte is only Esc if it's alone before a pause.
// Whatever else was waiting, such as Alt-Esc or Alt-[, does nothing here.
pub fn Keyboard.pause(edit self) {
  @parser.flush()
  var waiting = List<Event>()
  while @parser.next() is some(event) { waiting.push(event) }
  if waiting is [:key(:escape, :plain)] { @ready.extend("\x1b[27u") }
}

pub fn Keyboard.hand_on(edit self, max_bytes: Size) -> List<u8> {
  rest = @ready.split_off(min(max_bytes, @ready.size))
  replace(edit @ready, rest)
}

// Returns the bytes to hand on for an event, which the terminal sent as `sent`.
fn settled(event: Event, sent: [u8]) -> List<u8> {
  // A field only erases with these three.
  if held_with_backspace(event) is some(held) {
    return if held.has_alt { "\x1b\x7f" } else if held.has_ctrl { "\x1b[127;5u" } else { "\x7f" }
  }

  match event {
    // No pause followed this, so it's Alt.
    :key(:escape, _) if sent == "\x1b" => []

    // A widget would ignore these with anything held, which joins the digits before and after them.
    :key(:up, _) => "\x1b[A"
    :key(:down, _) => "\x1b[B"
    :key(:tab, held) => if held.has_shift { "\x1b[Z" } else { "\t" }

    // This is how some terminals send Ctrl-Enter.
    :key(:char('j' | 'J'), held) if held.has_ctrl => "\x1b[13;5u"
    :key(_, _) => sent
    :paste(text) => concat(["\x1b[200~", text, "\x1b[201~"])
    else => []
  }
}

// Returns none unless the event is Backspace. Some terminals give that key Ctrl-H's code, 8, and
// the library doesn't know the sequences that have it.
fn held_with_backspace(event: Event) -> Mods? {
  match event {
    :key(:backspace, held) => held
    :key(:char('h' | 'H'), held) if held.has_ctrl => if held.has_alt { :alt } else { :plain }
    :unknown(sent) => Mods.all.first_where(
      held => sent == "\x1b[8;{Int(held) + 1}u" or sent == "\x1b[27;{Int(held) + 1};8~"
    )
    else => none
  }
}

pub shared port Keys = Keyboard { receive, pause_time, pause, hand_on }

// The terminal, with its input read through the keyboard.
pub data SettledScreen {}

pub SettledScreen is ScreenIo {
  forward size, palette, is_full_screen, hold, release, draw, write, wait_for_resize, suspend

  fn read(self, max_bytes: Size) -> ScreenIo.read {
    loop {
      ready = Keys.hand_on(max_bytes)
      if not ready.is_empty() { return :bytes(ready) }
      match tasks.limit_waits(Keys.pause_time() else forever, () => ScreenIo.read(max_bytes)) {
        :bytes(bytes) => Keys.receive(bytes)
        :timed_out | :canceled if not tasks.is_canceled() => Keys.pause()
        other => return other
      }
    }
  }
}
