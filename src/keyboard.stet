// Stands between the terminal and the widgets, and settles which key the terminal's bytes mean.
// What that key then does with something held is up to held_keys.stet.
//
// The widgets only take keys by reading bytes, so each key is handed on as bytes again.
import screen_io { ScreenIo }
import tasks
import extra/term_ui as ui
import extra/tui { Event, InputParser, Key, Mods }
import ./held_keys { meaning_of }

// This byte is Esc, or the Alt of the next key. The sequence can only be Esc.
const escape_byte = "\x1b"
const escape_sequence = "\x1b[27u"
const paste_start = "\x1b[200~"
const paste_end = "\x1b[201~"

// `ready` is what has been settled, and hasn't been handed on yet.
pub shared type Keyboard { parser: InputParser, ready: List<u8> = [] }

pub fn Keyboard.new() -> Keyboard {
  Keyboard { parser: InputParser.new(ui.Options {}.max_paste_bytes) }
}

pub fn Keyboard.receive(edit self, bytes: [u8]) {
  @parser.push(bytes)
  while @parser.next() is some(event) { @ready.extend(settled(event, @parser.last_bytes())) }
}

// Returns how long a pause has to be, or none if no bytes are waiting to see what follows them.
pub fn Keyboard.pause_time(self) -> Duration? { @parser.next_timeout() }

// Alt is sent as Esc's byte before a key, so that byte is only Esc if it's alone before a pause.
// Whatever else was waiting, such as Alt-Esc or Alt-[, does nothing here.
pub fn Keyboard.pause(edit self) {
  @parser.flush()
  var waiting = List<Event>()
  while @parser.next() is some(event) { waiting.push(event) }
  if waiting is [:key(:escape, :plain)] { @ready.extend(escape_sequence) }
}

pub fn Keyboard.hand_on(edit self, max_bytes: Size) -> List<u8> {
  rest = @ready.split_off(min(max_bytes, @ready.size))
  replace(edit @ready, rest)
}

// Returns the bytes to hand on for an event, which the terminal sent as `sent`.
fn settled(event: Event, sent: [u8]) -> List<u8> {
  if event is :paste(text) { return concat([paste_start, text, paste_end]) }

  // No pause followed this, so it's the Alt of whatever comes next.
  if event is :key(:escape, _) and sent == escape_byte { return [] }

  (key, held) = key_in(event) else return []
  if meaning_of(key, held).in_dialog is some(replacement) {
    replacement.sequence.bytes
  } else {
    sent
  }
}

// Returns the key that was pressed, and what was held. Some terminals send Ctrl-J for Ctrl-Enter,
// and Ctrl-H for Backspace.
fn key_in(event: Event) -> (Key, Mods)? {
  match event {
    :key(:char('j' | 'J'), held) if held.has_ctrl => (:enter, held)
    :key(:char('h' | 'H'), held) if held.has_ctrl =>
      (:backspace, if held.has_alt { :alt } else { :plain })
    :key(key, held) => (key, held)
    :unknown(sent) => (:backspace, try Mods.all.first_where(held => is_backspace(sent, held)))
    else => none
  }
}

// The library doesn't know the sequences that give Backspace Ctrl-H's code, which is 8.
fn is_backspace(sent: [u8], held: Mods) -> Bool {
  modifiers = Int(held) + 1
  is_kittys = sent == "\x1b[8;{modifiers}u"
  is_xterms = sent == "\x1b[27;{modifiers};8~"
  is_kittys or is_xterms
}

pub shared port Keys = Keyboard { receive, pause_time, pause, hand_on }

// The terminal, with its input read through the keyboard.
pub data SettledScreen {}

pub SettledScreen is ScreenIo {
  forward size, palette, is_full_screen, hold, release, draw, write, wait_for_resize, suspend

  fn read(self, max_bytes: Size) -> ScreenIo.read {
    loop {
      ready = Keys.hand_on(max_bytes)
      if not ready.is_empty() { return :bytes(ready) }
      match tasks.limit_waits(Keys.pause_time() else forever, () => ScreenIo.read(max_bytes)) {
        :bytes(bytes) => Keys.receive(bytes)
        :timed_out | :canceled if not tasks.is_canceled() => Keys.pause()
        other => return other
      }
    }
  }
}
