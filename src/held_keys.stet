// What a key does with Shift, Ctrl, Alt or Super held. `meaning_of` decides all of it, and the
// keyboard, the grid's keys and the dialogs each carry out their part of its answer.
import extra/tui { Key, Mods }

pub data Meaning {
  // This is none if the grid ignores the key.
  on_grid: GridKey?,
  // This is none if a dialog's widgets get the key as it was sent.
  in_dialog: WidgetKey? = none,
  // Whether it saves a form, or chooses from the list of categories.
  submits: Bool = false,
}

// `plain` does what that key does with nothing held.
pub type GridKey = plain(Key) | erase_points

// The library's widgets ignore most keys that have something held, so they're handed one of these
// instead. The grid reads the same bytes, so each has to mean there what the key it replaces does.
pub table WidgetKey | sequence: Str {
  up                | "\x1b[A"
  down              | "\x1b[B"
  tab               | "\t"
  shift_tab         | "\x1b[Z"
  ctrl_enter        | "\x1b[13;5u"
  backspace         | "\x7f"         // A field erases a character for this,
  ctrl_backspace    | "\x1b[127;5u"  // and a word for these two.
  alt_backspace     | "\x1b\x7f"
}

// A key that moves or erases does so whatever is held, since ignoring it would join the digits
// before it to those after it.
pub fn meaning_of(key: Key, held: Mods) -> Meaning {
  same = GridKey.plain(key)
  match key {
    :up => Meaning { on_grid: same, in_dialog: :up }
    :down => Meaning { on_grid: same, in_dialog: :down }
    :left | :right | :home | :end | :page_up | :page_down => Meaning { on_grid: same }
    :tab if held.has_shift => Meaning { on_grid: :plain(:left), in_dialog: :shift_tab }
    :tab => Meaning { on_grid: same, in_dialog: :tab }

    // A held Enter stays held, because only a plain one accepts an import.
    :enter if held is :plain => Meaning { on_grid: same, submits: true }
    :enter => Meaning { on_grid: same, in_dialog: :ctrl_enter, submits: true }

    :backspace if held.has_alt => Meaning { on_grid: :erase_points, in_dialog: :alt_backspace }
    :backspace if held.has_ctrl => Meaning { on_grid: same, in_dialog: :ctrl_backspace }
    :backspace => Meaning { on_grid: same, in_dialog: :backspace }
    :char('u' | 'w') if held is :ctrl => Meaning { on_grid: :erase_points }

    // So Alt-D isn't d, Alt-Esc isn't Esc, and Ctrl-C, Ctrl-L and Ctrl-Z are left to the library.
    else => Meaning { on_grid: if held is :plain { same } else { none } }
  }
}
