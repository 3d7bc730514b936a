import extra/tui { InputParser }

test "the key that's handed on means the same as the one that it replaces" {
  (key, held) = (each(Key.up, :down, :tab, :enter, :backspace), each(Mods.all))
  meaning = meaning_of(key, held)
  var parser = InputParser.new(0)
  parser.push(meaning.in_dialog?.sequence else return)
  expect parser.next() is some(:key(handed_on, still_held))
    and meaning_of(handed_on, still_held) == meaning
}
