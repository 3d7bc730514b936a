// Returns what the widgets get if each piece comes before a pause, in reads of `size` bytes.
fn events_from(pieces: [Str], size: Size) -> List<Event> {
  var keyboard = Keyboard.new(), widgets = InputParser.new(1000), events = List<Event>()
  for piece in pieces {
    for bytes in piece.bytes.chunks(size) { keyboard.receive(bytes) }
    if keyboard.pause_time() is not none { keyboard.pause() }
    loop {
      bytes = keyboard.hand_on(size)
      if bytes.is_empty() { break }
      expect bytes.size <= size
      widgets.push(bytes)
    }
  }

  while widgets.next() is some(event) { events.push(event) }
  expect not widgets.is_waiting()
  events
}

test "Esc's byte is Esc before a pause, and Alt with a key right behind it" {
  size = each(1, 2, 100)
  expect events_from(["\x1b", "d"], size) == [:key(:escape, :plain), :key(:char('d'), :plain)]
  expect events_from(["\x1b", "\x1b"], size) == [:key(:escape, :plain), :key(:escape, :plain)]
  expect events_from(["\x1bd"], size) == [:key(:char('d'), :alt)]
  expect events_from(["\x1b\x1b[C"], size) == [:key(:right, :alt)]
  expect events_from(["\x1b\x1b", "\x1b[", "\x1bO", "8"], size) == [:key(:char('8'), :plain)]
  expect not events_from(["\x1b\x1bd"], size).has(:key(:escape, :plain))
}

test "typed and pasted text gets through whole, however it's split" {
  expect events_from(["é界\x1b[200~a\n\x1b\x1b", "\x08b\x1b[201~\x03"], each(1..8)) == [
    :key(:char('é'), :plain),
    :key(:char('界'), :plain),
    :paste("a\n\x1b\x1b\x08b"),
    :key(:char('c'), :ctrl),
  ]
}
