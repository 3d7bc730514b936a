// The numbers that a teacher types.
import decimal

pub type Number = Decimal(2)

// The upper limit keeps the sums and products of a whole term exact in machine integers.
pub type Points = Number where 0 <= it <= 1_000_000
pub type Possible = Number where 0 < it <= 1_000_000

// Reads a number such as 9, 9.5 or .25. Nothing is rounded, so a third decimal place is refused.
pub fn read_number(typed: Str) -> Number? {
  text = typed.trim()
  if not text.bytes.all(byte => byte.is_digit() or byte == '.') { return none }
  Number.units(try decimal.read_entered(text, 2))
}

pub fn number_text(number: Number) -> Text { number.text().without_trailing_zeros() }
