// What a teacher enters in one cell of the grid.
import decimal

pub type Number = Decimal(2)

// The upper limit keeps the sums and products of a whole term exact in machine integers.
pub type Points = Number where 0 <= it <= 1_000_000
pub type Possible = Number where 0 < it <= 1_000_000

// The percentage of its earned points that late work loses.
pub type LatePenalty = Int where 0 <= it <= 100

// Late work may be handed in before it's graded, so it needn't have points yet.
pub type Mark = ungraded | on_time(Points) | late(Points?) | missing | excused

// Correcting the points of late work leaves it late.
pub fn Mark.with_points(self, points: Points) -> Mark {
  if self is :late(_) { :late(points) } else { :on_time(points) }
}

// Turns the late flag on or off. Work that was missing or excused has now been handed in.
pub fn Mark.with_late_toggled(self) -> Mark {
  match self {
    :on_time(points) => :late(points)
    :late(some(points)) => :on_time(points)
    :late(none) => :ungraded
    :ungraded | :missing | :excused => :late(none)
  }
}

// Whether the student can still earn points here.
pub fn Mark.is_remaining(self) -> Bool { self is :ungraded | :late(none) }

pub fn Mark.points(self) -> Points? {
  match self {
    :on_time(points) => points
    :late(points) => points
    :ungraded | :missing | :excused => none
  }
}

// Reads a number such as 9, 9.5 or .25. Nothing is rounded, so a third decimal place is refused.
pub fn read_number(typed: Str) -> Number? {
  text = typed.trim()
  if not text.bytes.all(byte => byte.is_digit() or byte == '.') { return none }
  Number.units(try decimal.read_entered(text, 2))
}

pub fn read_points(typed: Str) -> Points? { Points.of(try read_number(typed)) }

pub fn number_text(number: Number) -> Text { number.text().without_trailing_zeros() }
