// The letters, and the grade at which each begins.
import unicode
import ./grade { Grade }
import ./marks { Number, number_text, read_number }

pub type Boundary = Number where 0 <= it <= 100

pub type LetterName = Text where it.size > 0 and it.bytes.all(byte => byte >= ' ' and byte != ',')

pub data Letter { name: LetterName, from: Boundary }

// The best letter is first, and the last begins at 0, so every grade has one.
pub data Scale { letters: List<Letter> }
  where letters.size > 0
    and letters[letters.size - 1].from == 0
    and every at in 1..letters.size { letters[at].from < letters[at - 1].from }

pub const usual_scale = Scale {
  letters: [
    Letter { name: "A", from: 90 },
    Letter { name: "B", from: 80 },
    Letter { name: "C", from: 70 },
    Letter { name: "D", from: 60 },
    Letter { name: "F", from: 0 },
  ],
}

pub table BadScale  | message: Str {
  unreadable        | "Write each letter and the percentage where it begins, as in A 90, B 80, F 0."
  over_100          | "A letter can't begin above 100."
  repeated_name     | "Each letter can only be listed once."
  repeated_boundary | "Two letters can't begin at the same percentage."
  no_lowest_letter  | "The lowest letter has to begin at 0."
}

// Whether this is the highest of the letters whose boundaries the grade has reached.
pub spec fn Scale.is_letter_for(self, letter: Letter, grade: Grade) -> Bool {
  @letters.has(letter) and grade.reaches(letter.from.units) and every other in @letters {
    if grade.reaches(other.from.units) { other.from <= letter.from }
  }
}

pub spec fn Scale.is_top(self, letter: Letter) -> Bool {
  every other in @letters { other.from <= letter.from }
}

// Whether `next` is one of the letters above `letter`, with none between them.
pub spec fn Scale.is_just_above(self, next: Letter, letter: Letter) -> Bool {
  @letters.has(next)
    and next.from > letter.from
    and every other in @letters { other.from <= letter.from or other.from >= next.from }
}

// Returns the position of the best letter whose boundary the exact grade has reached.
pub fn Scale.position_for(self, grade: Grade) -> Size {
  claim result < @letters.size and grade.reaches(@letters[result].from.units)
  claim every better in 0..result { not grade.reaches(@letters[better].from.units) }

  @letters.find_where(letter => grade.is_at_least(letter.from)) else panic("no grade is below 0")
}

pub proof fn letters_descend(scale: Scale) {
  claim every later in 0..scale.letters.size {
    every earlier in 0..later { scale.letters[later].from < scale.letters[earlier].from }
  }
}

// Reads text such as "A 90, B 80, F 0", whose letters may be in any order.
pub fn read_scale(typed: Str) -> Scale {
  var letters = List<Letter>()
  for entry in typed.split(',') {
    if entry.is_blank() { continue }
    letter = read_letter(entry)
    if letters.any(other => other.name == letter.name) { fail BadScale.repeated_name }
    if letters.any(other => other.from == letter.from) { fail BadScale.repeated_boundary }
    letters.push(letter)
  }

  if not letters.any(letter => letter.from == 0) { fail BadScale.no_lowest_letter }
  Scale { letters: letters.sorted_by(letter => -letter.from.units) }
}

fn read_letter(entry: Str) -> Letter {
  (before, some(percent)) = entry.trim().cut_last(' ') else fail BadScale.unreadable

  // "A 90% F 0" or "A 90; F 0" lacks a comma, and isn't one letter with a long name.
  if before.cut(' ').1 is some(rest) and rest.words().any(word => begins_like_number(word)) {
    fail BadScale.unreadable
  }

  name = LetterName.of(unicode.trim(before)) else fail BadScale.unreadable
  number = read_number(percent.trim_suffix("%")) else fail BadScale.unreadable
  Letter { name, from: Boundary.of(number) else fail BadScale.over_100 }
}

fn begins_like_number(word: Str) -> Bool { word.get(0) is some('0'..='9' | '.') }

pub fn Scale.text(self) -> Text {
  @letters.map(letter => "{letter.name} {number_text(letter.from)}").join(", ")
}
