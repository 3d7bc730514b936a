// What makes two names the same, and their order. Whatever compares the names of students,
// assignments or categories does so by these keys. Files' names follow the disk's rule instead.
import text_search
import unicode

// Two names are the same if their keys are equal.
pub type NameKey { pub readonly text: Text }

// Case and surrounding spaces don't count, and nor does how an accent was typed.
pub fn NameKey.of(name: Str) -> NameKey { NameKey { text: unicode.name_key(name) } }

pub fn NameKey.matches(self, name: Str) -> Bool { self == NameKey.of(name) }

// An accent only counts between names that are otherwise the same.
pub fn sort_key(name: Str) -> (Text, Text) { (text_search.fold(name), NameKey.of(name).text) }
