// When two spellings are one guest's name. The search, in storage.stet, also ignores accents.
import unicode

// These count as a plain apostrophe.
pub const apostrophes: Str = "’‘ʼ"

// Two names can be joined if they have the same key.
pub fn key(name: Str) -> Text {
  var folded = unicode.words(unicode.name_key(name)).join(" ")
  for mark in apostrophes.chars { folded = folded.replace("{mark}", "'") }
  folded
}
