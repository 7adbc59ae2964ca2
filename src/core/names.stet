// When two spellings are one guest's name. The search, in storage.stet, also ignores accents.
import unicode

// These count as a plain apostrophe.
pub const apostrophes: Str = "’‘ʼ"

// Two names can be joined if they have the same key.
pub fn key(name: Str) -> Text {
  var folded = unicode.words(unicode.name_key(name)).join(" ")
  for mark in apostrophes.chars { folded = folded.replace("{mark}", "'") }
  with_one_i(folded)
}

// Turkish pairs I with ı and İ with i, and other languages pair I with i. A name doesn't say which
// it's in, so all four are one letter. Folding has left İ as an i with a dot among its accents.
fn with_one_i(folded: Str) -> Text {
  var plain = "", is_on_i = false
  for c in unicode.nfd(folded.replace("ı", "i")).chars {
    is_accent = c is '\u{300}'..='\u{36f}'
    if not is_accent { is_on_i = c == 'i' }
    if not (is_on_i and c == '\u{307}') { plain.push_char(c) }
  }

  plain
}
