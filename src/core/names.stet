// When two spellings are one guest's name. A join compares two names here, and a search has
// Postgres compare them all, so each has its own key.
import sql
import unicode

// Both count these as a plain apostrophe.
const apostrophes: Str = "’‘ʼ"

// ## Joining

// Two names can be joined if they have the same key.
pub fn key(name: Str) -> Text {
  var folded = unicode.words(unicode.name_key(name)).join(" ")
  for mark in apostrophes.chars { folded = folded.replace("{mark}", "'") }
  with_one_i(folded)
}

// Turkish pairs I with ı and İ with i, and other languages pair I with i. A name doesn't say which
// it's in, so all four are one letter. Folding has left İ as an i with a dot among its accents.
fn with_one_i(folded: Str) -> Text {
  var plain = "", is_on_i = false
  for c in unicode.nfd(folded.replace("ı", "i")).chars {
    is_accent = c is '\u{300}'..='\u{36f}'
    if not is_accent { is_on_i = c == 'i' }
    if not (is_on_i and c == '\u{307}') { plain.push_char(c) }
  }

  plain
}

// ## Searching

// These have no accent that NFD can split off, so each is given with its plain letter.
const plain_letters: List<(Char, Char)> = [
  ('Ø', 'O'),
  ('ø', 'o'),
  ('Đ', 'D'),
  ('đ', 'd'),
  ('Ħ', 'H'),
  ('ħ', 'h'),
  ('Ŀ', 'L'),
  ('ŀ', 'l'),
  ('Ł', 'L'),
  ('ł', 'l'),
  ('Ŧ', 'T'),
  ('ŧ', 't'),
  ('ı', 'i'),
]

// `ilike` tells a letter's two lower-case forms apart, so each rare form is given with the usual
// one. Σ is here because what `ilike` makes of it would depend on the locale.
const usual_forms: List<(Char, Char)> = [
  ('Σ', 'σ'),
  ('ς', 'σ'),
  ('ſ', 's'),
  ('µ', 'μ'),
  ('ϐ', 'β'),
  ('ϑ', 'θ'),
  ('ϕ', 'φ'),
  ('ϖ', 'π'),
  ('ϰ', 'κ'),
  ('ϱ', 'ρ'),
  ('ϵ', 'ε'),
  ('ᲀ', 'в'),
  ('ᲁ', 'д'),
  ('ᲂ', 'о'),
  ('ᲃ', 'с'),
  ('ᲄ', 'т'),
  ('ᲅ', 'т'),
  ('ᲆ', 'ъ'),
  ('ᲇ', 'ѣ'),
  ('ᲈ', 'ꙋ'),
  ('ﬅ', 'ﬆ'),
]

// SQL's `translate` takes its pairs as two rows of characters.
const swaps = plain_letters + usual_forms + apostrophes.char_list().map(mark => (mark, '\''))
const swapped_from: Text = swaps.map(((from, _)) => "{from}").join("")
const swapped_to: Text = swaps.map(((_, to)) => "{to}").join("")

// These only tell fragments of SQL apart. `stet test` tries a statement with every fragment of the
// type that it takes, so a name and its key need different ones.
pub type AsTyped {}
pub type SearchKey {}

// The SQL for a name without its accents, and with its apostrophes and spaces evened out. It leaves
// case to `ilike`.
pub fn search_key(name: sql.Fragment<AsTyped>) -> sql.Fragment<SearchKey> {
  accent = "[\u{300}-\u{36f}]"

  // What `\s` matches would depend on the locale.
  gap = "[\t-\r \u{85}\u{a0}\u{1680}\u{2000}-\u{200a}\u{2028}\u{2029}\u{202f}\u{205f}\u{3000}]+"

  // Normalizing again puts back together what wasn't an accent, such as a Korean syllable.
  """
    regexp_replace(
      translate(
        normalize(regexp_replace(normalize({name}, nfd), {accent}, '', 'g')),
        {swapped_from}, {swapped_to}),
      {gap}, ' ', 'g')
    """
}
