// Finding stays by name, and which names count as the same in a search and a join.
import keys { KeyChecks }
import text_search
import unicode
import server/scenarios
import ./farm { book, cancel, farmer, guests_found, join, server_keys, void, with_farm }
import ./reading { refusal }

with scenarios
with Keys, KeyChecks = server_keys()

// Books two stays in a row. Says whether each name finds the other's, and whether they're joined.
fn found_and_joined(first: Str, second: Str) -> (Bool, Bool, Bool) {
  stays = [book(first, 5, 6), book(second, 6, 7)]
  outcome = (
    guests_found(first).has(second),
    guests_found(second).has(first),
    join(stays[0], stays[1]).status() == 200,
  )

  for stay in stays { _ = void(stay) }
  outcome
}

fn expect_one_name(first: Str, second: Str) {
  expect (first, second, found_and_joined(first, second)) == (first, second, (true, true, true))
}

fn chars_below(limit: Int) -> List<Char> {
  List.filled_by(limit, code => code).filter_map(code => Char.of(u32(code)))
}

test "a guest's stays are found by part of the name, a page at a time" {
  with_farm(() => {
    _ = (book("Mair Jones", 5, 7), book("Huw", 5, 7), book("M. JONES", 7, 9))
    expect farmer().get("/stays").int_at("items.size") == 3
    expect farmer().get("/stays?guest=%25").int_at("items.size") == 0

    page = farmer().get("/stays?guest=jones&limit=1")
    expect page.json_at("items")
      == `[{"id":3,"guest":"M. JONES","arrival":"2027-03-07","departure":"2027-03-09"}]`
    _ = cancel("/stays/1")
    expect farmer().get("/stays?guest=jones&after={page.text_at("next")}").json_at("items")
      == `[{"id":1,"guest":"Mair Jones"}]`
  })
}

test "stays in the same name are found together, however the name was typed" {
  with_farm(() => {
    spellings: List<Text> = ["Siân Tŷ", "SIÂN TŶ", "Sia\u{302}n Ty\u{302}", " siân tŷ "]
    paths = List.filled_by(spellings.size, i => book(spellings[i], 5 + i, 6 + i))
    _ = book("Huw", 5, 6)
    for typed in spellings + ["TŶ", "ia\u{302}n"] {
      found = farmer().get("/stays?guest={typed.percent_encode()}")
      expect (typed, found.int_at("items.size")) == (typed, spellings.size)
    }

    for other in paths[1..] { expect join(paths[0], other).status() == 200 }
  })
}

// ## Accents

test "a search ignores accents, but shows them, and a join still counts them" {
  with_farm(() => {
    (first, second, _) = (book("Siân Ŵyn", 12, 14), book("Sian Wyn", 14, 16), book("Siôn", 5, 6))
    for typed in ["sian", "SIÂN", "wyn"] { expect guests_found(typed) == ["Sian Wyn", "Siân Ŵyn"] }
    expect refusal(join(first, second)) == "409 different_guests"

    // The last letter of a Korean syllable is no accent.
    _ = book("한", 5, 6)
    expect guests_found("한") == ["한"] and guests_found("하") == []
  })
}

test "a search doesn't spell out ß or æ" {
  with_farm(() => {
    _ = (book("Strauß", 12, 14), book("Ærø", 12, 14))
    expect guests_found("strauß") == ["Strauß"]
    for typed in ["æro", "ÆRØ"] { expect guests_found(typed) == ["Ærø"] }
    for typed in ["strauss", "aero"] { expect guests_found(typed) == [] }
  })
}

// Every letter from A to Z that Unicode has with an accent, and those that have a stroke or no dot.
fn accented_letters() -> List<Text> {
  var letters = "ØøǾǿĐđĦħĿŀŁłŦŧı".char_list().map(letter => "{letter}")
  for code in 0xc0..0x1f00 {
    letter = "{Char.of(u32(code)) else continue}"
    if unicode.nfd(letter).bytes[0].is_letter() { letters.push(letter) }
  }

  letters
}

test "every accented letter finds its plain one and is found by it, however it was typed" {
  with_farm(() => {
    for at, letters in accented_letters().chunks(50).list() {
      name = "{at.zero_pad(2)} {letters.join("")}"
      spellings: List<Text> = [name, unicode.nfd(name), text_search.fold(name)]
      for spelling in spellings { _ = book(spelling, 5 + at, 6 + at) }
      for typed in spellings { expect guests_found(typed) == spellings.reversed() }
    }
  })
}

// ## Apostrophes and spaces

test "a name is found and joined whichever apostrophe and spaces it was typed with" {
  with_farm(() => {
    (first, second) = (book("Mary O’Brien", 12, 14), book("mary  o'brien", 14, 16))
    for typed in ["O'Brien", "o’brien", "Mary O'Brien", "Mary\u{a0}O'Brien"] {
      expect (typed, guests_found(typed)) == (typed, ["mary  o'brien", "Mary O’Brien"])
    }

    expect guests_found("OBrien") == []
    reply = join(first, second)
    expect reply.json_at("difference.total") == "-5.00"
    expect reply.text_at("stays.0.guest") == "Mary O’Brien"
  })
}

test "a search and a join count every apostrophe as one, and every run of white space as one space" {
  with_farm(() => {
    marks = "'’‘ʼ".char_list()
    for a in marks {
      for b in marks { expect_one_name("{a}t O{a}Neil", "{b}t O{b}Neil") }
    }

    spaces = chars_below(0x1_0000).filter(c => c.is_space()).map(c => "{c}")
    for gap in spaces + [spaces.join("")] {
      expect_one_name("Mary Ann Jones", "{gap}Mary{gap}Ann {gap}{gap}Jones{gap}")
    }

    for other in ["Mary ONeil", "MaryO'Neil", "Mary O Neil", "Mary O''Neil", "Mary O`Neil"] {
      expect (other, found_and_joined("Mary O'Neil", other)) == (other, (false, false, false))
    }
  })
}

// ## Case

test "a search counts every sigma as one letter, wherever it comes" {
  with_farm(() => {
    _ = (book("Γιώργος", 5, 6), book("Νίκος", 5, 6), book("ΝΊΚΟΣ", 5, 6), book("Κώστας", 6, 7))
    for typed in ["ΓΙΩΡΓΟΣ", "γιωργοσ"] { expect guests_found(typed) == ["Γιώργος"] }
    for typed in ["Νίκος", "ΝΊΚΟΣ"] { expect guests_found(typed) == ["ΝΊΚΟΣ", "Νίκος"] }
    for typed in ["ΚΩΣ", "κως"] { expect guests_found(typed) == ["Κώστας"] }
  })
}

// Each Latin, Greek, Cyrillic and Armenian letter, with the one that Unicode folds its case to. It
// leaves out the newest blocks, whose capitals a database's locale may not know yet.
fn letters_in_two_cases() -> List<(Char, Char)> {
  chars_below(0x1_0000)
    .filter(c => Int(c) is 0..=0x58f | 0x1c80..=0x1c88 | 0x1e00..=0x1fff | 0xfb00..=0xfb17)
    .filter(c => unicode.is_letter(c) and unicode.fold_char(c) != c)
    .map(c => (c, unicode.fold_char(c)))
}

test "a search finds every letter in each of its cases" {
  with_farm(() => {
    for pairs in letters_in_two_cases().chunks(20) {
      (first, second) = (pairs.map(pair => "{pair.0}"), pairs.map(pair => "{pair.1}"))
      expect_one_name(first.join(""), second.join(""))
    }
  })
}

test "a Turkish name is joined whatever its case, but its other accents count" {
  with_farm(() => {
    for (first, second) in [("Yılmaz", "YILMAZ"), ("Işık", "IŞIK"), ("İpek", "ipek")] {
      reply = join(book(first, 12, 14), book(second, 14, 16))
      expect reply.status() == 200 and reply.json_at("difference.total") == "-5.00"
      expect reply.text_at("stays.0.guest") == first
    }

    expect refusal(join(book("Işık", 20, 22), book("Isik", 22, 24))) == "409 different_guests"
  })
}
