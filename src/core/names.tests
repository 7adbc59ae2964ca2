fn letters() -> List<Text> {
  chars = List.filled_by(0x2_0000, code => code).filter_map(code => Char.of(u32(code)))
  chars.filter(c => unicode.is_letter(c)).map(c => "{c}")
}

test "every letter has the same key in each case, and however its accents were typed" {
  for letter in letters() {
    for other in [unicode.upper(letter), unicode.lower(letter), unicode.nfd(letter)] {
      expect (letter, key(other)) == (letter, key(letter))
    }
  }
}

test "I, i, İ and ı are one letter, with any other accent, and that accent still counts" {
  spellings: List<Text> = ["I", "i", "İ", "ı", "I\u{307}", "i\u{307}"]
  for code in 0x300..0x370 {
    accent = Char.of(u32(code)) else panic("each of these is an accent")
    for i in spellings {
      expect (i, code, key("K{i}{accent}m")) == (i, code, key("ki{accent}m"))
      expect (key("K{i}{accent}m") == key("kim")) == (accent == '\u{307}')
    }
  }
}

test "a dot counts on any other letter" {
  for letter in letters().filter(letter => not unicode.nfd(key(letter)).contains("i")) {
    expect key("i{letter}\u{307}") != key("i{letter}")
  }
}
