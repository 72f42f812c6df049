test "case and spacing are evened out" {
  expect spelled(carved("  nowak \u{a0} jeziorański ")) == "NOWAK JEZIORAŃSKI"
  expect spelled(carved("d’Abancourt–Łoś")) == "D'ABANCOURT-ŁOŚ"
}

test "every Polish letter keeps its accent mark" {
  expect spelled(carved("ąćęłńóśźż")) == "ĄĆĘŁŃÓŚŹŻ"
  expect spelled(carved("acelnoszz")) == "ACELNOSZZ"
}

test "an accent that's typed after its letter makes one character with it" {
  expect carved("z\u{307}o\u{301}łw") == carved("ŻÓŁW")
  expect carved("z\u{307}o\u{301}łw").size == 4
}

// Each letter's capital, and the other ways to type it.
const spellings = """
  A a
  Ą ą a\u{328} A\u{328}
  C c
  Ć ć c\u{301} C\u{301}
  E e
  Ę ę e\u{328} E\u{328}
  L l
  Ł ł
  N n
  Ń ń n\u{301} N\u{301}
  O o
  Ó ó o\u{301} O\u{301}
  S s
  Ś ś s\u{301} S\u{301}
  Z z
  Ź ź z\u{301} Z\u{301}
  Ż ż z\u{307} Z\u{307}
  ?
  """

data Keystroke { letter: u8, spelling: u8, starts_word: Bool }

test "a line has the same letters, however each was typed" (keystrokes: List<Keystroke>) {
  letters = spellings.lines()
  var typed = " ", expected = ""
  for keystroke in keystrokes {
    ways = unicode.words(letters[Int(keystroke.letter) % letters.size])
    if keystroke.starts_word {
      typed.add("\t\u{a0}")
      if not expected.is_empty() { expected.add(" ") }
    }

    typed.add(ways[Int(keystroke.spelling) % ways.size])
    expected.add(ways[0])
  }

  expect spelled(carved(typed)) == expected
}

type Joint = letter | space | hyphen | apostrophe
data Link { joint: Joint, spelling: u8, space_before: u8, space_after: u8 }

test "a name has the same characters, however its hyphens and apostrophes were typed" (
  links: List<Link>,
) {
  hyphens = ["-", "\u{2010}", "\u{2011}", "\u{2013}", "\u{2014}"]
  apostrophes = ["'", "\u{2018}", "\u{2019}", "\u{2bc}"]
  spaces = ["", " ", "  ", "\u{a0}", "\t"]
  var typed = "a", expected = "A"
  for link in links {
    before = spaces[Int(link.space_before) % spaces.size]
    after = spaces[Int(link.space_after) % spaces.size]
    (keys, cut) = match link.joint {
      :letter => ("z\u{307}", "Ż")
      :space => ("{before} {after}", " ")
      :hyphen => ("{before}{hyphens[Int(link.spelling) % hyphens.size]}{after}", "-")
      :apostrophe => ("{apostrophes[Int(link.spelling) % apostrophes.size]}", "'")
    }

    typed.add("{keys}?")
    expected.add("{cut}?")
  }

  expect spelled(carved(typed)) == expected
}

fn marks_on(text: Str) -> List<Char> {
  unicode.nfd(text).chars.filter(it => unicode.mark_category(it) is not none)
}

test "no letter in Unicode loses an accent mark, or is taken for a Polish one" {
  set_time_limit(2m)
  var unmarked = List<Char>(), mistaken = List<Char>()
  for code in 0..=0x10ffff {
    letter = Char.of(code) else continue
    if not unicode.is_letter(letter) { continue }
    cut = carved("{letter}")
    if marks_on(spelled(cut)) != marks_on("{letter}") { unmarked.push(letter) }
    if polish_capital(letter) is none and polish_capital(cut[0]) is not none {
      mistaken.push(letter)
    }
  }

  expect unmarked == []

  // The dotless I, the long S and the sign for kelvins have no marks, and share a plain capital.
  expect mistaken == ['ı', 'ſ', '\u{212a}']
}

test "every letter in Unicode is the same as its small form" {
  set_time_limit(2m)
  var parted = List<Char>()
  for code in 0..=0x10ffff {
    letter = Char.of(code) else continue
    if not unicode.is_letter(letter) { continue }
    if carved("{letter}") != carved(unicode.lower("{letter}")) { parted.push(letter) }
  }

  // Its small form is two characters, the second of which is a loose dot.
  expect parted == ['İ']
}

test "Strauß is the same name in capitals" { expect carved("Strauß") == carved("STRAUẞ") }

test "an accent that fits no letter is refused, and not dropped" {
  expect NameLine.of(each("L\u{337}OS", "?\u{301}", "\u{307}ZAK", "Z \u{307}", "Z\u{307}\u{307}"))
    is none
}

test "a surname has letters, and no gaps" {
  for name in ["Żak", "Skłodowska-Curie", "Ковальскій", "Strauß"] {
    expect Surname.of(name) is not none
  }

  expect Surname.of(each("", " ", "--", "Now?k", "Nowak2", "Nowak\u{200b}")) is none
  expect Surname.of("ż".repeat(40)) is not none and Surname.of("ż".repeat(41)) is none
}

test "a reading may have gaps or be blank, and a year has four characters" {
  expect NameLine.of(each("", "?", "n?w?k", "Ż??-??Ś")) is not none
  expect NameLine.of(each("N0WAK", "NOW*K", "NOW...")) is none
  expect YearLine.of(each("", "1912", " 19?2 ", "????")) is not none
  expect YearLine.of(each("912", "19123", "19I2", "1 12")) is none
}

test "only a space or a hyphen ends a word, however it's typed" {
  for (first, second) in [("Łoś", "Жук"), ("жук", "z\u{307}")] {
    for between in ["", "?", "'", "’", "\u{2bc}", "ש"] {
      expect mixes_alphabets("{first}{between}{second}")
      expect not mixes_alphabets("{first}{between}{first}")
    }

    for between in [" ", "\u{a0}", "-", " - ", "–", "‑"] {
      expect not mixes_alphabets("{first}{between}{second}")
      expect mixes_alphabets("{first}{between}{second}{first}")
    }
  }
}
