test "case and spacing are evened out" {
  expect spelled(carved("  nowak \u{a0} jeziorański ")) == "NOWAK JEZIORAŃSKI"
  expect spelled(carved("d’Abancourt–Łoś")) == "D'ABANCOURT-ŁOŚ"
}

test "every Polish letter keeps its accent mark" {
  expect spelled(carved("ąćęłńóśźż")) == "ĄĆĘŁŃÓŚŹŻ"
  expect spelled(carved("acelnoszz")) == "ACELNOSZZ"
}

test "an accent that's typed after its letter makes one character with it" {
  expect carved("z\u{307}o\u{301}łw") == carved("ŻÓŁW")
  expect carved("z\u{307}o\u{301}łw").size == 4
}

test "a surname has letters, and no gaps" {
  for name in ["Żak", "Skłodowska-Curie", "Ковальскій", "Strauß"] {
    expect Surname.of(name) is not none
  }

  expect Surname.of(each("", " ", "--", "Now?k", "Nowak2", "Nowak\u{200b}")) is none
  expect Surname.of("ż".repeat(40)) is not none and Surname.of("ż".repeat(41)) is none
}

test "a reading may have gaps or be blank, and a year has four characters" {
  expect NameLine.of(each("", "?", "n?w?k", "Ż??-??Ś")) is not none
  expect NameLine.of(each("N0WAK", "NOW*K", "NOW...")) is none
  expect YearLine.of(each("", "1912", " 19?2 ", "????")) is not none
  expect YearLine.of(each("912", "19123", "19I2", "1 12")) is none
}
