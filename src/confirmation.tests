import ../share/lettering { NameLine, Surname, YearLine }
import ./helpers { carving }

// The proofs show that this module and share/stone.stet agree with one description of a full match.
// These cases were worked out by hand, in case that description is wrong.
fn is_match(inscriptions: [Inscription]) -> Bool {
  hope = Hope { surname: "Żak", event: :born, year: 1850 }
  is_full_match(inscriptions, hope, Match { surname: "Żak", year: 1850 })
}

test "a full match may be pieced together, and the other year doesn't matter" {
  pieces = [carving("ż??", died: "1912", born: "18??"), carving("?AK", died: "1913", born: "??50")]
  expect is_match(pieces)
  expect is_match(pieces + [carving("?????"), carving("")])
}

test "a gap, an accent mark or the wrong year's line is no full match" {
  expect not is_match([])
  expect not is_match([carving(NameLine(each("ŻA?", "ZAK", "ŹAK", "ŻAKI", "")), born: "1850")])
  expect not is_match([carving("ŻAK", born: "185?")])
  expect not is_match([carving("ŻAK", died: "1850")])
}

test "one reader who saw something else stops a match, however many agree" {
  clear = carving("ŻAK", born: "1850")
  for other in [carving("Z??"), carving("ŻAK?"), carving("", born: "???6")] {
    expect not is_match([copy clear, copy clear, other, copy clear])
  }
}

test "what's named has to be both given and read" {
  hope = Hope {
    surname: "Żak",
    event: :born,
    year: 1850,
    other_spellings: ["Zak"],
    give_or_take: 1,
  }

  read = (Surname(each("Żak", "Zak", "Źak")), each(1849, 1850, 1852))
  named = Match { surname: Surname(each("Żak", "Zak", "Źak")), year: each(1849, 1850, 1852) }
  inscription = carving(NameLine(read.0), born: YearLine("{read.1}"))
  expect is_full_match([inscription], hope, named)
    == (read == (named.surname, named.year) and named.surname != "Źak" and named.year != 1852)
}
