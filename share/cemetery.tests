test "case and extra spaces don't make another cemetery" {
  name = each(
    "stary  cmentarz, TARNÓW",
    " Stary Cmentarz,   Tarnów ",
    "Stary\u{a0}Cmentarz,\tTarnów",
    "Stary Cmentarz, Tarno\u{301}w",
  )

  expect cemetery_key(name) == cemetery_key("Stary Cmentarz, Tarnów")
}

test "any other difference makes another cemetery" {
  name = each(
    "Stary Cmentarz, Tarnow",
    "Stary Cmentarz Tarnów",
    "Stary Cmentarz,Tarnów",
    "StaryCmentarz, Tarnów",
    "Stary Cmentarz, Tarnów.",
    "Cmentarz Stary, Tarnów",
    "Stary Cmentarz",
  )

  expect cemetery_key(name) != cemetery_key("Stary Cmentarz, Tarnów")
}

test "each Polish letter is its own capital, and no other letter" {
  (small, capitals) = ("aącćeęlłnńoósśzźż".chars.list(), "AĄCĆEĘLŁNŃOÓSŚZŹŻ".chars.list())
  for i, letter in small {
    for j, capital in capitals {
      expect (cemetery_key("{letter}") == cemetery_key("{capital}")) == (i == j)
    }
  }
}
