import ../share/lettering { Surname }

fn found(surname: Surname, text: Str) -> Text? {
  find(text, Hope { surname, event: :died, year: 1912 })
}

test "a surname is found in any case, with or without its accent marks" {
  word = each("Wiśniewska", "WISNIEWSKA", "wiśniewska")
  expect found("Wiśniewska", "Next to the chapel ({word}).") == word
  expect found("Żółw", "the Zolw grave") == "Zolw"
  expect found("Żak", "the Z\u{307}ak grave") == "Żak"
}

test "a surname is found with another ending" {
  word = each("Wiśniewski", "Wiśniewscy", "Wiśniewskich", "Wiśniewskiej", "Wisniewskis")
  expect found("Wiśniewska", "grób {word}") == word
  expect found("Nowak", "grób Nowaków") == "Nowaków"
  expect found("Wróbel", "grób Jana Wróbla") == "Wróbla"
}

test "either half of a double name is found, but not a particle" {
  expect found("Skłodowska-Curie", "Curie's stone") == "Curie"
  expect found("de Rosset", "by the Rue de Lyon gate") is none
}

test "the year is found, but not inside a longer number" {
  expect found("Nowak", "zm. 1912r.") == "1912"
  expect found("Nowak", "grave 19120, row 191") is none
}

test "a word that only begins like the name is let through" {
  expect found("Rak", "Cmentarz Rakowicki, Kraków") is none
  expect found("Tarnowski", "Stary Cmentarz, Tarnów") is none
  expect found("Nowak", "") is none
}
