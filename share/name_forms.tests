fn forms_of(typed: Str) -> Text { suggested(typed).map(it => Text(it.spelling)).join(" ") }

test "a name in -ski, -cki or -dzki gets the other sex's form and the family's two" {
  expect forms_of("Kowalski") == "Kowalska Kowalscy Kowalskich"
  expect forms_of("Kowalska") == "Kowalski Kowalscy Kowalskich"
  expect forms_of("Nowicki") == "Nowicka Nowiccy Nowickich"
  expect forms_of("Nowicka") == "Nowicki Nowiccy Nowickich"
  expect forms_of("Zawadzki") == "Zawadzka Zawadzcy Zawadzkich"
  expect forms_of("Zawadzka") == "Zawadzki Zawadzcy Zawadzkich"
  expect suggested("Kowalski")[0].meaning == "a woman"
    and suggested("Kowalska")[0].meaning == "a man"
}

test "a name that ends in a plain consonant gets four forms, and -ek loses its E" {
  expect forms_of("Nowak") == "Nowakowa Nowakówna Nowakowie Nowaków"
  expect forms_of("Dudek") == "Dudkowa Dudkówna Dudkowie Dudków"
  expect forms_of("Sęk") == "Sękowa Sękówna Sękowie Sęków"
}

test "other names get no forms, and nor does what isn't a surname" {
  expect forms_of(each("Sikora", "Łoś", "Шевчук", "Biały", "Kozioł", "Sroka", "Długi")) == ""
  expect forms_of(each("Łos\u{301}", "", " ", "Now?k", "Nowak-")) == ""
}

test "case and spacing don't change which forms a name gets" {
  expect forms_of(" DUDEK\u{a0}") == "DUDKOWA DUDKÓWNA DUDKOWIE DUDKÓW"
  expect forms_of("KOWALSKI ") == "KOWALSKA KOWALSCY KOWALSKICH"
  expect forms_of("nowak-kowalska") == "nowak-kowalski nowak-kowalscy nowak-kowalskich"
}

test "a form that would be over 40 characters is left out" {
  start = "a".repeat(37)
  expect forms_of("{start}k") == "{start}ków"
}

test "a form is never the name itself, or the same as another" (start: Text) {
  typed = "{start}{each("", "ski", "CKA", "ek", "k")}"
  all = [lettering.carved(typed)] + suggested(typed).map(it => lettering.carved(it.spelling))
  expect Set.of(all).size == all.size
}
