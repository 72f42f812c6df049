import text_search
import ../share/collation { line_up }
import ../share/fit
import ../share/lettering { Surname, Year, carved }

fn found(surname: Surname, text: Str) -> Text? {
  find(text, Hope { surname, event: :died, year: 1912 })
}

test "a surname is found in any case, with or without its accent marks" {
  word = each("Wiśniewska", "WISNIEWSKA", "wiśniewska")
  expect found("Wiśniewska", "Next to the chapel ({word}).") == word
  expect found("Żółw", "the Zolw grave") == "Zolw"
  expect found("Żak", "the Z\u{307}ak grave") == "Żak"
}

test "a surname is found with another ending" {
  word = each("Wiśniewski", "Wiśniewscy", "Wiśniewskich", "Wiśniewskiej", "Wisniewskis")
  expect found("Wiśniewska", "grób {word}") == word
  expect found("Nowak", "grób Nowaków") == "Nowaków"
  expect found("Wróbel", "grób Jana Wróbla") == "Wróbla"
}

test "the plain surname is found when the family gives it as a family's or a wife's stone has it" {
  expect found("Nowaków", "grób Jana Nowaka") == "Nowaka"
  expect found("Kowalskich", "the Kowalski grave") == "Kowalski"
  expect found("Dudkowa", "obok Jan Dudek") == "Dudek"
}

// Each line is a surname and then its other forms, written out as a grammar gives them.
const declensions = """
  Nowak Nowaka Nowakowi Nowakiem Nowaku Nowakowie Nowaków Nowakom Nowakami Nowakach Nowakostwo
  Nowak Nowakowa Nowakowej Nowakową Nowakówna Nowakówny Nowakównie Nowakównę Nowakówien Nowakowego
  Wójcik Wójcika Wójcikiem Wójcików
  Stępień Stępnia Stępniowi Stępniem Stępniu Stępniowie Stępniów Stępniom Stępniami Stępniach
  Stępień Stępienia Stępieniem Stępieniów Stępniowa Stępniówna
  Łoś Łosia Łosiowi Łosiem Łosiu Łosiowie Łosiów Łosiami
  Kozioł Kozła Kozłowi Kozłem Koźle Kozłowie Kozłów Kozioła Koziołów
  Gołąb Gołębia Gołębiowi Gołębiem Gołębiu Gołębiów Gołąba Gołąbów
  Kwiecień Kwietnia Kwietniów Kwiecienia
  Grudzień Grudnia Grudniów
  Wrzesień Września Wrześniów
  Styczeń Stycznia Styczniem
  Niedźwiedź Niedźwiedzia Niedźwiedziów
  Kmieć Kmiecia Kmieciem Kmieciów
  Karp Karpia Karpiów
  Dąb Dęba Dębem Dębie Dębów
  Ksiądz Księdza Księdzem
  Mróz Mroza Mrozie Mrozów
  Sokół Sokoła Sokole Sokołów
  Orzeł Orła Orle Orłów
  Kocioł Kotła Kotle Kotłów
  Marzec Marca Marcem Marców
  Niemiec Niemca Niemcem Niemców
  Dudek Dudka Dudkiem Dudków Dudkówna
  Stasiek Staśka Staśkiem
  Wróbel Wróbla Wróblem Wróblowie Wróbli
  Lew Lwa Lwem Lwie
  Bober Bobra Bobrze Bobrów
  Mazur Mazura Mazurze Mazurów
  Kot Kota Kocie Kotów
  Drozd Drozda Droździe
  Sąsiad Sąsiada Sąsiedzie
  Kwiat Kwiatem Kwiecie
  Kołodziej Kołodzieja Kołodziejem Kołodziejów
  Sienkiewicz Sienkiewicza Sienkiewiczowie Sienkiewiczów
  Sikora Sikory Sikorze Sikorę Sikorą Sikoro Sikorowie Sikorów Sikorzyna Sikorzanka
  Duda Dudy Dudzie Dudów Dudzina Dudzianka
  Kapusta Kapusty Kapuście Kapuścina
  Sroka Sroki Sroce Sroków Sroczyna Sroczanka
  Noga Nogi Nodze Nożyna Nożanka
  Mucha Muchy Musze Muchów Muszyna Muszanka
  Zaręba Zarębie Zarębina Zarębiny Zarębianka Zarębiance
  Gwiazda Gwieździe
  Kania Kani Kanię Kaniów
  Kościuszko Kościuszki Kościuszce Kościuszkę Kościuszków
  Linde Lindego Lindemu Lindem Lindowie
  Kowalski Kowalskiego Kowalskiemu Kowalskim Kowalscy Kowalskich Kowalskimi Kowalska Kowalską
  Zawadzka Zawadzkiej Zawadzki Zawadzkiego Zawadzcy Zawadzkich
  Nowicki Nowiccy Nowicka
  Konieczny Koniecznego Koniecznemu Koniecznym Konieczni Koniecznych Konieczna Koniecznej
  Biały Białego Biali Białych
  Wesoły Wesołego Weseli
  Cichy Cichego Cisi
  Mądry Mądrzy
  Bogaty Bogaci
  Chudy Chudzi
  Długi Długiego Dłudzy Długa
  Nowakowa Nowakowej Nowak Nowaków Nowakówna
  Nowakówna Nowakównie Nowak Nowakiem Nowakowa
  """

test "whichever form of a surname is hoped for, each is found, with or without accent marks" {
  set_time_limit(2m)
  var missed = List<Text>()
  for line in declensions.lines() {
    forms = unicode.words(line)
    for surname in forms.flat_map(form => [Text(form), text_search.fold(form)]) {
      for form in forms {
        for word in [Text(form), unicode.upper(form), text_search.fold(form)] {
          if found(Surname(surname), "za grobem {word}, w lewo") is none {
            missed.push("{word} for {surname}")
          }
        }
      }
    }
  }

  expect missed == []
}

// There's no override, so a search that refused too much would stop an editor's work.
test "ordinary directions are let through for all of those surnames" {
  directions = """
    Cmentarz Rakowicki, Kraków. Stary Cmentarz, Tarnów. Powązki, Warszawa, ulica Okopowa. Kwatera 4,
    rząd 2, grób 17. Od bramy głównej prosto aleją do kaplicy, potem w prawo przy studni. Nowy
    nagrobek z krzyżem stoi pod murem koło kościoła, na placu za starą lipą. Proszę wziąć latarkę.
    From the main gate, walk past the chapel to the north wall. It's a low stone under a lime tree.
    """

  for form in unicode.words(declensions) { expect found(Surname(form), directions) is none }
}

test "either half of a double name is found, but not a particle" {
  expect found("Skłodowska-Curie", "Curie's stone") == "Curie"
  expect found("de Rosset", "by the Rue de Lyon gate") is none
  expect found("O'Brien", "the OBrien grave") == "OBrien"
}

test "the year is found, but not inside a longer number" {
  expect found("Nowak", "zm. 1912r.") == "1912"
  expect found("Nowak", "grave 19120, row 191") is none
}

test "a word that only begins like the name is let through" {
  expect found("Rak", "Cmentarz Rakowicki, Kraków") is none
  expect found("Tarnowski", "Stary Cmentarz, Tarnów") is none
  expect found("Lewin", "w lewo") is none and found("Stach", "St Anne's chapel") is none
  expect found("Nowak", "") is none
}

test "characters that can't be seen, or are in another style, hide nothing" {
  expect found("Nowak", each("No\u{ad}wak", "grób\u{200b}Nowak", "No\u{200d}wak", "𝐍𝐨𝐰𝐚𝐤"))
    == "Nowak"
  expect found("Nowak", each("19\u{2060}12", "１９１２", "1912²")) == "1912"
}

test "a name or year that's in plain sight is found, however it's set out" {
  text = each("N O W A K", "zdjęcie JanNowak.jpg", "zm. 19120304", "Is it NOW?K?", "Check 19?2")
  expect found("Nowak", text) is not none
  expect found("Ковальский", "Кова\u{301}льский") is not none
  expect found("O'Brien", "Oʼbrien") is not none and found("OʼBrien", "O'Brien") is not none
}

test "a reading is found without its accents, in another style, cut short or as half a name" {
  text =
    each("xWISN?EWSKA-KOWALSKAx", "zm19？2r", "xWIŚ\u{ad}N?EWSKA?KOWAL?KAx", "WIŚNIE?", "KOWAL?KA")
  expect found("Wiśniewska-Kowalska", text) is not none
}

test "a reading is found whether cleaning the text spoils its length or restores it" {
  expect found("Ĳssel", "xĲS?ELx") == "ĲS?EL"
  expect found("Nowak", "xNO\u{ad}W?Kx") == "NOW?K"
}

test "one thing is quoted: a name, or else a year, a word with gaps, or any other stretch" {
  expect found("Nowak", "now?k, 1912, Nowaka") == "Nowaka"
  expect found("Nowak", "now?k, 1912") == "1912"
  expect found("Nowak", "now?k") == "now?k"
  expect found("Nowak", "xnow?kx") == "NOW?K"
  expect found("Nowak", "19?2 xnow?kx") == "19?2"
}

test "half of a double name with a gap is only found as a word by itself" {
  expect found("Nowak-Kowalska", "KOWAL?KA") == "KOWAL?KA"
  expect found("Nowak-Kowalska", each("xKOWAL?KAx", "NOW?K?K???????")) is none
}

type Letter = Int where 0 <= it < 32
type Letters = List<Letter> where 1 <= it.size <= 40

test "any surname and year are found, whatever is around them" (
  letters: Letters,
  year: Year,
  before: Text,
  after: Text,
) {
  alphabet = lettering.carved("aąbcćdeęfghijklłmnńoóprsśtuwyzźż")
  written = lettering.spelled(letters.map(letter => alphabet[letter]))
  hope = Hope { surname: Surname(unicode.lower(written)), event: :born, year }
  expect find("{before} {written} {after}", hope) is not none
  expect find("{before} {year} {after}", hope) is not none
}

type Position = Int where 0 <= it < 40

test "any surname and year are found when spaced out, run in, underlined or given a gap" (
  letters: Letters,
  year: Year,
  gap_at: Position,
) {
  alphabet = lettering.carved("aąbcćdeęfghijklłmnńoóprsśtuwyzźż")
  name = ["N", "O"] + letters[..min(letters.size, 38)].map(letter => "{alphabet[letter]}")
  hope = Hope { surname: Surname(name.join("")), event: :born, year }
  for between in [" ", ".", "-", ". ", "\u{332}"] {
    expect find("grób i {name.join(between)} w rzędzie", hope) is not none
  }

  titled = name[0] + unicode.lower(name[1..].join(""))
  for text in ["Jan{titled}", "{titled}Jan", "śp{name.join("")}", "{year}0304", "0403{year}"] {
    expect find(text, hope) is not none
  }

  for whole in [name, "{year}".chars.map(digit => "{digit}")] {
    var worn = copy whole
    worn[gap_at % worn.size] = "?"
    expect find("Is it {worn.join("")}?", hope) is not none
  }
}

// How a family may type a character, and how a volunteer who can read it may.
const typings: List<(Text, Text)> = [
  ("n", "N"), ("o", "o"), ("w", "W"), ("ż", "Z\u{307}"), ("ł", "Ł"), ("ß", "ẞ"), ("ĳ", "Ĳ"),
  ("ŉ", "ŉ"), ("й", "Й"), ("ς", "Σ"), ("ש", "ש"), ("한", "한"),
  ("-", "-"), ("-", " – "), (" - ", "‑"), ("'", "’"), ("ʼ", "'"), (" ", " "), (" ", "\n\u{a0}"),
]

data Carving { typing: u8, wear: u8 }
type Carvings = List<Carving> where 1 <= it.size <= 40

// This asks the desk's own comparison what fits, and knows nothing of how the search works.
fn gives_away(reading: Str, hoped: Str) -> Bool {
  characters = carved(reading)
  fit.line_fit(line_up([copy characters]), carved(hoped)) is :possible
    and 2 * characters.count(it => it != '?') > characters.size
}

test "any reading that could fit a spelling and shows most of it is found, whatever is next to it" (
  carvings: Carvings,
  before: Text,
  after: Text,
) {
  var name = "", reading = ""
  for carving in carvings {
    (asked, read_as) = typings[Int(carving.typing) % typings.size]
    name.add(asked)
    reading.add(if carving.wear % 3 == 1 { "?" } else { read_as })
  }

  spelling = Surname.of(name) else return
  if not gives_away(reading, spelling) { return }
  for hope in [
    Hope { surname: spelling, event: :died, year: 1912 },
    Hope { surname: "Schmidt", event: :died, year: 1912, other_spellings: [spelling] },
  ] {
    for next in ["", " ", "x", "7", "?", "-"] {
      expect find("{before}{next}{reading}{next}{after}", hope) is not none
    }
  }
}

fn with_gaps(whole: Str, gaps: Int) -> Text {
  var worn = ""
  for i, character in whole.chars.list() {
    worn.push_char(if (gaps >> i) & 1 == 1 { '?' } else { character })
  }

  worn
}

test "a reading that's run into other text is found just if it shows more than half" {
  hope = Hope { surname: "Weißmann", event: :died, year: 1912, give_or_take: 1 }
  for whole in ["WEIßMANN", "1911", "1912", "1913"] {
    for gaps in 1..(1 << whole.char_count()) {
      reading = with_gaps(whole, gaps)
      expect (find("zm{reading}r.", hope) is not none) == gives_away(reading, whole)
    }
  }
}

test "every spelling and every year in the range is found, as it would be by itself" {
  others: List<Surname> = ["Kowalski", "Skłodowska-Curie", "Dudek"]
  hope = Hope {
    surname: "Schmidt",
    event: :died,
    year: 1912,
    other_spellings: others,
    give_or_take: 2,
  }

  for text in ["Schmidta", "grób Kowalskich", "KOWAL??I", "Curie", "JanDudek", "D U D E K"] {
    expect find(text, hope) is not none
  }

  for year in 1905..=1919 {
    for text in ["grave {year}", "{year}0304", "0403{year}", "1?{year % 100}"] {
      expect (find(text, hope) is not none) == (1910 <= year <= 1914)
    }
  }
}

test "a range that stops at 1000 refuses no other year" {
  expect find("1995, 9950", Hope { surname: "Nowak", event: :born, year: 1000, give_or_take: 5 })
    is none
}

test "a question, a link, initials and a phone number are let through" {
  text = each("Row 19? No?", "19??", "https://maps.example/?q=Tarnow", "A, B i C", "tel. 191234567")
  expect found("Nowak", text) is none
}

test "a surname in any alphabet is found in capitals" {
  var missed = List<Text>()
  for code in 0..0x20000 {
    letter = Char.of(code) else continue
    if unicode.upper_char(letter) == letter { continue }
    surname = Surname.of("{letter}".repeat(3)) else continue
    if found(surname, unicode.upper(surname)) is none { missed.push(surname) }
  }

  expect missed == []
}

// README.md lists these. If the search learns to find one, take it out of both places.
test "what the search is known to miss" {
  for (surname, text) in [
    ("Nowak", "Nowack"),
    ("Müller", "Mueller"),
    ("Ковальскій", "Kowalski"),
    ("Nowak", "No wak"),
    ("Nowak", "jannowak"),
    ("Nowak", "Nowakowski"),
    ("Nowak", "JNowak"),
    ("Nowak", "ŚPNowak"),
    ("Nowak", "NOWAKJan"),
    ("Nowak", "1 9 1 2"),
    ("Nowak", "N O W ? K"),
    ("Wiśniewska", "https://graves.example/Wi%C5%9Bniewska"),
    ("Chrzest", "Chrztu"),
    ("Ковальскій", "Ковальского"),
    ("Oś-Nowak", "Oś"),
    ("Nowak", "'12"),
    ("Nowak", "MCMXII"),
    ("Nowak", "191203"),
  ] {
    expect found(Surname(surname), text) is none
  }
}
