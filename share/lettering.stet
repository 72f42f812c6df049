// How names and years are typed, and how they're turned into the characters that get compared.
import unicode

// What a volunteer types for a character that they can't read.
pub const illegible: Char = '?'

const max_letters = 40

// A form shows the message that follows each `where`.
//
// Earlier releases took ʼ for a letter. A request whose surname has no other still has to open, or
// the server wouldn't start, so it's src/intake.stet that refuses a new one.
pub type Surname = Text
  where is_name_line(it) and (has_a_letter(it) or it.contains("ʼ")) and not it.has('?'),
    "Enter a surname of up to 40 letters. It may have hyphens, spaces and apostrophes."

pub type Year = Int where 1000 <= it <= 9999, "Enter a year of four digits."

// A volunteer's lines, which may be blank or have gaps.
pub type NameLine = Text
  where is_name_line(it), "Type up to 40 letters, with a ? for each one that you can't read."

pub type YearLine = Text
  where is_year_line(it), "Type four digits, with a ? for each one that you can't read."

// Returns one character for each that a mason would cut. Case and spacing are evened out, but
// accent marks are kept. A letter that was typed with a separate accent becomes one character.
pub fn carved(typed: Str) -> List<Char> {
  // Each letter of the Polish alphabet comes out in its own place, as its own capital. So Ł is
  // never L, and Ż, Ź and Z stay three letters.
  spec letters = composed(typed)
  claim result.size == letters.size
  claim every i in 0..letters.size {
    if polish_capital(letters[i]) is some(expected) { result[i] == expected }
  }

  var characters = List<Char>()
  for character in unicode.nfc(evenly_spaced(typed)).chars { characters.push(capital(character)) }

  prove characters == letters.map(capital)
  characters
}

// Leaves one space between words, and none next to a hyphen.
fn evenly_spaced(typed: Str) -> Text {
  var text = "", takes_a_space = false
  for word in unicode.words(typed) {
    characters = word.chars.list()
    if takes_a_space and characters.first().map(capital) != '-' { text.push(' ') }
    text.add(word)
    takes_a_space = characters.last().map(capital) != '-'
  }

  text
}

// Phones put in curly apostrophes and long dashes by themselves, and a Ukrainian keyboard has an
// apostrophe of its own.
fn capital(character: Char) -> Char {
  claim if polish_capital(character) is some(expected) { result == expected }

  match character {
    '‘' | '’' | 'ʼ' => '\''
    '‐' | '‑' | '–' | '—' => '-'
    // Unicode doesn't turn ß or θ into these capitals.
    'ẞ' => 'ß'
    'ϴ' => 'Θ'
    else => unicode.upper_char(character)
  }
}

pub fn spelled(characters: [Char]) -> Text { characters.map(character => "{character}").join("") }

pub fn has_a_letter(typed: Str) -> Bool { carved(typed).any(unicode.is_letter) }

// Whether one word has both Latin and Cyrillic letters. Many of those look alike, but never match.
// This isn't in a type's `where`, since what an earlier release saved still has to open.
pub fn mixes_alphabets(typed: Str) -> Bool {
  spec line = carved(typed)
  claim result == (any end in 0..=line.size { is_mixed_word_before(line, end) })

  var has_latin = false, has_cyrillic = false
  for at, character in carved(typed) {
    invariant has_latin == is_in_word_before(line, at, :latin)
    invariant has_cyrillic == is_in_word_before(line, at, :cyrillic)
    invariant every end in 0..=at { not is_mixed_word_before(line, end) }

    if character is ' ' | '-' { (has_latin, has_cyrillic) = (false, false) }
    if unicode.script(character) is :latin { has_latin = true }
    if unicode.script(character) is :cyrillic { has_cyrillic = true }
    if has_latin and has_cyrillic { return true }
  }

  false
}

fn is_name_line(typed: Str) -> Bool {
  if not is_short(typed) { return false }
  characters = carved(typed)
  characters.size <= max_letters
    and characters.all(it => unicode.is_letter(it) or it is ' ' | '-' | '\'' | '?')
}

fn is_year_line(typed: Str) -> Bool {
  if not is_short(typed) { return false }
  characters = carved(typed)
  characters.size is 0 | 4 and characters.all(it => it.is_digit() or it == illegible)
}

// This is tested first, so that no work is done on a huge text.
fn is_short(typed: Str) -> Bool { typed.size <= 10 * max_letters }

// ## What the claims mean

// What was typed, once Unicode's own rules have evened out its spaces and joined each accent to its
// letter.
pub fn composed(typed: Str) -> List<Char> { unicode.nfc(evenly_spaced(typed)).chars.list() }

spec fn is_mixed_word_before(line: [Char], end: Int) -> Bool {
  is_in_word_before(line, end, :latin) and is_in_word_before(line, end, :cyrillic)
}

// Whether a letter of this script comes before `end`, with no space or hyphen in between.
spec fn is_in_word_before(line: [Char], end: Int, script: unicode.Script) -> Bool {
  any i in 0..line.size {
    i < end
      and unicode.script(line[i]) == script
      and (every j in 0..line.size { j <= i or j >= end or line[j] is not ' ' | '-' })
  }
}

// This is none for a character that isn't in the Polish alphabet. Q, V and X count as in it.
pub fn polish_capital(character: Char) -> Char? {
  match character {
    'ą' | 'Ą' => 'Ą'
    'ć' | 'Ć' => 'Ć'
    'ę' | 'Ę' => 'Ę'
    'ł' | 'Ł' => 'Ł'
    'ń' | 'Ń' => 'Ń'
    'ó' | 'Ó' => 'Ó'
    'ś' | 'Ś' => 'Ś'
    'ź' | 'Ź' => 'Ź'
    'ż' | 'Ż' => 'Ż'
    'a'..='z' => Char.of(Int(character) - Int('a') + Int('A'))
    'A'..='Z' => character
    else => none
  }
}
