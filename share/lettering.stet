// How names and years are typed, and how they're turned into the characters that get compared.
import unicode

// What a volunteer types for a character that they can't read.
pub const illegible: Char = '?'

const max_letters = 40

// A form shows the message that follows each `where`.
pub type Surname = Text
  where is_name_line(it) and carved(it).any(unicode.is_letter) and not it.has('?'),
    "Enter a surname of up to 40 letters. It may have hyphens, spaces and apostrophes."

pub type Year = Int where 1000 <= it <= 9999, "Enter a year of four digits."

// A volunteer's lines, which may be blank or have gaps.
pub type NameLine = Text
  where is_name_line(it), "Type up to 40 letters, with a ? for each one that you can't read."

pub type YearLine = Text
  where is_year_line(it), "Type four digits, with a ? for each one that you can't read."

// Returns one character for each that a mason would cut. Case and spacing are evened out, but
// accent marks are kept. A letter that was typed with a separate accent becomes one character.
pub fn carved(typed: Str) -> List<Char> {
  var characters = List<Char>()
  for character in unicode.nfc(unicode.words(typed).join(" ")).chars {
    characters.push(capital(character))
  }

  characters
}

// Phones put in curly apostrophes and long dashes by themselves.
fn capital(character: Char) -> Char {
  match character {
    '‘' | '’' => '\''
    '‐' | '‑' | '–' | '—' => '-'
    else => unicode.upper_char(character)
  }
}

pub fn spelled(characters: [Char]) -> Text { characters.map(character => "{character}").join("") }

fn is_name_line(typed: Str) -> Bool {
  if not is_short(typed) { return false }
  characters = carved(typed)
  characters.size <= max_letters
    and characters.all(it => unicode.is_letter(it) or it is ' ' | '-' | '\'' | '?')
}

fn is_year_line(typed: Str) -> Bool {
  if not is_short(typed) { return false }
  characters = carved(typed)
  characters.size is 0 | 4 and characters.all(it => it.is_digit() or it == illegible)
}

// This is tested first, so that no work is done on a huge text.
fn is_short(typed: Str) -> Bool { typed.size <= 10 * max_letters }
