// Finds any hoped-for spelling or year in text that's meant for volunteers. Unlike the comparison
// of readings, this ignores accent marks and endings, since "Wisniewscy" gives away "Wiśniewska".
import unicode
import ../share/brief { Brief }
import ../share/lettering { carved, spelled }
import ../share/request { Hope }
import ./declension
import ./plain_text { as_it_looks, is_in_word, plain, split_at_capitals, words_in }

// Returns the name of a field that gives the hope away, and the word in it that does.
pub fn find_in_brief(brief: Brief, hope: Hope) -> (Text, Text)? {
  Brief { cemetery, plot, directions } = brief  // A new field won't compile until it's listed here.
  if find(cemetery, hope) is some(word) { return ("cemetery", word) }
  if find(plot, hope) is some(word) { return ("plot", word) }
  if find(directions, hope) is some(word) { return ("directions", word) }
  none
}

// Returns a word or number in `text` that would tell a volunteer what's hoped for. A character that
// can't be seen may stand between two words or inside one, so both are tried.
pub fn find(text: Str, hope: Hope) -> Text? {
  parts = hope.spellings().flat_map(spelling => name_parts(spelling))
  stems = parts.flat_map(part => declension.stems_of(part))
  years = hope.years().map(year => "{year}")
  cleaned = as_it_looks(text)
  for written in [Text(text), copy cleaned, split_at_capitals(cleaned)] {
    if find_name(written, stems) is some(word) { return word }
    if find_year(written, years) is some(number) { return number }
  }

  if find_word_with_gaps(cleaned, parts + years) is some(word) { return word }
  if find_reading(text, hope) is some(reading) { return reading }
  if cleaned == text { none } else { find_reading(cleaned, hope) }
}

fn find_name(text: Str, stems: [Text]) -> Text? {
  words = words_in(text)
  for word in words {
    folded = plain(word)
    if stems.any(stem => declension.is_form_of(folded, stem)) { return word }
  }

  // A word such as "i" or "w" may have joined the run at either end.
  for run in spaced_out(words) {
    folded = plain(run.join(""))
    if stems.any(stem => folded.contains(stem)) { return run.join(" ") }
  }

  none
}

// The runs of single letters. Polish records often stress a surname as "N O W A K".
fn spaced_out(words: [Text]) -> List<List<Text>> {
  var runs: List<List<Text>> = [[]]
  for word in words {
    if word.char_count() == 1 { runs[runs.size - 1].push(word) } else { runs.push([]) }
  }

  runs.filter(run => run.size > 1)
}

// Eight digits may be a date, with the year at either end.
fn find_year(text: Str, years: [Text]) -> Text? {
  for number in unicode.split_where(text, it => not it.is_digit()) {
    if number.size is not 4 | 8 { continue }
    if years.any(year => number.starts_with(year) or number.ends_with(year)) { return Text(number) }
  }

  none
}

// An editor who asks for another visit may quote a reading, as in "NOW?K". This finds any stretch
// that has a ?, would be a spelling or a year with its gaps filled, and shows more than half of it.
// It goes by the characters that a reading is compared by, so a ? may be a hyphen, a space or a ß.
fn find_reading(text: Str, hope: Hope) -> Text? {
  if not text.has('?') { return none }
  characters = carved(text)
  written = each_plain(characters)
  for candidate in hope.candidates(:surname) + hope.candidates(hope.year_line()) {
    hoped = each_plain(candidate)
    for end in hoped.size..=written.size {
      start = end - hoped.size
      if is_telling_copy(written[start..end], hoped) { return spelled(characters[start..end]) }
    }
  }

  none
}

fn each_plain(characters: [Char]) -> List<Text> { characters.map(it => plain("{it}")) }

fn is_telling_copy(stretch: [Text], hoped: [Text]) -> Bool {
  var gaps = 0
  for i, character in stretch {
    if character == "?" { gaps += 1 } else if character != hoped[i] { return false }
  }

  gaps > 0 and 2 * gaps < hoped.size
}

// A word by itself may also be the start of a reading, or half of a double name's.
fn find_word_with_gaps(text: Str, secrets: [Text]) -> Text? {
  for word in unicode.split_where(text, it => not (is_in_word(it) or it.is_digit() or it == '?')) {
    if word.has('?') and secrets.any(secret => shows_most_of(plain(word), secret)) { return word }
  }

  none
}

fn shows_most_of(word: Str, secret: Str) -> Bool {
  hidden = secret.chars.list()
  var shown = 0
  for i, character in word.chars.list() {
    if character == '?' { continue }
    if hidden.get(i) != character { return false }
    shown += 1
  }

  2 * shown > hidden.size
}

// Either half of a double name gives it away, but a particle such as "de" doesn't. Nor does it
// help to run the parts together, as in "OBrien".
fn name_parts(surname: Str) -> List<Text> {
  words = words_in(unicode.upper(surname))
  parts = words.map(word => plain(word)).filter(part => not part.is_empty())
  long_parts = parts.filter(part => part.char_count() > 2)
  var telling = if long_parts.is_empty() { copy parts } else { long_parts }
  if parts.size > 1 { telling.push(parts.join("")) }
  telling
}
